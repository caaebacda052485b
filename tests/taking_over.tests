// Taking over a block, and sending it on unchanged.

import paramblock { Schema }
import ./blocks { raw, junk }
import ./studio { setup_v3, sample_rate, gain, sidechain_v1, bus, old_wrapper, new_plugin }
import ./studio { new_request, old_request }

test "a request that the wrapper can't read is passed on as it came" {
  request = copy new_request().bytes()
  expect request.size == 62
  expect old_wrapper.read(request) fails e and "{e}" == "record kind 1 sets an unknown field"
  expect old_wrapper.take_over(request).bytes() == request
}

test "the next receiver still refuses a required extension that it doesn't know" {
  passed = old_wrapper.take_over(new_request().bytes())
  plugin = Schema(setup_v3)
  expect plugin.read(passed.bytes()) fails e and "{e}" == "record kind 5 is required but unknown"
}

test "a record from an older sender keeps its size" {
  passed = Schema(setup_v3).take_over(old_request().bytes())
  expect passed.bytes().le32(0) == 20

  block = new_plugin.read(passed.bytes())
  expect block.root().get(sample_rate) == 44_100 and not block.root().has(gain)
  expect block.extension(sidechain_v1)?.get(bus) == 2
}

test "an unknown kind that comes twice can be read, but not taken over" {
  bytes = raw(1, [], next: 16) + raw(3, [1], next: 33) + raw(3, [2])
  expect old_wrapper.read(bytes) succeeds
  expect old_wrapper.take_over(bytes) fails e and "{e}" == "record kind 3 appears twice"
}

test "a malformed block gets the refusal that reading it does" {
  (bytes, reason) = each(
    (raw(1, [], next: 16) + raw(3, [2], flags: 2), "record kind 3 has an unknown flag"),
    (raw(1, [1, 0]), "record kind 1 ends inside a field that's set"),
    (raw(1, [], next: 16) + raw(1, [1, 0]), "record kind 1 appears twice"),
    (raw(3, [2]), "this call doesn't begin with record kind 3"),
    (raw(1, [], next: 8), "the record at byte 0 doesn't link to a later record"),
    (List<u8>(), "the record at byte 0 runs past the end of the block"),
  )

  expect old_wrapper.read(bytes) fails e and "{e}" == reason
  expect old_wrapper.take_over(bytes) fails refusal and "{refusal}" == reason
}

test "a size that ends inside a known field is cut back to the field's start" {
  expect old_wrapper.take_over(raw(1, [0, 0])).bytes() == raw(1, []) + [0, 0, 0, 0]
}

test "what lay between or after the records isn't passed on, nor is the first one's required bit" {
  bytes = raw(1, [0, 0, 0, 0], next: 24, flags: 1) + junk(4) + raw(3, [2]) + junk(4)
  expect old_wrapper.take_over(bytes).bytes() == raw(1, [0, 0, 0, 0], next: 20) + raw(3, [2])
}

test "a block of over 16 MiB is refused ahead of any other fault, and can still be read" {
  var bytes = raw(1, [])
  bytes.grow_to(16_777_216, 0)
  expect old_wrapper.take_over(bytes) succeeds

  bytes.push(0)
  expect old_wrapper.take_over(bytes) fails e and "{e}" == "the block is too long to pass on"
  expect old_wrapper.read(bytes) succeeds

  bytes[0] = 0
  expect old_wrapper.take_over(bytes) fails :too_long
}

test "a block can leave one wrapper too long for the next, though its short form isn't" {
  bytes = raw(1, [], next: 16) + raw(9, List.filled(16_777_216 - 32, u8(1)))
  passed = old_wrapper.take_over(bytes)
  expect passed.bytes().size == 16_777_220
  expect old_wrapper.take_over(passed.bytes()) fails refusal
    and "{refusal}" == "the block is too long to pass on"

  short = passed.short_form()
  expect short == bytes
  expect old_wrapper.take_over(short) succeeds
}

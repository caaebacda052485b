// Reading a block, or refusing it.

import paramblock { Message, Schema }
import sim
import tasks
import ./blocks { raw, junk }
import ./studio { setup_v1, setup_v4, sample_rate, gain, frames, position, sidechain_v1 }
import ./studio { sidechain_v2, bus, output_v1, channels, surround, old_side, new_side }

test "fields are little-endian, and stored XOR their defaults" {
  // 48000 ^ 44100 is 0x17c4, the bits of 1.0 ^ 3.0 are 0x7fc00000, and 512 ^ 516 is 4.
  bytes = raw(1, [0xc4, 0x17, 0, 0, 0, 0, 0xc0, 0x7f, 4, 0] + List.filled(8, u8(0xff)))
  root = new_side.read(bytes).root()
  expect root.get(sample_rate) == 44_100 and root.get(frames) == 516
  expect root.get(gain) == 3.0 and root.get(position) == -1
}

test "a missing tail reads as defaults" {
  bytes = raw(1, [1, 0, 0, 0])
  root = new_side.read(bytes).root()
  expect root.has(sample_rate) and root.get(sample_rate) == 48_001
  expect not root.has(frames) and root.get(frames) == 512
  expect not root.has(gain) and root.get(gain) == 1.0
}

test "a longer record is accepted only if its unknown tail is all zeros" {
  var body = List.filled(100, u8(0))
  expect old_side.read(raw(1, body)) succeeds
  body[each(4..100)] = 0x80
  expect old_side.read(raw(1, body)) fails :unknown_tail(1)
}

test "an optional extension's unknown tail has to be zeros too" {
  expect old_side.read(raw(1, [], next: 16) + raw(3, [3, 0])) succeeds
  expect old_side.read(raw(1, [], next: 16) + raw(3, [3, 1])) fails :unknown_tail(3)
}

test "part of a field is accepted only if it's zeros" {
  bytes = raw(1, [0, 0, 0, 0, 0])
  expect not new_side.read(bytes).root().has(gain)
  expect new_side.read(raw(1, [0, 0, 0, 0, 4])) fails :split_field(1)
}

test "an unknown optional extension is skipped, and those after it are read" {
  bytes =
    raw(1, [], next: 16) + raw(9, [1], next: 33) + raw(9, [], next: 49) + raw(3, [3], flags: 1)
  block = new_side.read(bytes)
  expect block.skipped() == [9, 9]
  expect (try block.extension(sidechain_v2)).get(bus) == 3
  expect block.extension(surround) is none
}

test "an unknown required extension is refused" {
  bytes = raw(1, [], next: 16) + raw(67, [], flags: 1)
  expect old_side.read(bytes) fails :unknown_required(67)
  expect new_side.read(bytes) succeeds
}

test "a known kind may appear only once" {
  start = raw(1, [], next: 16) + raw(3, [], next: 32)
  expect new_side.read(start + raw(67, [])) succeeds
  expect new_side.read(start + raw(3, [])) fails :repeated(3)
  expect new_side.read(start + raw(1, [])) fails :repeated(1)
}

test "bytes between and after the records are ignored" {
  bytes = raw(1, [], next: 18) + junk(2) + raw(3, [3]) + junk(1)
  expect (try old_side.read(bytes).extension(sidechain_v1)).get(bus) == 3
}

test "a malformed block is refused" {
  whole = raw(1, [0, 0, 0, 0])
  expect new_side.read(whole[..each(0..20)]) fails :truncated(0)
  expect new_side.read([u8(15)] + whole[1..]) fails :bad_size(0)
  expect new_side.read(raw(3, [])) fails :wrong_root(3)
  expect new_side.read(raw(1, [], flags: 2)) fails :unknown_flags(1)
}

test "a link can't loop, overlap its record or leave the block" {
  next = each(1, 16, 31, 33, 0xffff_ffff)
  bytes = raw(1, [], next: 16) + raw(9, [], next: u32(next)) + raw(8, [])
  expect new_side.read(bytes) fails :bad_link(16)
}

test "asking for an extension that the schema didn't check panics" {
  sim.allow_panics(1)
  bytes = raw(1, [], next: 16) + raw(67, [0, 0, 0, 0, 1])
  expect tasks.isolated(
    () => old_side.read(bytes).extension(surround) is none
  ) fails tasks.StopReport { .. }
}

test "a schema can't have two layouts of one kind" {
  expect Schema(setup_v1, [setup_v4]) fails paramblock.RepeatedKind { kind: 1 }
  expect Schema(setup_v1, [sidechain_v1, sidechain_v2]) fails paramblock.RepeatedKind { kind: 3 }
}

test "every refusal is worded differently, and names its record if it has one" {
  refusals: List<paramblock.Refusal> = [
    :truncated(77),
    :bad_size(77),
    :bad_link(77),
    :unknown_flags(77),
    :wrong_root(77),
    :unknown_required(77),
    :repeated(77),
    :unknown_tail(77),
    :split_field(77),
    :not_offered(77),
    :no_room(77),
    :too_long,
  ]
  expect refusals.all(refusal => refusal == :too_long or "{refusal}".contains(" 77"))
  expect Set.of(refusals.map(refusal => "{refusal}")).size == refusals.size
}

// A block has no total length or checksum, and what follows its last record is never read.

const old_plugin = Schema(setup_v1)

fn quad_request() -> List<u8> {
  var request = Message(setup_v1)
  request.add(output_v1, :required)
  request.set(channels, 4)
  request.short_form()
}

test "a required extension is refused in a block that arrives alone and undamaged" {
  expect quad_request().size == 33
  expect old_plugin.read(quad_request()) fails refusal
    and "{refusal}" == "record kind 5 is required but unknown"
}

test "a zeroed link hides it" {
  var damaged = quad_request()
  damaged[8] = 0
  expect old_plugin.read(damaged).skipped().is_empty()
}

test "so does joining its block after another" {
  joined = Message(setup_v1).short_form() + quad_request()
  expect joined.size == 16 + 33
  expect old_plugin.read(joined).skipped().is_empty()
}

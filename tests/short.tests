// A message's short form leaves off the defaults at the end of each record.

import paramblock { Layout, Message, Schema, field }
import ./blocks { raw }
import ./studio { setup_v1, setup_v3, sample_rate, gain, frames, status_v2, latency, tail }
import ./studio { sidechain_v1, bus, output_v2, channels, order, old_wrapper, new_plugin }
import ./studio { old_request }

test "a record with nothing set is just its header, even if a field was set back" {
  var message = Message(setup_v3)
  expect message.bytes().size == 26 and message.short_form() == raw(1, [])

  message.set(gain, 0.5)
  message.set(gain, 1.0)
  expect message.short_form() == raw(1, [])
}

test "the last field that's set is kept whole, and those after it count as not sent" {
  var message = Message(setup_v3)
  message.set(sample_rate, 44_100)
  short = message.short_form()
  expect short == raw(1, [0xc4, 0x17, 0, 0])

  setup = new_plugin.read(short).root()
  expect setup.get(sample_rate) == 44_100 and not setup.has(gain) and setup.get(gain) == 1.0
}

test "a default before a field that's set is still sent" {
  var message = Message(setup_v3)
  message.set(frames, 256)
  short = message.short_form()
  expect short.size == 26

  setup = new_plugin.read(short).root()
  expect setup.has(gain) and setup.get(gain) == 1.0
}

test "a negative zero differs from a default of zero" {
  var message = Message(status_v2)
  message.set(tail, -0.0)
  expect message.short_form().size == 24 and message.short_form() == message.bytes()
}

fn sparse_request() -> Message {
  var request = Message(setup_v3)
  request.set(sample_rate, 44_100)
  request.add(sidechain_v1, :optional)
  request.add(output_v2, :required)
  request.set(channels, 4)
  request
}

test "every record is kept with its mark, and the message doesn't change" {
  request = sparse_request()
  usual = copy request.bytes()
  short = request.short_form()
  expect short.size == 53
  expect short
    == raw(1, [0xc4, 0x17, 0, 0], next: 20) + raw(3, [], next: 36) + raw(5, [4 ^ 2], flags: 1)

  block = new_plugin.read(short)
  output = block.extension(output_v2) else panic("no output")
  expect block.extension(sidechain_v1)?.get(bus) == 0
  expect output.get(channels) == 4 and output.get(order) == 0

  reason = "record kind 5 is required but unknown"
  expect Schema(setup_v1).read(short) fails refusal and "{refusal}" == reason
  expect request.has(frames) and usual.size == 62 and request.bytes() == usual
}

test "unknown bytes that are all zeros are cut, in known and unknown kinds" {
  passed = Schema(setup_v1, [output_v2]).take_over(sparse_request().bytes())
  expect passed.short_form() == sparse_request().short_form()
}

test "unknown settings and an unknown record's mark are kept" {
  var request = Message(setup_v3)
  request.set(frames, 256)
  request.add(sidechain_v1, :optional)
  request.set(bus, 2)
  request.add(output_v2, :required)

  short = old_wrapper.take_over(request.bytes()).short_form()
  expect short.size == 59
  expect short
    == raw(1, [0, 0, 0, 0, 0, 0, 0, 0, 0, 3], next: 26)
      + raw(3, [2], next: 43)
      + raw(5, [], flags: 1)

  block = new_plugin.read(short)
  expect block.root().get(frames) == 256 and block.extension(sidechain_v1)?.get(bus) == 2
  expect block.extension(output_v2)?.get(channels) == 2
}

test "the room after an older sender's record is left out" {
  passed = Schema(setup_v3).take_over(old_request().bytes())
  expect old_request().bytes().size == 37 and passed.bytes().size == 43
  expect passed.short_form() == old_request().bytes()
}

test "unknown bytes keep the zeros at their end if one is set, since a cut could split a field" {
  var request = Message(setup_v3)
  request.set(frames, 513)
  short = old_wrapper.take_over(request.bytes()).short_form()
  expect short == raw(1, [0, 0, 0, 0, 0, 0, 0, 0, 1, 0])
  expect new_plugin.read(short).root().get(frames) == 513
  expect new_plugin.read(raw(1, short[16..25])) fails :split_field(1)
}

test "an answer that's the default no longer counts as answered" {
  caller = Schema(status_v2)
  var space = caller.blank()
  expect Message(status_v2).reply_into(edit space) == :whole

  answer = caller.take_over(space)
  expect answer.has(latency) and not caller.read(answer.short_form()).root().has(latency)
}

test "a short form that was saved can be taken over and changed" {
  var restored = new_plugin.take_over(sparse_request().short_form()), original = sparse_request()
  restored.set(gain, 0.5)
  original.set(gain, 0.5)
  expect restored.short_form() == original.short_form()
}

test "an array is kept whole, and an empty one keeps nothing" {
  named =
    Layout(1, "named", [field("name", [u8(0); 4]), field("bus", u8(0)), field("spare", [u8(0); 0])])
  var message = Message(named)
  message.set(named.field<[u8; 4]>("name"), [7, 0, 0, 0])
  expect message.short_form() == raw(1, [7, 0, 0, 0])
}

test "a NaN with other bits than its default's is kept" {
  gauge = Layout(1, "gauge", [field("level", F32.from_bits(0x7fc0_0000))])
  bytes = raw(1, [1, 0, 0, 0])
  expect Schema(gauge).take_over(bytes).short_form() == bytes
}

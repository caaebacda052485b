// A wrapper passes a plugin's answer back to the host.

import paramblock { Message, Schema }
import ./blocks { raw, junk }
import ./studio { status_v1, status_v2, latency, tail, output_v1, output_v2, channels, order }

const status_wrapper = Schema(status_v1)
const new_host = Schema(status_v2, [output_v2])

fn new_answer() -> Message {
  var answer = Message(status_v2)
  answer.set(latency, 64)
  answer.set(tail, 2.5)
  answer.add(output_v2, :required)
  answer.set(channels, 4)
  answer.set(order, 1)
  answer
}

// The plugin replies into a copy of the host's space, and the wrapper changes the latency.
fn reply_through(wrapper: Schema, answer: Message) -> List<u8> {
  var space = new_host.blank(), plugin_space = new_host.blank()
  expect answer.reply_into(edit plugin_space) == :whole

  var passed = wrapper.take_over(plugin_space)
  passed.set(latency, 96)
  expect passed.reply_into(edit space) == :whole
  space
}

test "the host gets all of an answer that the wrapper is too old for" {
  space = reply_through(status_wrapper, new_answer())
  expect space.size == 43

  reply = new_host.read(space)
  expect reply.root().get(latency) == 96 and reply.root().get(tail) == 2.5
  output = try reply.extension(output_v2)
  expect output.get(channels) == 4 and output.get(order) == 1
}

test "what the plugin didn't answer stays unanswered, though the wrapper knows it" {
  space = reply_through(Schema(status_v2), Message(status_v1))
  reply = new_host.read(space)
  expect reply.root().get(latency) == 96 and not reply.root().has(tail)
  expect reply.extension(output_v2) is none
}

test "unknown bytes are written whole or left out" {
  var space = raw(2, junk(6), next: 22) + raw(5, junk(3))
  expect status_wrapper.take_over(new_answer().bytes()).reply_into(edit space) == :trimmed
  expect space == raw(2, [64, 0, 0, 0], next: 22) + junk(2) + raw(5, [0x06, 0x01, 0x00])
}

test "a required extension needs room for all its unknown bytes, if any of them is set" {
  var answer = new_answer()
  answer.set(order, each(1, 0))
  offer = Schema(status_v2, [output_v1]).blank()

  var space = copy offer
  expect status_wrapper.take_over(answer.bytes()).reply_into(edit space) fails refusal
    and "{refusal}" == "record kind 5 is required but has no room for a field that's set"
  expect space == offer
}

test "leaving out unknown bytes that are all zeros loses nothing" {
  var answer = new_answer(), space = Schema(status_v2, [output_v1]).blank()
  answer.set(channels, 2)
  answer.set(order, 0)
  expect status_wrapper.take_over(answer.bytes()).reply_into(edit space) == :whole
  expect space[24..] == raw(5, []) + [0]
}

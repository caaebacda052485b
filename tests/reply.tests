// Writing an answer into the space that the caller offered.

import paramblock { Loss, Message, Need, Schema }
import ./blocks { raw, junk }
import ./studio { setup_v1, setup_v2, setup_v4, sample_rate, gain, frames, position, status_v1 }
import ./studio { status_v2, latency, tail, sidechain_v1, sidechain_v2, bus, label, output_v1 }
import ./studio { output_v2, channels, order, meter, peak, surround, speakers, old_side, new_side }

test "a reply writes whole fields, and nothing else, for every size of space" {
  var answer = Message(setup_v4)
  answer.set(sample_rate, 44_100)
  answer.set(frames, 6)
  answer.set(gain, 3.0)
  answer.set(position, -1)

  room = each(16..40)
  var space = raw(1, junk(room - 16)) + junk(8)
  fit = answer.reply_into(edit space)

  end = try [16, 20, 24, 26, 34].filter(boundary => boundary <= room).last()
  expect space == raw(1, answer.bytes()[16..end]) + junk(room - end + 8)
  expect fit == if room >= 34 { :whole } else { :trimmed }
}

test "leaving out fields that have their defaults loses nothing" {
  var answer = Message(setup_v4), space = old_side.blank()
  answer.set(sample_rate, 96_000)
  expect answer.reply_into(edit space) == :whole
  expect old_side.read(space).root().get(sample_rate) == 96_000
}

test "a new caller can tell what an old plugin didn't answer" {
  var answer = Message(setup_v1), space = new_side.blank()
  answer.add(sidechain_v1, :optional)
  answer.set(bus, 4)
  expect answer.reply_into(edit space) == :whole

  reply = new_side.read(space)
  expect reply.root().has(sample_rate) and not reply.root().has(gain)
  sidechain = try reply.extension(sidechain_v2)
  expect sidechain.get(bus) == 4 and not sidechain.has(label)
  expect reply.extension(surround) is none
}

test "records with no answer leave the chain, and the rest keep their places and flags" {
  var answer = Message(setup_v1)
  answer.add(surround, :optional)
  answer.set(speakers, 7)

  unanswered = raw(8, junk(1), next: 33) + raw(9, [], next: 49)
  var space = raw(1, [], next: 16) + unanswered + raw(67, junk(4), flags: 1)
  expect answer.reply_into(edit space) == :whole
  expect space == raw(1, [], next: 49) + unanswered + raw(67, [1, 0, 0, 0], flags: 1)
}

test "an optional answer that wasn't asked for is trimmed" {
  var answer = Message(setup_v1), space = old_side.blank()
  answer.add(surround, :optional)
  expect answer.reply_into(edit space) == :trimmed
}

test "a refused reply changes nothing, even if the fault is in the last record" {
  var answer = Message(setup_v1)
  answer.set(sample_rate, 1)
  answer.add(sidechain_v1, :optional)
  answer.add(surround, :required)

  start = raw(1, junk(4), next: 20) + raw(3, junk(1), next: 37)
  (last, reason) = each(
    (raw(9, [], flags: 1), paramblock.Refusal.unknown_required(9)),
    (raw(9, []), paramblock.Refusal.not_offered(67)),
    (raw(3, []), paramblock.Refusal.repeated(3)),
    (raw(67, [], next: 20), paramblock.Refusal.bad_link(37)),
    (copy raw(67, junk(4))[..19], paramblock.Refusal.truncated(37)),
  )

  var space = start + last
  expect answer.reply_into(edit space) fails refusal and refusal == reason
  expect space == start + last
}

test "space that's offered again loses an answer, unless the blank is copied over it" {
  host = Schema(setup_v2)
  var space = host.blank()
  expect Message(setup_v1).reply_into(edit space) == :whole
  expect space.le32(0) == 20

  var answer = Message(setup_v2)
  answer.set(gain, 0.5)
  expect answer.reply_into(edit space) == :trimmed
  expect not host.read(space).root().has(gain) and host.read(space).root().get(gain) == 1.0

  space.copy_from(host.blank())
  expect answer.reply_into(edit space) == :whole
  expect host.read(space).root().get(gain) == 0.5
}

test "a reply to another call is refused" {
  var space = raw(2, [0])
  expect Message(setup_v1).reply_into(edit space) fails :wrong_root(2)
}

// A new plugin answers an old host with an extension that it can't do without.

const old_host = Schema(status_v1, [output_v1])

const no_room_for_output = "record kind 5 is required but has no room for a field that's set"

fn ambisonic_answer(need: Need) -> Message {
  var answer = Message(status_v2)
  answer.set(latency, 64)
  answer.add(output_v2, need)
  answer.set(channels, 4)
  answer.set(order, 1)
  answer
}

// The old host's blank, with another header and room for `output`.
fn offer_with(output: [u8]) -> List<u8> { raw(2, [0, 0, 0, 0], next: 20) + output }

fn expect_refused(answer: Message, offer: [u8], reason: Str) {
  var space = copy offer
  expect answer.reply_into(edit space) fails refusal and "{refusal}" == reason
  expect space == offer
}

fn expect_old_host_reads(reply: [u8]) {
  block = old_host.read(reply)
  expect block.root().get(latency) == 64
  expect block.extension(output_v1)?.get(channels) == 4
}

test "a reply that would cut a setting out of a required extension is refused" {
  expect old_host.blank().size == 37
  expect_refused(ambisonic_answer(:required), old_host.blank(), no_room_for_output)
}

test "a refused reply leaves the same bytes as a whole reply of defaults" {
  blank = Schema(status_v2, [output_v1]).blank()
  expect blank.size == 41

  var answer = Message(status_v2), space = copy blank
  answer.add(output_v2, :required)
  expect answer.reply_into(edit space) == :whole
  expect space == blank

  answer.set(latency, 64)
  answer.set(order, 1)
  expect_refused(answer, blank, no_room_for_output)
}

test "a required extension may leave out a field that has its default" {
  var answer = ambisonic_answer(:required), space = old_host.blank()
  answer.set(order, 0)
  expect answer.reply_into(edit space) == :whole
  expect_old_host_reads(space)
}

test "an optional extension is trimmed, even if the caller marked it required" {
  var space = each(old_host.blank(), offer_with(raw(5, [0], flags: 1)))
  expect ambisonic_answer(:optional).reply_into(edit space) == :trimmed
  expect_old_host_reads(space)
}

test "a required extension needs room for all of a field that's set" {
  answer = ambisonic_answer(:required)
  expect_refused(answer, offer_with(raw(5, junk(2)) + junk(1)), no_room_for_output)

  var space = offer_with(raw(5, junk(3)))
  expect answer.reply_into(edit space) == :whole
  expect space.size == 39 and space[36..] == [0x06, 0x01, 0x00]
}

test "the first record is trimmed" {
  var answer = ambisonic_answer(:required), space = old_host.blank()
  answer.set(order, 0)
  answer.set(tail, 2.5)
  expect answer.reply_into(edit space) == :trimmed
  expect_old_host_reads(space)
}

test "an extension that wasn't offered is reported before one that's short of room" {
  var answer = ambisonic_answer(:required)
  answer.add(meter, :required)
  expect_refused(answer, old_host.blank(), "record kind 6 is required but wasn't offered")
}

test "of two extensions that are short of room, the first in the answer is named" {
  var answer = Message(status_v1)
  answer.add(meter, :required)
  answer.set(peak, 9)
  answer.add(output_v2, :required)
  answer.set(order, 1)

  offer = offer_with(raw(5, [0], next: 37) + raw(6, []))
  expect_refused(answer, offer, "record kind 6 is required but has no room for a field that's set")
}

test "a reduction may drop a required extension's setting, and marks the loss as required" {
  reduction = ambisonic_answer(:required).reduce_for(old_host.blank())
  :lossy(_, losses) = reduction else panic("not lossy")
  expect losses == [Loss { kind: 5, record: "output", field: "order", need: :required }]
}

// A wrapper passes a plugin's answer back to the host.

const status_wrapper = Schema(status_v1)
const new_host = Schema(status_v2, [output_v2])

fn new_answer() -> Message {
  var answer = Message(status_v2)
  answer.set(latency, 64)
  answer.set(tail, 2.5)
  answer.add(output_v2, :required)
  answer.set(channels, 4)
  answer.set(order, 1)
  answer
}

// The plugin replies into a copy of the host's space, and the wrapper changes the latency.
fn reply_through(wrapper: Schema, answer: Message) -> List<u8> {
  var space = new_host.blank(), plugin_space = new_host.blank()
  expect answer.reply_into(edit plugin_space) == :whole

  var passed = wrapper.take_over(plugin_space)
  passed.set(latency, 96)
  expect passed.reply_into(edit space) == :whole
  space
}

test "the host gets all of an answer that the wrapper is too old for" {
  space = reply_through(status_wrapper, new_answer())
  expect space.size == 43

  reply = new_host.read(space)
  expect reply.root().get(latency) == 96 and reply.root().get(tail) == 2.5
  output = try reply.extension(output_v2)
  expect output.get(channels) == 4 and output.get(order) == 1
}

test "what the plugin didn't answer stays unanswered, though the wrapper knows it" {
  space = reply_through(Schema(status_v2), Message(status_v1))
  reply = new_host.read(space)
  expect reply.root().get(latency) == 96 and not reply.root().has(tail)
  expect reply.extension(output_v2) is none
}

test "a wrapper's reply is whole, though the plugin's reply to it was trimmed" {
  var space = old_host.blank(), plugin_space = copy space
  expect space.size == 37

  var answer = Message(status_v1)
  answer.set(latency, 64)
  answer.add(output_v2, :optional)
  answer.set(channels, 4)
  answer.set(order, 1)
  expect answer.reply_into(edit plugin_space) == :trimmed

  expect status_wrapper.take_over(plugin_space).reply_into(edit space) == :whole
  expect space == plugin_space
  expect_old_host_reads(space)
}

test "unknown bytes are written whole or left out" {
  var space = raw(2, junk(6), next: 22) + raw(5, junk(3))
  expect status_wrapper.take_over(new_answer().bytes()).reply_into(edit space) == :trimmed
  expect space == raw(2, [64, 0, 0, 0], next: 22) + junk(2) + raw(5, [0x06, 0x01, 0x00])
}

test "a required extension needs room for all its unknown bytes, if any of them is set" {
  var answer = new_answer()
  answer.set(order, each(1, 0))
  offer = Schema(status_v2, [output_v1]).blank()

  var space = copy offer
  expect status_wrapper.take_over(answer.bytes()).reply_into(edit space) fails refusal
    and "{refusal}" == "record kind 5 is required but has no room for a field that's set"
  expect space == offer
}

test "leaving out unknown bytes that are all zeros loses nothing" {
  var answer = new_answer(), space = Schema(status_v2, [output_v1]).blank()
  answer.set(channels, 2)
  answer.set(order, 0)
  expect status_wrapper.take_over(answer.bytes()).reply_into(edit space) == :whole
  expect space[24..] == raw(5, []) + [0]
}

// A new plugin answers an old host with an extension that it can't do without.

import paramblock { Loss, Message, Need, Schema }
import ./blocks { raw, junk }
import ./studio { status_v1, status_v2, latency, tail, output_v1, output_v2, channels, order }
import ./studio { meter, peak }

const old_host = Schema(status_v1, [output_v1])

const no_room_for_output = "record kind 5 is required but has no room for a field that's set"

fn ambisonic_answer(need: Need) -> Message {
  var answer = Message(status_v2)
  answer.set(latency, 64)
  answer.add(output_v2, need)
  answer.set(channels, 4)
  answer.set(order, 1)
  answer
}

// The old host's blank, with another header and room for `output`.
fn offer_with(output: [u8]) -> List<u8> { raw(2, [0, 0, 0, 0], next: 20) + output }

fn expect_refused(answer: Message, offer: [u8], reason: Str) {
  var space = copy offer
  expect answer.reply_into(edit space) fails refusal and "{refusal}" == reason
  expect space == offer
}

fn expect_old_host_reads(reply: [u8]) {
  block = old_host.read(reply)
  expect block.root().get(latency) == 64
  expect block.extension(output_v1)?.get(channels) == 4
}

test "a reply that would cut a setting out of a required extension is refused" {
  expect old_host.blank().size == 37
  expect_refused(ambisonic_answer(:required), old_host.blank(), no_room_for_output)
}

test "a refused reply leaves the same bytes as a whole reply of defaults" {
  blank = Schema(status_v2, [output_v1]).blank()
  expect blank.size == 41

  var answer = Message(status_v2), space = copy blank
  answer.add(output_v2, :required)
  expect answer.reply_into(edit space) == :whole
  expect space == blank

  answer.set(latency, 64)
  answer.set(order, 1)
  expect_refused(answer, blank, no_room_for_output)
}

test "a required extension may leave out a field that has its default" {
  var answer = ambisonic_answer(:required), space = old_host.blank()
  answer.set(order, 0)
  expect answer.reply_into(edit space) == :whole
  expect_old_host_reads(space)
}

test "an optional extension is trimmed, even if the caller marked it required" {
  var space = each(old_host.blank(), offer_with(raw(5, [0], flags: 1)))
  expect ambisonic_answer(:optional).reply_into(edit space) == :trimmed
  expect_old_host_reads(space)
}

test "a required extension needs room for all of a field that's set" {
  answer = ambisonic_answer(:required)
  expect_refused(answer, offer_with(raw(5, junk(2)) + junk(1)), no_room_for_output)

  var space = offer_with(raw(5, junk(3)))
  expect answer.reply_into(edit space) == :whole
  expect space.size == 39 and space[36..] == [0x06, 0x01, 0x00]
}

test "the first record is trimmed" {
  var answer = ambisonic_answer(:required), space = old_host.blank()
  answer.set(order, 0)
  answer.set(tail, 2.5)
  expect answer.reply_into(edit space) == :trimmed
  expect_old_host_reads(space)
}

test "an extension that wasn't offered is reported before one that's short of room" {
  var answer = ambisonic_answer(:required)
  answer.add(meter, :required)
  expect_refused(answer, old_host.blank(), "record kind 6 is required but wasn't offered")
}

test "of two extensions that are short of room, the first in the answer is named" {
  var answer = Message(status_v1)
  answer.add(meter, :required)
  answer.set(peak, 9)
  answer.add(output_v2, :required)
  answer.set(order, 1)

  offer = offer_with(raw(5, [0], next: 37) + raw(6, []))
  expect_refused(answer, offer, "record kind 6 is required but has no room for a field that's set")
}

test "a reduction may drop a required extension's setting, and marks the loss as required" {
  reduction = ambisonic_answer(:required).reduce_for(old_host.blank())
  :lossy(_, losses) = reduction else panic("not lossy")
  expect losses == [Loss { kind: 5, record: "output", field: "order", need: :required }]
}

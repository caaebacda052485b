// A message that took over many records, which is what "large" means here, has its own way of
// matching an offer. It has to give the answers that the same message gives if it's built.

import paramblock { Layout, Message, Schema, field }
import ./blocks { raw, junk }
import ./studio { old_wrapper }

const record_count = 70
const layouts = List.filled_by(record_count, i => layout_at(i))
const schema = Schema(layouts[0], layouts[1..])

fn layout_at(index: Int) -> Layout {
  Layout(u32(1 + 32 * index), "r{index}", [field("level", u16(0))]) catch _ {
    panic("a bad layout")
  }
}

// Only every tenth record is ever singled out, so that two changes often meet in one.
type Pick = Int where 0 <= it < 7
type Room = Int where 0 <= it <= 3

type Change =
  | drop(Pick)
  | resize(Pick, Room)
  | mark(Pick)
  | rename(Pick)
  | repeat(Pick, Pick)
  | swap(Pick, Pick)

type Changes = List<Change> where it.size <= 5
data Slot { kind: u32, room: Size = 2, flags: u32 = 0 }

fn index_of(pick: Pick) -> Size { 1 + 10 * pick }

fn built_message(required: [Pick], set: [Pick]) -> Message {
  var message = Message(layouts[0])
  for i in 1..record_count {
    message.add(
      layouts[i],
      if required.any(pick => index_of(pick) == i) { :required } else { :optional },
    )
  }

  for pick in set {
    message.set(layouts[index_of(pick)].field<u16>("level"), 0x100)
  }

  message
}

fn changed_offer(changes: [Change]) -> List<u8> {
  var slots = layouts.map(layout => Slot { kind: layout.kind })
  for change in changes {
    match change {
      :drop(pick) => _ = slots.remove(index_of(pick))
      :resize(pick, room) => slots[index_of(pick)].room = room
      :mark(pick) => slots[index_of(pick)].flags += 1
      :rename(pick) => slots[index_of(pick)].kind = 2
      :repeat(pick, other) => slots.insert(index_of(other), slots[index_of(pick)])
      :swap(pick, other) => slots.swap(index_of(pick), index_of(other))
    }
  }

  var offer = List<u8>()
  for i, slot in slots {
    next = if i + 1 < slots.size { offer.size + 16 + slot.room } else { 0 }
    offer.extend(raw(slot.kind, junk(slot.room), u32(next), slot.flags))
  }

  offer
}

fn reply_to(answer: Message, offer: [u8]) -> (Text, List<u8>) {
  var space = copy offer
  fit = answer.reply_into(edit space) catch refusal { return ("{refusal}", space) }
  ("{fit}", space)
}

fn expect_same_answers(built: Message, offer: [u8]) {
  taken = schema.take_over(built.bytes())
  expect reply_to(taken, offer) == reply_to(built, offer)

  reduction = built.reduce_for(offer) catch expected {
    expect taken.reduce_for(offer) fails refusal and refusal == expected
    return
  }

  expect taken.reduce_for(offer) == reduction
}

test "a large message replies and is reduced as if it were built" (
  required: List<Pick>,
  set: List<Pick>,
  changes: Changes,
  damage: (u16, u8)?,
) {
  var offer = changed_offer(changes)
  if damage is some((at, byte)) { offer[at % offer.size] = byte }
  expect_same_answers(built_message(required, set), offer)
}

test "of two extensions that are short of room, a large message names the first in the answer" {
  answer = schema.take_over(built_message([0, 1], [0, 1]).bytes())
  var space = changed_offer([:resize(0, 1), :resize(1, 1), :swap(0, 1)])
  expect answer.reply_into(edit space) fails :no_room(33)
}

test "an extension that's added to a large message is matched too" {
  added = layout_at(record_count)
  var answer = schema.take_over(schema.blank()), space = schema.blank()
  answer.add(added, :required)
  answer.set(added.field<u16>("level"), 7)
  expect answer.reply_into(edit space) fails :not_offered(kind) and kind == added.kind

  space = Schema(layouts[0], layouts[1..] + [added]).blank()
  expect answer.reduce_for(space) == :complete(copy answer.bytes())
  expect answer.reply_into(edit space) == :whole

  // The reply has the caller's mark, which is optional.
  expect space == concat([answer.bytes()[..18 * record_count], raw(added.kind, [7, 0])])
}

// Makes a chain of empty records, whose extensions all have these flags.
fn empty_records(kinds: [Int], flags: u32 = 0) -> List<u8> {
  var bytes = List<u8>()
  for i, kind in kinds {
    next = if i + 1 < kinds.size { 16 * (i + 1) } else { 0 }
    bytes.extend(raw(u32(kind), [], u32(next), if i == 0 { 0 } else { flags }))
  }

  bytes
}

test "the answers are the same just below and above where the way of matching changes" {
  count = each(64, 65)
  kinds = List.filled_by(count, i => i + 1)
  passed = old_wrapper.take_over(empty_records(kinds, flags: 1))

  same = empty_records(kinds)
  expect reply_to(passed, same).0 == "whole"
  expect passed.reduce_for(same) is :complete(bytes) and bytes.size == 16 * count

  lacking = empty_records(kinds[..count - 1])
  expect reply_to(passed, lacking).0 == "record kind {count} is required but wasn't offered"
  :impossible(losses) = passed.reduce_for(lacking) else panic("possible")
  expect losses.map(loss => "{loss}") == ["record kind {count} (required extension)"]

  repeating = empty_records(kinds[..count - 1] + [2])
  expect reply_to(passed, repeating).0 == "record kind 2 appears twice"
  expect passed.reduce_for(repeating) fails :repeated(2)
}

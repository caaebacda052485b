// The steps of `reduce_for`'s walk along a message.

part of paramblock

proof fn room_is_found(description: [u8], kind: Int, at: Int) {
  require 0 <= at < description.size, is_record(description, at), kind_at(description, at) == kind
  require is_first_of_its_kind(description, at)
  claim room_for(description, kind) == size_at(description, at)
}

proof fn cutting_loses_the_same(message: Message, record: PlacedRecord, room: Int) {
  require message.records.has(record), 16 <= room <= u32.max_value()
  claim message.lost_by_cutting(record, record.reduced_size(room))
    == message.lost_by_cutting(record, room)

  cutting_loses_the_same_fields(message, record, room, record.layout.fields.size)
}

proof fn cutting_loses_the_same_fields(
  message: Message,
  record: PlacedRecord,
  room: Int,
  count: Int,
) {
  require record.has_whole_fields(), record.has_clear_room_in(message.block)
  require 16 <= room <= u32.max_value(), 0 <= count <= record.layout.fields.size
  decreases count
  claim message.fields_lost(record, record.reduced_size(room), count)
    == message.fields_lost(record, room, count)

  if count > 0 {
    cutting_loses_the_same_fields(message, record, room, count - 1)
  }
}

proof fn drop_a_record(message: Message, description: [u8], block: [u8], index: Int) {
  require 0 <= index < message.records.size, message.is_reduced_to(block, description, index)
  require not has_kind(description, message.records[index].layout.kind)
  claim message.is_reduced_to(block, description, index + 1)
}

proof fn keep_a_record(
  message: Message,
  description: [u8],
  before: [u8],
  after: [u8],
  last: Int,
  index: Int,
) {
  require 0 <= index < message.records.size

  spec record = message.records[index]
  spec room = room_for(description, record.layout.kind)

  require has_kind(description, record.layout.kind), 16 <= room <= u32.max_value()

  spec copied = message.block[record.at..record.at + record.reduced_size(room)]

  require is_appended(before, after, last, copied), before.size <= u32.max_value()
  require if index == 0 {
    before.size == 0 and last == 0
  } else {
    message.is_reduced_to(before, description, index) and is_last_record(before, last)
  }

  claim message.is_reduced_to(after, description, index + 1) and is_last_record(after, before.size)

  prove message.is_cut_copy(record, room, after, before.size)
  prove has_sound_header(after, before.size)
  if index > 0 {
    append_keeps_records(before, after, last, copied)
    prove is_record(after, before.size) and has_kind(after, record.layout.kind)
    prove not has_kind(before, record.layout.kind)
    prove is_well_formed(after)
    prove every other in message.records {
      has_kind(after, other.layout.kind)
        == (has_kind(before, other.layout.kind) or other.layout.kind == record.layout.kind)
    }

    prove every at: Int {
      if is_record(before, at) {
        every other in message.records {
          if message.is_cut_copy(other, room_for(description, other.layout.kind), before, at) {
            message.is_cut_copy(other, room_for(description, other.layout.kind), after, at)
          }
        }
      }
    }
  }
}

// Appending adds one record to the chain, and changes nothing in the others but the last one's
// link.
proof fn append_keeps_records(before: [u8], after: [u8], last: Int, record: [u8]) {
  require is_well_formed(before), is_last_record(before, last), record.size >= 16
  require is_appended(before, after, last, record), before.size <= u32.max_value()
  claim every at: Int {
    is_record(after, at) == (is_record(before, at) or at == before.size)
  }

  claim every at: Int {
    if is_record(before, at) {
      has_sound_header(after, at)
        and size_at(after, at) == size_at(before, at)
        and kind_at(after, at) == kind_at(before, at)
        and flags_at(after, at) == flags_at(before, at)
        and every i in at + 16..at + size_at(before, at) { after.get(i) == before.get(i) }
    }
  }

  records_are_apart(before)
  links_reach_appended(before, after, last, 0)
}

proof fn links_reach_appended(before: [u8], after: [u8], last: Int, start: Int) {
  require leads_to(before, start, last), link_at(before, last) == 0, 0 <= start
  require last < before.size < after.size, before.size <= u32.max_value()
  require link_at(after, last) == before.size, link_at(after, before.size) == 0
  require every at in start..last {
    if leads_to(before, start, at) { link_at(after, at) == link_at(before, at) }
  }

  decreases last - start
  claim every at: Int {
    leads_to(after, start, at) == (leads_to(before, start, at) or at == before.size)
  }

  if start != last {
    links_reach_appended(before, after, last, link_at(before, start))
  }
}

// The steps of `reduce_for`'s walk along a message.

part of paramblock

proof fn room_is_found(description: [u8], kind: Int, at: Int) {
  require 0 <= at < description.size, is_record(description, at), kind_at(description, at) == kind
  require is_first_of_its_kind(description, at)
  claim room_for(description, kind) == size_at(description, at)
}

proof fn cutting_loses_the_same(message: Message, record: PlacedRecord, room: Int) {
  require 16 <= room <= u32.max_value()
  claim every count in 0..=record.layout.fields.size {
    message.fields_lost(record, record.layout.whole_fields_within(room), count)
      == message.fields_lost(record, room, count)
  }
}

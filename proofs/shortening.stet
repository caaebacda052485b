// The steps of `short_form`'s walk along a message.

part of paramblock

proof fn short_records_are_apart(message: Message, index: Int) {
  require 0 <= index <= message.records.size
  decreases index
  claim every i in 0..index {
    message.short_start(i) + message.short_size(message.records[i]) <= message.short_start(index)
  }

  if index > 0 { short_records_are_apart(message, index - 1) }
}

proof fn shorten_a_record(message: Message, before: [u8], after: [u8], index: Int) {
  require 0 <= index < message.records.size, message.is_shortened_to(before, index)

  spec record = message.records[index]
  spec copied = message.block[record.at..record.at + message.short_size(record)]

  require is_appended(before, after, message.short_start(index - 1), copied)

  claim message.is_shortened_to(after, index + 1)

  prove message.is_short_copy(record, after, before.size)
  if index > 0 { short_records_are_apart(message, index - 1) }
  prove every i in 0..index {
    message.is_short_copy(message.records[i], after, message.short_start(i))
  }
}

proof fn short_form_is_a_chain(message: Message, block: [u8]) {
  require message.is_shortened_to(block, message.records.size)
  claim is_well_formed(block)
  claim every at: Int {
    is_record(block, at) == any i in 0..message.records.size { message.short_start(i) == at }
  }

  records_are(block, range_list(0, message.records.size).map(i => message.short_start(i)))
  prove every i, record in message.records {
    has_sound_header(block, message.short_start(i))
      and kind_at(block, message.short_start(i)) == record.layout.kind
  }

  prove every i in 0..message.records.size, j in 0..message.records.size {
    if i != j {
      kind_at(block, message.short_start(i)) != kind_at(block, message.short_start(j))
    }
  }
}

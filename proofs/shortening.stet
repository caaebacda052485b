// The steps of `short_form`'s walk along a message, and what a receiver makes of the result.

part of paramblock

proof fn short_records_are_apart(message: Message, index: Int) {
  require 0 <= index <= message.records.size
  decreases index
  claim every i in 0..index {
    message.short_start(i) + message.short_size(message.records[i]) <= message.short_start(index)
  }

  if index > 0 { short_records_are_apart(message, index - 1) }
}

proof fn shorten_a_record(message: Message, before: [u8], after: [u8], index: Int) {
  require 0 <= index < message.records.size, message.is_shortened_to(before, index)

  spec record = message.records[index]
  spec copied = message.block[record.at..record.at + message.short_size(record)]

  require is_appended(before, after, message.short_start(index - 1), copied)

  claim message.is_shortened_to(after, index + 1)

  prove message.is_short_copy(record, after, before.size)
  if index > 0 { short_records_are_apart(message, index - 1) }
  prove every i in 0..index {
    message.is_short_copy(message.records[i], after, message.short_start(i))
  }
}

proof fn short_form_is_a_chain(message: Message, block: [u8]) {
  require message.is_shortened_to(block, message.records.size)
  claim is_well_formed(block)
  claim every at: Int {
    is_record(block, at) == any i in 0..message.records.size { message.short_start(i) == at }
  }

  records_are(block, range_list(0, message.records.size).map(i => message.short_start(i)))
  prove every i, record in message.records {
    has_sound_header(block, message.short_start(i))
      and kind_at(block, message.short_start(i)) == record.layout.kind
  }

  // No kind comes twice, since none does in the message.
  prove every i in 0..message.records.size, j in 0..message.records.size {
    if i != j {
      kind_at(block, message.short_start(i)) != kind_at(block, message.short_start(j))
    }
  }
}

proof fn short_form_has_the_kinds(message: Message, block: [u8], kind: u32) {
  require message.is_shortened_to(block, message.records.size)
  claim has_kind(block, kind) == (message.record_of(kind) is not none)
  claim has_kind(message.block, kind) == (message.record_of(kind) is not none)

  message_is_a_chain(message)
  short_form_is_a_chain(message, block)
}

proof fn only_zeros_are_cut(message: Message, record: PlacedRecord) {
  require message.records.has(record)
  claim every i in record.at + message.short_size(record)..record.at + record.size {
    message.block[i] == 0
  }

  fits_if_rest_is_zeros(message, record, message.short_size(record))
}

// A cut at the end of one of a layout's fields doesn't split a field of any other version.
proof fn cut_splits_no_field(ours: Layout, theirs: Layout, size: RecordSize) {
  require ours.is_version_of(theirs)
  require ours.whole_fields_within(size) == size
  claim theirs.whole_fields_within(size) == min(size, theirs.size)
}

proof fn short_copy_is_accepted_alike(
  message: Message,
  record: PlacedRecord,
  block: [u8],
  at: Int,
  receiver: Schema,
) {
  require receiver.is_compatible_with_message(message), message.is_short_copy(record, block, at)
  require 0 <= at, has_sound_header(block, at), is_first_of_its_kind(block, at)
  claim receiver.accepts_record(block, at) == receiver.accepts_record(message.block, record.at)

  message_is_a_chain(message)
  only_zeros_are_cut(message, record)
  size = message.short_size(record)
  if receiver.layout_of(record.layout.kind) is some(layout) {
    if size < record.size { cut_splits_no_field(record.layout, layout, size) }
    first = layout.whole_fields_within(size)
    prove (every i in at + first..at + size { block[i] == 0 })
      == every i in record.at + first..record.at + size { message.block[i] == 0 }
  }
}

proof fn short_form_is_accepted_alike(message: Message, block: [u8], receiver: Schema) {
  require message.is_shortened_to(block, message.records.size)
  claim if receiver.is_compatible_with_message(message) {
    receiver.accepts(block) == receiver.accepts(message.block)
  }

  message_is_a_chain(message)
  short_form_is_a_chain(message, block)
  prove kind_at(block, message.short_start(0)) == message.records[0].layout.kind
  if receiver.is_compatible_with_message(message) {
    prove every i, record in message.records {
      receiver.accepts_record(block, message.short_start(i))
        == receiver.accepts_record(message.block, record.at)
    } by {
      short_copy_is_accepted_alike(message, record, block, message.short_start(i), receiver)
    }
  }
}

// The view is one of the message's records, up to its last field that's set.
spec fn Record.is_shortened_from(self, message: Message) -> Bool {
  message.record_of(@kind) is some(sent)
    and @is_cut_from(message, sent)
    and @bytes.size == message.short_size(sent)
}

proof fn view_of_short_form(message: Message, block: [u8], view: Record) {
  require message.is_shortened_to(block, message.records.size), view.is_in(block)
  claim view.is_shortened_from(message)

  short_form_is_a_chain(message, block)
}

// A lemma has to hold for any `Value`, so this is a function, which is proved for each of ours.
fn zeros_are_the_default<T: Value + Plain>(field: Field<T>, bytes: [u8], start: Size) {
  spec end = start + T.width
  claim if end <= bytes.size and (every byte in bytes[start..end] { byte == 0 }) {
    identical(T.decode(bytes[start..end], field.default), field.default)
  }
}

proof fn own_field_is_kept_or_zeros<T: Value + Plain>(
  message: Message,
  view: Record,
  field: Field<T>,
) {
  spec start = message.start_of(field)
  spec end = field.offset + T.width

  require message.has_field(field), view.kind == field.kind, view.is_shortened_from(message)

  claim if end <= view.bytes.size {
    message.is_long_enough_for(field)
      and view.bytes[field.offset..end] == message.block[start..start + T.width]
  } else {
    every byte in message.block[start..start + T.width] { byte == 0 }
  }
}

// The view begins a longer one, and those of its layout's fields that it lacks are zeros there.
spec fn Record.lacks_only_zeros_of(self, longer: Record) -> Bool {
  @bytes.size <= longer.bytes.size
    and every i in 16..@bytes.size { @bytes[i] == longer.bytes[i] }
    and every placed in @layout.fields {
      if @bytes.size < placed.end <= longer.bytes.size {
        every i in placed.start..placed.end { longer.bytes[i] == 0 }
      }
    }
}

proof fn view_loses_only_zeros(
  message: Message,
  block: [u8],
  receiver: Schema,
  before: Record,
  after: Record,
) {
  require message.is_shortened_to(block, message.records.size)
  require receiver.accepts(message.block), before.is_in(message.block)
  require receiver.accepts(block), after.is_in(block), after.kind == before.kind
  require receiver.layout_of(before.kind) == before.layout, after.layout == before.layout
  claim after.lacks_only_zeros_of(before)

  view_of_request(message, receiver, before)
  view_of_short_form(message, block, after)
  if message.record_of(after.kind) is some(sent) { only_zeros_are_cut(message, sent) }
}

proof fn read_field_is_kept_or_zeros<T: Value + Plain>(
  before: Record,
  after: Record,
  field: Field<T>,
) {
  require after.lacks_only_zeros_of(before)

  spec end = field.offset + T.width
  claim if after.layout.has_field(field) and end <= after.bytes.size {
    after.bytes[field.offset..end] == before.bytes[field.offset..end]
  }

  claim if after.layout.has_field(field) and after.bytes.size < end <= before.bytes.size {
    every byte in before.bytes[field.offset..end] { byte == 0 }
  }
}

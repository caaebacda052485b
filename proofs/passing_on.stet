// The steps of `take_over`'s walk along a block, and what the next receiver makes of the result.

part of paramblock

// The message has a copy of each record before byte `done`, in their order, and no others.
spec fn Message.has_taken_before(self, block: [u8], schema: Schema, done: Int) -> Bool {
  opaque
  @records[0].layout == schema.root
    and every record in @records { has_kind_before(block, record.layout.kind, done) }
    and every at in 0..done {
      if is_record(block, at) {
        any record in @records { @is_copy_of(record, block, at, schema) }
      }
    }
    and @has_order_of(block, done)
}

proof fn take_the_first(schema: Schema, block: [u8], message: Message) {
  require has_sound_header(block, 0), message.records.size == 1
  require message.records[0].layout == schema.root,
    message.is_copy_of(message.records[0], block, 0, schema)
  claim message.has_taken_before(block, schema, next_or_end(block, 0))
}

proof fn repeat_was_taken(schema: Schema, block: [u8], message: Message, at: Int) {
  require message.has_taken_before(block, schema, at)
  claim is_first_of_its_kind(block, at) == (message.index_of(u32(kind_at(block, at))) is none)
}

proof fn take_a_record(schema: Schema, block: [u8], before: Message, after: Message, at: Int) {
  spec added = after.records[after.records.size - 1]
  spec done = next_or_end(block, at)

  require is_record(block, at), has_sound_header(block, at), is_first_of_its_kind(block, at)
  require before.has_taken_before(block, schema, at)
  require after.records == before.records + [added], after.is_copy_of(added, block, at, schema)
  require every record in before.records { after.has_body_of(record, before.block, record.at) }

  claim after.has_taken_before(block, schema, done)

  follow_link(block, at)

  prove every earlier in 0..at, record in before.records {
    if before.is_copy_of(record, block, earlier, schema) {
      after.is_copy_of(record, block, earlier, schema)
    }
  }

  prove every record in before.records { has_kind_before(block, record.layout.kind, at) }
  prove before.has_order_of(block, at)
  prove after.has_order_of(block, done)
}

proof fn all_are_taken(schema: Schema, block: [u8], message: Message) {
  require schema.can_take_over(block), message.has_taken_before(block, schema, block.size)
  claim message.is_taken_from(block, schema)
}

// The size of those of the schema's layouts that a message has, which limits the room in it.
spec fn Schema.size_of_kinds_in(self, message: Message) -> Int {
  opaque

  claim result >= @root.size

  @root.size + @extensions.sum(layout => layout.size_in(message))
}

spec fn Layout.size_in(self, message: Message) -> Int {
  if message.index_of(@kind) is none { 0 } else { @size }
}

proof fn kinds_are_within_total(schema: Schema, message: Message) {
  claim schema.size_of_kinds_in(message) <= schema.total_size()
}

proof fn count_a_kind(schema: Schema, before: Message, after: Message) {
  spec added = after.records[after.records.size - 1]

  require before.records[0].layout.kind == schema.root.kind
  require after.records == before.records + [added], schema.has_fields_of(added.layout)

  claim schema.size_of_kinds_in(after) >= schema.size_of_kinds_in(before) + added.layout.size - 16

  prove every layout in schema.extensions {
    layout.kind == added.layout.kind or layout.size_in(after) == layout.size_in(before)
  }

  if schema.extensions.find_where(layout => layout.kind == added.layout.kind) is some(index) {
    sum_differs_at(
      schema.extensions,
      index,
      layout => layout.size_in(after),
      layout => layout.size_in(before),
    )
  }
}

proof fn copy_has_the_same_fields(block: [u8], at: Int, wrapper: Schema, receiver: Schema) {
  require receiver.is_compatible_with_schema(wrapper), has_sound_header(block, at)

  spec kept = wrapper.size_kept_at(block, at)
  claim 16 <= kept <= size_at(block, at)
    and if receiver.layout_of(u32(kind_at(block, at))) is some(layout) {
      layout.whole_fields_within(kept) == layout.whole_fields_within(size_at(block, at))
    }
}

proof fn copy_has_the_same_zeros(
  message: Message,
  record: PlacedRecord,
  block: [u8],
  at: Int,
  first: Int,
) {
  require message.has_body_of(record, block, at), first >= 16
  claim (every i in record.at + first..record.at + record.size { message.block[i] == 0 })
    == every i in at + first..at + record.size { block[i] == 0 }
}

proof fn copy_is_accepted_alike(
  block: [u8],
  at: Int,
  wrapper: Schema,
  passed: Message,
  record: PlacedRecord,
  receiver: Schema,
) {
  require receiver.is_compatible_with_schema(wrapper), wrapper.can_take_over_record(block, at)
  require passed.records.has(record), passed.is_copy_of(record, block, at, wrapper)
  require at != 0 or kind_at(block, 0) == receiver.root.kind
  claim receiver.accepts_record(passed.block, record.at) == receiver.accepts_record(block, at)

  message_is_a_chain(passed)
  copy_has_the_same_fields(block, at, wrapper, receiver)
  if receiver.layout_of(record.layout.kind) is some(layout) {
    copy_has_the_same_zeros(passed, record, block, at, layout.whole_fields_within(record.size))
  }
}

proof fn passed_is_accepted_alike(block: [u8], wrapper: Schema, passed: Message, receiver: Schema) {
  require wrapper.can_take_over(block), passed.is_taken_from(block, wrapper)
  claim if receiver.is_compatible_with_schema(wrapper) {
    receiver.accepts(passed.block) == receiver.accepts(block)
  }

  message_is_a_chain(passed)
  prove passed.records[0].layout == wrapper.root
  prove every record in passed.records { has_kind(block, record.layout.kind) }
  prove every at: Int {
    if is_record(block, at) {
      any record in passed.records { record.layout.kind == kind_at(block, at) }
    }
  }

  if receiver.is_compatible_with_schema(wrapper) and receiver.root.kind == wrapper.root.kind {
    prove every at in 0..block.size, record in passed.records {
      if is_record(block, at) and kind_at(block, at) == record.layout.kind {
        receiver.accepts_record(passed.block, record.at) == receiver.accepts_record(block, at)
      }
    } by {
      copy_is_accepted_alike(block, at, wrapper, passed, record, receiver)
    }
  }
}

proof fn same_kind_is_a_copy(
  block: [u8],
  at: Int,
  wrapper: Schema,
  passed: Message,
  record: PlacedRecord,
) {
  require passed.is_taken_from(block, wrapper), passed.records.has(record)
  require is_record(block, at), kind_at(block, at) == record.layout.kind
  claim passed.is_copy_of(record, block, at, wrapper)
}

proof fn kinds_are_passed(block: [u8], wrapper: Schema, passed: Message, kind: u32) {
  require passed.is_taken_from(block, wrapper)
  claim has_kind(passed.block, kind) == has_kind(block, kind)

  message_is_a_chain(passed)
}

// Two views of a record have the same whole fields of this layout, with the same bytes.
spec fn Layout.sees_alike(self, before: Record, after: Record) -> Bool {
  16 <= after.bytes.size <= before.bytes.size
    and every placed in @fields {
      (placed.end <= after.bytes.size) == (placed.end <= before.bytes.size)
    }
    and every i in 16..after.bytes.size { after.bytes[i] == before.bytes[i] }
}

proof fn view_is_passed(
  block: [u8],
  wrapper: Schema,
  passed: Message,
  receiver: Schema,
  before: Record,
  after: Record,
) {
  require wrapper.can_take_over(block), passed.is_taken_from(block, wrapper)
  require before.is_in(block), after.is_in(passed.block), after.kind == before.kind
  require receiver.layout_of(before.kind) == before.layout,
    receiver.is_compatible_with_schema(wrapper)
  claim before.layout.sees_alike(before, after)

  message_is_a_chain(passed)
  prove every at in 0..block.size, record in passed.records {
    if is_record(block, at) and before.is_at(block, at) and after.is_at(passed.block, record.at) {
      before.layout.sees_alike(before, after)
    }
  } by {
    same_kind_is_a_copy(block, at, wrapper, passed, record)
    copy_has_the_same_fields(block, at, wrapper, receiver)
  }
}

proof fn field_is_passed<T: Value + Plain>(
  block: [u8],
  wrapper: Schema,
  passed: Message,
  receiver: Schema,
  before: Record,
  after: Record,
  field: Field<T>,
) {
  spec end = field.offset + T.width

  require wrapper.can_take_over(block), passed.is_taken_from(block, wrapper)
  require before.is_in(block), after.is_in(passed.block), after.kind == before.kind
  require receiver.layout_of(before.kind) == before.layout

  claim if receiver.is_compatible_with_schema(wrapper) and before.layout.has_field(field) {
    (end <= after.bytes.size) == (end <= before.bytes.size)
      and if end <= after.bytes.size {
        after.bytes[field.offset..end] == before.bytes[field.offset..end]
      }
  }

  if receiver.is_compatible_with_schema(wrapper) {
    view_is_passed(block, wrapper, passed, receiver, before, after)
  }
}

// Taking over a block that was received, so as to pass it on with the parts that aren't understood.

part of paramblock

// The longest block that can be taken over, which is 16 MiB.
pub const max_take_over_size = 16 << 20

// Copies a block's records into a message, which can be changed, extended, sent, reduced or used as
// a reply. The block is checked as `read` checks it, except that no kind may come twice, and that
// unknown fields and unknown required extensions are kept for the next receiver to judge. So a side
// that acts on the request itself still has to read it.
pub fn Schema.take_over(self, bytes: [u8]) -> Message fails Refusal {
  claim if succeeds { @can_take_over(bytes) and result.is_taken_from(bytes, self) }

  // Nothing else is refused, so long as links could reach across both the block and the schema.
  claim if @can_take_over(bytes) and bytes.size + @total_size() <= u32.max_value() { succeeds }

  claim never panics
  claim terminates

  if bytes.size > max_take_over_size { fail Refusal.too_long }

  first = read_header(bytes, 0)
  if first.kind != @root.kind { fail Refusal.wrong_root(first.kind) }
  root_size = @root.size_to_keep(bytes[..first.size])
  root = PlacedRecord { layout: @root, at: 0, size: root_size }
  var message = Message.starting_with(root, bytes[header_size..root_size])

  proof follow_link(bytes, 0)
  proof take_the_first(self, bytes, message)
  var at = first.next, indexes = Map<u32, Size>()
  indexes[first.kind] = 0
  while at != 0 {
    invariant at == 0 or is_record(bytes, at)
    invariant indexes.size == message.records.size and are_indexed(message.records, indexes)
    invariant message.has_taken_before(bytes, self, if at == 0 { bytes.size } else { at })
    invariant message.block.size
      <= (if at == 0 { bytes.size } else { at }) + @size_of_kinds_in(message)
    invariant every earlier: Int {
      if is_record(bytes, earlier) and (at == 0 or earlier < at) {
        @can_take_over_record(bytes, earlier)
      }
    }

    decreases if at == 0 { 0 } else { bytes.size - at }

    proof follow_link(bytes, at)
    proof repeat_was_taken(self, bytes, message, at)

    header = read_header(bytes, at)
    earlier_index = indexes.put(header.kind, message.records.size)
    if earlier_index is not none { fail Refusal.repeated(header.kind) }

    layout = @layout_or_empty(header.kind)
    size = layout.size_to_keep(bytes[at..at + header.size])

    // With a schema of nearly 4 GiB, the room for its fields can put a record beyond any link.
    proof kinds_are_within_total(self, message)
    if message.block.size > u32.max_value() { fail Refusal.too_long }

    record = PlacedRecord {
      layout,
      at: message.block.size,
      size,
      is_required_extension: header.is_required,
    }

    spec before = message
    message.append(record, bytes[at + header_size..at + size])
    proof take_a_record(self, bytes, before, message, at)
    proof count_a_kind(self, before, message)
    at = header.next
  }

  message.taken_indexes = indexes
  proof all_are_taken(self, bytes, message)
  message
}

spec fn Schema.can_take_over(self, block: [u8]) -> Bool {
  block.size <= 16_777_216 and kind_at(block, 0) == @root.kind and every at: Int {
    if is_record(block, at) { @can_take_over_record(block, at) }
  }
}

// Any kind may come once, so long as the record doesn't end inside a known field that's set.
spec fn Schema.can_take_over_record(self, block: [u8], at: Int) -> Bool {
  0 <= at
    and has_sound_header(block, at)
    and is_first_of_its_kind(block, at)
    and every i in at + @size_kept_at(block, at)..at + size_at(block, at) { block[i] == 0 }
}

spec fn Schema.size_kept_at(self, block: [u8], at: Int) -> Int {
  size = size_at(block, at)
  if @layout_of(u32(kind_at(block, at))) is some(layout) and 16 <= size < layout.size {
    return layout.whole_fields_within(size)
  }

  size
}

spec fn Schema.total_size(self) -> Int { @root.size + @extensions.sum(layout => layout.size) }

// The message has a copy of each of the block's records, in their order, and no others.
spec fn Message.is_taken_from(self, block: [u8], schema: Schema) -> Bool {
  opaque
  @records[0].layout == schema.root
    and every record in @records { has_kind(block, record.layout.kind) }
    and every at: Int {
      if is_record(block, at) {
        any record in @records { @is_copy_of(record, block, at, schema) }
      }
    }
    and @has_order_of(block, block.size)
}

// Those of the block's records that are before byte `done` are in the same order in the message.
spec fn Message.has_order_of(self, block: [u8], done: Int) -> Bool {
  opaque
  every a in 0..done, b in a..done, i in 0..@records.size, j in 0..i {
    not (is_record(block, a)
      and is_record(block, b)
      and @records[i].layout.kind == kind_at(block, a)
      and @records[j].layout.kind == kind_at(block, b))
  }
}

// The record has the kind, mark, size and contents of the one at `at`, and the schema's fields.
spec fn Message.is_copy_of(
  self,
  record: PlacedRecord,
  block: [u8],
  at: Int,
  schema: Schema,
) -> Bool {
  record.layout.kind == kind_at(block, at)
    and schema.has_fields_of(record.layout)
    and record.flags() == (if at == 0 { 0 } else { flags_at(block, at) })
    and record.size == schema.size_kept_at(block, at)
    and @has_body_of(record, block, at)
}

spec fn Schema.has_fields_of(self, layout: Layout) -> Bool {
  if @layout_of(layout.kind) is some(known) { layout == known } else { layout.fields.is_empty() }
}

spec fn Message.has_body_of(self, record: PlacedRecord, block: [u8], at: Int) -> Bool {
  0 <= at
    and at + record.size <= block.size
    and record.at + record.size <= @block.size
    and @block[record.at + 16..record.at + record.size] == block[at + 16..at + record.size]
}

// A kind that the schema lacks gets a layout with no fields, so all of its body is unknown bytes.
fn Schema.layout_or_empty(self, kind: u32) -> Layout {
  claim result.kind == kind and @has_fields_of(result)

  if @layout_of(kind) is some(layout) { return layout }
  Layout { kind, name: "record kind {kind}", size: header_size, fields: [] }
}

// A size that ends inside a known field is cut back to that field's start, unless the field is set.
fn Layout.size_to_keep(self, record: [u8]) -> RecordSize fails Refusal {
  require header_size <= record.size <= u32.max_value()
  spec kept = if record.size >= @size { record.size } else { @whole_fields_within(record.size) }
  claim succeeds == every i in kept..record.size { record[i] == 0 }
  claim if succeeds { result == kept }

  if record.size >= @size { return record.size }
  @check_tail(record)
  @whole_fields_within(record.size)
}

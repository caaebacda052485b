// Taking over a block that was received, so as to pass it on with the parts that aren't understood.

part of paramblock

// The longest block that can be taken over, which is 16 MiB.
pub const max_take_over_size = 16 << 20

// Copies a block's records into a message, which can be changed, extended, sent, reduced or used as
// a reply. The block is checked as `read` checks it, except that no kind may come twice, and that
// unknown fields and unknown required extensions are kept for the next receiver to judge. So a side
// that acts on the request itself still has to read it.
pub fn Schema.take_over(self, bytes: [u8]) -> Message fails Refusal {
  claim if succeeds { @can_take_over(bytes) and result.is_taken_from(bytes, self) }

  // Nothing else is refused, so long as links could reach across both the block and the schema.
  claim if @can_take_over(bytes) and bytes.size + @total_size() <= u32.max_value() { succeeds }

  claim never panics
  claim terminates

  if bytes.size > max_take_over_size { fail Refusal.too_long }

  first = read_header(bytes, 0)
  if first.kind != @root.kind { fail Refusal.wrong_root(first.kind) }
  var message = take_first(@root, bytes[..@root.size_to_keep(bytes[..first.size])])

  proof follow_link(bytes, 0)
  proof take_the_first(self, bytes, message)
  var at = first.next
  while at != 0 {
    invariant at == 0 or is_record(bytes, at)
    invariant message.taken_indexes.size == message.records.size
    invariant message.has_taken_before(bytes, self, if at == 0 { bytes.size } else { at })
    invariant message.block.size
      <= (if at == 0 { bytes.size } else { at }) + @size_of_kinds_in(message)
    invariant every earlier: Int {
      if is_record(bytes, earlier) and (at == 0 or earlier < at) {
        @can_take_record(bytes, earlier)
      }
    }

    decreases if at == 0 { 0 } else { bytes.size - at }

    proof follow_link(bytes, at)
    proof repeat_was_taken(self, bytes, message, at)

    header = read_header(bytes, at)
    if message.index_of(header.kind) is not none { fail Refusal.repeated(header.kind) }

    layout = @layout_or_empty(header.kind)
    size = layout.size_to_keep(bytes[at..at + header.size])

    // With a schema of nearly 4 GiB, the room for its fields can put a record beyond any link.
    proof kinds_are_within_total(self, message)
    if message.block.size > u32.max_value() { fail Refusal.too_long }

    spec before = message
    message.take_extension(layout, header.is_required, bytes[at..at + size])
    proof take_a_record(self, bytes, before, message, at)
    proof count_a_kind(self, before, message)
    at = header.next
  }

  proof all_are_taken(self, bytes, message)
  message
}

spec fn Schema.can_take_over(self, block: [u8]) -> Bool {
  block.size <= 16_777_216 and kind_at(block, 0) == @root.kind and every at: Int {
    if is_record(block, at) { @can_take_record(block, at) }
  }
}

// Any kind may come once, so long as the record doesn't end inside a known field that's set.
spec fn Schema.can_take_record(self, block: [u8], at: Int) -> Bool {
  0 <= at
    and has_sound_header(block, at)
    and is_first_of_its_kind(block, at)
    and every i in at + @size_kept_at(block, at)..at + size_at(block, at) { block[i] == 0 }
}

spec fn Schema.size_kept_at(self, block: [u8], at: Int) -> Int {
  size = size_at(block, at)
  if @layout_of(u32(kind_at(block, at))) is some(layout) and 16 <= size < layout.size {
    return layout.whole_fields_within(size)
  }

  size
}

spec fn Schema.total_size(self) -> Int { @root.size + @extensions.sum(layout => layout.size) }

// The message has a copy of each of the block's records, in their order, and no others.
spec fn Message.is_taken_from(self, block: [u8], schema: Schema) -> Bool {
  opaque
  @records[0].layout == schema.root
    and every record in @records { has_kind(block, record.layout.kind) }
    and every at: Int {
      if is_record(block, at) {
        any record in @records { @is_copy_of(record, block, at, schema) }
      }
    }
    and @has_order_of(block, block.size)
}

// Those of the block's records that are before byte `done` are in the same order in the message.
spec fn Message.has_order_of(self, block: [u8], done: Int) -> Bool {
  opaque
  every a in 0..done, b in a..done, i in 0..@records.size, j in 0..i {
    not (is_record(block, a)
      and is_record(block, b)
      and @records[i].layout.kind == kind_at(block, a)
      and @records[j].layout.kind == kind_at(block, b))
  }
}

// The record has the kind, mark, size and contents of the one at `at`, and the schema's fields.
spec fn Message.is_copy_of(
  self,
  record: PlacedRecord,
  block: [u8],
  at: Int,
  schema: Schema,
) -> Bool {
  record.layout.kind == kind_at(block, at)
    and schema.has_fields_of(record.layout)
    and record.flags() == (if at == 0 { 0 } else { flags_at(block, at) })
    and record.size == schema.size_kept_at(block, at)
    and @has_body_of(record, block, at)
}

spec fn Schema.has_fields_of(self, layout: Layout) -> Bool {
  if @layout_of(layout.kind) is some(known) { layout == known } else { layout.fields.is_empty() }
}

spec fn Message.has_body_of(self, record: PlacedRecord, block: [u8], at: Int) -> Bool {
  0 <= at
    and at + record.size <= block.size
    and record.at + record.size <= @block.size
    and @block[record.at + 16..record.at + record.size] == block[at + 16..at + record.size]
}

// A kind that the schema lacks gets a layout with no fields, so all of its body is unknown bytes.
fn Schema.layout_or_empty(self, kind: u32) -> Layout {
  claim result.kind == kind and @has_fields_of(result)

  if @layout_of(kind) is some(layout) { return layout }
  Layout { kind, name: "record kind {kind}", size: header_size, fields: [] }
}

// A size that ends inside a known field is cut back to that field's start, unless the field is set.
fn Layout.size_to_keep(self, record: [u8]) -> RecordSize fails Refusal {
  require header_size <= record.size <= u32.max_value()
  spec kept = if record.size >= @size { record.size } else { @whole_fields_within(record.size) }
  claim succeeds == every i in kept..record.size { record[i] == 0 }
  claim if succeeds { result == kept }

  if record.size >= @size { return record.size }
  @check_tail(record)
  @whole_fields_within(record.size)
}

// Starts a message with a copy of a block's first record, apart from its required bit.
fn take_first(layout: Layout, bytes: [u8]) -> Message {
  proved require layout.can_hold(bytes)
  claim result.records == [PlacedRecord { layout, at: 0, size: bytes.size }]
  claim result.has_body_of(result.records[0], bytes, 0) and result.taken_indexes.size == 1

  var block = List<u8>()
  append_with_room(edit block, 0, bytes, layout)
  block.store_le32(flags_offset, 0)

  var taken_indexes = Map<u32, Size>()
  taken_indexes[layout.kind] = 0
  first = PlacedRecord { layout, at: 0, size: bytes.size }
  Message { block, records: [first], taken_indexes }
}

fn Message.take_extension(
  edit self,
  take layout: Layout,
  is_required_extension: Bool,
  bytes: [u8],
) {
  proved require layout.can_hold(bytes), flags_at(bytes, 0) == Int(is_required_extension)
  proved require @index_of(layout.kind) is none, @taken_indexes.size == @records.size
  proved require @block.size <= u32.max_value()
  spec added = PlacedRecord {
    layout: old layout,
    at: old @block.size,
    size: bytes.size,
    is_required_extension,
  }

  claim @records == old @records + [added] and @has_body_of(added, bytes, 0)
  claim every record in old @records { @has_body_of(record, old @block, record.at) }
  claim @taken_indexes.size == @records.size

  at = @block.size
  append_with_room(edit @block, @records[@records.size - 1].at, bytes, layout)
  @taken_indexes[layout.kind] = @records.size
  @records.push(PlacedRecord { layout, at, size: bytes.size, is_required_extension })
}

// The bytes are a record of this kind, and don't end inside one of its fields.
spec fn Layout.can_hold(self, bytes: [u8]) -> Bool {
  16 <= bytes.size <= u32.max_value()
    and kind_at(bytes, 0) == @kind
    and (bytes.size >= @size or @whole_fields_within(bytes.size) == bytes.size)
}

// Appends a record, and room for the fields that it lacks, so that setting one won't allocate.
fn append_with_room(edit block: List<u8>, last_at: Size, record: [u8], layout: Layout) {
  append_record(edit block, last_at, record)
  if record.size < layout.size { block.grow_by(layout.size - record.size, 0) }
}

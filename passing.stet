// Taking over a block that was received, so as to pass it on with the parts that aren't understood.

part of paramblock

// The longest block that can be taken over, which is 16 MiB.
pub const max_take_over_size = 16 << 20

// Copies a block's records into a message, which can be changed, extended, sent, reduced or used as
// a reply. The block is checked as `read` checks it, except that no kind may come twice, and that
// unknown fields and unknown required extensions are kept for the next receiver to judge. So a side
// that acts on the request itself still has to read it.
pub fn Schema.take_over(self, bytes: [u8]) -> Message fails Refusal {
  claim never panics
  claim terminates

  if bytes.size > max_take_over_size { fail Refusal.too_long }

  first = read_header(bytes, 0)
  if first.kind != @root.kind { fail Refusal.wrong_root(first.kind) }
  var message = take_first(@root, bytes[..@root.size_to_keep(bytes[..first.size])])

  var at = first.next
  while at != 0 {
    invariant message.taken_indexes.size == message.records.size
    decreases if at == 0 { 0 } else { bytes.size - at }

    header = read_header(bytes, at)
    if message.index_of(header.kind) is not none { fail Refusal.repeated(header.kind) }

    layout = @layout_or_empty(header.kind)
    size = layout.size_to_keep(bytes[at..at + header.size])

    // With a schema of nearly 4 GiB, the room for its fields can put a record beyond any link.
    if message.block.size > u32.max_value() { fail Refusal.too_long }

    need: Need = if header.is_required { :required } else { :optional }
    message.take_extension(layout, need, bytes[at..at + size])
    at = header.next
  }

  message
}

// A kind that the schema lacks gets a layout with no fields, so all of its body is unknown bytes.
fn Schema.layout_or_empty(self, kind: u32) -> Layout {
  if @layout_of(kind) is some(layout) { return layout }
  Layout { kind, name: "record kind {kind}", size: header_size, fields: [] }
}

// A size that ends inside a known field is cut back to that field's start, unless the field is set.
fn Layout.size_to_keep(self, record: [u8]) -> RecordSize fails Refusal {
  require header_size <= record.size <= u32.max_value()

  if record.size >= @size { return record.size }
  @check_tail(record)
  @whole_fields_within(record.size)
}

// Starts a message with a copy of a block's first record, apart from its required bit.
fn take_first(layout: Layout, bytes: [u8]) -> Message {
  proved require layout.can_hold(bytes)

  var block = List<u8>()
  append_with_room(edit block, 0, bytes, layout)
  block.store_le32(flags_offset, 0)

  var taken_indexes = Map<u32, Size>()
  taken_indexes[layout.kind] = 0
  first = PlacedRecord { layout, at: 0, size: bytes.size, need: :required }
  Message { block, records: [first], taken_indexes }
}

fn Message.take_extension(edit self, take layout: Layout, need: Need, bytes: [u8]) {
  proved require layout.can_hold(bytes), flags_at(bytes, 0) == Int(need == :required)
  proved require @index_of(layout.kind) is none, @taken_indexes.size == @records.size
  proved require @block.size <= u32.max_value()
  claim @taken_indexes.size == @records.size

  at = @block.size
  append_with_room(edit @block, @records[@records.size - 1].at, bytes, layout)
  @taken_indexes[layout.kind] = @records.size
  @records.push(PlacedRecord { layout, at, size: bytes.size, need })
}

// The bytes are a record of this kind, and don't end inside one of its fields.
spec fn Layout.can_hold(self, bytes: [u8]) -> Bool {
  16 <= bytes.size <= u32.max_value()
    and kind_at(bytes, 0) == @kind
    and (bytes.size >= @size or @whole_fields_within(bytes.size) == bytes.size)
}

// Appends a record, and room for the fields that it lacks, so that setting one won't allocate.
fn append_with_room(edit block: List<u8>, last_at: Size, record: [u8], layout: Layout) {
  append_record(edit block, last_at, record)
  if record.size < layout.size { block.grow_by(layout.size - record.size, 0) }
}

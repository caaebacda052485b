// Taking over a block that was received, so as to pass it on with the parts that aren't understood.

part of paramblock

// The longest block that can be taken over, which is 16 MiB.
pub const max_take_over_size = 16 << 20

// Copies a block's records into a message, which can be changed, extended, sent, reduced or used as
// a reply. The block is checked as `read` checks it, except that no kind may come twice, and that
// unknown fields and unknown required extensions are kept for the next receiver to judge. So a side
// that acts on the request itself still has to read it.
pub fn Schema.take_over(self, bytes: [u8]) -> Message fails Refusal {
  if bytes.size > max_take_over_size { fail Refusal.too_long }

  var block = List<u8>(), records = List<PlacedRecord>(), indexes = Map<u32, Size>(), at = 0
  loop {
    header = read_header(bytes, at)
    if at == 0 and header.kind != @root.kind { fail Refusal.wrong_root(header.kind) }
    if indexes.put(header.kind, records.size) is not none { fail Refusal.repeated(header.kind) }

    layout = @layout_or_empty(header.kind)
    size = layout.size_to_keep(bytes[at..at + header.size])

    // With a schema of nearly 4 GiB, the room for its fields can put a record beyond any link.
    if block.size > u32.max_value() { fail Refusal.too_long }

    need: Need = if at == 0 or header.is_required { :required } else { :optional }
    record = PlacedRecord { layout, at: block.size, size, need }
    put_taken_record(edit block, records.last()?.at else 0, record, bytes[at..at + size])
    records.push(record)

    if header.next == 0 { break }
    at = header.next
  }

  Message { block, records, taken_indexes: indexes }
}

// A kind that the schema lacks gets a layout with no fields, so all of its body is unknown bytes.
fn Schema.layout_or_empty(self, kind: u32) -> Layout {
  if @layout_of(kind) is some(layout) { return layout }
  Layout { kind, name: "record kind {kind}", size: header_size, fields: [] }
}

// A size that ends inside a known field is cut back to that field's start, unless the field is set.
fn Layout.size_to_keep(self, record: [u8]) -> RecordSize fails Refusal {
  require header_size <= record.size <= u32.max_value()

  if record.size >= @size { return record.size }
  @check_tail(record)
  @whole_fields_within(record.size)
}

// Appends a record's bytes, and room for the fields that it lacks, so that setting one of those
// won't have to allocate.
fn put_taken_record(edit block: List<u8>, last_at: Size, record: PlacedRecord, bytes: [u8]) {
  append_record(edit block, last_at, bytes)
  if record.at == 0 { block.store_le32(flags_offset, 0) }
  if record.size < record.layout.size { block.grow_by(record.layout.size - record.size, 0) }
}

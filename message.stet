// Building a block: a request, an answer, or the space for an answer.

part of paramblock

// What a receiver that doesn't know an extension should do: refuse the call, or skip it.
pub type Need = required | optional

// A block that's being built, with each record at its layout's full size. Build it once, away from
// the audio thread, since setting a field and sending it don't allocate.
pub type Message { block: List<u8>, records: List<PlacedRecord> }
  claim @records.size >= 1
  claim every record in @records { record.at + record.layout.size <= @block.size }

type PlacedRecord { layout: Layout, at: Size, need: Need }

// Starts a message with its first record. Every field has its default.
pub fn Message.new(root: Layout) -> Message {
  var block = List<u8>()
  put_blank_record(edit block, root, flags: 0)
  Message { block, records: [PlacedRecord { layout: root, at: 0, need: :required }] }
}

// Adds an extension, of a kind that the message doesn't have yet. Every field has its default.
// Links are u32s, so the records before it have to take less than 4 GiB.
pub fn Message.add(edit self, layout: Layout, need: Need) {
  if @record_of(layout.kind) is not none { panic("the message already has a record of this kind") }
  if @block.size > u32.max_value() { panic("the message is too long for a link to reach its end") }

  at = @block.size
  @block.store_le32(@records[@records.size - 1].at + link_offset, u32(at))
  put_blank_record(edit @block, layout, flags: if need == :required { required_flag } else { 0 })
  @records.push(PlacedRecord { layout, at, need })
}

// Sets a field. The message has to have its record, in a version that has the field.
pub fn Message.set<T: Value>(edit self, field: Field<T>, value: T) {
  claim never allocates

  record = @record_of(field.kind) else panic("the message has no record of this field's kind")
  if record.layout.is_too_old_for(field) { panic("the record is too old for this field") }
  if not record.layout.has_field(field) { from_another_layout() }

  start = record.at + field.offset
  value.encode(field.default, edit @block[start..start + T.width])
}

// The block to send.
pub fn Message.bytes(self) -> [u8] { @block }

fn Message.record_of(self, kind: u32) -> read PlacedRecord? {
  claim (result is not none) == @records.any(record => record.layout.kind == kind)
  claim if result is some(record) { record.layout.kind == kind and @records.has(record) }

  @records.first_where(record => record.layout.kind == kind)
}

fn Message.bytes_of(self, record: PlacedRecord) -> [u8] {
  from self

  @block[record.at..record.at + record.layout.size]
}

// A block with each of the schema's records at its full size, and nothing set. It serves both as
// the space to offer for a reply, and as a description of what this side understands.
pub fn Schema.blank(self) -> List<u8> {
  var message = Message(@root)
  for layout in @extensions { message.add(layout, :optional) }
  take message.block
}

fn put_blank_record(edit block: List<u8>, layout: Layout, flags: u32) {
  block.put_le32(u32(layout.size))
  block.put_le32(layout.kind)
  block.put_le32(0)
  block.put_le32(flags)
  block.grow_by(layout.size - header_size, 0)
}

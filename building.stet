// Starting a message, and adding records to it.

part of paramblock

// What a receiver that doesn't know an extension should do: refuse the call, or skip it.
pub type Need = required | optional

// Starts a message with its first record. Every field has its default.
pub fn Message.new(root: Layout) -> Message {
  claim result.records == [PlacedRecord { layout: root, at: 0, size: root.size }]
  claim every i in 16..result.block.size { result.block[i] == 0 }

  Message.starting_with(PlacedRecord { layout: root, at: 0, size: root.size }, body: [])
}

// Adds an extension, of a kind that the message doesn't have yet. Every field has its default.
// Links are u32s, so the records before it have to take less than 4 GiB.
pub fn Message.add(edit self, layout: Layout, need: Need) {
  spec added = PlacedRecord {
    layout,
    at: old @block.size,
    size: layout.size,
    is_required_extension: need == :required,
  }

  claim @records == old @records + [added]
  claim every i in old @block.size + 16..@block.size { @block[i] == 0 }

  // The fields that were there keep their values.
  claim every record in old @records {
    every i in record.at + 16..record.end() { @block[i] == (old @block)[i] }
  }

  if @record_of(layout.kind) is not none { panic("the message already has a record of this kind") }
  if @block.size > u32.max_value() { panic("the message is too long for a link to reach its end") }

  is_required_extension = need == :required
  @append(
    PlacedRecord { layout, at: @block.size, size: layout.size, is_required_extension },
    body: [],
  )
}

// A message gets its records from this and `append`, whether it's built or taken over. `body` goes
// after the record's header, and any fields that it doesn't reach have their defaults.
fn Message.starting_with(take first: PlacedRecord, body: [u8]) -> Message {
  proved require first.at == 0, not first.is_required_extension, first.can_hold(body)
  claim result.records == [old first]
  claim ends_with_padded(result.block, 16, body)

  var block = List<u8>()
  first.put_into(edit block, body)
  Message { block, records: [first] }
}

inline fn Message.append(edit self, take record: PlacedRecord, body: [u8]) {
  proved require record.at == @block.size, record.at <= u32.max_value()
  proved require @index_of(record.layout.kind) is none, record.can_hold(body)
  claim @records == old @records + [old record]
  claim ends_with_padded(@block, old @block.size + 16, body)
  claim every earlier in old @records {
    every i in earlier.at + 16..earlier.end() { @block[i] == (old @block)[i] }
  }

  @block.store_le32(@records[@records.size - 1].at + link_offset, u32(record.at))
  record.put_into(edit @block, body)
  @records.push(record)
}

spec fn PlacedRecord.can_hold(self, body: [u8]) -> Bool {
  @has_whole_fields() and 16 + body.size <= @size
}

// Ends a block with this record, and with room for the fields that it lacks, so that setting one
// won't allocate.
inline fn PlacedRecord.put_into(self, edit block: List<u8>, body: [u8]) {
  proved require @at == block.size, @can_hold(body)
  claim block.size == @end() and block[..@at] == old block
  claim @has_header_in(block) and ends_with_padded(block, @at + 16, body)

  room = max(@size, @layout.size)
  block.reserve(room)
  block.put_le32(u32(@size))
  block.put_le32(@layout.kind)
  block.put_le32(0)
  block.put_le32(if @is_required_extension { required_flag } else { 0 })
  block.extend(body)
  block.grow_to(@at + room, 0)
}

// From `start` on, the block has `body` and then only zeros.
spec fn ends_with_padded(block: [u8], start: Int, body: [u8]) -> Bool {
  end = start + body.size
  0 <= start
    and end <= block.size
    and block[start..end] == body
    and every i in end..block.size { block[i] == 0 }
}

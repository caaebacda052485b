// Starting a message, and adding records to it.

part of paramblock

// What a receiver that doesn't know an extension should do: refuse the call, or skip it.
pub type Need = required | optional

// Starts a message with its first record. Every field has its default.
pub fn Message.new(root: Layout) -> Message {
  claim result.records == [PlacedRecord { layout: root, at: 0, size: root.size }]
  claim every i in 16..result.block.size { result.block[i] == 0 }

  var block = List<u8>()
  put_blank_record(edit block, root, flags: 0)
  first = PlacedRecord { layout: root, at: 0, size: root.size }
  Message { block, records: [first] }
}

// Adds an extension, of a kind that the message doesn't have yet. Every field has its default.
// Links are u32s, so the records before it have to take less than 4 GiB.
pub fn Message.add(edit self, layout: Layout, need: Need) {
  spec added = PlacedRecord {
    layout,
    at: old @block.size,
    size: layout.size,
    is_required_extension: need == :required,
  }

  claim @records == old @records + [added]
  claim every i in old @block.size + 16..@block.size { @block[i] == 0 }

  // The fields that were there keep their values.
  claim every record in old @records {
    every i in record.at + 16..record.end() { @block[i] == (old @block)[i] }
  }

  if @record_of(layout.kind) is not none { panic("the message already has a record of this kind") }
  if @block.size > u32.max_value() { panic("the message is too long for a link to reach its end") }

  at = @block.size
  @block.store_le32(@records[@records.size - 1].at + link_offset, u32(at))
  put_blank_record(edit @block, layout, flags: if need == :required { required_flag } else { 0 })
  @records.push(PlacedRecord {
    layout,
    at,
    size: layout.size,
    is_required_extension: need == :required,
  })
}

fn put_blank_record(edit block: List<u8>, layout: Layout, flags: u32) {
  spec at = old block.size
  claim block.size == at + layout.size and block[..at] == old block
  claim size_at(block, at) == layout.size and kind_at(block, at) == layout.kind
  claim link_at(block, at) == 0 and flags_at(block, at) == flags
  claim every i in at + 16..block.size { block[i] == 0 }

  block.put_le32(u32(layout.size))
  block.put_le32(layout.kind)
  block.put_le32(0)
  block.put_le32(flags)
  block.grow_by(layout.size - header_size, 0)
}

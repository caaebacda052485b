// Leaving off the defaults at the end of each record.

part of paramblock

// Returns a new block, to save or pass on in place of `bytes()`. It has all of the message's
// records with nothing between them, and each is cut after its last field that isn't the default.
// A field that's cut counts as not sent. A record's unknown bytes are cut only if they're all
// zeros.
pub fn Message.short_form(self) -> List<u8> {
  // It's a chain of just the message's records, back to back and in their order.
  claim @is_shortened_to(result, @records.size) and is_well_formed(result)
  claim every at: Int {
    is_record(result, at) == any i in 0..@records.size { @short_start(i) == at }
  }

  claim result.size <= @block.size
  claim never panics
  claim terminates

  var block = List<u8>(), last_at = 0
  for index, record in @records {
    // What's built so far is the short form of the records before this one.
    invariant @is_shortened_to(block, index)
    invariant last_at == @short_start(index - 1)

    spec before = block
    at = block.size
    append_record(edit block, last_at, @bytes_of(record)[..@short_size(record)])
    proof shorten_a_record(self, before, block, index)
    last_at = at
  }

  proof short_form_is_a_chain(self, block)
  block
}

// Returns where a record's last field that's set ends. Its unknown bytes count as one field, since
// zeros at their end may be the top of a number, and a receiver refuses part of a field that's set.
fn Message.short_size(self, record: PlacedRecord) -> RecordSize {
  proved require @records.has(record)

  // It's the least room that holds every field that's set.
  claim @fits(record, result) and every room in 16..result { not @fits(record, room) }
  claim result <= record.size and result == record.whole_fields_within(result)
  claim never panics
  claim terminates

  bytes = @bytes_of(record)
  layout = record.layout
  if record.size > layout.size and not is_zeros(bytes[layout.size..]) { return record.size }

  for placed in reverse layout.fields {
    if placed.end <= record.size and not is_zeros(bytes[placed.start..placed.end]) {
      return placed.end
    }
  }

  header_size
}

// Where a record starts in the short form, which is straight after those before it.
spec fn Message.short_start(self, index: Int) -> Int {
  claim 0 <= result and if 0 < index <= @records.size { result <= @records[index - 1].end() }

  if not (0 < index <= @records.size) { return 0 }
  @short_start(index - 1) + @short_size(@records[index - 1])
}

// The block is the message's first `count` records, each cut short and linked to the next.
spec fn Message.is_shortened_to(self, block: [u8], count: Int) -> Bool {
  opaque
  count <= @records.size and block.size == @short_start(count) and every i in 0..count {
    @is_short_copy(@records[i], block, @short_start(i))
      and link_at(block, @short_start(i)) == if i + 1 < count { @short_start(i + 1) } else { 0 }
  }
}

// The block has this record at `at`, with its kind and flags, up to its last field that's set.
spec fn Message.is_short_copy(self, record: PlacedRecord, block: [u8], at: Int) -> Bool {
  end = at + size_at(block, at)
  @records.has(record)
    and size_at(block, at) == @short_size(record)
    and end <= block.size
    and kind_at(block, at) == record.layout.kind
    and flags_at(block, at) == record.flags()
    and every i in at + 16..end { block.get(i) == @block.get(record.at + i - at) }
}

// Leaving off the defaults at the end of each record.

part of paramblock

// Returns a new block, to save or pass on in place of `bytes()`. It has all of the message's
// records with nothing between them, and each is cut after its last field that isn't the default.
// A field that's cut counts as not sent. A record's unknown bytes are cut only if they're all
// zeros.
pub fn Message.short_form(self) -> List<u8> {
  var block = List<u8>(), last_at = 0
  for record in @records {
    at = block.size
    append_record(edit block, last_at, @bytes_of(record)[..@short_size(record)])
    last_at = at
  }

  block
}

// Returns where a record's last field that's set ends. Its unknown bytes count as one field, since
// zeros at their end may be the top of a number, and a receiver refuses part of a field that's set.
fn Message.short_size(self, record: PlacedRecord) -> RecordSize {
  bytes = @bytes_of(record)
  layout = record.layout
  if record.size > layout.size and not is_zeros(bytes[layout.size..]) { return record.size }

  for placed in reverse layout.fields {
    if placed.end <= record.size and not is_zeros(bytes[placed.start..placed.end]) {
      return placed.end
    }
  }

  header_size
}

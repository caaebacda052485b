// Finding a message's record by its kind.

part of paramblock

// Searching a few records is faster than hashing. This is well above what a real call has, and
// still limits the searching that a hostile block can cause. No answer depends on it.
const max_searched_records = 64

// This is false for a message that was built, however many records it has, since this side chose
// their number.
fn Message.took_over_many(self) -> Bool { @taken_indexes.size > max_searched_records }

inline fn Message.record_of(self, kind: u32) -> read PlacedRecord? {
  claim (result is not none) == @records.any(record => record.layout.kind == kind)
  claim if result is some(record) { record.layout.kind == kind and @records.has(record) }

  @records[try @index_of(kind)]
}

inline fn Message.index_of(self, kind: u32) -> Size? {
  claim (result is not none) == @records.any(record => record.layout.kind == kind)
  claim if result is some(index) {
    index < @records.size and @records[index].layout.kind == kind
  }

  if @took_over_many() { return @look_up(kind) }
  @records.find_where(record => record.layout.kind == kind)
}

// Looks in the hash table, and then at the records that were added since it was made.
fn Message.look_up(self, kind: u32) -> Size? {
  claim (result is not none) == @records.any(record => record.layout.kind == kind)
  claim if result is some(index) {
    index < @records.size and @records[index].layout.kind == kind
  }

  if @taken_indexes.get(kind) is some(index) { return index }
  for index in @taken_indexes.size..@records.size {
    if @records[index].layout.kind == kind { return index }
  }

  none
}

// Finding a message's record by its kind.

part of paramblock

inline fn Message.record_of(self, kind: u32) -> read PlacedRecord? {
  claim (result is not none) == @records.any(record => record.layout.kind == kind)
  claim if result is some(record) { record.layout.kind == kind and @records.has(record) }

  @records[try @index_of(kind)]
}

inline fn Message.index_of(self, kind: u32) -> Size? {
  claim (result is not none) == @records.any(record => record.layout.kind == kind)
  claim if result is some(index) {
    index < @records.size and @records[index].layout.kind == kind
  }

  if @is_large() { return @look_up(kind) }
  @records.find_where(record => record.layout.kind == kind)
}

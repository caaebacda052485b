// Where one record lies in a message, and what its header and its room hold.

part of paramblock

// A record that was taken over may not have its layout's size. A longer one ends in unknown bytes,
// and a shorter one is followed by room for the rest of its fields. If its kind is unknown, its
// layout has no fields.
type PlacedRecord {
  layout: Layout,
  at: Size,
  size: RecordSize,

  // The header's required bit, which the first record never has.
  is_required_extension: Bool = false,
}

// The need that a loss reports. No receiver may skip the first record, so it counts as required
// without a bit to say so.
fn PlacedRecord.need(self) -> Need {
  claim (result == :optional) == (@at > 0 and @flags() == 0)

  if @at == 0 or @is_required_extension { :required } else { :optional }
}

spec fn PlacedRecord.end(self) -> Int { @at + max(@size, @layout.size) }

spec fn PlacedRecord.has_whole_fields(self) -> Bool {
  @size >= @layout.size or @layout.whole_fields_within(@size) == @size
}

// The room is zeros, so the fields that the record doesn't hold yet have their defaults there.
spec fn PlacedRecord.has_clear_room_in(self, block: [u8]) -> Bool {
  every i in @at + @size..@end() { block.get(i) == 0 }
}

spec fn PlacedRecord.flags(self) -> Int { Int(@is_required_extension) }

spec fn PlacedRecord.has_header_in(self, block: [u8]) -> Bool {
  size_at(block, @at) == @size
    and kind_at(block, @at) == @layout.kind
    and link_at(block, @at) == (if @end() == block.size { 0 } else { @end() })
    and flags_at(block, @at) == @flags()
}

// Returns where the last field ends that the record holds, and that lies wholly within `room`
// bytes. There's no telling where unknown bytes could be split, so they count as one last field.
fn PlacedRecord.whole_fields_within(self, room: RecordSize) -> RecordSize {
  claim result <= room and result <= @size
  claim if room >= @size { result == @size } else { result == @layout.whole_fields_within(room) }

  if room >= @size { @size } else { @layout.whole_fields_within(room) }
}

// How a message that took over many records matches an offer: it walks the offer, and looks up each
// kind that it finds. Only matching.stet calls this code.

part of paramblock

// Replying can't allocate, so it notes which records were offered in 16 KiB on the stack, a batch
// at a time. The longest block that can be taken over has eight batches.
const batch_words = 2048
const batch_size = 64 * batch_words

type BatchIndex = Int where 0 <= it < batch_size
type Marks { words: [u64; batch_words] = [0; batch_words] }

fn Marks.has(self, index: BatchIndex) -> Bool { ((@words[index / 64] >> (index % 64)) & 1) == 1 }

fn Marks.add(edit self, index: BatchIndex) {
  claim every other: BatchIndex { @has(other) == (other == index or (old self).has(other)) }

  @words[index / 64] |= u64(1) << (index % 64)
}

// Whether the record at `at` repeats the kind of one of the message's records `first..end`.
spec fn Message.is_repeated_at(self, offer: [u8], at: Int, first: Int, end: Int) -> Bool {
  is_reached(offer, at)
    and @index_of(u32(kind_at(offer, at))) is some(index)
    and first <= index < end
    and not is_first_of_its_kind(offer, at)
}

// `found` is the offset of the first such record, or none if there isn't one.
spec fn Message.is_first_repeat(self, found: Size?, offer: [u8], first: Int, end: Int) -> Bool {
  (if found is some(at) { @is_repeated_at(offer, at, first, end) }) and every other: Int {
    if @is_repeated_at(offer, other, first, end) { found is some(at) and at <= other }
  }
}

// Marks those records of the batch from `first` that the offer has. If one of them comes twice, it
// stops there and returns that offset. The offer needn't have been checked.
fn Message.mark_offered(self, offer: [u8], first: Size, edit marks: Marks) -> Size? {
  proved require every index: BatchIndex { not marks.has(index) }
  spec end = min(first + batch_size, @records.size)
  claim @is_first_repeat(result, offer, first, end)
  claim if result is none {
    every i in first..end {
      marks.has(i - first) == has_kind_before(offer, @records[i].layout.kind, offer.size)
    }
  }

  var at = 0
  while at <= offer.size - header_size {
    invariant every earlier in 0..at { not @is_repeated_at(offer, earlier, first, end) }
    invariant every i in first..end {
      marks.has(i - first) == has_kind_before(offer, @records[i].layout.kind, at)
    }

    proof follow_link(offer, at)
    if @index_of(offer.load_le32(at + kind_offset)) is some(index)
        and first <= index < first + batch_size {
      if marks.has(index - first) { return at }
      marks.add(index - first)
    }

    next = Int(offer.load_le32(at + link_offset))
    if next <= at { break }
    at = next
  }

  none
}

// Returns the offset of the offer's first record that repeats one of the message's kinds.
fn Message.find_repeat(self, offer: [u8]) -> Size? {
  claim @is_first_repeat(result, offer, 0, @records.size)

  var earliest: Size? = none
  for first in 0..@records.size by batch_size {
    // A later batch may have an earlier repeat, so every batch has to be searched.
    invariant @is_first_repeat(earliest, offer, 0, first)

    at = @find_repeat_in_batch(offer, first) else continue
    earliest = min(at, earliest else at)
  }

  earliest
}

// A `simd` function isn't inlined, which keeps the marks off the stack of every other reply.
simd fn Message.find_repeat_in_batch(self, offer: [u8], first: Size) -> Size? {
  claim @is_first_repeat(result, offer, first, min(first + batch_size, @records.size))

  var marks = Marks {}
  @mark_offered(offer, first, edit marks)
}

fn Message.check_many_required(self, offer: [u8]) fails Refusal {
  proved require @accepts_offer(offer)
  claim succeeds == @has_room_for_required(offer)

  for first in 0..@records.size by batch_size {
    invariant every i in 0..min(first, @records.size) { not @records[i].is_missing_from(offer) }

    if @find_missing_in_batch(offer, first) is some(kind) { fail Refusal.not_offered(kind) }
  }

  if @find_without_room(offer) is some(index) { fail Refusal.no_room(@records[index].layout.kind) }
}

// Returns the kind of the batch's first required extension that the offer lacks. It's `simd` for
// the same reason as `find_repeat_in_batch`.
simd fn Message.find_missing_in_batch(self, offer: [u8], first: Size) -> u32? {
  proved require @accepts_offer(offer)
  spec end = min(first + batch_size, @records.size)
  claim (result is none) == every i in first..end { not @records[i].is_missing_from(offer) }

  var marks = Marks {}
  _ = @mark_offered(offer, first, edit marks)  // An offer that was accepted has no repeat.
  for index in first..min(first + batch_size, @records.size) {
    record = @records[index]
    if record.is_required_extension and not marks.has(index - first) { return record.layout.kind }
  }

  none
}

spec fn PlacedRecord.is_missing_from(self, offer: [u8]) -> Bool {
  @is_required_extension and not has_kind_before(offer, @layout.kind, offer.size)
}

// Whether the offer has a required extension at `at`, with no room for something that's set in it.
spec fn Message.lacks_room_at(self, offer: [u8], at: Int) -> Bool {
  is_record(offer, at)
    and @record_of(u32(kind_at(offer, at))) is some(record)
    and record.is_required_extension
    and not @fits(record, size_at(offer, at))
}

// Returns the index of the first required extension that's offered too little room.
fn Message.find_without_room(self, offer: [u8]) -> Size? {
  proved require @accepts_offer(offer)
  claim (result is not none) == any at in 0..offer.size { @lacks_room_at(offer, at) }
  claim if result is some(index) { index < @records.size }

  var earliest: Size? = none, at = 0
  loop {
    invariant is_record(offer, at)
    invariant (earliest is not none) == any earlier in 0..at { @lacks_room_at(offer, earlier) }
    invariant if earliest is some(index) { index < @records.size }
    decreases offer.size - at

    proof follow_link(offer, at)
    if @index_of(offer.load_le32(at + kind_offset)) is some(index) {
      record = @records[index]
      if record.is_required_extension and not @is_whole_within(record, offer.load_le32(at)) {
        earliest = min(index, earliest else index)
      }
    }

    at = offer.load_le32(at + link_offset)
    if at == 0 { return earliest }
  }
}

// Returns where an offer that has been checked has each of the message's kinds.
fn Message.offsets_in(self, offer: [u8]) -> Map<u32, Size> {
  proved require @accepts_offer(offer)
  claim every record in @records {
    result.has(record.layout.kind) == has_kind(offer, record.layout.kind)
  }

  claim are_offsets_in(offer, result)

  var offsets = Map<u32, Size>(), at = 0
  loop {
    invariant is_record(offer, at) and are_offsets_in(offer, offsets)
    invariant every earlier in 0..at {
      if @answers(offer, earlier) { offsets.has(u32(kind_at(offer, earlier))) }
    }

    decreases offer.size - at

    proof follow_link(offer, at)
    kind = offer.load_le32(at + kind_offset)
    if @index_of(kind) is not none { offsets[kind] = at }

    at = offer.load_le32(at + link_offset)
    if at == 0 { return offsets }
  }
}

spec fn are_offsets_in(block: [u8], offsets: Map<u32, Size>) -> Bool {
  every kind: u32 {
    if offsets.get(kind) is some(at) { is_record(block, at) and kind_at(block, at) == kind }
  }
}

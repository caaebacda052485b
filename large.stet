// Matching an offer with a message of very many records.
//
// A small message searches the offer once for each record, which is fastest. But the other side
// chooses how many records a message that was taken over has, and with a million on each side that
// would take hours. So a large message walks the offer, and looks up each kind that it finds.

part of paramblock

fn Message.is_large(self) -> Bool { not @taken_indexes.is_empty() }

// Does the work of `index_of` for a large message.
fn Message.look_up(self, kind: u32) -> Size? {
  claim (result is not none) == @records.any(record => record.layout.kind == kind)
  claim if result is some(index) {
    index < @records.size and @records[index].layout.kind == kind
  }

  if @taken_indexes.get(kind) is some(index) { return index }
  for index in @taken_indexes.size..@records.size {
    if @records[index].layout.kind == kind { return index }
  }

  none
}

// Replying can't allocate, so it notes which records were offered in 16 KiB on the stack, a batch
// at a time. The longest block that can be taken over has eight batches.
const batch_words = 2048
const batch_size = 64 * batch_words

type BatchIndex = Int where 0 <= it < batch_size
type Marks { words: [u64; batch_words] = [0; batch_words] }

fn Marks.has(self, index: BatchIndex) -> Bool { ((@words[index / 64] >> (index % 64)) & 1) == 1 }

fn Marks.add(edit self, index: BatchIndex) {
  claim every other: BatchIndex { @has(other) == (other == index or (old self).has(other)) }

  @words[index / 64] |= u64(1) << (index % 64)
}

// Whether the record at `at` repeats the kind of one of the message's records `first..end`.
spec fn Message.is_repeated_at(self, offer: [u8], at: Int, first: Int, end: Int) -> Bool {
  is_reached(offer, at)
    and @index_of(u32(kind_at(offer, at))) is some(index)
    and first <= index < end
    and not is_first_of_its_kind(offer, at)
}

// Marks those records of the batch from `first` that the offer has. If one of them comes twice, it
// stops there and returns that offset. The offer needn't have been checked.
fn Message.mark_offered(self, offer: [u8], first: Size, edit marks: Marks) -> Size? {
  proved require every index: BatchIndex { not marks.has(index) }
  spec end = min(first + batch_size, @records.size)
  claim if result is some(found) { @is_repeated_at(offer, found, first, end) }
  claim every other: Int {
    if @is_repeated_at(offer, other, first, end) { result is some(found) and found <= other }
  }

  claim if result is none {
    every i in first..end {
      marks.has(i - first) == has_kind_before(offer, @records[i].layout.kind, offer.size)
    }
  }

  var at = 0
  while at <= offer.size - header_size {
    invariant every earlier in 0..at { not @is_repeated_at(offer, earlier, first, end) }
    invariant every i in first..end {
      marks.has(i - first) == has_kind_before(offer, @records[i].layout.kind, at)
    }

    proof follow_link(offer, at)
    if @index_of(offer.load_le32(at + kind_offset)) is some(index)
        and first <= index < first + batch_size {
      if marks.has(index - first) { return at }
      marks.add(index - first)
    }

    next = Int(offer.load_le32(at + link_offset))
    if next <= at { break }
    at = next
  }

  none
}

// What's wrong with an offer: the offset of a repeat, or else a required kind that it lacks.
type Mismatch = repeat_at(Size) | lacks(u32)

// Compares an offer with the batch from `first`. A `simd` function isn't inlined, which keeps the
// marks off a small message's stack.
simd fn Message.mismatch_in_batch(self, offer: [u8], first: Size) -> Mismatch? {
  spec end = min(first + batch_size, @records.size)
  claim if result is some(:repeat_at(found)) { @is_repeated_at(offer, found, first, end) }
  claim every other: Int {
    if @is_repeated_at(offer, other, first, end) {
      result is some(:repeat_at(found)) and found <= other
    }
  }

  claim result is some(:repeat_at(_))
    or (result is none) == every i in first..end { not @records[i].is_missing_from(offer) }

  var marks = Marks {}
  if @mark_offered(offer, first, edit marks) is some(at) { return :repeat_at(at) }
  for index in first..min(first + batch_size, @records.size) {
    if @records[index].is_required_extension and not marks.has(index - first) {
      return :lacks(@records[index].layout.kind)
    }
  }

  none
}

spec fn PlacedRecord.is_missing_from(self, offer: [u8]) -> Bool {
  @is_required_extension and not has_kind_before(offer, @layout.kind, offer.size)
}

// Returns the offset of the offer's first record that repeats one of the message's kinds.
fn Message.find_repeat(self, offer: [u8]) -> Size? {
  claim if result is some(found) { @is_repeated_at(offer, found, 0, @records.size) }
  claim every other: Int {
    if @is_repeated_at(offer, other, 0, @records.size) { result is some(found) and found <= other }
  }

  var earliest: Size? = none
  for first in 0..@records.size by batch_size {
    // A later batch may have an earlier repeat, so every batch has to be searched.
    invariant every other: Int {
      if @is_repeated_at(offer, other, 0, first) { earliest is some(found) and found <= other }
    }

    some(:repeat_at(at)) = @mismatch_in_batch(offer, first) else continue
    earliest = min(at, earliest else at)
  }

  earliest
}

// Does the work of `check_required` for a large message.
fn Message.check_many_required(self, offer: [u8]) fails Refusal {
  proved require @accepts_offer(offer)
  claim succeeds == @has_room_for_required(offer)

  for first in 0..@records.size by batch_size {
    invariant every i in 0..min(first, @records.size) { not @records[i].is_missing_from(offer) }

    if @mismatch_in_batch(offer, first) is some(:lacks(kind)) { fail Refusal.not_offered(kind) }
  }

  if @find_short_of_room(offer) is some(index) { fail Refusal.no_room(@records[index].layout.kind) }
}

// Whether the offer has a required extension at `at`, with no room for something that's set in it.
spec fn Message.is_short_at(self, offer: [u8], at: Int) -> Bool {
  is_record(offer, at)
    and @record_of(u32(kind_at(offer, at))) is some(record)
    and record.is_required_extension
    and not @fits(record, size_at(offer, at))
}

// Returns the index of the first required extension that's offered too little room.
fn Message.find_short_of_room(self, offer: [u8]) -> Size? {
  proved require @accepts_offer(offer)
  claim (result is not none) == any at in 0..offer.size { @is_short_at(offer, at) }
  claim if result is some(index) { index < @records.size }

  var earliest: Size? = none, at = 0
  loop {
    invariant is_record(offer, at)
    invariant (earliest is not none) == any earlier in 0..at { @is_short_at(offer, earlier) }
    invariant if earliest is some(index) { index < @records.size }
    decreases offer.size - at

    proof follow_link(offer, at)
    if @index_of(offer.load_le32(at + kind_offset)) is some(index) {
      record = @records[index]
      if record.is_required_extension and not @is_whole_within(record, offer.load_le32(at)) {
        earliest = min(index, earliest else index)
      }
    }

    at = offer.load_le32(at + link_offset)
    if at == 0 { return earliest }
  }
}

// Returns where a description that has been checked has each of the message's kinds.
fn Message.offsets_in(self, description: [u8]) -> Map<u32, Size> {
  proved require @accepts_offer(description)
  claim every record in @records {
    result.has(record.layout.kind) == has_kind(description, record.layout.kind)
  }

  claim are_offsets_in(description, result)

  var offsets = Map<u32, Size>(), at = 0
  loop {
    invariant is_record(description, at) and are_offsets_in(description, offsets)
    invariant every earlier in 0..at {
      if @answers(description, earlier) { offsets.has(u32(kind_at(description, earlier))) }
    }

    decreases description.size - at

    proof follow_link(description, at)
    kind = description.load_le32(at + kind_offset)
    if @index_of(kind) is not none { offsets[kind] = at }

    at = description.load_le32(at + link_offset)
    if at == 0 { return offsets }
  }
}

spec fn are_offsets_in(block: [u8], offsets: Map<u32, Size>) -> Bool {
  every kind: u32 {
    if offsets.get(kind) is some(at) { is_record(block, at) and kind_at(block, at) == kind }
  }
}

// Matching an offer with a message of very many records.
//
// A small message searches the offer once for each record, which is fastest. But the other side
// chooses how many records a message that was taken over has, and with a million on each side that
// would take hours. So a large message walks the offer, and looks up each kind that it finds.
// None of this is inlined, since that slows a small message's calls.

part of paramblock

import hint

fn Message.is_large(self) -> Bool { @taken_indexes.size > 64 }

// Does the work of `index_of` for a large message.
fn Message.look_up(self, kind: u32) -> Size? {
  hint.no_inline()
  if @taken_indexes.get(kind) is some(index) { return index }
  for index in @taken_indexes.size..@records.size {
    if @records[index].layout.kind == kind { return index }
  }

  none
}

// Replying can't allocate, so it notes which records were offered in 16 KiB on the stack, a batch
// at a time. The longest block that can be taken over has eight batches.
const batch_words = 2048
const batch_size = 64 * batch_words

type BatchIndex = Int where 0 <= it < batch_size
type Marks { words: [u64; batch_words] = [0; batch_words] }

fn Marks.has(self, index: BatchIndex) -> Bool { ((@words[index / 64] >> (index % 64)) & 1) == 1 }

fn Marks.add(edit self, index: BatchIndex) { @words[index / 64] |= u64(1) << (index % 64) }

// Marks those records of the batch from `first` that the offer has. If one of them comes twice, it
// stops there and returns that offset. The offer needn't have been checked.
fn Message.mark_offered(self, offer: [u8], first: Size, edit marks: Marks) -> Size? {
  var at = 0
  while at <= offer.size - header_size {
    if @index_of(offer.load_le32(at + kind_offset)) is some(index)
        and first <= index < first + batch_size {
      if marks.has(index - first) { return at }
      marks.add(index - first)
    }

    next = Int(offer.load_le32(at + link_offset))
    if next <= at { break }
    at = next
  }

  none
}

// Returns the offset of the offer's first record that repeats one of the message's kinds.
fn Message.find_repeat(self, offer: [u8]) -> Size? {
  hint.no_inline()
  var earliest: Size? = none
  for first in 0..@records.size by batch_size {
    var marks = Marks {}
    at = @mark_offered(offer, first, edit marks) else continue
    earliest = min(at, earliest else at)
  }

  earliest
}

// Does the work of `check_required` for a large message.
fn Message.check_many_required(self, offer: [u8]) fails Refusal {
  hint.no_inline()
  for first in 0..@records.size by batch_size {
    var marks = Marks {}
    _ = @mark_offered(offer, first, edit marks)
    for index in first..min(first + batch_size, @records.size) {
      if @records[index].is_required_extension() and not marks.has(index - first) {
        fail Refusal.not_offered(@records[index].layout.kind)
      }
    }
  }

  if @find_short_of_room(offer) is some(index) { fail Refusal.no_room(@records[index].layout.kind) }
}

// Returns the index of the first required extension that's offered too little room.
fn Message.find_short_of_room(self, offer: [u8]) -> Size? {
  var earliest: Size? = none, at = 0
  loop {
    if @index_of(offer.load_le32(at + kind_offset)) is some(index) {
      record = @records[index]
      if record.is_required_extension() and not @is_whole_within(record, offer.load_le32(at)) {
        earliest = min(index, earliest else index)
      }
    }

    at = offer.load_le32(at + link_offset)
    if at == 0 { return earliest }
  }
}

// Returns where a description that has been checked has each of the message's kinds.
fn Message.offsets_in(self, description: [u8]) -> Map<u32, Size> {
  hint.no_inline()
  var offsets = Map<u32, Size>(), at = 0
  loop {
    kind = description.load_le32(at + kind_offset)
    if @index_of(kind) is not none { offsets[kind] = at }

    at = description.load_le32(at + link_offset)
    if at == 0 { return offsets }
  }
}

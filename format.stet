// The format, in the terms that the claims use. None of this is compiled. It has its own copies of
// the header's offsets, so that a slip in the code's isn't repeated here.

part of paramblock

spec fn word_at(block: [u8], at: Int) -> Int {
  if 0 <= at <= block.size - 4 { block.load_le32(at) } else { 0 }
}

spec fn size_at(block: [u8], at: Int) -> Int { word_at(block, at) }
spec fn kind_at(block: [u8], at: Int) -> Int { word_at(block, at + 4) }
spec fn link_at(block: [u8], at: Int) -> Int { word_at(block, at + 8) }
spec fn flags_at(block: [u8], at: Int) -> Int { word_at(block, at + 12) }

// Whether following links forward from `start` reaches `at`.
spec fn leads_to(block: [u8], start: Int, at: Int) -> Bool {
  decreases max(block.size - start, 0)
  claim if result { start <= at }

  next = link_at(block, start)
  start == at or (0 <= start < next and leads_to(block, next, at))
}

spec fn is_record(block: [u8], at: Int) -> Bool { leads_to(block, 0, at) }

spec fn has_sound_header(block: [u8], at: Int) -> Bool {
  end = at + size_at(block, at)
  next = link_at(block, at)
  at + 16 <= end <= block.size
    and flags_at(block, at) <= 1
    and (next == 0 or end <= next <= block.size - 16)
}

spec fn is_first_of_its_kind(block: [u8], at: Int) -> Bool {
  every earlier in 0..at {
    if is_record(block, earlier) { kind_at(block, earlier) != kind_at(block, at) }
  }
}

spec fn has_kind(block: [u8], kind: Int) -> Bool {
  any at: Int { is_record(block, at) and kind_at(block, at) == kind }
}

spec fn is_in_a_record(block: [u8], i: Int) -> Bool {
  any at: Int { is_record(block, at) and at <= i < at + size_at(block, at) }
}

// What every walk along a chain relies on: a record's link leads to the very next record.
proof fn follow_link(block: [u8], at: Int) {
  require is_record(block, at)
  claim if link_at(block, at) > at { is_record(block, link_at(block, at)) }
  claim every later: Int {
    if later > at and is_record(block, later) { at < link_at(block, at) <= later }
  }

  chains_join(block, 0, at)
}

proof fn chains_join(block: [u8], start: Int, at: Int) {
  require leads_to(block, start, at)
  decreases at - start
  claim every later: Int {
    if later >= at { leads_to(block, start, later) == leads_to(block, at, later) }
  }

  if start != at { chains_join(block, link_at(block, start), at) }
}

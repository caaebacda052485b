// The format, in the terms that the claims use. None of this is compiled. It has its own copies of
// the header's offsets, so that a slip in the code's isn't repeated here.

part of paramblock

spec fn word_at(block: [u8], at: Int) -> Int {
  if 0 <= at <= block.size - 4 { block.load_le32(at) } else { 0 }
}

spec fn size_at(block: [u8], at: Int) -> Int { word_at(block, at) }
spec fn kind_at(block: [u8], at: Int) -> Int { word_at(block, at + 4) }
spec fn link_at(block: [u8], at: Int) -> Int { word_at(block, at + 8) }
spec fn flags_at(block: [u8], at: Int) -> Int { word_at(block, at + 12) }

// Whether following links forward from `start` reaches `at`.
spec fn leads_to(block: [u8], start: Int, at: Int) -> Bool {
  decreases max(block.size - start, 0)
  claim if result { start <= at }

  next = link_at(block, start)
  start == at or (0 <= start < next and leads_to(block, next, at))
}

spec fn is_record(block: [u8], at: Int) -> Bool { leads_to(block, 0, at) }

spec fn has_sound_header(block: [u8], at: Int) -> Bool {
  end = at + size_at(block, at)
  next = link_at(block, at)
  at + 16 <= end <= block.size
    and flags_at(block, at) <= 1
    and (next == 0 or end <= next <= block.size - 16)
}

spec fn is_same_header(a: [u8], b: [u8], at: Int) -> Bool {
  size_at(a, at) == size_at(b, at)
    and kind_at(a, at) == kind_at(b, at)
    and link_at(a, at) == link_at(b, at)
    and flags_at(a, at) == flags_at(b, at)
}

spec fn is_first_of_its_kind(block: [u8], at: Int) -> Bool {
  every earlier in 0..at {
    if is_record(block, earlier) { kind_at(block, earlier) != kind_at(block, at) }
  }
}

// Every record has a sound header, so none overlap or leave the block, and no kind comes twice.
spec fn is_well_formed(block: [u8]) -> Bool {
  every at: Int {
    if is_record(block, at) {
      has_sound_header(block, at) and is_first_of_its_kind(block, at)
    }
  }
}

spec fn has_kind(block: [u8], kind: Int) -> Bool {
  any at: Int { is_record(block, at) and kind_at(block, at) == kind }
}

// Whether a walk that checks nothing finds a header at `at`.
spec fn is_reached(block: [u8], at: Int) -> Bool {
  0 <= at <= block.size - 16 and is_record(block, at)
}

// Whether the block has this kind before byte `done`.
spec fn has_kind_before(block: [u8], kind: Int, done: Int) -> Bool {
  any at in 0..done { is_reached(block, at) and kind_at(block, at) == kind }
}

// Where a walk goes after the record at `at`.
spec fn next_or_end(block: [u8], at: Int) -> Int {
  if link_at(block, at) == 0 { block.size } else { link_at(block, at) }
}

spec fn is_last_record(block: [u8], at: Int) -> Bool {
  0 <= at
    and is_record(block, at)
    and link_at(block, at) == 0
    and at + size_at(block, at) == block.size
}

spec fn is_in_a_record(block: [u8], i: Int) -> Bool {
  any at: Int { is_record(block, at) and at <= i < at + size_at(block, at) }
}

// What every walk along a chain relies on: a record's link leads to the very next record.
proof fn follow_link(block: [u8], at: Int) {
  require is_record(block, at)
  claim if link_at(block, at) > at { is_record(block, link_at(block, at)) }
  claim every later: Int {
    if later > at and is_record(block, later) { at < link_at(block, at) <= later }
  }

  chains_join(block, 0, at)
}

proof fn chains_join(block: [u8], start: Int, at: Int) {
  require leads_to(block, start, at)
  decreases at - start
  claim every later: Int {
    if later >= at { leads_to(block, start, later) == leads_to(block, at, later) }
  }

  if start != at { chains_join(block, link_at(block, start), at) }
}

proof fn records_are_apart(block: [u8]) {
  require every at: Int {
    if is_record(block, at) { has_sound_header(block, at) }
  }

  claim every at: Int, later: Int {
    if is_record(block, at) and is_record(block, later) and at < later {
      at + size_at(block, at) <= later
    }
  } by {
    if is_record(block, at) { follow_link(block, at) }
  }
}

// Code that builds a chain knows where it put each record. If each of those links to the next, they
// are the block's records, and there are no others.
proof fn records_are(block: [u8], starts: [Int]) {
  require starts.size >= 1, starts[0] == 0, are_linked(block, starts)
  claim every at: Int { is_record(block, at) == starts.has(at) }

  links_reach(block, starts, 0)
}

spec fn are_linked(block: [u8], starts: [Int]) -> Bool {
  every i, at in starts {
    next = link_at(block, at)
    0 <= at and if i + 1 < starts.size { at < next and next == starts[i + 1] } else { next == 0 }
  }
}

proof fn links_reach(block: [u8], starts: [Int], first: Int) {
  require 0 <= first < starts.size, are_linked(block, starts)
  decreases starts.size - first
  claim every at: Int {
    leads_to(block, starts[first], at) == any i in first..starts.size { starts[i] == at }
  }

  if first + 1 < starts.size { links_reach(block, starts, first + 1) }
}

// Checking an offer: the space for a reply, or a description that a request is reduced for.

part of paramblock

// An offer has to be of this message's call. A record that the message has may come once, and any
// other has to be optional.
spec fn Message.accepts_offer(self, offer: [u8]) -> Bool {
  kind_at(offer, 0) == @records[0].layout.kind and every at: Int {
    if is_record(offer, at) { @accepts_slot(offer, at) }
  }
}

spec fn Message.accepts_slot(self, offer: [u8], at: Int) -> Bool {
  if not (0 <= at and has_sound_header(offer, at)) { return false }
  if @record_of(u32(kind_at(offer, at))) is none { return flags_at(offer, at) == 0 }
  is_first_of_its_kind(offer, at)
}

// Walks an offer for `check_offer`. It's inline so that each finder gets a loop of its own, since a
// shared one slows a typical reply by about 6%.
inline fn Message.check_slots(self, offer: [u8], finder: RepeatFinder) fails Refusal {
  proved require finder.is_ready_at(self, offer, 0)
  claim succeeds == @accepts_offer(offer)

  var at = 0, repeats = finder
  loop {
    invariant at == 0 or kind_at(offer, 0) == @records[0].layout.kind
    invariant every earlier in 0..at {
      if is_record(offer, earlier) { @accepts_slot(offer, earlier) }
    }

    invariant repeats.is_ready_at(self, offer, at)
    decreases offer.size - at

    proof follow_link(offer, at)

    header = read_header(offer, at)
    if at == 0 and header.kind != @records[0].layout.kind { fail Refusal.wrong_root(header.kind) }

    if @record_of(header.kind) is not none {
      if repeats.is_repeat(offer, at, header.kind) { fail Refusal.repeated(header.kind) }
    } else if header.is_required {
      fail Refusal.unknown_required(header.kind)
    }

    if header.next == 0 { break }
    at = header.next
  }
}

// Writing an answer into the space that the caller offered.

part of paramblock

// `trimmed` means that the caller had no room for an optional extension, or for a field that was
// set.
pub type Fit = whole | trimmed

// Writes this message into `space`, a block whose headers say which records the caller wants and
// how much room each has. What's after those headers needn't be initialized.
//
// Each record gets as many whole fields as fit, and its size shrinks to match, so the caller can
// tell what was answered. An optional record that has no answer is taken out of the chain. So the
// space has to be blanked again before it's offered for another reply.
pub fn Message.reply_into(self, edit space: [u8]) -> Fit fails Refusal {
  // Every check comes before the first write, so that a refusal changes nothing.
  @check_offer(space)
  for record in @records {
    if record.need == :required and find_record(space, record.layout.kind) is none {
      fail Refusal.not_offered(record.layout.kind)
    }
  }

  var at = 0, last_answered = 0, whole_count = 0
  loop {
    room = Int(space.load_le32(at))
    next = space.load_le32(at + link_offset)
    if @record_of(space.load_le32(at + kind_offset)) is some(record) {
      fit = record.layout.fill(edit space[at..at + room], @bytes_of(record))
      if fit == :whole { whole_count += 1 }
      last_answered = at
    } else {
      space.store_le32(last_answered + link_offset, next)
    }

    if next == 0 { break }
    at = next
  }

  if whole_count == @records.size { :whole } else { :trimmed }
}

// An offer has to be of this message's call. A record that the message has may come once, and any
// other has to be optional.
spec fn Message.accepts_offer(self, offer: [u8]) -> Bool {
  kind_at(offer, 0) == @records[0].layout.kind and every at: Int {
    if is_record(offer, at) { @accepts_slot(offer, at) }
  }
}

spec fn Message.accepts_slot(self, offer: [u8], at: Int) -> Bool {
  if not (0 <= at and has_sound_header(offer, at)) { return false }
  if @record_of(u32(kind_at(offer, at))) is none { return flags_at(offer, at) == 0 }
  is_first_of_its_kind(offer, at)
}

// Checks the headers of a block that says what the other side has room for.
fn Message.check_offer(self, offer: [u8]) fails Refusal {
  claim succeeds == @accepts_offer(offer)

  var at = 0, seen = SeenKinds {}
  loop {
    invariant 0 <= at <= offer.size and is_record(offer, at)
    invariant at == 0 or kind_at(offer, 0) == @records[0].layout.kind
    invariant every earlier in 0..at {
      if is_record(offer, earlier) { @accepts_slot(offer, earlier) }
    }

    invariant every earlier in 0..at {
      if is_record(offer, earlier) and @record_of(u32(kind_at(offer, earlier))) is not none {
        seen.may_have(kind_at(offer, earlier))
      }
    }

    decreases offer.size - at

    proof follow_link(offer, at)

    header = read_header(offer, at)
    if at == 0 and header.kind != @records[0].layout.kind { fail Refusal.wrong_root(header.kind) }

    if @record_of(header.kind) is not none {
      if seen.is_repeat(offer, at, header.kind) { fail Refusal.repeated(header.kind) }
    } else if header.is_required {
      fail Refusal.unknown_required(header.kind)
    }

    if header.next == 0 { break }
    at = header.next
  }
}

// Copies the fields of `answer` that wholly fit in `slot`, and sets the slot's size to their end.
fn Layout.fill(self, edit slot: [u8], answer: [u8]) -> Fit {
  end = @whole_fields_within(slot.size)
  slot.store_le32(0, u32(end))
  slot[header_size..end].copy_from(answer[header_size..end])
  if is_zeros(answer[end..]) { :whole } else { :trimmed }
}

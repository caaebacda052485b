// Writing an answer into the space that the caller offered.

part of paramblock

// `trimmed` means that the caller had no room for an optional extension, or for a field that was
// set in one or in the first record.
pub type Fit = whole | trimmed

// Writes this message into `space`, a block whose headers say which records the caller wants and
// how much room each has. What's after those headers needn't be initialized.
//
// Each record gets as many whole fields as fit, and its size shrinks to match, so the caller can
// tell what was answered. An optional record that has no answer is taken out of the chain. So the
// space has to be blanked again before it's offered for another reply.
//
// If this message marks an extension required, the reply is refused unless the caller offered it,
// with room for every field that's set. A record's unknown bytes count as one last field, which is
// set if any of them isn't zero.
//
// A refusal leaves the space as it was, and a blank reads as an answer of defaults. So the caller
// has to be told some other way, and then mustn't read the space.
pub fn Message.reply_into(self, edit space: [u8]) -> Fit fails Refusal {
  claim succeeds == (@accepts_offer(old space) and @has_room_for_required(old space))

  // A refusal changes nothing, and a reply changes nothing outside the offered records.
  claim if fails { space == old space }
  claim every i in 0..space.size { space[i] == (old space)[i] or is_in_a_record(old space, i) }

  // Inside them, each field is written whole or not at all.
  claim if succeeds {
    every at in 0..space.size, i in 0..space.size {
      if is_room(old space, at, i) { space[i] == @answered_byte(old space, at, i) }
    }
  }

  // The reply is a well-formed chain of just the records that were offered and answered.
  claim if succeeds { is_well_formed(space) }
  claim if succeeds {
    every at: Int { is_record(space, at) == @answers(old space, at) }
  }

  claim if succeeds {
    every at: Int {
      if is_record(old space, at) { @leaves_header(old space, space, at) }
    }
  }

  // It's whole just when every record was offered, with room for every field that's set.
  claim if succeeds {
    (result == :whole) == every record in @records { @has_room_for(record, old space, space.size) }
  }

  claim never panics
  claim never allocates
  claim terminates

  // Every check comes before the first write, so that a refusal changes nothing.
  @check_offer(space)
  @check_required(space)

  spec offer = space
  proof records_are_apart(offer)
  var at = 0, last_answered = 0, whole_count = 0
  loop {
    invariant 0 <= whole_count <= at and is_record(offer, at) and is_record(offer, last_answered)
    invariant (at == 0 and last_answered == 0) or 0 <= last_answered < at
    invariant every i in at..space.size { space[i] == offer[i] }
    invariant every i in 0..space.size { space[i] == offer[i] or is_in_a_record(offer, i) }
    invariant every earlier in 0..at {
      every i in 0..space.size {
        if is_room(offer, earlier, i) { space[i] == @answered_byte(offer, earlier, i) }
      }
    }

    invariant at == 0 or @has_headers_before(offer, space, last_answered, at)
    invariant at == 0 or link_at(space, last_answered) == at
    invariant whole_count == @whole_count_before(offer, at)
    decreases space.size - at

    proof follow_link(offer, at)
    proof count_a_record(self, offer, at)

    spec before = space
    prove has_sound_header(offer, at) and is_same_header(offer, space, at)
    room = Int(space.load_le32(at))
    next = space.load_le32(at + link_offset)
    if @record_of(space.load_le32(at + kind_offset)) is some(record) {
      fit = record.fill(edit space[at..at + room], @bytes_of(record))
      proof fits_if_rest_is_zeros(self, record, room)
      if fit == :whole { whole_count += 1 }
      prove size_at(space, at) == record.whole_fields_within(size_at(offer, at))
      proof answer_a_record(self, offer, before, space, last_answered, at)
      last_answered = at
    } else {
      space.store_le32(last_answered + link_offset, next)
      prove at > 0 and not @answers(offer, at)
      prove link_at(space, last_answered) == link_at(offer, at)
      proof unlink_a_record(self, offer, before, space, last_answered, at)
    }

    if next == 0 { break }
    at = next
  }

  proof reply_is_a_chain(self, offer, space, last_answered)
  proof all_are_whole(self, offer)
  if whole_count == @records.size { :whole } else { :trimmed }
}

// Whether byte `i` is in the room for fields of a record that starts at `at`.
spec fn is_room(offer: [u8], at: Int, i: Int) -> Bool {
  is_record(offer, at) and at + 16 <= i < at + size_at(offer, at)
}

// Whether the offer has a record at `at` of a kind that this message has.
spec fn Message.answers(self, offer: [u8], at: Int) -> Bool {
  is_record(offer, at) and @record_of(u32(kind_at(offer, at))) is not none
}

// An offered header keeps its kind and its flags. If it's answered, its size shrinks to the end of
// the last field that fits, and otherwise none of it changes.
spec fn Message.leaves_header(self, offer: [u8], reply: [u8], at: Int) -> Bool {
  room = size_at(offer, at)
  kind_at(reply, at) == kind_at(offer, at)
    and flags_at(reply, at) == flags_at(offer, at)
    and if @record_of(u32(kind_at(offer, at))) is some(record) {
      room >= 16 and size_at(reply, at) == record.whole_fields_within(room)
    } else {
      size_at(reply, at) == room and link_at(reply, at) == link_at(offer, at)
    }
}

// Whether a record before byte `done` of the offer has this one's kind, and room for what's set in
// it.
spec fn Message.has_room_for(self, record: PlacedRecord, offer: [u8], done: Int) -> Bool {
  any at in 0..done {
    is_record(offer, at)
      and kind_at(offer, at) == record.layout.kind
      and @fits(record, size_at(offer, at))
  }
}

// Whether the offer has each required extension, with room for what's set in it.
spec fn Message.has_room_for_required(self, offer: [u8]) -> Bool {
  every record in @records {
    if record.is_required_extension { @has_room_for(record, offer, offer.size) }
  }
}

// What a byte of a record's room holds after a reply: the answer's if it's in a field that wholly
// fits, and otherwise what it held before.
spec fn Message.answered_byte(self, offer: [u8], at: Int, i: Int) -> u8? {
  room = size_at(offer, at)
  if @record_of(u32(kind_at(offer, at))) is some(record)
      and room >= 16
      and i - at < record.whole_fields_within(room) {
    return @block.get(record.at + i - at)
  }

  offer.get(i)
}

// Whether a reply that has `room` bytes for a record leaves out nothing that's set in it.
fn Message.is_whole_within(self, record: PlacedRecord, room: RecordSize) -> Bool {
  proved require @records.has(record)
  claim result == @fits(record, room)

  proof fits_if_rest_is_zeros(self, record, room)
  is_zeros(@bytes_of(record)[record.whole_fields_within(room)..])
}

// Copies the fields of `answer` that wholly fit in `slot`, and sets the slot's size to their end.
fn PlacedRecord.fill(self, edit slot: [u8], answer: [u8]) -> Fit {
  require header_size <= slot.size <= u32.max_value(), answer.size == @size
  claim every i in 16..slot.size {
    slot[i] == if i < @whole_fields_within(slot.size) { answer[i] } else { (old slot)[i] }
  }

  claim size_at(slot, 0) == @whole_fields_within(slot.size)
  claim every i in 4..16 { slot[i] == (old slot)[i] }
  claim (result == :whole) == every i in @whole_fields_within(slot.size)..@size { answer[i] == 0 }

  end = @whole_fields_within(slot.size)
  slot.store_le32(0, u32(end))
  slot[header_size..end].copy_from(answer[header_size..end])
  if is_zeros(answer[end..]) { :whole } else { :trimmed }
}

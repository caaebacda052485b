// Matching a message's records with an offer's. There are two ways, which give the same answers,
// and only this file chooses between them.
//
// Most messages search the offer for each record, which is fastest. But the other side chooses how
// many records are taken over, and with a million on each side that would take hours. So a message
// that took over many walks the offer instead, and looks up each kind (many.stet).

part of paramblock

// Checks an offer's headers, and fails with the first fault in its order.
fn Message.check_offer(self, offer: [u8]) fails Refusal {
  claim succeeds == @accepts_offer(offer)

  if @took_over_many() {
    @check_slots(offer, :found_ahead(@find_repeat(offer)))
  } else {
    @check_slots(offer, :searching(SeenKinds {}))
  }
}

// Tells a walk along an offer when one of the message's kinds comes for the second time.
type RepeatFinder = searching(SeenKinds) | found_ahead(Size?)

// Ask this of each record whose kind the message has, in order, and stop at the first repeat.
inline fn RepeatFinder.is_repeat(edit self, offer: [u8], at: Size, kind: u32) -> Bool {
  match edit self {
    :searching(seen) => seen.is_repeat(offer, at, kind)
    :found_ahead(first_repeat) => first_repeat == at
  }
}

// The finder knows all that it has to, for a walk that has reached byte `at`.
spec fn RepeatFinder.is_ready_at(self, message: Message, offer: [u8], at: Int) -> Bool {
  match self {
    :searching(seen) => every earlier in 0..at {
      if message.answers(offer, earlier) { seen.may_have(kind_at(offer, earlier)) }
    }
    :found_ahead(found) => message.is_first_repeat(found, offer, 0, message.records.size)
  }
}

// Checks that no required extension would be left out of a reply, or lose a field that's set. It
// names the message's first that wasn't offered, or else its first that lacks room.
fn Message.check_required(self, offer: [u8]) fails Refusal {
  proved require @accepts_offer(offer)
  claim succeeds == @has_room_for_required(offer)

  if @took_over_many() { @check_many_required(offer) } else { @check_required_by_search(offer) }
}

fn Message.check_required_by_search(self, offer: [u8]) fails Refusal {
  proved require @accepts_offer(offer)
  claim succeeds == @has_room_for_required(offer)

  var first_without_room: u32? = none
  for index, record in @records {
    invariant (first_without_room is none) == every i in 1..index {
      if @records[i].is_required_extension { @has_room_for(@records[i], offer, offer.size) }
    }

    if not record.is_required_extension { continue }
    kind = record.layout.kind
    at = find_record(offer, kind) else fail Refusal.not_offered(kind)
    if first_without_room is none and not @is_whole_within(record, offer.load_le32(at)) {
      first_without_room = kind
    }
  }

  if first_without_room is some(kind) { fail Refusal.no_room(kind) }
}

// Says where an offer that has been checked has each of the message's kinds.
type RecordFinder = searching | found_ahead(Map<u32, Size>)

inline fn Message.record_finder(self, offer: [u8]) -> RecordFinder {
  if @took_over_many() { :found_ahead(@offsets_in(offer)) } else { :searching }
}

fn RecordFinder.find(self, offer: [u8], kind: u32) -> Size? {
  match self {
    :searching => find_record(offer, kind)
    :found_ahead(offsets) => offsets.get(kind)
  }
}

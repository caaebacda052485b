// The steps of `reply_into`'s walk along an offer.

part of paramblock

// The headers before `done` are as a reply leaves them, but for the link of `last`, which is the
// last one that was answered.
spec fn Message.has_headers_before(self, offer: [u8], space: [u8], last: Int, done: Int) -> Bool {
  opaque
  last < done and @answers(offer, last) and every at in 0..done {
    (if is_record(offer, at) { @leaves_header(offer, space, at) })
      and if @answers(offer, at) and at != last {
        at < last and @links_to_next_answer(offer, space, at)
      }
  }
}

spec fn Message.links_to_next_answer(self, offer: [u8], space: [u8], at: Int) -> Bool {
  next = link_at(space, at)
  at < next
    and @answers(offer, next)
    and every between in at + 1..next { not @answers(offer, between) }
}

proof fn answer_a_record(
  message: Message,
  offer: [u8],
  before: [u8],
  after: [u8],
  last: Int,
  at: Int,
) {
  require message.accepts_offer(offer), is_record(offer, at)
  require before.size == offer.size, after.size == offer.size, is_same_header(offer, before, at)
  require at == 0
    or (message.has_headers_before(offer, before, last, at) and link_at(before, last) == at)
  require every i in 0..at + 16 { after[i] == before[i] or at <= i < at + 4 }
  require message.record_of(u32(kind_at(offer, at))) is some(record)
    and size_at(after, at) == record.whole_fields_within(size_at(offer, at))

  claim message.has_headers_before(offer, after, at, next_or_end(offer, at))
  claim link_at(after, at) == link_at(offer, at)

  follow_link(offer, at)
  records_are_apart(offer)
  prove every earlier in 0..at {
    if is_record(offer, earlier) { is_same_header(before, after, earlier) }
  }

  prove link_at(after, at) == link_at(before, at) and message.leaves_header(offer, after, at)

  // Each earlier answer links to the next, and the last of them links to this one.
  prove every earlier in 0..at {
    if message.answers(offer, earlier) { message.links_to_next_answer(offer, after, earlier) }
  }
}

proof fn unlink_a_record(
  message: Message,
  offer: [u8],
  before: [u8],
  after: [u8],
  last: Int,
  at: Int,
) {
  require message.accepts_offer(offer), is_record(offer, at), not message.answers(offer, at)
  require before.size == offer.size, after.size == offer.size, is_same_header(offer, before, at)
  require message.has_headers_before(offer, before, last, at)
  require every i in 0..offer.size { after[i] == before[i] or last + 8 <= i < last + 12 }
  claim message.has_headers_before(offer, after, last, next_or_end(offer, at))

  follow_link(offer, at)
  records_are_apart(offer)
  prove message.answers(offer, last) and last + 16 <= at
  prove every other in 0..=at {
    if is_record(offer, other) and other != last { is_same_header(before, after, other) }
  }

  prove message.leaves_header(offer, after, last)
}

proof fn reply_is_a_chain(message: Message, offer: [u8], reply: [u8], last: Int) {
  require message.accepts_offer(offer), reply.size == offer.size
  require message.has_headers_before(offer, reply, last, offer.size), link_at(reply, last) == 0
  claim is_well_formed(reply)
  claim every at: Int { is_record(reply, at) == message.answers(offer, at) }
  claim every at: Int {
    if is_record(offer, at) { message.leaves_header(offer, reply, at) }
  }

  links_reach_answers(message, offer, reply, last, 0)
  records_are_apart(offer)
  prove every at: Int {
    if message.answers(offer, at) { has_sound_header(reply, at) }
  }
}

proof fn links_reach_answers(message: Message, offer: [u8], reply: [u8], last: Int, start: Int) {
  require message.accepts_offer(offer), message.answers(offer, start)
  require message.has_headers_before(offer, reply, last, offer.size), link_at(reply, last) == 0
  decreases offer.size - start
  claim every at: Int {
    leads_to(reply, start, at) == (start <= at and message.answers(offer, at))
  }

  if start != last {
    links_reach_answers(message, offer, reply, last, link_at(reply, start))
  }
}

spec fn Message.whole_count_before(self, offer: [u8], done: Int) -> Int {
  opaque
  @records.count(record => @has_room_for(record, offer, done))
}

// Counting the offer's records counts the message's, since neither side has a known kind twice.
proof fn count_a_record(message: Message, offer: [u8], at: Int) {
  require message.accepts_offer(offer), is_record(offer, at)

  spec done = next_or_end(offer, at)
  spec is_whole = message.record_of(u32(kind_at(offer, at))) is some(record)
    and message.fits(record, size_at(offer, at))
  claim message.whole_count_before(offer, done)
    == message.whole_count_before(offer, at) + Int(is_whole)

  follow_link(offer, at)
  prove every record in message.records {
    message.has_room_for(record, offer, done)
      == (message.has_room_for(record, offer, at)
        or (record.layout.kind == kind_at(offer, at) and message.fits(record, size_at(offer, at))))
  }

  if message.records.find_where(record => record.layout.kind == kind_at(offer, at)) is some(index) {
    prove not message.has_room_for(message.records[index], offer, at)
    count_differs_at(
      message.records,
      index,
      record => message.has_room_for(record, offer, done),
      record => message.has_room_for(record, offer, at),
    )
  }
}

proof fn all_are_whole(message: Message, offer: [u8]) {
  claim (message.whole_count_before(offer, offer.size) == message.records.size)
    == every record in message.records { message.has_room_for(record, offer, offer.size) }
}

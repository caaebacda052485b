// The lemmas for exchange.stet.

part of paramblock

// Where one version of a record ends, a field of any later version ends too.
proof fn versions_share_ends(earlier: Layout, later: Layout) {
  require later.begins_with(earlier)
  claim earlier.size <= later.size and later.whole_fields_within(earlier.size) == earlier.size
}

proof fn record_is_accepted(receiver: Schema, request: Message, record: PlacedRecord) {
  require receiver.agrees_with(request), request.records.has(record)
  claim receiver.accepts_record(request.block, record.at) == receiver.can_accept(request, record)

  message_is_a_chain(request)
  if receiver.layout_of(record.layout.kind) is some(layout) {
    known_fit_if_rest_is_zeros(request, record, layout.size)
    if layout.begins_with(record.layout) { versions_share_ends(record.layout, layout) }
  }
}

proof fn request_is_accepted(receiver: Schema, request: Message) {
  claim if receiver.agrees_with(request) {
    receiver.accepts(request.block)
      == every record in request.records { receiver.can_accept(request, record) }
  }

  message_is_a_chain(request)
  if receiver.agrees_with(request) {
    prove every record in request.records {
      receiver.accepts_record(request.block, record.at) == receiver.can_accept(request, record)
    } by {
      record_is_accepted(receiver, request, record)
    }
  }
}

// The receiver's view of a record has the first `size` bytes of the sender's, after the header.
spec fn Record.is_cut_from(self, message: Message, sent: PlacedRecord) -> Bool {
  @bytes.size <= sent.size
    and every i in 16..@bytes.size { message.block.get(sent.at + i) == @bytes[i] }
}

spec fn Record.is_in(self, block: [u8]) -> Bool {
  any at: Int { is_record(block, at) and @is_at(block, at) }
}

proof fn view_of_request(request: Message, receiver: Schema, view: Record) {
  require receiver.accepts(request.block), view.is_in(request.block)
  require receiver.layout_of(view.kind) == view.layout
  claim request.record_of(view.kind) is some(sent)
    and view.is_cut_from(request, sent)
    and view.bytes.size == sent.size
  claim every i in view.layout.size..view.bytes.size { view.bytes[i] == 0 }

  message_is_a_chain(request)
}

proof fn view_has_value<T: Value + Plain>(
  message: Message,
  view: Record,
  field: Field<T>,
  value: T,
) {
  spec start = message.start_of(field)
  spec end = field.offset + T.width

  require message.has_field(field), field.holds(message.block[start..start + T.width], value)
  require message.record_of(field.kind) is some(sent) and view.is_cut_from(message, sent)

  claim message.record_of(field.kind) is some(sent) and end <= sent.layout.size
  claim if end <= view.bytes.size { field.holds(view.bytes[field.offset..end], value) }
  claim if end <= view.bytes.size {
    identical(T.decode(view.bytes[field.offset..end], field.default), value)
  }
}

proof fn room_is_layout_size(schema: Schema, description: [u8], kind: u32) {
  require schema.is_described_by(description)
  claim has_kind(description, kind) == (schema.layout_of(kind) is not none)
  claim if schema.layout_of(kind) is some(layout) { room_for(description, kind) == layout.size }

  prove every at: Int {
    if is_record(description, at) and kind_at(description, at) == kind {
      room_for(description, kind) == size_at(description, at)
    }
  } by {
    if is_record(description, at) and kind_at(description, at) == kind {
      room_is_found(description, kind, at)
    }
  }
}

// The record at `at` is one of the message's, cut to the size of the receiver's layout.
spec fn Schema.has_cut_to_size(self, message: Message, block: [u8], at: Int) -> Bool {
  any record in message.records {
    kind_at(block, at) == record.layout.kind
      and @layout_of(record.layout.kind) is some(layout)
      and (size_at(block, at) == record.whole_fields_within(layout.size)
        or size_at(block, at) == record.reduced_size(layout.size))
  }
}

// Such a record ends where one of the receiver's fields does, so it has no tail.
proof fn cut_records_are_accepted(receiver: Schema, message: Message, block: [u8]) {
  require receiver.agrees_with(message),
    is_well_formed(block),
    kind_at(block, 0) == receiver.root.kind
  require every at: Int {
    if is_record(block, at) { receiver.has_cut_to_size(message, block, at) }
  }

  claim receiver.accepts(block)

  prove every record in message.records {
    if receiver.layout_of(record.layout.kind) is some(layout) {
      replied = record.whole_fields_within(layout.size)
      reduced = record.reduced_size(layout.size)
      layout.whole_fields_within(replied) == replied
        and layout.whole_fields_within(reduced) == reduced
    }
  }
}

proof fn reduced_is_accepted(receiver: Schema, request: Message, description: [u8], block: [u8]) {
  require receiver.is_described_by(description)
  require request.is_reduced_to(block, description, request.records.size)
  claim if receiver.agrees_with(request) { receiver.accepts(block) }

  prove every record in request.records {
    if has_kind(block, record.layout.kind) {
      receiver.layout_of(record.layout.kind) is some(layout)
        and room_for(description, record.layout.kind) == layout.size
    }
  } by {
    room_is_layout_size(receiver, description, record.layout.kind)
  }

  if receiver.agrees_with(request) { cut_records_are_accepted(receiver, request, block) }
}

// The view has all of the sender's fields that fit in `room`.
spec fn Record.is_cut_to(self, message: Message, room: Int) -> Bool {
  message.record_of(@kind) is some(sent)
    and @is_cut_from(message, sent)
    and 16 <= room <= u32.max_value()
    and @bytes.size >= sent.whole_fields_within(room)
}

proof fn view_of_reduced(request: Message, description: [u8], block: [u8], view: Record) {
  require request.is_reduced_to(block, description, request.records.size), view.is_in(block)
  claim has_kind(description, view.kind)
    and view.is_cut_to(request, room_for(description, view.kind))
}

proof fn cut_field_is_listed<T: Value + Plain>(
  request: Message,
  description: [u8],
  losses: [Loss],
  view: Record,
  field: Field<T>,
  value: T,
) {
  spec start = request.start_of(field)
  spec room = room_for(description, field.kind)

  require request.has_field(field), field.holds(request.block[start..start + T.width], value)
  require view.kind == field.kind, has_kind(description, field.kind), view.is_cut_to(request, room)
  require losses == request.losses_before(description, request.records.size)

  claim field.offset + T.width <= view.bytes.size
    or identical(value, field.default)
    or request.is_named_in(losses, field)

  if request.records.find_where(record => record.layout.kind == field.kind) is some(index) {
    record = request.records[index]
    lost_field_is_listed(request, record, room, field.index, record.layout.fields.size)
    lost_fields_are_listed(request, description, index, request.records.size)
  }
}

proof fn lost_field_is_listed(
  request: Message,
  record: PlacedRecord,
  room: Int,
  index: Int,
  count: Int,
) {
  require 0 <= index < count <= record.layout.fields.size

  spec placed = record.layout.fields[index]

  decreases count

  claim if placed.end > room and request.is_set(record, placed) {
    any loss in request.fields_lost(record, room, count) {
      loss.kind == record.layout.kind and loss.field == placed.declared.name
    }
  }

  if index < count - 1 {
    lost_field_is_listed(request, record, room, index, count - 1)
  }
}

proof fn lost_fields_are_listed(request: Message, description: [u8], index: Int, count: Int) {
  require 0 <= index < count <= request.records.size

  spec record = request.records[index]
  spec room = room_for(description, record.layout.kind)

  require has_kind(description, record.layout.kind)
  decreases count

  claim every loss in request.fields_lost(record, room, record.layout.fields.size) {
    request.losses_before(description, count).has(loss)
  }

  if index < count - 1 {
    lost_fields_are_listed(request, description, index, count - 1)
  }
}

spec fn Message.has_reply_headers(self, offer: [u8], reply: [u8]) -> Bool {
  is_well_formed(reply) and every at: Int {
    is_record(reply, at) == @answers(offer, at)
      and if is_record(offer, at) { @leaves_header(offer, reply, at) }
  }
}

proof fn reply_is_accepted(caller: Schema, answer: Message, offer: [u8], reply: [u8]) {
  require caller.is_described_by(offer), answer.has_reply_headers(offer, reply)
  claim if caller.agrees_with(answer) { caller.accepts(reply) }

  if caller.agrees_with(answer) { cut_records_are_accepted(caller, answer, reply) }
}

proof fn required_is_answered(answer: Message, offer: [u8], reply: [u8], kind: u32) {
  require answer.has_room_for_required(offer), answer.has_reply_headers(offer, reply)
  claim if answer.requires_extension(kind) {
    has_kind(reply, kind)
      and answer.record_of(kind) is some(sent)
      and answer.has_room_for(sent, offer, offer.size)
  }
}

proof fn view_of_reply(answer: Message, offer: [u8], reply: [u8], view: Record) {
  require answer.accepts_offer(offer), answer.has_reply_headers(offer, reply), view.is_in(reply)
  require reply.size == offer.size
  require every at in 0..reply.size, i in 0..reply.size {
    if is_room(offer, at, i) { reply[i] == answer.answered_byte(offer, at, i) }
  }

  spec room = room_for(offer, view.kind)
  claim view.is_cut_to(answer, room)
  claim answer.record_of(view.kind) is some(sent)
    and if answer.has_room_for(sent, offer, offer.size) { answer.fits(sent, room) }

  prove every at: Int {
    if answer.answers(offer, at) and kind_at(offer, at) == view.kind { room == size_at(offer, at) }
  } by {
    if answer.answers(offer, at) and kind_at(offer, at) == view.kind {
      room_is_found(offer, view.kind, at)
    }
  }

  prove every at: Int {
    if is_record(reply, at) and view.is_at(reply, at) { view.is_cut_to(answer, room) }
  } by {
    if is_record(reply, at) and view.is_at(reply, at) {
      prove answer.answers(offer, at) and answer.leaves_header(offer, reply, at)
      prove every i in 16..view.bytes.size {
        is_room(offer, at, at + i) and view.bytes[i] == answer.answered_byte(offer, at, at + i)
      }
    }
  }
}

proof fn field_that_fits_is_kept<T: Value + Plain>(
  message: Message,
  view: Record,
  room: Int,
  field: Field<T>,
  value: T,
) {
  spec start = message.start_of(field)

  require message.has_field(field), field.holds(message.block[start..start + T.width], value)
  require view.kind == field.kind, view.is_cut_to(message, room)

  claim if message.record_of(field.kind) is some(sent) and message.fits(sent, room) {
    field.offset + T.width <= view.bytes.size or identical(value, field.default)
  }
}

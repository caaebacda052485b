// The lemmas for exchange.stet.

part of paramblock

// Where one version of a record ends, a field of any later version ends too.
proof fn versions_share_ends(earlier: Layout, later: Layout) {
  require later.begins_with(earlier)
  claim earlier.size <= later.size and later.whole_fields_within(earlier.size) == earlier.size
}

proof fn record_is_accepted(receiver: Schema, request: Message, record: PlacedRecord) {
  require receiver.agrees_with(request), request.records.has(record)
  claim receiver.accepts_record(request.block, record.at) == receiver.can_take(request, record)

  message_is_a_chain(request)
  if receiver.layout_of(record.layout.kind) is some(layout) {
    fits_if_rest_is_zeros(request, record, layout.size)
    if layout.begins_with(record.layout) {
      versions_share_ends(record.layout, layout)
    } else {
      versions_share_ends(layout, record.layout)
    }
  }
}

proof fn request_is_accepted(receiver: Schema, request: Message) {
  claim if receiver.agrees_with(request) {
    receiver.accepts(request.block)
      == every record in request.records { receiver.can_take(request, record) }
  }

  message_is_a_chain(request)
  if receiver.agrees_with(request) {
    prove every record in request.records {
      receiver.accepts_record(request.block, record.at) == receiver.can_take(request, record)
    } by {
      record_is_accepted(receiver, request, record)
    }
  }
}

// The receiver's view of a record has the first `size` bytes of the sender's, after the header.
spec fn Record.is_cut_from(self, message: Message, sent: PlacedRecord) -> Bool {
  @bytes.size <= sent.layout.size
    and every i in 16..@bytes.size { message.block.get(sent.at + i) == @bytes[i] }
}

spec fn Record.is_in(self, block: [u8]) -> Bool {
  any at: Int { is_record(block, at) and @is_at(block, at) }
}

proof fn view_of_request(request: Message, receiver: Schema, view: Record) {
  require receiver.accepts(request.block), view.is_in(request.block)
  require receiver.layout_of(view.kind) == view.layout
  claim request.record_of(view.kind) is some(sent)
    and view.is_cut_from(request, sent)
    and view.bytes.size == sent.layout.size
  claim every i in view.layout.size..view.bytes.size { view.bytes[i] == 0 }

  message_is_a_chain(request)
}

proof fn view_has_value<T: Value + Plain>(
  message: Message,
  view: Record,
  field: Field<T>,
  value: T,
) {
  spec start = message.start_of(field)
  spec end = field.offset + T.width

  require message.has_field(field), field.holds(message.block[start..start + T.width], value)
  require message.record_of(field.kind) is some(sent) and view.is_cut_from(message, sent)

  claim message.record_of(field.kind) is some(sent) and end <= sent.layout.size
  claim if end <= view.bytes.size { field.holds(view.bytes[field.offset..end], value) }

  prove if end <= view.bytes.size {
    view.bytes[field.offset..end] == message.block[start..start + T.width]
  }
}

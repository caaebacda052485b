// What a sender and a receiver can rely on, from one end of a call to the other. Each of these
// makes the real calls, and is here only to be proved. proved.stet uses the generic ones with each
// type.

part of paramblock

// If the schema has this layout's kind, it has a version of the layout.
spec fn Schema.is_compatible_with(self, layout: Layout) -> Bool {
  if @layout_of(layout.kind) is some(ours) { ours.is_version_of(layout) }
}

// That holds for each of a message's layouts.
spec fn Schema.is_compatible_with_message(self, message: Message) -> Bool {
  every record in message.records { @is_compatible_with(record.layout) }
}

// That holds for each of another schema's layouts.
spec fn Schema.is_compatible_with_schema(self, other: Schema) -> Bool {
  every kind: u32 {
    if other.layout_of(kind) is some(layout) { @is_compatible_with(layout) }
  }
}

// The two sides are compatible, and are in the same call. If the message has unknown bytes, they
// don't end inside one of the receiver's fields.
spec fn Schema.agrees_with(self, message: Message) -> Bool {
  @is_compatible_with_message(message)
    and @root.kind == message.records[0].layout.kind
    and every record in message.records {
      if @layout_of(record.layout.kind) is some(layout)
          and record.layout.size < record.size < layout.size {
        layout.whole_fields_within(record.size) == record.size
      }
    }
}

// A request is accepted unless it sets a field or requires an extension that the receiver lacks.
internal fn send(request: Message, receiver: Schema) fails Refusal {
  claim if receiver.agrees_with(request) {
    succeeds == every record in request.records { receiver.can_accept(request, record) }
  }

  proof request_is_accepted(receiver, request)
  _ = receiver.read(request.bytes())
}

spec fn Schema.can_accept(self, request: Message, record: PlacedRecord) -> Bool {
  layout = @layout_of(record.layout.kind) else return not record.is_required_extension
  request.known_fields_fit(record, layout.size)
    and not request.sets_unknown_from(record, layout.size)
}

// If a request is accepted, a field reads as it was set. So a receiver that's too old for the field
// only accepts its default. `layout` is the receiver's way of asking for the record.
internal fn is_read_as_set<T: Value + Plain>(
  edit request: Message,
  receiver: Schema,
  layout: Layout,
  field: Field<T>,
  value: T,
) -> ProofOnly<Bool> fails Refusal {
  require layout.kind == field.kind
  claim if succeeds { result }

  request.set(field, value)
  block = receiver.read(request.bytes())
  record = block.extension(layout) else return proof_only(false)
  seen = record.get(field)

  proof view_of_request(request, receiver, record)
  proof view_has_value(request, record, field, value)
  proof_only(
    identical(seen, value)
      and if record.layout.is_too_old_for(field) { identical(value, field.default) }
  )
}

// The next receiver accepts a block that's passed on just when it would accept the original.
internal fn is_accepted_alike(bytes: [u8], wrapper: Schema, receiver: Schema) -> ProofOnly<Bool>
    fails Refusal {
  claim if succeeds and receiver.is_compatible_with_schema(wrapper) { result }

  passed = wrapper.take_over(bytes)
  was_accepted = can_read(receiver, bytes)
  is_accepted = can_read(receiver, passed.bytes())

  proof passed_is_accepted_alike(bytes, wrapper, passed, receiver)
  proof_only(is_accepted == was_accepted)
}

fn can_read(receiver: Schema, bytes: [u8]) -> Bool {
  _ = receiver.read(bytes) catch _ { return false }
  true
}

// It then finds the same records, and each has the same fields with the same values.
internal fn is_read_alike<T: Value + Plain>(
  bytes: [u8],
  wrapper: Schema,
  receiver: Schema,
  layout: Layout,
  field: Field<T>,
) -> ProofOnly<Bool> fails Refusal {
  require layout.kind == field.kind
  claim if succeeds and receiver.is_compatible_with_schema(wrapper) { result }

  passed = wrapper.take_over(bytes)
  original = receiver.read(bytes)
  block = receiver.read(passed.bytes())
  found_before = original.extension(layout)
  found_after = block.extension(layout)

  proof kinds_are_passed(bytes, wrapper, passed, layout.kind)
  before = found_before else return proof_only(found_after is none)
  after = found_after else return proof_only(false)
  is_held_alike = after.has(field) == before.has(field)
  sent = before.get(field)
  seen = after.get(field)

  proof field_is_passed(bytes, wrapper, passed, receiver, before, after, field)
  proof_only(if before.layout.has_field(field) { is_held_alike and identical(seen, sent) })
}

// A receiver accepts a short form just when it would accept the usual block.
internal fn is_short_form_accepted_alike(message: Message, receiver: Schema) -> ProofOnly<Bool> {
  claim if receiver.is_compatible_with_message(message) { result }

  short = message.short_form()
  was_accepted = can_read(receiver, message.bytes())
  is_accepted = can_read(receiver, short)

  proof short_form_is_accepted_alike(message, short, receiver)
  proof_only(is_accepted == was_accepted)
}

// It then finds the same records, and each field that it knows has the same value, whether or not
// the message knows that field.
internal fn is_short_form_read_alike<T: Value + Plain>(
  message: Message,
  receiver: Schema,
  layout: Layout,
  field: Field<T>,
) -> ProofOnly<Bool> fails Refusal {
  require layout.kind == field.kind
  claim if succeeds { result }

  short = message.short_form()
  usual = receiver.read(message.bytes())
  block = receiver.read(short)
  found_before = usual.extension(layout)
  found_after = block.extension(layout)

  proof short_form_has_the_kinds(message, short, layout.kind)
  before = found_before else return proof_only(found_after is none)
  after = found_after else return proof_only(false)
  sent = before.get(field)
  seen = after.get(field)

  zeros_are_the_default(field, before.bytes, field.offset)
  proof view_loses_only_zeros(message, short, receiver, before, after)
  proof read_field_is_kept_or_zeros(before, after, field)
  proof_only(if after.layout.has_field(field) { identical(seen, sent) })
}

// Every field that the message knows has the same value in the short form as in the message.
internal fn is_same_in_short_form<T: Value + Plain>(
  message: Message,
  receiver: Schema,
  layout: Layout,
  field: Field<T>,
) -> ProofOnly<Bool> fails Refusal {
  require layout.kind == field.kind
  claim if succeeds { result }

  value = message.get(field)
  short = message.short_form()
  block = receiver.read(short)

  proof short_form_has_the_kinds(message, short, layout.kind)
  record = block.extension(layout) else return proof_only(false)
  seen = record.get(field)

  zeros_are_the_default(
    field,
    message.block,
    message.records[message.index_for(field)].at + field.offset,
  )
  proof view_of_short_form(message, short, record)
  proof own_field_is_kept_or_zeros(message, record, field)
  proof_only(identical(seen, value))
}

// A receiver accepts a request that was reduced for its blank block.
internal fn send_reduced(request: Message, receiver: Schema) fails Refusal {
  claim if receiver.agrees_with(request) { succeeds }

  description = receiver.blank()
  match request.reduce_for(description) {
    :complete(bytes) | :lossy(bytes, _) => {
      proof reduced_is_accepted(receiver, request, description, bytes)
      _ = receiver.read(bytes)
    }
    :impossible(_) => {}
  }
}

// In a record that the receiver knows, a field either reads as it was set or is named in a loss.
internal fn is_read_or_listed<T: Value + Plain>(
  edit request: Message,
  receiver: Schema,
  layout: Layout,
  field: Field<T>,
  value: T,
) -> ProofOnly<Bool> fails Refusal {
  require layout.kind == field.kind
  claim if succeeds { result }

  request.set(field, value)
  description = receiver.blank()
  reduction = request.reduce_for(description)
  (:complete(bytes) | :lossy(bytes, _)) = reduction else return proof_only(true)
  block = receiver.read(bytes)
  record = block.extension(layout) else return proof_only(false)
  seen = record.get(field)

  proof view_of_reduced(request, description, bytes, record)
  proof view_has_value(request, record, field, value)
  proof cut_field_is_listed(request, description, reduction.losses(), record, field, value)
  proof_only(identical(seen, value) or request.is_named_in(reduction.losses(), field))
}

spec fn Message.is_named_in<T: Value>(self, losses: [Loss], field: Field<T>) -> Bool {
  @record_of(field.kind) is some(record)
    and record.layout.fields.get(field.index) is some(placed)
    and any loss in losses {
      loss.kind == field.kind and loss.field == placed.declared.name
    }
}

// A caller that offers its blank block can read the reply, unless that requires an extension that
// the caller lacks, or one that sets a field that the caller lacks. Unknown bytes count as one
// field.
internal fn ask(caller: Schema, answer: Message) fails Refusal {
  claim if caller.agrees_with(answer) {
    succeeds == every record in answer.records {
      if record.is_required_extension {
        caller.layout_of(record.layout.kind) is some(layout) and answer.fits(record, layout.size)
      }
    }
  }

  var space = caller.blank()
  spec offer = space
  _ = answer.reply_into(edit space)
  proof reply_is_accepted(caller, answer, offer, space)
  _ = caller.read(space)
}

// Whatever was offered, a field that the reply has reads as it was set. So does one that it lacks,
// if the reply was called whole, or if the answer marked the field's extension required.
internal fn is_answered_as_set<T: Value + Plain>(
  edit answer: Message,
  caller: Schema,
  edit space: [u8],
  layout: Layout,
  field: Field<T>,
  value: T,
) -> ProofOnly<Bool> fails Refusal {
  require layout.kind == field.kind
  claim if succeeds { result }

  answer.set(field, value)
  spec offer = space
  fit = answer.reply_into(edit space)
  proof required_is_answered(answer, offer, space, field.kind)
  block = caller.read(space)
  spec may_be_lost = fit == :trimmed and not answer.requires_extension(field.kind)
  record = block.extension(layout) else return proof_only(may_be_lost)
  seen = record.get(field)
  is_answered = record.has(field)

  proof view_of_reply(answer, offer, space, record)
  proof view_has_value(answer, record, field, value)
  proof field_that_fits_is_kept(answer, record, room_for(offer, field.kind), field, value)
  proof_only(if is_answered or not may_be_lost { identical(seen, value) })
}

spec fn Message.requires_extension(self, kind: u32) -> Bool {
  @record_of(kind) is some(record) and record.is_required_extension
}

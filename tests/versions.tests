// Two sides of generated ages exchange generated values. What should happen is worked out from the
// values alone, without looking at any bytes.

import paramblock { Layout, Message, Record, Schema, field }

// One field in a record's history. Its default and value are small, so that they're often equal.
type Small = u8 where it <= 2
data ModelField { is_wide: Bool, default: Small, value: Small }
type Fields = List<ModelField> where it.size <= 4

// How many of a record's fields a side knows.
type Age = Int where 0 <= it <= 4

// A kind of record. A side's age is none if it doesn't have the kind, and the first kind is the
// root.
data History { fields: Fields, sender: Age?, receiver: Age?, is_required: Bool }
data ModelRecord { kind: u32, fields: Fields, sent: Size?, known: Size?, is_required: Bool }

fn records_of(histories: [History; 4]) -> List<ModelRecord> {
  var records = List<ModelRecord>()
  for i, kind in [u32(1), 2, 66, 65] {
    history = histories[i]
    count = history.fields.size
    records.push(ModelRecord {
      kind,
      fields: history.fields,
      sent: if history.sender is some(age) {
        min(age, count)
      } else if i == 0 {
        count
      } else {
        none
      },
      known: if history.receiver is some(age) {
        min(age, count)
      } else if i == 0 {
        count
      } else {
        none
      },
      is_required: history.is_required,
    })
  }

  records
}

// A wide field has its small number in its top byte, where a partial write would miss it.
fn wide(n: u8) -> u32 { u32(n) << 24 }

fn ModelRecord.layout(self, count: Size) -> Layout {
  var layout = Layout(@kind, "r{@kind}", [])
  for i, f in @fields[..count] {
    next = if f.is_wide { field("f{i}", wide(f.default)) } else { field("f{i}", u8(f.default)) }
    layout = layout.followed_by([next])
  }

  layout
}

fn sender_message(records: [ModelRecord]) -> Message {
  var message = Message(records[0].layout(records[0].sent else panic("no root")))
  for record in records {
    layout = record.layout(record.sent else continue)
    if record.kind != 1 {
      message.add(layout, if record.is_required { :required } else { :optional })
    }

    for i, f in record.fields[..record.sent else 0] {
      if f.is_wide {
        message.set(layout.field<u32>("f{i}"), wide(f.value))
      } else {
        message.set(layout.field<u8>("f{i}"), f.value)
      }
    }
  }

  message
}

fn receiver_schema(records: [ModelRecord]) -> Schema {
  var layouts = List<Layout>()
  for record in records { layouts.push(record.layout(record.known else continue)) }
  Schema(layouts[0], layouts[1..])
}

// What the sender asked for and the receiver doesn't know, worded as a Loss is.
fn unseen(records: [ModelRecord]) -> List<Text> {
  var names = List<Text>()
  for record in records {
    sent = record.sent else continue
    known = record.known else {
      names.push(
        "r{record.kind} ({if record.is_required { "required" } else { "optional" }} extension)"
      )
      continue
    }

    for i, f in record.fields[..sent] {
      if i >= known and f.value != f.default { names.push("r{record.kind}.f{i}") }
    }
  }

  names
}

// The receiver has to accept the block, and see every field that it knows as sent or as its
// default.
fn expect_received(records: [ModelRecord], bytes: [u8]) {
  schema = receiver_schema(records)
  block = schema.read(bytes)
  for record in records {
    known = record.known else continue
    layout = record.layout(known)
    found: Record? = if record.kind == 1 { block.root() } else { block.extension(layout) }
    expect (found is none) == (record.sent is none)
    view = found else continue

    for i, f in record.fields[..known] {
      was_sent = i < (record.sent else 0)
      wanted = if was_sent { f.value } else { f.default }
      if f.is_wide {
        handle = layout.field<u32>("f{i}")
        expect view.get(handle) == wide(wanted) and view.has(handle) == was_sent
      } else {
        handle = layout.field<u8>("f{i}")
        expect view.get(handle) == wanted and view.has(handle) == was_sent
      }
    }
  }
}

fn has_unknown_required(records: [ModelRecord]) -> Bool {
  records.any(record => record.is_required and record.sent is not none and record.known is none)
}

test "a request is refused unless all that's unseen is optional extensions" (
  histories: [History; 4],
) {
  records = records_of(histories)
  request = sender_message(records)
  schema = receiver_schema(records)
  if unseen(records).all(name => name.ends_with("(optional extension)")) {
    expect_received(records, request.bytes())
    expect schema.read(request.bytes()).skipped().size == unseen(records).size
  } else {
    expect schema.read(request.bytes()) fails :unknown_tail(_) | :unknown_required(_)
  }
}

test "a reduced request is accepted, and its losses are just what's unseen" (
  histories: [History; 4],
) {
  records = records_of(histories)
  match sender_message(records).reduce_for(receiver_schema(records).blank()) {
    :complete(bytes) => {
      expect unseen(records).is_empty()
      expect_received(records, bytes)
    }
    :lossy(bytes, losses) => {
      expect not has_unknown_required(records) and not losses.is_empty()
      expect losses.map(loss => "{loss}") == unseen(records)
      expect_received(records, bytes)
    }
    :impossible(losses) => {
      expect has_unknown_required(records)
      expect losses.map(loss => "{loss}") == unseen(records)
    }
  }
}

// Whether this is a required extension, and sets a field that the receiver doesn't know.
fn ModelRecord.loses_a_required_setting(self) -> Bool {
  sent = @sent else return false
  known = @known else return false
  @kind != 1 and @is_required and @fields[min(known, sent)..sent].any(f => f.value != f.default)
}

test "a caller can read a reply, which has all that's required, and is whole if nothing is unseen" (
  histories: [History; 4],
) {
  records = records_of(histories)
  answer = sender_message(records)
  var space = receiver_schema(records).blank()
  if has_unknown_required(records) {
    expect answer.reply_into(edit space) fails :not_offered(_)
    return
  }

  if records.first_where(record => record.loses_a_required_setting()) is some(first) {
    reason = "record kind {first.kind} is required but has no room for a field that's set"
    expect answer.reply_into(edit space) fails refusal and "{refusal}" == reason
    expect space == receiver_schema(records).blank()
    return
  }

  expect answer.reply_into(edit space) == if unseen(records).is_empty() { :whole } else { :trimmed }
  expect_received(records, space)
}

// A wrapper stands between the two sides. It has an age for each kind, and may set one field of it.
data WrapperHistory { age: Age?, change: (Age, Small)? }

// A record as the wrapper passes it on, and how many of its fields the wrapper knows.
data PassedRecord { record: ModelRecord, named: Size? }

fn pass_through(
  histories: [History; 4],
  wrapper: [WrapperHistory; 4],
) -> (Message, List<PassedRecord>) {
  records = records_of(histories)
  var passed = List<PassedRecord>()
  for i, record in records {
    age = wrapper[i].age else if i == 0 { 0 } else { none }
    passed.push(PassedRecord { record, named: age.map(count => min(count, record.fields.size)) })
  }

  schema = receiver_schema(passed.map(each => ModelRecord { ..each.record, known: each.named }))
  var message = schema.take_over(sender_message(records).bytes())
  for i, history in wrapper {
    (index, value) = history.change else continue
    named = passed[i].named else continue
    edit record = passed[i].record
    sent = record.sent else continue
    if index >= named { continue }

    layout = record.layout(named)
    if record.fields[index].is_wide {
      message.set(layout.field<u32>("f{index}"), wide(value))
    } else {
      message.set(layout.field<u8>("f{index}"), value)
    }

    for between in sent..index {
      record.fields[between].value = record.fields[between].default
    }

    record.fields[index].value = value
    record.sent = max(sent, index + 1)
  }

  (message, passed)
}

// Whether a field from `first` on is set, and is one that the wrapper doesn't know.
fn PassedRecord.sets_unknown_from(self, first: Int) -> Bool {
  sent = @record.sent else return false
  @record.fields[min(max(first, @named else 0), sent)..sent].any(f => f.value != f.default)
}

fn PassedRecord.losses(self) -> List<Text> {
  sent = @record.sent else return []
  name = if @named is none { "record kind {@record.kind}" } else { "r{@record.kind}" }
  known = @record.known
    else return ["{name} ({if @record.is_required { "required" } else { "optional" }} extension)"]

  var names = unseen([ModelRecord { ..@record, sent: min(sent, @named else 0) }])
  if @sets_unknown_from(known) { names.push("{name} (unknown fields)") }
  names
}

// The record as a reply has it, where the fields that the wrapper doesn't know go together.
fn PassedRecord.replied(self) -> ModelRecord {
  sent = @record.sent else return @record
  if sent <= (@record.known else 0) { return @record }
  ModelRecord { ..@record, sent: min(sent, @named else 0) }
}

fn PassedRecord.is_trimmed(self) -> Bool {
  not unseen([@record]).is_empty() or (@replied().sent != @record.sent and @sets_unknown_from(0))
}

test "a request that's passed on is received as if the sender had made the wrapper's changes" (
  histories: [History; 4],
  wrapper: [WrapperHistory; 4],
) {
  (request, passed) = pass_through(histories, wrapper)
  records = passed.map(each => each.record)
  if unseen(records).all(name => name.ends_with("(optional extension)")) {
    expect_received(records, request.bytes())
  } else {
    schema = receiver_schema(records)
    expect schema.read(request.bytes()) fails :unknown_tail(_) | :unknown_required(_)
  }
}

test "a wrapper's reduction keeps all that the receiver knows, and lists the rest" (
  histories: [History; 4],
  wrapper: [WrapperHistory; 4],
) {
  (request, passed) = pass_through(histories, wrapper)
  records = passed.map(each => each.record)
  expected = passed.flat_map(each => each.losses())
  match request.reduce_for(receiver_schema(records).blank()) {
    :complete(bytes) => {
      expect expected.is_empty()
      expect_received(records, bytes)
    }
    :lossy(bytes, losses) => {
      expect not has_unknown_required(records) and not losses.is_empty()
      expect losses.map(loss => "{loss}") == expected
      expect_received(records, bytes)
    }
    :impossible(losses) => {
      expect has_unknown_required(records)
      expect losses.map(loss => "{loss}") == expected
    }
  }
}

test "a wrapper's reply has all of a record's unknown fields or none, and says what it left out" (
  histories: [History; 4],
  wrapper: [WrapperHistory; 4],
) {
  (answer, passed) = pass_through(histories, wrapper)
  records = passed.map(each => each.record)
  var space = receiver_schema(records).blank()
  without_room = passed[1..].first_where(each => each.record.is_required and each.is_trimmed())
  if has_unknown_required(records) {
    expect answer.reply_into(edit space) fails :not_offered(_)
  } else if without_room is some(first) {
    expect answer.reply_into(edit space) fails :no_room(kind) and kind == first.record.kind
  } else {
    expect (answer.reply_into(edit space) == :trimmed) == passed.any(each => each.is_trimmed())
    expect_received(passed.map(each => each.replied()), space)
    return
  }

  expect space == receiver_schema(records).blank()
}

// The record as a short form has it, which ends with the last field that isn't the default.
fn ModelRecord.shortened(self) -> ModelRecord {
  sent = @sent else return self
  last_set = @fields[..sent].find_last_where(f => f.value != f.default)
  ModelRecord { ..self, sent: if last_set is some(index) { index + 1 } else { 0 } }
}

// A short form has to be just the block of a sender whose layouts end where its records are cut.
test "a short form has each record up to its last field that's set" (histories: [History; 4]) {
  records = records_of(histories)
  shortened = records.map(record => record.shortened())
  expect sender_message(records).short_form() == sender_message(shortened).bytes()
}

test "a wrapper's short form has all of a record's unknown fields or none, and loses no setting" (
  histories: [History; 4],
  wrapper: [WrapperHistory; 4],
) {
  (request, passed) = pass_through(histories, wrapper)
  shortened = passed.map(each => if each.sets_unknown_from(0) {
    each.record
  } else {
    each.record.shortened()
  })

  short = request.short_form()
  expect short == sender_message(shortened).bytes() and short.size <= request.bytes().size

  records = passed.map(each => each.record)
  if unseen(records).all(name => name.ends_with("(optional extension)")) {
    expect_received(shortened, short)
  } else {
    schema = receiver_schema(records)
    expect schema.read(short) fails :unknown_tail(_) | :unknown_required(_)
  }
}

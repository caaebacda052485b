// Blocks that no honest sender would make, against a plain reader, replier and wrapper that follow
// README.md.

import paramblock { Message, Need, Schema }
import ./blocks { raw, junk }
import ./studio { setup_v4, sample_rate, gain, sidechain_v2, label, surround, old_side, new_side }

// Where the fields end in the kinds that `new_side` knows, starting with the header.
fn field_ends(kind: Int) -> List<Int>? {
  match kind {
    1 => [16, 20, 24, 26, 34]
    3 => [16, 17, 25]
    67 => [16, 20]
    else => none
  }
}

data PlainRecord { at: Int, size: Int, kind: Int, next: Int, flags: Int }

fn word(bytes: [u8], at: Int) -> Int { [0, 1, 2, 3].sum(i => Int(bytes[at + i]) << (8 * i)) }

// The records of a well-formed chain that starts with kind 1 and has no required kind outside
// `known`, and no kind in `known` twice.
fn plain_chain(bytes: [u8], known: [Int]) -> List<PlainRecord>? {
  plain_chain_where(bytes, kind => known.has(kind))
}

fn plain_chain_where(bytes: [u8], is_known: fn(Int) -> Bool) -> List<PlainRecord>? {
  var records = List<PlainRecord>(), at = 0
  loop {
    if at + 16 > bytes.size { return none }
    record = PlainRecord {
      at,
      size: word(bytes, at),
      kind: word(bytes, at + 4),
      next: word(bytes, at + 8),
      flags: word(bytes, at + 12),
    }

    if record.size < 16 or at + record.size > bytes.size or record.flags > 1 { return none }
    if record.flags == 1 and not is_known(record.kind) { return none }
    records.push(record)
    if record.next == 0 { break }
    if record.next < at + record.size { return none }
    at = record.next
  }

  known = records.map(r => r.kind).filter(kind => is_known(kind))
  if records[0].kind != 1 or known.any(kind => records.count(r => r.kind == kind) > 1) {
    return none
  }

  records
}

fn plain_accepts(bytes: [u8]) -> Bool {
  for record in plain_chain(bytes, [1, 3, 67]) else return false {
    ends = field_ends(record.kind) else continue
    end = ends.filter(each => each <= record.size).last() else panic("no header")
    if bytes[record.at + end..record.at + record.size].any(byte => byte != 0) { return false }
  }

  true
}

// The space after a reply with `answer`, which has kinds 1 and 3, or none if it's refused.
fn plain_reply(answer: [u8], space: [u8]) -> List<u8>? {
  answers = plain_chain(answer, [1, 3]) else panic("a bad answer")
  slots = (try plain_chain(space, [1, 3])).filter(slot => slot.kind == 1 or slot.kind == 3)
  if answers.any(r => r.flags == 1 and not slots.any(slot => slot.kind == r.kind)) { return none }

  var after = copy space
  for i, slot in slots {
    source = answers.first_where(r => r.kind == slot.kind) else panic("no answer")
    end = (try field_ends(slot.kind)).filter(each => each <= slot.size).last()
      else panic("no header")
    left_out = answer[source.at + end..source.at + source.size]
    if source.flags == 1 and left_out.any(byte => byte != 0) { return none }

    after.store_le32(slot.at, u32(end))
    after.store_le32(slot.at + 8, if slots.get(i + 1) is some(next) { u32(next.at) } else { 0 })
    for offset in 16..end { after[slot.at + offset] = answer[source.at + offset] }
  }

  after
}

// What `new_side` sends on after it takes a block over, or none if it refuses to.
fn plain_take_over(bytes: [u8]) -> List<u8>? {
  var sent = List<u8>()
  for record in try plain_chain_where(bytes, _ => true) {
    ends = field_ends(record.kind) else [16]
    room = max(record.size, try ends.last())
    size = if record.size == room { room } else { try ends.last_where(end => end <= record.size) }
    if bytes[record.at + size..record.at + record.size].any(byte => byte != 0) { return none }

    next = if record.next == 0 { 0 } else { sent.size + room }
    flags = if record.at == 0 { 0 } else { record.flags }
    sent.extend(
      raw(u32(record.kind), bytes[record.at + 16..record.at + size], u32(next), u32(flags))
    )
    sent.grow_by(room - size, 0)
  }

  sent
}

// The short form of a block that `new_side` sends on.
fn plain_short_form(sent: [u8]) -> List<u8> {
  var short = List<u8>()
  for record in plain_chain_where(sent, _ => true) else panic("no chain") {
    bytes = sent[record.at..record.at + record.size]
    ends = (field_ends(record.kind) else [16]).filter(end => end < record.size)
    size = ends.first_where(end => bytes[end..].all(byte => byte == 0)) else record.size
    next = if record.next == 0 { 0 } else { short.size + size }
    short.extend(raw(u32(record.kind), bytes[16..size], u32(next), u32(record.flags)))
  }

  short
}

// Random bytes are almost never a chain, so the tests build one and then damage it.
table Kind        | number: u32 {
  sidechain       | 3
  surround        | 67
  unknown         | 9
  another_unknown | 131
  root            | 1
}

type Length = Int where 0 <= it <= 20
data Body { zeros: Length, set_at: Length? }
data Piece { kind: Kind, body: Body, gap: Length, is_required: Bool }
type Pieces = List<Piece> where it.size <= 4
type Damage = intact | change(u8, u8) | cut(u8)

fn Body.bytes(self) -> List<u8> {
  List.filled_by(@zeros, i => if @set_at == i { u8(0x80) } else { 0 })
}

fn damaged_block(root: Body, pieces: [Piece], damage: Damage) -> List<u8> {
  var bytes = raw(1, root.bytes()), last_at = 0
  for piece in pieces {
    bytes.extend(junk(piece.gap))
    bytes.store_le32(last_at + 8, u32(bytes.size))
    last_at = bytes.size
    bytes.extend(
      raw(piece.kind.number, piece.body.bytes(), flags: if piece.is_required { 1 } else { 0 })
    )
  }

  match damage {
    :intact => {}
    :change(at, byte) => bytes[at % bytes.size] = byte
    :cut(at) => bytes.truncate(at % bytes.size)
  }

  bytes
}

fn expect_read_as_plainly(bytes: [u8]) {
  block = new_side.read(bytes) catch _ {
    expect not plain_accepts(bytes)
    return
  }

  expect plain_accepts(bytes)
  records = plain_chain(bytes, [1, 3, 67]) else panic("no chain")
  expect block.skipped().map(kind => Int(kind))
    == records.map(r => r.kind).filter(kind => field_ends(kind) is none)
  expect (block.extension(surround) is not none) == records.any(r => r.kind == 67)
  expect block.root().get(sample_rate)
    == if records[0].size >= 20 { word(bytes, 16) ^ 48_000 } else { 48_000 }
}

fn expect_replied_as_plainly(offer: [u8], need: Need) {
  var answer = Message(setup_v4), space = copy offer
  answer.set(sample_rate, 0xffff_ffff)
  answer.set(gain, 3.0)
  answer.add(sidechain_v2, need)
  answer.set(label, [u8('k'); 8])

  if plain_reply(answer.bytes(), offer) is some(after) {
    expect answer.reply_into(edit space) succeeds
    expect space == after
  } else {
    expect answer.reply_into(edit space) fails _
    expect space == offer
  }

  if plain_chain(offer, [1, 3]) is none {
    expect answer.reduce_for(offer) fails _
  } else {
    expect answer.reduce_for(offer) succeeds
  }
}

// A receiver's refusal of a block, or the values that it reads there, in words.
fn values_in(receiver: Schema, bytes: [u8]) -> Text {
  block = receiver.read(bytes) catch refusal { return "{refusal}" }
  setup = block.root()
  sidechain = block.extension(sidechain_v2).map(found => found.get(label).load_le64(0).hex(16))
  "{setup.get(sample_rate)} {setup.get(gain).bits()} {sidechain else "-"} {block.skipped()}"
}

// Which of those values were sent, or none if the block is refused.
fn sent_in(receiver: Schema, bytes: [u8]) -> (Bool, Bool?)? {
  block = receiver.read(bytes) catch _ { return none }
  (block.root().has(gain), block.extension(sidechain_v2)?.has(label))
}

fn expect_read_alike(receiver: Schema, original: [u8], passed: Message) {
  values = values_in(receiver, original)
  expect values_in(receiver, passed.bytes()) == values
  expect sent_in(receiver, passed.bytes()) == sent_in(receiver, original)
  expect values_in(receiver, passed.short_form()) == values
}

fn expect_taken_over_as_plainly(bytes: [u8]) {
  if plain_take_over(bytes) is some(sent) {
    taken = new_side.take_over(bytes)
    short = taken.short_form()
    expect taken.bytes() == sent
    expect short == plain_short_form(sent) and short.size <= bytes.size
    expect_read_alike(new_side, bytes, taken)
    expect_read_alike(old_side, bytes, taken)
  } else {
    expect new_side.take_over(bytes) fails _
  }

  passed = old_side.take_over(bytes) catch _ { return }
  expect_read_alike(new_side, bytes, passed)
}

test "a damaged block is treated as the plain versions treat it" (
  root: Body,
  pieces: Pieces,
  damage: Damage,
) {
  bytes = damaged_block(root, pieces, damage)
  expect_read_as_plainly(bytes)
  expect_taken_over_as_plainly(bytes)
  for need in Need.all { expect_replied_as_plainly(bytes, need) }
}

test "every change to one byte of a block is treated as the plain versions treat it" {
  for at in 0..new_side.blank().size {
    for byte in 0..256 {
      var bytes = new_side.blank()
      bytes[at] = u8(byte)
      expect_read_as_plainly(bytes)
      expect_taken_over_as_plainly(bytes)
      for need in Need.all { expect_replied_as_plainly(bytes, need) }
    }
  }
}

// What every call needs of a block: checking a header, searching a chain and adding to one.

part of paramblock

// Where each u32 is in a header. The size comes first.
const kind_offset = 4
const link_offset = 8
const flags_offset = 12

const required_flag: u32 = 1

// Why a block was refused. The first three cases hold the offset of the record that's at fault, and
// any other number is its kind.
pub type Refusal =
  | truncated(Size)  // The record runs past the end of the block.
  | bad_size(Size)   // The record is smaller than its own header.
  | bad_link(Size)   // The link leads backward, into the record, or to where no header fits.
  | unknown_flags(u32)
  | wrong_root(u32)  // The first record isn't of the kind that this call takes.
  | unknown_required(u32)
  | repeated(u32)      // A kind that the receiver knows or takes over appears twice.
  | unknown_tail(u32)  // Something is set in a field that the receiver is too old to know.
  | split_field(u32)   // The record's size ends inside a field that's set.
  | not_offered(u32)   // A reply has a required extension that the caller didn't offer.
  | no_room(u32)       // A reply sets a field of a required extension, and the field doesn't fit.
  | too_long           // The block is too long to take over.

Refusal is Shown {
  fn text(self) -> Text {
    match self {
      :truncated(at) => "the record at byte {at} runs past the end of the block"
      :bad_size(at) => "the record at byte {at} is smaller than its header"
      :bad_link(at) => "the record at byte {at} doesn't link to a later record"
      :unknown_flags(kind) => "record kind {kind} has an unknown flag"
      :wrong_root(kind) => "this call doesn't begin with record kind {kind}"
      :unknown_required(kind) => "record kind {kind} is required but unknown"
      :repeated(kind) => "record kind {kind} appears twice"
      :unknown_tail(kind) => "record kind {kind} sets an unknown field"
      :split_field(kind) => "record kind {kind} ends inside a field that's set"
      :not_offered(kind) => "record kind {kind} is required but wasn't offered"
      :no_room(kind) => "record kind {kind} is required but has no room for a field that's set"
      :too_long => "the block is too long to pass on"
    }
  }
}

// A header that has been checked. `next` is 0 at the end of the chain.
type Header { size: RecordSize, kind: u32, next: Size, is_required: Bool }

fn read_header(block: [u8], at: Size) -> Header fails Refusal {
  claim succeeds == has_sound_header(block, at)
  claim if succeeds {
    result.size == size_at(block, at)
      and result.kind == kind_at(block, at)
      and result.next == link_at(block, at)
      and result.is_required == (flags_at(block, at) == 1)
  }

  if at > block.size - header_size { fail Refusal.truncated(at) }
  size = RecordSize.of(block.load_le32(at)) else fail Refusal.bad_size(at)
  if size > block.size - at { fail Refusal.truncated(at) }

  // Links only lead forward, so a chain can't loop, and no two records overlap.
  next = Int(block.load_le32(at + link_offset))
  if next != 0 and not (at + size <= next <= block.size - header_size) { fail Refusal.bad_link(at) }

  // A flag from a later version may ask for something, so it can't be skipped.
  kind = block.load_le32(at + kind_offset)
  flags = block.load_le32(at + flags_offset)
  if flags > required_flag { fail Refusal.unknown_flags(kind) }

  Header { size, kind, next, is_required: flags == required_flag }
}

// Returns the offset of the chain's first record of this kind.
fn find_record(block: [u8], kind: u32) -> Size? {
  claim if result is some(found) {
    found <= block.size - 16 and is_record(block, found) and kind_at(block, found) == kind
  }

  claim every other in 0..=block.size - 16 {
    if is_record(block, other) and kind_at(block, other) == kind {
      result is some(found) and found <= other
    }
  }

  var at = 0
  while at <= block.size - header_size {
    proof follow_link(block, at)
    if block.load_le32(at + kind_offset) == kind { return at }
    next = Int(block.load_le32(at + link_offset))
    if next <= at { break }
    at = next
  }

  none
}

// Finds repeated kinds on a walk along a chain, without allocating. It has one bit for all the
// kinds that are equal modulo 64, so the chain only has to be searched when two of those meet.
type SeenKinds { bits: u64 = 0 }

spec fn SeenKinds.may_have(self, kind: Int) -> Bool { ((@bits >> kind.floor_mod(64)) & 1) == 1 }

// Notes the record at `at`, and says whether an earlier record has its kind.
fn SeenKinds.is_repeat(edit self, block: [u8], at: Size, kind: u32) -> Bool {
  proved require at <= block.size - 16, is_record(block, at), kind == kind_at(block, at)
  proved require is_first_of_its_kind(block, at) or @may_have(kind)
  claim result == not is_first_of_its_kind(block, at)
  claim @may_have(kind)
  claim every other: u32 {
    if (old self).may_have(other) { @may_have(other) }
  }

  bit = u64(1) << (kind & 63)
  may_repeat = (@bits & bit) != 0
  @bits |= bit
  may_repeat and find_record(block, kind) != at
}

// Puts a record at the end of a chain whose last record is at `last_at`, or begins a chain with it.
fn append_record(edit block: List<u8>, last_at: Size, record: [u8]) {
  require header_size <= record.size <= u32.max_value(), block.size <= u32.max_value()
  require last_at + header_size <= block.size or (block.is_empty() and last_at == 0)
  claim is_appended(old block, block, last_at, record)

  at = block.size
  block.extend(record)
  block.store_le32(at, u32(record.size))
  block.store_le32(last_at + link_offset, u32(at))
  block.store_le32(at + link_offset, 0)
}

// `after` is `before` and then a copy of `record`, which the record at `last` now links to.
spec fn is_appended(before: [u8], after: [u8], last: Int, record: [u8]) -> Bool {
  at = before.size
  after.size == at + record.size
    and link_at(after, last) == at
    and every i in 0..at { after[i] == before[i] or last + 8 <= i < last + 12 }
    and size_at(after, at) == record.size
    and kind_at(after, at) == kind_at(record, 0)
    and link_at(after, at) == 0
    and flags_at(after, at) == flags_at(record, 0)
    and every i in at + 16..after.size { after[i] == record[i - at] }
}

// Whether nothing is set in these bytes of a record.
fn is_zeros(bytes: [u8]) -> Bool {
  claim result == every byte in bytes { byte == 0 }

  // With no early exit, this compiles to vector code.
  var bits = u8(0)
  for byte in bytes { bits |= byte }

  bits == 0
}

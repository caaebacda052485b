// The headers of a block's records, and the chain that their links make.

part of paramblock

// Where each u32 is in a header. The size comes first.
const kind_offset = 4
const link_offset = 8
const flags_offset = 12

const required_flag: u32 = 1

// Why a block was refused. The first three cases hold the offset of the record that's at fault, and
// any other number is its kind.
pub type Refusal =
  | truncated(Size)  // The record runs past the end of the block.
  | bad_size(Size)   // The record is smaller than its own header.
  | bad_link(Size)   // The link leads backward, into the record, or to where no header fits.
  | unknown_flags(u32)
  | wrong_root(u32)  // The first record isn't of the kind that this call takes.
  | unknown_required(u32)
  | repeated(u32)      // A kind that the receiver knows or takes over appears twice.
  | unknown_tail(u32)  // Something is set in a field that the receiver is too old to know.
  | split_field(u32)   // The record's size ends inside a field that's set.
  | not_offered(u32)   // A reply has a required extension that the caller didn't offer.
  | no_room(u32)       // A reply sets a field of a required extension, and the field doesn't fit.
  | too_long           // The block is too long to take over.

Refusal is Shown {
  fn text(self) -> Text {
    match self {
      :truncated(at) => "the record at byte {at} runs past the end of the block"
      :bad_size(at) => "the record at byte {at} is smaller than its header"
      :bad_link(at) => "the record at byte {at} doesn't link to a later record"
      :unknown_flags(kind) => "record kind {kind} has an unknown flag"
      :wrong_root(kind) => "this call doesn't begin with record kind {kind}"
      :unknown_required(kind) => "record kind {kind} is required but unknown"
      :repeated(kind) => "record kind {kind} appears twice"
      :unknown_tail(kind) => "record kind {kind} sets an unknown field"
      :split_field(kind) => "record kind {kind} ends inside a field that's set"
      :not_offered(kind) => "record kind {kind} is required but wasn't offered"
      :no_room(kind) => "record kind {kind} is required but has no room for a field that's set"
      :too_long => "the block is too long to pass on"
    }
  }
}

// A header that has been checked. `next` is 0 at the end of the chain.
type Header { size: RecordSize, kind: u32, next: Size, is_required: Bool }

fn read_header(block: [u8], at: Size) -> Header fails Refusal {
  claim succeeds == has_sound_header(block, at)
  claim if succeeds {
    result.size == size_at(block, at)
      and result.kind == kind_at(block, at)
      and result.next == link_at(block, at)
      and result.is_required == (flags_at(block, at) == 1)
  }

  if at > block.size - header_size { fail Refusal.truncated(at) }
  size = RecordSize.of(block.load_le32(at)) else fail Refusal.bad_size(at)
  if size > block.size - at { fail Refusal.truncated(at) }

  // Links only lead forward, so a chain can't loop, and no two records overlap.
  next = Int(block.load_le32(at + link_offset))
  if next != 0 and not (at + size <= next <= block.size - header_size) { fail Refusal.bad_link(at) }

  // A flag from a later version may ask for something, so it can't be skipped.
  kind = block.load_le32(at + kind_offset)
  flags = block.load_le32(at + flags_offset)
  if flags > required_flag { fail Refusal.unknown_flags(kind) }

  Header { size, kind, next, is_required: flags == required_flag }
}

// Returns the offset of the chain's first record of this kind.
fn find_record(block: [u8], kind: u32) -> Size? {
  claim if result is some(found) {
    found <= block.size - 16 and is_record(block, found) and kind_at(block, found) == kind
  }

  claim every other in 0..=block.size - 16 {
    if is_record(block, other) and kind_at(block, other) == kind {
      result is some(found) and found <= other
    }
  }

  var at = 0
  while at <= block.size - header_size {
    proof follow_link(block, at)
    if block.load_le32(at + kind_offset) == kind { return at }
    next = Int(block.load_le32(at + link_offset))
    if next <= at { break }
    at = next
  }

  none
}

// Finds repeated kinds on a walk along a chain, without allocating. It has one bit for all the
// kinds that are equal modulo 64, so the chain only has to be searched when two of those meet.
type SeenKinds { bits: u64 = 0 }

spec fn SeenKinds.may_have(self, kind: Int) -> Bool { ((@bits >> kind.floor_mod(64)) & 1) == 1 }

// Notes the record at `at`, and says whether an earlier record has its kind.
fn SeenKinds.is_repeat(edit self, block: [u8], at: Size, kind: u32) -> Bool {
  proved require at <= block.size - 16, is_record(block, at), kind == kind_at(block, at)
  proved require is_first_of_its_kind(block, at) or @may_have(kind)
  claim result == not is_first_of_its_kind(block, at)
  claim @may_have(kind)
  claim every other: u32 {
    if (old self).may_have(other) { @may_have(other) }
  }

  bit = u64(1) << (kind & 63)
  may_repeat = (@bits & bit) != 0
  @bits |= bit
  may_repeat and find_record(block, kind) != at
}

// Reading a block from a sender of any age.

part of paramblock

// A known record may come once, with nothing set past its last whole, known field. An unknown one
// has to be optional.
spec fn Schema.accepts_record(self, block: [u8], at: Int) -> Bool {
  if not (0 <= at and has_sound_header(block, at)) { return false }
  layout = @layout_of(u32(kind_at(block, at))) else return flags_at(block, at) == 0
  size = size_at(block, at)
  is_first_of_its_kind(block, at)
    and every i in at + layout.whole_fields_within(size)..at + size { block[i] == 0 }
}

spec fn Schema.accepts(self, block: [u8]) -> Bool {
  kind_at(block, 0) == @root.kind and every at: Int {
    if is_record(block, at) { @accepts_record(block, at) }
  }
}

// Checks a whole block, and returns a view of it. Nothing is copied, and once this has succeeded
// there's nothing in the block that the receiver could overlook, apart from optional extensions.
pub fn Schema.read(self, bytes: [u8]) -> Block fails Refusal {
  claim succeeds == @accepts(bytes)
  claim if succeeds { result.bytes == bytes and result.schema == self }
  claim never panics
  claim never allocates
  claim terminates

  var at = 0, seen = SeenKinds {}
  loop {
    invariant at == 0 or kind_at(bytes, 0) == @root.kind
    invariant every earlier in 0..at {
      if is_record(bytes, earlier) { @accepts_record(bytes, earlier) }
    }

    invariant every earlier in 0..at {
      if is_record(bytes, earlier) and @layout_of(u32(kind_at(bytes, earlier))) is not none {
        seen.may_have(kind_at(bytes, earlier))
      }
    }

    decreases bytes.size - at

    proof follow_link(bytes, at)

    header = read_header(bytes, at)
    if at == 0 and header.kind != @root.kind { fail Refusal.wrong_root(header.kind) }

    if @layout_of(header.kind) is some(layout) {
      if seen.is_repeat(bytes, at, header.kind) { fail Refusal.repeated(header.kind) }
      layout.check_tail(bytes[at..at + header.size])
    } else if header.is_required {
      fail Refusal.unknown_required(header.kind)
    }

    if header.next == 0 { break }
    at = header.next
  }

  Block { schema: self, bytes }
}

// Fails if anything is set after the last field that's both known and whole.
fn Layout.check_tail(self, record: [u8]) fails Refusal {
  require header_size <= record.size <= u32.max_value()
  claim succeeds == every i in @whole_fields_within(record.size)..record.size { record[i] == 0 }

  if is_zeros(record[@whole_fields_within(record.size)..]) { return }
  fail if record.size > @size { Refusal.unknown_tail(@kind) } else { Refusal.split_field(@kind) }
}

// A block that a schema has accepted. It borrows the block's bytes.
pub type Block { schema: read Schema, bytes: [u8] }
  claim @schema.accepts(@bytes)

pub fn Block.root(self) -> Record {
  claim result.is_at(@bytes, 0) and result.layout == @schema.root
  claim never panics
  claim never allocates
  claim terminates

  @record_at(0, @schema.root)
}

// Returns none if the sender left this extension out. The schema has to have a version of the
// layout, since no other record's tail has been checked.
pub fn Block.extension(self, layout: Layout) -> Record? {
  from self
  claim (result is not none) == has_kind(@bytes, layout.kind)
  claim if result is some(record) {
    record.kind == layout.kind
      and @schema.layout_of(layout.kind) == record.layout
      and any at: Int { is_record(@bytes, at) and record.is_at(@bytes, at) }
  }

  claim never panics except [not_in_schema]
  claim if @schema.layout_of(layout.kind) is some(ours) and ours.looks_like_version_of(layout) {
    not_in_schema never called
  }

  claim never allocates
  claim terminates

  known = @schema.layout_of(layout.kind) else not_in_schema()
  if not known.looks_like_version_of(layout) { not_in_schema() }
  @record_at(try find_record(@bytes, layout.kind), known)
}

fn not_in_schema() -> never { panic("the schema has no version of this layout") }

// The kinds of the optional extensions that the schema doesn't know, in the order that they came.
pub fn Block.skipped(self) -> List<u32> {
  claim every kind: u32 {
    result.has(kind) == (has_kind(@bytes, kind) and @schema.layout_of(kind) is none)
  }

  claim never panics
  claim terminates

  var kinds = List<u32>(), at = Int(@bytes.load_le32(link_offset))
  while at != 0 {
    invariant at == 0 or is_record(@bytes, at)
    invariant every kind in kinds { has_kind(@bytes, kind) and @schema.layout_of(kind) is none }
    invariant every earlier: Int {
      if is_record(@bytes, earlier) and (at == 0 or earlier < at) {
        kind = u32(kind_at(@bytes, earlier))
        kinds.has(kind) or @schema.layout_of(kind) is not none
      }
    }

    decreases if at == 0 { 0 } else { @bytes.size - at }

    proof follow_link(@bytes, at)

    kind = @bytes.load_le32(at + kind_offset)
    if @schema.layout_of(kind) is none { kinds.push(kind) }
    at = @bytes.load_le32(at + link_offset)
  }

  kinds
}

fn Block.record_at(self, at: Size, layout: Layout) -> Record {
  Record { kind: layout.kind, layout, bytes: @bytes[at..at + @bytes.load_le32(at)] }
}

// One record of an accepted block, with the schema's layout for it.
pub type Record { pub readonly kind: u32, layout: read Layout, bytes: [u8] }

spec fn Record.is_at(self, block: [u8], at: Int) -> Bool {
  end = at + size_at(block, at)
  0 <= at <= end <= block.size and @kind == kind_at(block, at) and @bytes == block[at..end]
}

// A handle can be read if it's for one of the layout's fields, or if it comes after each of them,
// both in order and in bytes, and has a name of its own. This doesn't call `is_too_old_for`, so
// that a slip there isn't repeated here.
spec fn Layout.admits<T: Value>(self, field: Field<T>) -> Bool {
  @has_field(field) or every index, placed in @fields {
    index < field.index and placed.end <= field.offset and placed.name_hash != field.name_hash
  }
}

// Returns the field's value, or its default if the record is too short to hold all of it.
pub fn Record.get<T: Value + Plain>(self, field: Field<T>) -> T {
  require field.kind == @kind
  spec end = field.offset + T.width
  claim if end <= @bytes.size {
    identical(result, T.decode(@bytes[field.offset..end], field.default))
  } else {
    identical(result, field.default)
  }

  claim @layout.admits(field)
  claim never panics except [bad_handle]
  claim if @layout.admits(field) { bad_handle never called }
  claim before bad_handle(mistake) { mistake == :from_another_layout }

  claim never allocates
  claim terminates

  if not @has(field) { return field.default }
  T.decode(@bytes[field.offset..field.offset + T.width], field.default)
}

// Says whether the sender knew this field and had room for it. In a reply, that tells "the answer
// is the default" from "there's no answer".
pub fn Record.has<T: Value>(self, field: Field<T>) -> Bool {
  require field.kind == @kind
  claim result == (field.offset + T.width <= @bytes.size)
  claim @layout.admits(field)

  // Past the schema's own fields there are only zeros, so a newer field reads as its default.
  if not (@layout.has_field(field) or @layout.is_too_old_for(field)) {
    bad_handle(:from_another_layout)
  }

  field.offset + T.width <= @bytes.size
}

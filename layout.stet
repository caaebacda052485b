// What one side knows about a kind of record: its fields, their order and their defaults.

part of paramblock

import fnv

// Every record begins with a header of four u32s: its size, its kind, a link and flags.
pub const header_size = 16

// A record's size has to fit the u32 in its header.
pub type RecordSize = Int where header_size <= it <= 0xffff_ffff

// A field's name, type and default, before it has a place in a record.
pub type FieldSpec { name: Text, type_name: Text, default: List<u8> }

// Declares a field, whose type is that of its default, as in `field("gain", F32(1.0))`.
//
// It panics unless a type of your own stores that default as zeros, and reads the 256 patterns in
// which all of its bytes are equal as 256 different values. An array is judged by its items.
pub fn field<T: Value>(name: Str, default: T) -> FieldSpec {
  match flaw_of(default) {
    some(:default_is_not_zeros) => panic("the field's type doesn't store its default as zeros")
    some(:patterns_read_alike) =>
      panic("the field's type doesn't keep different patterns of bytes apart")
    none => FieldSpec { name, type_name: T.type_name(), default: default_bytes(default) }
  }
}

// One version of a kind of record. Its fields follow the header in order, with no padding.
pub type Layout {
  pub readonly kind: u32,
  pub readonly name: Text,

  // The size of a whole record, including its header.
  pub readonly size: RecordSize,
  fields: List<PlacedField>,
}
  claim are_packed(@fields, @size)
  claim every i, placed in @fields {
    every j in 0..i { @fields[j].declared.name != placed.declared.name }
  }

// The fields take up all of a record of `size` bytes after its header, in order.
spec fn are_packed(fields: [PlacedField], size: Int) -> Bool {
  size == start_after(fields, fields.size) and every i, placed in fields {
    placed.start == start_after(fields, i)
      and placed.start + placed.declared.default.size == placed.end <= size
      and every j in 0..i { fields[j].end <= placed.start }
  }
}

spec fn start_after(fields: [PlacedField], count: Int) -> Int {
  if 0 < count <= fields.size { fields[count - 1].end } else { 16 }
}

// A field that takes up the bytes `start..end` of its record. Its fingerprint is a hash of its own
// declaration and of all those before it, so that one comparison tells a version of the same record
// from a fork. That's only to catch a programmer's mistakes, so the hash needn't be a secure one.
type PlacedField {
  declared: FieldSpec,
  start: RecordSize,
  end: RecordSize,
  fingerprint: u64,
  name_hash: u64,
}

fn FieldSpec.fingerprint_after(self, earlier: u64) -> u64 {
  fnv.hash_64(@default, fnv.hash_64("{earlier} {@name.size} {@name} {@type_name} "))
}

// A mistake in declaring or looking up fields. In a `const`, it stops the build.
pub type LayoutError = repeated_field(Text) | no_such_field(Text) | wrong_type(Text) | too_large

LayoutError is Shown {
  fn text(self) -> Text {
    match self {
      :repeated_field(name) => "two fields are named {name}"
      :no_such_field(name) => "no field is named {name}"
      :wrong_type(name) => "the field {name} has another type"
      :too_large => "the record's size doesn't fit in a u32"
    }
  }
}

// Declares the first version of a record.
pub fn Layout.new(kind: u32, name: Str, fields: [FieldSpec]) -> Layout fails LayoutError {
  claim if succeeds {
    result.kind == kind and result.fields.map(placed => placed.declared) == fields
  }

  Layout { kind, name, size: header_size, fields: [] }.followed_by(fields)
}

// Declares the next version of a record. Records grow only at the end, so this is the only way to
// change one.
pub fn Layout.followed_by(self, fields: [FieldSpec]) -> Layout fails LayoutError {
  claim if succeeds { result.kind == @kind and result.begins_with(self) }
  claim if succeeds {
    result.fields.size == @fields.size + fields.size
      and every i, declared in fields { result.fields[@fields.size + i].declared == declared }
  }

  var placed = @fields, size = @size
  for declared in fields {
    if placed.any(other => other.declared.name == declared.name) {
      fail LayoutError.repeated_field(declared.name)
    }

    end = RecordSize.of(size + declared.default.size) else fail LayoutError.too_large
    fingerprint = declared.fingerprint_after(placed.last()?.fingerprint else 0)
    name_hash = fnv.hash_64(declared.name)
    placed.push(PlacedField { declared, start: size, end, fingerprint, name_hash })
    size = end
  }

  Layout { kind: @kind, name: @name, size, fields: placed }
}

spec fn Layout.begins_with(self, earlier: Layout) -> Bool { earlier.fields.is_prefix_of(@fields) }

// Two layouts of a kind are versions of each other if one begins with all of the other's fields.
spec fn Layout.is_version_of(self, other: Layout) -> Bool {
  @begins_with(other) or other.begins_with(self)
}

// The quick test of that at run time, which goes by fingerprints.
fn Layout.looks_like_version_of(self, other: Layout) -> Bool {
  shared = min(@fields.size, other.fields.size)
  shared == 0 or @fields[shared - 1].fingerprint == other.fields[shared - 1].fingerprint
}

// A handle for getting or setting a field. It works with every version of the field's record, and
// using it panics where a layout has another field in its place, or has its name in another place.
pub type Field<T> {
  pub readonly kind: u32,

  // Where the field starts, counted from the start of its record's header.
  pub readonly offset: RecordSize,
  pub readonly default: T,
  index: Size,
  fingerprint: u64,
  name_hash: u64,  // With the name itself, copying a handle would allocate.
}

// Looks up a field by name. Do that once, as in `const gain = setup.field<F32>("gain")`.
pub fn Layout.field<T: Value>(self, name: Str) -> Field<T> fails LayoutError {
  claim succeeds == any placed in @fields { placed.declared.is_of<T>(name) }
  claim if succeeds {
    result.kind == @kind
      and @has_field(result)
      and @fields[result.index].declared.is_of<T>(name)
      and identical(result.default, T.decode(@fields[result.index].declared.default, T.zero))
  }

  index =
    @fields.find_where(each => each.declared.name == name) else fail LayoutError.no_such_field(name)
  placed = @fields[index]
  if placed.declared.type_name != T.type_name() or placed.declared.default.size != T.width {
    fail LayoutError.wrong_type(name)
  }

  Field {
    kind: @kind,
    offset: placed.start,
    default: T.decode(placed.declared.default, T.zero),
    index,
    fingerprint: placed.fingerprint,
    name_hash: placed.name_hash,
  }
}

spec fn FieldSpec.is_of<T: Value>(self, name: Str) -> Bool {
  @name == name and @type_name == T.type_name() and @default.size == T.width
}

// Whether a handle of this layout's kind is for one of its fields.
internal fn Layout.has_field<T: Value>(self, field: Field<T>) -> Bool {
  @fields.get(field.index) is some(placed)
    and placed.fingerprint == field.fingerprint
    and placed.start == field.offset
    and placed.end == field.offset + T.width
}

// Whether it's for a new field that comes after all of this layout's, as a later version's would.
fn Layout.is_too_old_for<T>(self, field: Field<T>) -> Bool {
  field.index >= @fields.size
    and field.offset >= @size
    and @fields.all(placed => placed.name_hash != field.name_hash)
}

type HandleMistake = no_such_record | record_is_too_old | from_another_layout

// These panics share a function, so that a claim can name them all at once.
fn bad_handle(mistake: HandleMistake) -> never {
  match mistake {
    :no_such_record => panic("the message has no record of this field's kind")
    :record_is_too_old => panic("the record is too old for this field")
    :from_another_layout => panic("the field is from another layout of this kind")
  }
}

// Returns where the last field ends that lies wholly within a record of `room` bytes.
fn Layout.whole_fields_within(self, room: RecordSize) -> RecordSize {
  claim result <= room and result <= @size
  claim result == 16 or any placed in @fields { placed.end == result }
  claim every placed in @fields {
    if placed.end <= room { placed.end <= result } else { result <= placed.start }
  }

  if room >= @size { return @size }

  // The answer is the start of the first field that doesn't fit.
  @fields[@fields.partition_point(placed => placed.end <= room)].start
}

// Declaring a layout, and looking up its fields.

import paramblock { Layout, Value, field }
import ./studio { setup_v1, setup_v4, sample_rate, gain, frames, position }

test "fields follow the header with no padding" {
  expect [sample_rate.offset, gain.offset, frames.offset, position.offset] == [16, 20, 24, 26]
  expect setup_v1.size == 20 and setup_v4.size == 34
  expect Layout(7, "marker", []).size == 16
}

test "a later version keeps the kind, and the earlier fields' places and defaults" {
  later = setup_v4.field<u32>("sample_rate")
  expect later.kind == 1 and later.offset == 16 and later.default == 48_000
}

test "a handle has its field's default" (
  a: u8,
  b: u16,
  c: u64,
  d: i32,
  e: Int,
  f: F64,
  g: [F32; 3],
) {
  layout = Layout(1, "all", [
    field("a", a),
    field("b", b),
    field("c", c),
    field("d", d),
    field("e", e),
    field("f", f),
    field("g", g),
  ])

  expect layout.size == 16 + 1 + 2 + 8 + 4 + 8 + 8 + 12
  expect layout.field<u8>("a").default == a
  expect layout.field<u16>("b").default == b
  expect layout.field<u64>("c").default == c
  expect layout.field<i32>("d").default == d
  expect layout.field<Int>("e").default == e
  expect layout.field<F64>("f").default.bits() == f.bits()
  expect layout.field<[F32; 3]>("g").default.map(x => x.bits()) == g.map(x => x.bits())
}

test "mistakes in declaring or looking up a field are refused" {
  expect setup_v1.followed_by([field("sample_rate", u8(0))]) fails :repeated_field("sample_rate")
  expect Layout(1, "twice", [field("a", 0), field("a", 0)]) fails :repeated_field("a")
  expect setup_v1.field<F32>("gain") fails :no_such_field("gain")
  expect setup_v4.field<u32>("gain") fails :wrong_type("gain")
  expect setup_v4.field<[u8; 4]>("sample_rate") fails :wrong_type("sample_rate")
}

const one_of_each = [
  field("it", u32(0)),
  field("it", i32(0)),
  field("it", F32(0.0)),
  field("it", u64(0)),
  field("it", 0),
  field("it", 0.0),
  field("it", [u64(0); 1]),
  field("it", [u32(0); 2]),
  field("it", [F32(0.0); 2]),
  field("it", [[u8(0); 2]; 4]),
  field("it", [[u8(0); 4]; 2]),
]

fn count_found_as<T: Value>() -> Int {
  one_of_each.count(declared => Layout(1, "one", [declared]).field<T>("it") succeeds)
}

test "a field isn't found as another type of the same width" {
  expect count_found_as<u32>() == 1 and count_found_as<i32>() == 1 and count_found_as<F32>() == 1
  expect count_found_as<u64>() == 1 and count_found_as<Int>() == 1 and count_found_as<F64>() == 1
  expect count_found_as<[F32; 2]>() == 1 and count_found_as<[[u8; 2]; 4]>() == 1
}

test "a mistake in a declaration can be shown" {
  errors: List<paramblock.LayoutError> = [
    :repeated_field("a"),
    :no_such_field("a"),
    :wrong_type("a"),
    :too_large,
  ]
  expect errors.map(error => "{error}") == [
    "two fields are named a",
    "no field is named a",
    "the field a has another type",
    "the record's size doesn't fit in a u32",
  ]
  expect "{paramblock.RepeatedKind { kind: 3 }}" == "two layouts have kind 3"
}

// How each of the package's own types is stored, and read back.

import paramblock { Layout, Message, Schema, Value, field }
import ./blocks { raw }
import ./studio { setup_v1, gain, old_side, new_side }

fn sent_and_read<T: Value + Plain>(default: T, value: T) -> T {
  layout = Layout(1, "one", [field("before", u8(1)), field("it", default), field("after", u8(2))])
  handle = layout.field<T>("it")
  var message = Message(layout)
  message.set(handle, value)
  schema = Schema(layout)
  schema.read(message.bytes()).root().get(handle)
}

test "an integer reads as it was set" (
  a: (u8, u8),
  b: (u16, u16),
  c: (u32, u32),
  d: (u64, u64),
  e: (i32, i32),
  f: (Int, Int),
) {
  expect sent_and_read(a.0, a.1) == a.1
  expect sent_and_read(b.0, b.1) == b.1
  expect sent_and_read(c.0, c.1) == c.1
  expect sent_and_read(d.0, d.1) == d.1
  expect sent_and_read(e.0, e.1) == e.1
  expect sent_and_read(f.0, f.1) == f.1
}

test "a float or an array reads as it was set" (
  a: (F32, F32),
  b: (F64, F64),
  c: ([u16; 3], [u16; 3]),
) {
  expect sent_and_read(a.0, a.1).bits() == a.1.bits()
  expect sent_and_read(b.0, b.1).bits() == b.1.bits()
  expect sent_and_read(c.0, c.1) == c.1
}

test "a negative zero is a change, and a NaN is sent as the standard one" {
  layout = Layout(1, "floats", [field("narrow", F32(0.0)), field("wide", F64(0.0))])
  (value, narrow, wide) = each(
    (-0.0, u32(0x8000_0000), u64(0x8000_0000_0000_0000)),
    (F64.from_bits(0xfff8_0000_dead_beef), u32(0x7fc0_0000), u64(0x7ff8_0000_0000_0000)),
  )

  var message = Message(layout)
  message.set(layout.field<F32>("narrow"), F32(value))
  message.set(layout.field<F64>("wide"), value)
  expect message.bytes() == raw(1, concat([narrow.le_bytes(), wide.le_bytes()]))
}

fn stored<T: Value>(default: T, value: T) -> List<u8> {
  layout = Layout(1, "one", [field("it", default)])
  var message = Message(layout)
  message.set(layout.field<T>("it"), value)
  copy message.bytes()[16..]
}

fn low_bytes(count: Size, word: u64) -> List<u8> {
  List.filled_by(count, i => u8.wrap(word >> (8 * i)))
}

// A mistake that writing and reading shared would still read back, but not in another language.
test "every type is stored little-endian, XOR its default" (
  a: (u64, u64),
  narrow: (F32, F32),
  wide: (F64, F64),
) {
  (default, value) = each(a, (u64(0x0123_4567_89ab_cdef), u64(0xf0f1_f2f3_f4f5_f6f7)))
  change = default ^ value
  expect stored(u8.wrap(default), u8.wrap(value)) == low_bytes(1, change)
  expect stored(u16.wrap(default), u16.wrap(value)) == low_bytes(2, change)
  expect stored(u32.wrap(default), u32.wrap(value)) == low_bytes(4, change)
  expect stored(i32.wrap(default), i32.wrap(value)) == low_bytes(4, change)
  expect stored(default, value) == low_bytes(8, change)
  expect stored(Int.wrap(default), Int.wrap(value)) == low_bytes(8, change)
  expect stored(narrow.0, narrow.1) == low_bytes(4, narrow.0.bits() ^ narrow.1.bits())
  expect stored(wide.0, wide.1) == low_bytes(8, wide.0.bits() ^ wide.1.bits())
  expect stored([u16.wrap(default), 1], [u16.wrap(value), 0x0203]) == low_bytes(2, change) + [2, 2]
}

// The proofs only cover an array of four bytes.
test "each item of a long or a nested array is stored XOR its own default" (
  default: [u16; 12],
  value: [u16; 12],
) {
  var bytes = List<u8>()
  for i in 0..12 { bytes.put_le16(default[i] ^ value[i]) }

  expect stored(default, value) == bytes
  expect sent_and_read(default, value) == value
  expect stored(in_pairs(default), in_pairs(value)) == bytes
  expect sent_and_read(in_pairs(default), in_pairs(value)) == in_pairs(value)
}

fn in_pairs(items: [u16; 12]) -> [[u16; 2]; 6] {
  var pairs = [[u16(0); 2]; 6]
  for i, item in items { pairs[i / 2][i % 2] = item }
  pairs
}

test "every NaN reads as the one NaN that Stet has, and a u32 keeps the pattern" {
  pattern = u32(each(0xffc5_fd16, 0x7fc0_0000, 0x7f80_0001, 0xffff_ffff))
  bytes = raw(1, List.filled(4, u8(0)) + (pattern ^ F32(1.0).bits()).le_bytes())
  expect new_side.read(bytes).root().get(gain).bits() == 0x7fc0_0000
  expect old_side.read(bytes) fails :unknown_tail(1)

  as_bits = setup_v1.followed_by([field("gain", F32(1.0).bits())])
  schema = Schema(as_bits)
  expect schema.read(bytes).root().get(as_bits.field<u32>("gain")) == pattern
}

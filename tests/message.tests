import paramblock { Field, Layout, Message, Schema, Value, field }
import sim
import tasks
import ./blocks { raw }
import ./studio { setup_v1, setup_v3, setup_v4, sample_rate, gain, frames, sidechain_v1 }
import ./studio { sidechain_v2, bus, label, surround, old_side, new_side }

test "a message's records are linked in the order that they were added" {
  var message = Message(setup_v3)
  message.add(sidechain_v1, :required)
  message.add(surround, :optional)
  message.set(frames, 516)
  message.set(bus, 3)
  expect message.bytes()
    == raw(1, [0, 0, 0, 0, 0, 0, 0, 0, 4, 0], next: 26)
      + raw(3, [3], next: 43, flags: 1)
      + raw(67, [0, 0, 0, 0])
}

test "an old receiver accepts a new message that sets nothing new" {
  var message = Message(setup_v4)
  message.set(sample_rate, 96_000)
  message.set(gain, 0.5)
  message.set(gain, 1.0)
  expect old_side.read(message.bytes()).root().get(sample_rate) == 96_000
}

test "asking for zero isn't mistaken for asking for nothing" {
  var message = Message(setup_v4)
  message.set(gain, 0.0)
  expect old_side.read(message.bytes()) fails :unknown_tail(1)
  expect new_side.read(message.bytes()).root().get(gain) == 0.0
}

test "a blank block has every record of its schema, with every default" {
  expect old_side.blank() == raw(1, [0, 0, 0, 0], next: 20) + raw(3, [0])
  blank = new_side.blank()
  expect (try new_side.read(blank).extension(sidechain_v2)).get(label) == [u8(' '); 8]
}

test "setting a field that has nowhere to go panics, and isn't dropped" {
  sim.allow_panics(2)
  expect tasks.isolated(() => set_in_first_version(gain, 0.5)) fails tasks.StopReport { .. }
  expect tasks.isolated(() => set_in_first_version(bus, 1)) fails tasks.StopReport { .. }
  expect tasks.isolated(() => set_in_first_version(sample_rate, 1)) succeeds
}

test "adding a kind twice panics" {
  sim.allow_panics(1)
  expect tasks.isolated(() => {
    var message = Message(setup_v1)
    message.add(setup_v4, :optional)
  }) fails tasks.StopReport { .. }
}

fn set_in_first_version<T: Value>(handle: Field<T>, value: T) {
  var message = Message(setup_v1)
  message.set(handle, value)
}

fn sent_and_read<T: Value + Plain>(default: T, value: T) -> T {
  layout = Layout(1, "one", [field("before", u8(1)), field("it", default), field("after", u8(2))])
  handle = layout.field<T>("it")
  var message = Message(layout)
  message.set(handle, value)
  schema = Schema(layout)
  schema.read(message.bytes()).root().get(handle)
}

test "an integer reads as it was set" (
  a: (u8, u8),
  b: (u16, u16),
  c: (u32, u32),
  d: (u64, u64),
  e: (i32, i32),
  f: (Int, Int),
) {
  expect sent_and_read(a.0, a.1) == a.1
  expect sent_and_read(b.0, b.1) == b.1
  expect sent_and_read(c.0, c.1) == c.1
  expect sent_and_read(d.0, d.1) == d.1
  expect sent_and_read(e.0, e.1) == e.1
  expect sent_and_read(f.0, f.1) == f.1
}

test "a float or an array reads as it was set" (
  a: (F32, F32),
  b: (F64, F64),
  c: ([u16; 3], [u16; 3]),
) {
  expect sent_and_read(a.0, a.1).bits() == a.1.bits()
  expect sent_and_read(b.0, b.1).bits() == b.1.bits()
  expect sent_and_read(c.0, c.1) == c.1
}

test "a negative zero is a change, and a NaN is sent as the standard one" {
  layout = Layout(1, "floats", [field("narrow", F32(0.0)), field("wide", F64(0.0))])
  (value, narrow, wide) = each(
    (-0.0, u32(0x8000_0000), u64(0x8000_0000_0000_0000)),
    (F64.from_bits(0xfff8_0000_dead_beef), u32(0x7fc0_0000), u64(0x7ff8_0000_0000_0000)),
  )

  var message = Message(layout)
  message.set(layout.field<F32>("narrow"), F32(value))
  message.set(layout.field<F64>("wide"), value)
  expect message.bytes() == raw(1, concat([narrow.le_bytes(), wide.le_bytes()]))
}

fn stored<T: Value>(default: T, value: T) -> List<u8> {
  layout = Layout(1, "one", [field("it", default)])
  var message = Message(layout)
  message.set(layout.field<T>("it"), value)
  copy message.bytes()[16..]
}

fn low_bytes(count: Size, word: u64) -> List<u8> {
  List.filled_by(count, i => u8.wrap(word >> (8 * i)))
}

// A mistake that writing and reading shared would still read back, but not in another language.
test "every type is stored little-endian, XOR its default" (
  a: (u64, u64),
  narrow: (F32, F32),
  wide: (F64, F64),
) {
  (default, value) = each(a, (u64(0x0123_4567_89ab_cdef), u64(0xf0f1_f2f3_f4f5_f6f7)))
  change = default ^ value
  expect stored(u8.wrap(default), u8.wrap(value)) == low_bytes(1, change)
  expect stored(u16.wrap(default), u16.wrap(value)) == low_bytes(2, change)
  expect stored(u32.wrap(default), u32.wrap(value)) == low_bytes(4, change)
  expect stored(i32.wrap(default), i32.wrap(value)) == low_bytes(4, change)
  expect stored(default, value) == low_bytes(8, change)
  expect stored(Int.wrap(default), Int.wrap(value)) == low_bytes(8, change)
  expect stored(narrow.0, narrow.1) == low_bytes(4, narrow.0.bits() ^ narrow.1.bits())
  expect stored(wide.0, wide.1) == low_bytes(8, wide.0.bits() ^ wide.1.bits())
  expect stored([u16.wrap(default), 1], [u16.wrap(value), 0x0203]) == low_bytes(2, change) + [2, 2]
}

// The proofs only cover an array of four bytes.
test "each item of a long or a nested array is stored XOR its own default" (
  default: [u16; 12],
  value: [u16; 12],
) {
  var bytes = List<u8>()
  for i in 0..12 { bytes.put_le16(default[i] ^ value[i]) }

  expect stored(default, value) == bytes
  expect sent_and_read(default, value) == value
  expect stored(in_pairs(default), in_pairs(value)) == bytes
  expect sent_and_read(in_pairs(default), in_pairs(value)) == in_pairs(value)
}

fn in_pairs(items: [u16; 12]) -> [[u16; 2]; 6] {
  var pairs = [[u16(0); 2]; 6]
  for i, item in items { pairs[i / 2][i % 2] = item }
  pairs
}

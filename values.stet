// The types that a field can have, and their little-endian bytes.

part of paramblock

import type_parts { Array }

// A type with a fixed width, for which every pattern of bytes is a value. Bool is left out for that
// reason: a receiver would have to guess what a 2 means.
//
// A value is stored XOR its field's default, so zero bytes always mean "nothing was asked for".
// That's what makes it safe for a receiver to accept a tail of zeros that it doesn't understand.
pub trait Value {
  const width: Int
  const zero: Self
  type_name() -> Text

  // Reads a value from the first `width` bytes, undoing `encode`. It may be given any pattern, and
  // has to keep one that it doesn't know.
  decode(bytes: [u8], default: Self) -> Self
    require bytes.size >= Self.width

  // Writes the value over `width` bytes. It has to write all of them.
  encode(self, default: Self, edit bytes: [u8])

  // Leave this out for a type of your own. `field` calls it to try the type on patterns of bytes.
  // To override it, code has to name `Trial` and `Verdict`, which are private. So this package can
  // exempt its own types, and a user's type can't exempt itself.
  stand_trial(default: Self, edit trial: Trial) -> Verdict { trial.judge(default) }
}

// Each of the eight number types below overrides `stand_trial` to exempt itself. Their `decode` is
// a plain XOR, which keeps patterns apart whatever the default, and trying each item would make a
// long array hundreds of times slower to declare.

u8 is Value {
  width = 1
  zero = 0
  fn type_name() -> Text { "u8" }
  fn decode(bytes: [u8], default: u8) -> u8 { bytes[0] ^ default }
  fn encode(self, default: u8, edit bytes: [u8]) { bytes[0] = self ^ default }
  fn stand_trial(_default: u8, edit _trial: Trial) -> Verdict { :exempt }
}

u16 is Value {
  width = 2
  zero = 0
  fn type_name() -> Text { "u16" }
  fn decode(bytes: [u8], default: u16) -> u16 { bytes.load_le16(0) ^ default }
  fn encode(self, default: u16, edit bytes: [u8]) { bytes.store_le16(0, self ^ default) }
  fn stand_trial(_default: u16, edit _trial: Trial) -> Verdict { :exempt }
}

u32 is Value {
  width = 4
  zero = 0
  fn type_name() -> Text { "u32" }
  fn decode(bytes: [u8], default: u32) -> u32 { bytes.load_le32(0) ^ default }
  fn encode(self, default: u32, edit bytes: [u8]) { bytes.store_le32(0, self ^ default) }
  fn stand_trial(_default: u32, edit _trial: Trial) -> Verdict { :exempt }
}

u64 is Value {
  width = 8
  zero = 0
  fn type_name() -> Text { "u64" }
  fn decode(bytes: [u8], default: u64) -> u64 { bytes.load_le64(0) ^ default }
  fn encode(self, default: u64, edit bytes: [u8]) { bytes.store_le64(0, self ^ default) }
  fn stand_trial(_default: u64, edit _trial: Trial) -> Verdict { :exempt }
}

i32 is Value {
  width = 4
  zero = 0
  fn type_name() -> Text { "i32" }
  fn decode(bytes: [u8], default: i32) -> i32 { i32.wrap(bytes.load_le32(0)) ^ default }
  fn encode(self, default: i32, edit bytes: [u8]) { bytes.store_le32(0, u32.wrap(self ^ default)) }
  fn stand_trial(_default: i32, edit _trial: Trial) -> Verdict { :exempt }
}

Int is Value {
  width = 8
  zero = 0
  fn type_name() -> Text { "Int" }
  fn decode(bytes: [u8], default: Int) -> Int { Int.wrap(bytes.load_le64(0)) ^ default }
  fn encode(self, default: Int, edit bytes: [u8]) { bytes.store_le64(0, u64.wrap(self ^ default)) }
  fn stand_trial(_default: Int, edit _trial: Trial) -> Verdict { :exempt }
}

// The XOR of two floats has to stay an integer. It's often the pattern of a NaN, as for 1.0 and
// 3.0, and a float wouldn't keep those bits.
F32 is Value {
  width = 4
  zero = 0.0
  fn type_name() -> Text { "F32" }
  fn decode(bytes: [u8], default: F32) -> F32 { F32.from_bits(bytes.load_le32(0) ^ default.bits()) }
  fn encode(self, default: F32, edit bytes: [u8]) { bytes.store_le32(0, @bits() ^ default.bits()) }
  fn stand_trial(_default: F32, edit _trial: Trial) -> Verdict { :exempt }
}

F64 is Value {
  width = 8
  zero = 0.0
  fn type_name() -> Text { "F64" }
  fn decode(bytes: [u8], default: F64) -> F64 { F64.from_bits(bytes.load_le64(0) ^ default.bits()) }
  fn encode(self, default: F64, edit bytes: [u8]) { bytes.store_le64(0, @bits() ^ default.bits()) }
  fn stand_trial(_default: F64, edit _trial: Trial) -> Verdict { :exempt }
}

// An array, such as a name or a gain for each channel, is one field, and is never sent in part.
Array<T: Value + Plain, n> is Value {
  width = n * T.width
  zero = [T.zero; n]
  fn type_name() -> Text { "[{T.type_name()}; {n}]" }

  // This is inline so that its slices are proved from the size of what each caller passes.
  inline fn decode(bytes: [u8], default: [T; n]) -> [T; n] {
    var items = default
    for i in 0..n {
      items[i] = T.decode(bytes[i * T.width..(i + 1) * T.width], default[i])
    }

    items
  }

  fn encode(self, default: [T; n], edit bytes: [u8]) {
    for i in 0..n {
      self[i].encode(default[i], edit bytes[i * T.width..(i + 1) * T.width])
    }
  }

  // Each item is judged alone, since one sound item would make all of the array's values differ.
  fn stand_trial(default: [T; n], edit trial: Trial) -> Verdict {
    for item in default {
      verdict = T.stand_trial(item, edit trial)
      if verdict != :passed { return verdict }
    }

    :passed
  }
}

// A field's default, as its layout keeps it.
fn default_bytes<T: Value>(default: T) -> List<u8> {
  var bytes = List.filled(T.width, u8(0))
  default.encode(T.zero, edit bytes)
  bytes
}

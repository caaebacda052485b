// Checking a user's own type, when a field of it is declared.

part of paramblock

internal type Flaw = default_is_not_zeros | patterns_read_alike

// Returns why a field can't be declared with this type and default, or none if it can. A `decode`
// that panics on one of the patterns does so here.
internal fn flaw_of<T: Value>(default: T) -> Flaw? {
  if not is_stored_as_zeros(default) { return :default_is_not_zeros }

  var trial = Trial {}
  if T.stand_trial(default, edit trial) == :failed { :patterns_read_alike } else { none }
}

// Whether a field's default is written as zeros, over whatever was there, and zeros read as it.
fn is_stored_as_zeros<T: Value>(default: T) -> Bool {
  zeros = List.filled(T.width, u8(0))
  is_written_as_zeros(default, default) and is_written_as_zeros(T.decode(zeros, default), default)
}

fn is_written_as_zeros<T: Value>(value: T, default: T) -> Bool {
  var bytes = List.filled(T.width, u8(0xff))
  value.encode(default, edit bytes)
  is_zeros(bytes)
}

// The defaults that one field's items were tried with. Most of an array's are the same, and trying
// each again would take a long array past the compiler's limit on the steps in a constant.
type Trial { tried: Set<List<u8>> = Set() }

// `exempt` goes for every default of a type: it's one of the package's own, or has no bytes.
type Verdict = passed | failed | exempt

fn Trial.judge<T: Value>(edit self, default: T) -> Verdict {
  if T.width == 0 { return :exempt }
  bytes = default_bytes(default)
  if not @tried.add(bytes) { return :passed }

  // `get` decodes with the handle's default, which for a flawed type may not be the declared one.
  handle_default = T.decode(bytes, T.zero)
  if tells_patterns_apart(default) and tells_patterns_apart(handle_default) {
    :passed
  } else {
    :failed
  }
}

// Whether the 256 patterns of equal bytes read as 256 different values. A `Value` needn't have
// `==`, so they're told apart by how they're written. That needn't be as they came, as a NaN shows.
fn tells_patterns_apart<T: Value>(default: T) -> Bool {
  var pattern = List.filled(T.width, u8(0)), written = List.filled(T.width, u8(0))

  // Equal bytes are remembered by their first, so that a wide type isn't copied 256 times.
  var seen_equal = [false; 256], seen_mixed = Set<List<u8>>()
  for byte in 0..256 {
    pattern.fill(u8(byte))
    written.fill(0)  // What an `encode` leaves unwritten mustn't tell two values apart.
    T.decode(pattern, default).encode(default, edit written)

    is_new = if written[1..] == written[..T.width - 1] {
      not replace(edit seen_equal[written[0]], true)
    } else {
      seen_mixed.add(written)
    }

    if not is_new { return false }
  }

  true
}

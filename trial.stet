// Trying a user's own type on patterns that the other side may send, when a field is declared.

part of paramblock

// The defaults that one field's items were tried with. Most of an array's are the same, and trying
// each again would take a long array past the compiler's limit on the steps in a constant.
type Trial { tried: Set<List<u8>> = Set() }

// `exempt` goes for every default of a type: it's one of the package's own, or has no bytes.
type Verdict = passed | failed | exempt

internal fn passes_trial<T: Value>(default: T) -> Bool {
  var trial = Trial {}
  T.stand_trial(default, edit trial) != :failed
}

fn Trial.judge<T: Value>(edit self, default: T) -> Verdict {
  if T.width == 0 { return :exempt }
  bytes = default_bytes(default)
  if not @tried.add(bytes) { return :passed }

  // `get` decodes with the handle's default, which for a flawed type may not be the declared one.
  handle_default = T.decode(bytes, T.zero)
  if tells_patterns_apart(default) and tells_patterns_apart(handle_default) {
    :passed
  } else {
    :failed
  }
}

// Whether the 256 patterns of equal bytes read as 256 different values. A `Value` needn't have
// `==`, so they're told apart by how they're written. That needn't be as they came, as a NaN shows.
fn tells_patterns_apart<T: Value>(default: T) -> Bool {
  var pattern = List.filled(T.width, u8(0)), written = List.filled(T.width, u8(0))

  // Equal bytes are remembered by their first, so that a wide type isn't copied 256 times.
  var seen_equal = [false; 256], seen_mixed = Set<List<u8>>()
  for byte in 0..256 {
    pattern.fill(u8(byte))
    written.fill(0)  // What an `encode` leaves unwritten mustn't tell two values apart.
    T.decode(pattern, default).encode(default, edit written)

    is_new = if written[1..] == written[..T.width - 1] {
      not replace(edit seen_equal[written[0]], true)
    } else {
      seen_mixed.add(written)
    }

    if not is_new { return false }
  }

  true
}

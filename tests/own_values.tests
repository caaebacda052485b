// A user's own `Value` has to store its default as zeros, as the package's types do.

import paramblock { Layout, Message, Schema, Value, field }
import sim
import tasks

const v1 = Layout(1, "input", [])
const old_side = Schema(v1)

// This is stored in the obvious way, which ignores the default.
type Power = off | on

Power is Value {
  width = 1
  zero = Power.off
  fn type_name() -> Text { "Power" }

  fn decode(bytes: [u8], _default: Power) -> Power {
    if bytes[0] == 0 { :off } else { :on }
  }

  fn encode(self, _default: Power, edit bytes: [u8]) {
    bytes[0] = if self == :on { 1 } else { 0 }
  }
}

test "a type that ignores its default can't hide a change from an old receiver" {
  sim.allow_panics(1)
  expect tasks.isolated(() => {
    v2 = v1.followed_by([field("phantom_power", Power.on)])
    var request = Message(v2)
    request.set(v2.field<Power>("phantom_power"), :off)
    _ = old_side.read(request.bytes())
  }) fails tasks.StopReport { .. }
}

// A byte whose default's low bits choose which mistakes are made in storing it.
data Flawed { byte: u8 }

const writes_without_default: u8 = 1
const reads_without_default: u8 = 2
const leaves_default_unwritten: u8 = 4
const keeps_old_bits: u8 = 8

fn Flawed.makes(self, mistakes: u8) -> Bool { (@byte & mistakes) != 0 }

Flawed is Value {
  width = 1
  zero = Flawed { byte: 0 }
  fn type_name() -> Text { "Flawed" }

  fn decode(bytes: [u8], default: Flawed) -> Flawed {
    mask = if default.makes(reads_without_default) { 0 } else { default.byte }
    Flawed { byte: bytes[0] ^ mask }
  }

  fn encode(self, default: Flawed, edit bytes: [u8]) {
    if default.makes(leaves_default_unwritten) and self == default { return }
    mask = if default.makes(writes_without_default) { 0 } else { default.byte }
    kept = if default.makes(keeps_old_bits) { bytes[0] } else { 0 }
    bytes[0] = kept | (@byte ^ mask)
  }
}

// Changes a field and changes it back, unless declaring it panics. Returns whether it was declared.
fn try_field<T: Value + Plain + Equal>(default: T, change: T) -> Bool {
  declared = tasks.isolated(() => field("it", default)) catch tasks.StopReport(_) { return false }
  v2 = v1.followed_by([declared])
  handle = v2.field<T>("it")
  new_side = Schema(v2)
  var request = Message(v2)
  expect new_side.read(request.bytes()).root().get(handle) == default

  for value in [change, default] {
    request.set(handle, value)
    expect new_side.read(request.bytes()).root().get(handle) == value
    expect (old_side.read(request.bytes()) succeeds) == (value == default)
  }

  true
}

test "a field of a user's type either keeps the rules or can't be declared" (byte: u8) {
  sim.allow_panics(2)
  mistakes = u8(each(0..16))
  default = Flawed { byte: 0x50 | mistakes }
  change = Flawed { byte }
  sound = Flawed { byte: 0x20 }
  expect try_field(default, change) == (mistakes == 0)
  expect try_field([sound, default], [sound, change]) == (mistakes == 0)
}

// A user's own `Value` has to store its default as zeros, as the package's types do.

import paramblock { Layout, Message, Schema, Value, field }
import sim
import tasks

const v1 = Layout(1, "input", [])
const old_side = Schema(v1)

// This is stored in the obvious way, which ignores the default.
type Power = off | on

Power is Value {
  width = 1
  zero = Power.off
  fn type_name() -> Text { "Power" }

  fn decode(bytes: [u8], _default: Power) -> Power {
    if bytes[0] == 0 { :off } else { :on }
  }

  fn encode(self, _default: Power, edit bytes: [u8]) {
    bytes[0] = if self == :on { 1 } else { 0 }
  }
}

test "a type that ignores its default can't hide a change from an old receiver" {
  sim.allow_panics(1)
  expect tasks.isolated(() => {
    v2 = v1.followed_by([field("phantom_power", Power.on)])
    var request = Message(v2)
    request.set(v2.field<Power>("phantom_power"), :off)
    _ = old_side.read(request.bytes())
  }) fails tasks.StopReport { .. }
}

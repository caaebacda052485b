// A plugin's own type for a mode, when a newer host may send one that it doesn't know.

import paramblock { Layout, Schema, Value, field }
import sim
import tasks
import ./blocks { raw }

type Channels = mono | stereo | quad

fn Channels.number(self) -> u8 { u8(Int(self)) }

// This has `n` bytes, and panics on any other number.
data Strict<n> { channels: Channels }

Strict<n> is Value {
  width = n
  zero = Strict<n> { channels: :mono }
  fn type_name() -> Text { "Strict<{n}>" }

  fn decode(bytes: [u8], default: Strict<n>) -> Strict<n> {
    if bytes[1..].any(byte => byte != 0) { panic("no such mode") }
    Strict { channels: Channels.all[bytes[0] ^ default.channels.number()] }
  }

  fn encode(self, default: Strict<n>, edit bytes: [u8]) {
    bytes.fill(0)
    bytes[0] = @channels.number() ^ default.channels.number()
  }
}

// This reads any other number as mono.
data Lenient { channels: Channels }

Lenient is Value {
  width = 1
  zero = Lenient { channels: :mono }
  fn type_name() -> Text { "Lenient" }

  fn decode(bytes: [u8], default: Lenient) -> Lenient {
    Lenient { channels: Channels.all.get(bytes[0] ^ default.channels.number()) else :mono }
  }

  fn encode(self, default: Lenient, edit bytes: [u8]) {
    bytes[0] = @channels.number() ^ default.channels.number()
  }
}

// This reads 200 as 199.
data Level { number: u8 }

Level is Value {
  width = 1
  zero = Level { number: 0 }
  fn type_name() -> Text { "Level" }

  fn decode(bytes: [u8], default: Level) -> Level {
    number = bytes[0] ^ default.number
    Level { number: if number == 200 { 199 } else { number } }
  }

  fn encode(self, default: Level, edit bytes: [u8]) { bytes[0] = @number ^ default.number }
}

// This reads both fe fe and ff ff as its highest value, whose two bytes differ.
data Pitch { number: u16 }

Pitch is Value {
  width = 2
  zero = Pitch { number: 0 }
  fn type_name() -> Text { "Pitch" }

  fn decode(bytes: [u8], default: Pitch) -> Pitch {
    Pitch { number: min(u16.decode(bytes, default.number), 0xfe00) }
  }

  fn encode(self, default: Pitch, edit bytes: [u8]) { @number.encode(default.number, edit bytes) }
}

// This keeps any other number.
type Mode = mono | stereo | quad | other(u8)

fn Mode.number(self) -> u8 {
  match self {
    :mono => 0
    :stereo => 1
    :quad => 2
    :other(number) => number
  }
}

Mode is Value {
  width = 1
  zero = Mode.mono
  fn type_name() -> Text { "Mode" }

  fn decode(bytes: [u8], default: Mode) -> Mode {
    match bytes[0] ^ default.number() {
      0 => :mono
      1 => :stereo
      2 => :quad
      number => :other(number)
    }
  }

  fn encode(self, default: Mode, edit bytes: [u8]) { bytes[0] = @number() ^ default.number() }
}

data Gain { factor: F32 }

Gain is Value {
  width = 4
  zero = Gain { factor: 0.0 }
  fn type_name() -> Text { "Gain" }

  fn decode(bytes: [u8], default: Gain) -> Gain {
    Gain { factor: F32.decode(bytes, default.factor) }
  }

  fn encode(self, default: Gain, edit bytes: [u8]) { @factor.encode(default.factor, edit bytes) }
}

data Marker {}

Marker is Value {
  width = 0
  zero = Marker {}
  fn type_name() -> Text { "Marker" }
  fn decode(_bytes: [u8], default: Marker) -> Marker { default }
  fn encode(self, _default: Marker, edit _bytes: [u8]) {}
}

fn can_declare<T: Value + Plain>(default: T) -> Bool {
  tasks.isolated(() => field("mode", default)) succeeds
}

fn read_routing<T: Value + Plain>(default: T, body: [u8]) -> T {
  routing = Layout(7, "routing", [field("mode", default)])
  Schema(routing).read(raw(7, body)).root().get(routing.field<T>("mode"))
}

test "a mode that panics on a number that it doesn't know can't be declared" {
  sim.allow_panics(2)
  expect not can_declare(Strict<1> { channels: :mono })
  expect not can_declare(Strict<4> { channels: :mono })
}

test "a type that reads one number as another can't be declared" {
  sim.allow_panics(3)
  expect not can_declare(Lenient { channels: each(Channels.all) })
  expect not can_declare(Level { number: 0 })
  expect not can_declare(Pitch { number: 0 })
}

test "nor can an array of either" {
  sim.allow_panics(2)
  expect not can_declare([Strict<1> { channels: :mono }; 4])
  expect not can_declare([[Lenient { channels: :mono }; 2]; 2])
}

test "a mode can keep a number that it doesn't know" {
  expect read_routing(Mode.stereo, [0]) == :stereo
  expect read_routing(Mode.stereo, [3]) == :quad
  expect read_routing(Mode.stereo, [2]) == :other(3)
  expect read_routing([Mode.stereo; 4], [0, 1, 2, 3]) == [:stereo, :mono, :other(3), :quad]
}

test "a type that holds a float can be declared, though a NaN isn't written as it came" {
  expect can_declare(Gain { factor: each(F32(0.0), F32(1.0), F32.from_bits(0x7fc0_0000)) })
  expect read_routing(Gain { factor: 0.0 }, [0xff; 4]).factor.is_nan()
}

test "a field of no bytes can be declared" {
  expect can_declare(Marker {})
  expect can_declare([u8(0); 0]) and can_declare([Mode.stereo; 0])
  expect can_declare([Strict<1> { channels: :mono }; 0])
  expect can_declare([[Strict<1> { channels: :mono }; 0]; 2])
}

// A field of a user's own type either keeps the package's rules, or can't be declared.

import paramblock { Layout, Message, Schema, Value, field }
import sim
import tasks
import ./blocks { raw }

fn can_declare<T: Value + Plain>(default: T) -> Bool {
  tasks.isolated(() => field("it", default)) succeeds
}

// A type has to store its default as zeros.

const input_v1 = Layout(1, "input", [])
const old_receiver = Schema(input_v1)

// This is stored in the obvious way, which ignores the default.
type Power = off | on

Power is Value {
  width = 1
  zero = Power.off
  fn type_name() -> Text { "Power" }

  fn decode(bytes: [u8], _default: Power) -> Power {
    if bytes[0] == 0 { :off } else { :on }
  }

  fn encode(self, _default: Power, edit bytes: [u8]) {
    bytes[0] = if self == :on { 1 } else { 0 }
  }
}

test "a type that ignores its default can't hide a change from an old receiver" {
  sim.allow_panics(1)
  expect tasks.isolated(() => {
    input_v2 = input_v1.followed_by([field("phantom_power", Power.on)])
    var request = Message(input_v2)
    request.set(input_v2.field<Power>("phantom_power"), :off)
    _ = old_receiver.read(request.bytes())
  }) fails tasks.StopReport { .. }
}

// A byte whose default's low bits choose which mistakes are made in storing it.
data Flawed { byte: u8 }

const writes_without_default: u8 = 1
const reads_without_default: u8 = 2
const leaves_default_unwritten: u8 = 4
const keeps_old_bits: u8 = 8

fn Flawed.makes(self, mistakes: u8) -> Bool { (@byte & mistakes) != 0 }

Flawed is Value {
  width = 1
  zero = Flawed { byte: 0 }
  fn type_name() -> Text { "Flawed" }

  fn decode(bytes: [u8], default: Flawed) -> Flawed {
    mask = if default.makes(reads_without_default) { 0 } else { default.byte }
    Flawed { byte: bytes[0] ^ mask }
  }

  fn encode(self, default: Flawed, edit bytes: [u8]) {
    if default.makes(leaves_default_unwritten) and self == default { return }
    mask = if default.makes(writes_without_default) { 0 } else { default.byte }
    kept = if default.makes(keeps_old_bits) { bytes[0] } else { 0 }
    bytes[0] = kept | (@byte ^ mask)
  }
}

// Changes a field and changes it back. An old receiver has to refuse just the change.
fn expect_change_is_seen<T: Value + Plain + Equal>(default: T, change: T) {
  input_v2 = input_v1.followed_by([field("it", default)])
  handle = input_v2.field<T>("it")
  new_receiver = Schema(input_v2)
  var request = Message(input_v2)
  expect new_receiver.read(request.bytes()).root().get(handle) == default

  for value in [change, default] {
    request.set(handle, value)
    expect new_receiver.read(request.bytes()).root().get(handle) == value
    expect (old_receiver.read(request.bytes()) succeeds) == (value == default)
  }
}

test "a field of a user's type either keeps the rules or can't be declared" (byte: u8) {
  sim.allow_panics(2)
  mistakes = u8(each(0..16))
  default = Flawed { byte: 0x50 | mistakes }
  change = Flawed { byte }
  sound = Flawed { byte: 0x20 }
  expect can_declare(default) == (mistakes == 0)
  expect can_declare([sound, default]) == (mistakes == 0)
  if mistakes == 0 {
    expect_change_is_seen(default, change)
    expect_change_is_seen([sound, default], [sound, change])
  }
}

// It also has to keep a number that it doesn't know, such as a newer host's mode.

fn read_routing<T: Value + Plain>(default: T, body: [u8]) -> T {
  routing = Layout(7, "routing", [field("mode", default)])
  Schema(routing).read(raw(7, body)).root().get(routing.field<T>("mode"))
}

type Channels = mono | stereo | quad

fn Channels.number(self) -> u8 { u8(Int(self)) }

// This has `n` bytes, and panics on any other number.
data Strict<n> { channels: Channels }

Strict<n> is Value {
  width = n
  zero = Strict<n> { channels: :mono }
  fn type_name() -> Text { "Strict<{n}>" }

  fn decode(bytes: [u8], default: Strict<n>) -> Strict<n> {
    if bytes[1..].any(byte => byte != 0) { panic("no such mode") }
    Strict { channels: Channels.all[bytes[0] ^ default.channels.number()] }
  }

  fn encode(self, default: Strict<n>, edit bytes: [u8]) {
    bytes.fill(0)
    bytes[0] = @channels.number() ^ default.channels.number()
  }
}

// This reads any other number as mono.
data Lenient { channels: Channels }

Lenient is Value {
  width = 1
  zero = Lenient { channels: :mono }
  fn type_name() -> Text { "Lenient" }

  fn decode(bytes: [u8], default: Lenient) -> Lenient {
    Lenient { channels: Channels.all.get(bytes[0] ^ default.channels.number()) else :mono }
  }

  fn encode(self, default: Lenient, edit bytes: [u8]) {
    bytes[0] = @channels.number() ^ default.channels.number()
  }
}

// This reads 200 as 199.
data Level { number: u8 }

Level is Value {
  width = 1
  zero = Level { number: 0 }
  fn type_name() -> Text { "Level" }

  fn decode(bytes: [u8], default: Level) -> Level {
    number = bytes[0] ^ default.number
    Level { number: if number == 200 { 199 } else { number } }
  }

  fn encode(self, default: Level, edit bytes: [u8]) { bytes[0] = @number ^ default.number }
}

// This reads both fe fe and ff ff as its highest value, whose two bytes differ.
data Pitch { number: u16 }

Pitch is Value {
  width = 2
  zero = Pitch { number: 0 }
  fn type_name() -> Text { "Pitch" }

  fn decode(bytes: [u8], default: Pitch) -> Pitch {
    Pitch { number: min(u16.decode(bytes, default.number), 0xfe00) }
  }

  fn encode(self, default: Pitch, edit bytes: [u8]) { @number.encode(default.number, edit bytes) }
}

// This reads 3 as 2, and neither number has two equal bytes.
data Count { number: u16 }

Count is Value {
  width = 2
  zero = Count { number: 0 }
  fn type_name() -> Text { "Count" }

  fn decode(bytes: [u8], default: Count) -> Count {
    number = u16.decode(bytes, default.number)
    Count { number: if number == 3 { 2 } else { number } }
  }

  fn encode(self, default: Count, edit bytes: [u8]) { @number.encode(default.number, edit bytes) }
}

// This keeps any other number.
type Mode = mono | stereo | quad | other(u8)

fn Mode.number(self) -> u8 {
  match self {
    :mono => 0
    :stereo => 1
    :quad => 2
    :other(number) => number
  }
}

Mode is Value {
  width = 1
  zero = Mode.mono
  fn type_name() -> Text { "Mode" }

  fn decode(bytes: [u8], default: Mode) -> Mode {
    match bytes[0] ^ default.number() {
      0 => :mono
      1 => :stereo
      2 => :quad
      number => :other(number)
    }
  }

  fn encode(self, default: Mode, edit bytes: [u8]) { bytes[0] = @number() ^ default.number() }
}

data Gain { factor: F32 }

Gain is Value {
  width = 4
  zero = Gain { factor: 0.0 }
  fn type_name() -> Text { "Gain" }

  fn decode(bytes: [u8], default: Gain) -> Gain {
    Gain { factor: F32.decode(bytes, default.factor) }
  }

  fn encode(self, default: Gain, edit bytes: [u8]) { @factor.encode(default.factor, edit bytes) }
}

data Marker {}

Marker is Value {
  width = 0
  zero = Marker {}
  fn type_name() -> Text { "Marker" }
  fn decode(_bytes: [u8], default: Marker) -> Marker { default }
  fn encode(self, _default: Marker, edit _bytes: [u8]) {}
}

test "a mode that panics on a number that it doesn't know can't be declared" {
  sim.allow_panics(2)
  expect not can_declare(Strict<1> { channels: :mono })
  expect not can_declare(Strict<4> { channels: :mono })
}

test "a type that reads one number as another can't be declared" {
  sim.allow_panics(3)
  expect not can_declare(Lenient { channels: each(Channels.all) })
  expect not can_declare(Level { number: 0 })
  expect not can_declare(Pitch { number: 0 })
}

test "nor can an array of either" {
  sim.allow_panics(2)
  expect not can_declare([Strict<1> { channels: :mono }; 4])
  expect not can_declare([[Lenient { channels: :mono }; 2]; 2])
}

test "a switch that reads anything but 0 as on can't be declared, even with the default off" {
  sim.allow_panics(1)
  expect not can_declare(Power.off)
}

// README.md gives this limit.
test "a wider type is declared if it only misreads a pattern that isn't tried" {
  expect read_routing(Count { number: 0 }, [3, 0]) == Count { number: 2 }
}

test "a mode can keep a number that it doesn't know" {
  expect read_routing(Mode.stereo, [0]) == :stereo
  expect read_routing(Mode.stereo, [3]) == :quad
  expect read_routing(Mode.stereo, [2]) == :other(3)
  expect read_routing([Mode.stereo; 4], [0, 1, 2, 3]) == [:stereo, :mono, :other(3), :quad]
}

test "a type that holds a float can be declared, though a NaN isn't written as it came" {
  expect can_declare(Gain { factor: each(F32(0.0), F32(1.0), F32.from_bits(0x7fc0_0000)) })
  expect read_routing(Gain { factor: 0.0 }, [0xff; 4]).factor.is_nan()
}

test "a field of no bytes can be declared" {
  expect can_declare(Marker {})
  expect can_declare([u8(0); 0]) and can_declare([Mode.stereo; 0])
  expect can_declare([Strict<1> { channels: :mono }; 0])
  expect can_declare([[Strict<1> { channels: :mono }; 0]; 2])
}

// No mistake that a one-byte type could make with its patterns gets past `field`.

type Mistake = panics | is_read_as(u8) | is_written_as(u8) | is_not_written

// A mistake that's made with one number, either for one default or for all.
data Slip { number: u8, mistake: Mistake, only_for: u8? }

// A type's code is fixed when it's built, so this is how a test chooses what it does.
port Flaws {
  mistake(number: u8, default: u8) -> Mistake?
}

data Slips { slips: List<Slip> }

Slips is Flaws {
  fn mistake(self, number: u8, default: u8) -> Mistake? {
    for slip in @slips {
      if slip.number == number and (slip.only_for else default) == default { return slip.mistake }
    }

    none
  }
}

// It's stored by subtraction, since a sound type needn't use XOR.
data Dial { number: u8 }

Dial is Value {
  width = 1
  zero = Dial { number: 0 }
  fn type_name() -> Text { "Dial" }

  fn decode(bytes: [u8], default: Dial) -> Dial {
    number = bytes[0] +% default.number
    match Flaws.mistake(number, default.number) {
      some(:panics) => panic("no such number")
      some(:is_read_as(other)) => Dial { number: other }
      else => Dial { number }
    }
  }

  fn encode(self, default: Dial, edit bytes: [u8]) {
    match Flaws.mistake(@number, default.number) {
      some(:is_not_written) => {}
      some(:is_written_as(other)) => bytes[0] = other -% default.number
      else => bytes[0] = @number -% default.number
    }
  }
}

// Every byte that's sent for any one of a field's items has to read as a value of its own, both
// from a record and from a message.
fn expect_bytes_read_apart<T: Value + Plain + Key>(default: T) {
  layout = Layout(7, "routing", [field("it", default)])
  handle = layout.field<T>("it")
  schema = Schema(layout)
  for at in 0..T.width {
    var bytes = schema.blank(), values = Set<T>()
    for byte in 0..256 {
      bytes[handle.offset + at] = u8(byte)
      value = schema.read(bytes).root().get(handle)
      expect schema.take_over(bytes).get(handle) == value
      values.add(value)
    }

    expect values.size == 256
  }
}

test "once a field is declared, no byte panics or reads as another does" (
  number: u8,
  slips: [Slip],
) {
  sim.allow_panics(1)
  with Flaws = Slips { slips } {
    if can_declare(Dial { number }) { expect_bytes_read_apart(Dial { number }) }
  }
}

test "a sound type is declared with any default" with Flaws = Slips { slips: [] } {
  expect_bytes_read_apart(Dial { number: u8(each(0..256)) })
}

test "one number that's misread is found, whichever it is" {
  sim.allow_panics(1)
  number = u8(each(0..256))
  mistake = each(Mistake.panics, Mistake.is_read_as(number +% 1))
  with Flaws = Slips { slips: [Slip { number, mistake, only_for: none }] } {
    expect not can_declare(Dial { number: 9 })
  }
}

test "a mistake in writing doesn't hide one in reading" {
  sim.allow_panics(1)
  misread = Slip { number: 200, mistake: :is_read_as(100), only_for: none }
  miswritten = Slip {
    number: 100,
    mistake: each(Mistake.is_not_written, Mistake.is_written_as(200)),
    only_for: none,
  }

  with Flaws = Slips { slips: [misread, miswritten] } { expect not can_declare(Dial { number: 9 }) }
}

test "an array's items are each tried with their own default" {
  sim.allow_panics(1)
  var default = [[Dial { number: 1 }; 2]; 2]
  with Flaws = Slips { slips: [Slip { number: 200, mistake: :is_read_as(199), only_for: 2 }] } {
    expect_bytes_read_apart(default)
    default[each(0, 1)][each(0, 1)].number = 2
    expect not can_declare(default)
  }
}

test "a type is tried with the default that its handle gets" {
  sim.allow_panics(1)
  changes_default = Slip { number: 1, mistake: :is_read_as(2), only_for: 0 }
  panics_with_that = Slip { number: 3, mistake: :panics, only_for: 2 }
  with Flaws = Slips { slips: [changes_default, panics_with_that] } {
    expect not can_declare(Dial { number: 1 })
  }
}

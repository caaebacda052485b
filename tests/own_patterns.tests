// Whatever a user's one-byte type does with its patterns, a field of it is safe or isn't declared.

import paramblock { Layout, Schema, Value, field }
import sim
import tasks

type Mistake = panics | is_read_as(u8) | is_written_as(u8) | is_not_written

// A mistake that's made with one number, either for one default or for all.
data Slip { number: u8, mistake: Mistake, only_for: u8? }

// A type's code is fixed when it's built, so this is how a test chooses what it does.
port Flaws {
  mistake(number: u8, default: u8) -> Mistake?
}

data Slips { slips: List<Slip> }

Slips is Flaws {
  fn mistake(self, number: u8, default: u8) -> Mistake? {
    for slip in @slips {
      if slip.number == number and (slip.only_for else default) == default { return slip.mistake }
    }

    none
  }
}

// It's stored by subtraction, since a sound type needn't use XOR.
data Dial { number: u8 }

Dial is Value {
  width = 1
  zero = Dial { number: 0 }
  fn type_name() -> Text { "Dial" }

  fn decode(bytes: [u8], default: Dial) -> Dial {
    number = bytes[0] +% default.number
    match Flaws.mistake(number, default.number) {
      some(:panics) => panic("no such number")
      some(:is_read_as(other)) => Dial { number: other }
      else => Dial { number }
    }
  }

  fn encode(self, default: Dial, edit bytes: [u8]) {
    match Flaws.mistake(@number, default.number) {
      some(:is_not_written) => {}
      some(:is_written_as(other)) => bytes[0] = other -% default.number
      else => bytes[0] = @number -% default.number
    }
  }
}

// Returns whether a field is declared. If it is, every byte that's sent for any one of its items
// has to read as a value of its own, both from a record and from a message.
fn try_field<T: Value + Plain + Key>(default: T) -> Bool {
  declared = tasks.isolated(() => field("it", default)) catch tasks.StopReport(_) { return false }
  layout = Layout(7, "routing", [declared])
  handle = layout.field<T>("it")
  schema = Schema(layout)
  for at in 0..T.width {
    var bytes = schema.blank(), values = Set<T>()
    for byte in 0..256 {
      bytes[handle.offset + at] = u8(byte)
      value = schema.read(bytes).root().get(handle)
      expect schema.take_over(bytes).get(handle) == value
      values.add(value)
    }

    expect values.size == 256
  }

  true
}

test "once a field is declared, no byte panics or reads as another does" (
  number: u8,
  slips: [Slip],
) {
  sim.allow_panics(1)
  with Flaws = Slips { slips } { _ = try_field(Dial { number }) }
}

test "a sound type is declared with any default" with Flaws = Slips { slips: [] } {
  expect try_field(Dial { number: u8(each(0..256)) })
}

test "one number that's misread is found, whichever it is" {
  sim.allow_panics(1)
  number = u8(each(0..256))
  mistake = each(Mistake.panics, Mistake.is_read_as(number +% 1))
  with Flaws = Slips { slips: [Slip { number, mistake, only_for: none }] } {
    expect not try_field(Dial { number: 9 })
  }
}

test "a mistake in writing doesn't hide one in reading" {
  sim.allow_panics(1)
  misread = Slip { number: 200, mistake: :is_read_as(100), only_for: none }
  miswritten = Slip {
    number: 100,
    mistake: each(Mistake.is_not_written, Mistake.is_written_as(200)),
    only_for: none,
  }

  with Flaws = Slips { slips: [misread, miswritten] } { expect not try_field(Dial { number: 9 }) }
}

test "an array's items are each tried with their own default" {
  sim.allow_panics(1)
  var default = [[Dial { number: 1 }; 2]; 2]
  with Flaws = Slips { slips: [Slip { number: 200, mistake: :is_read_as(199), only_for: 2 }] } {
    expect try_field(default)
    default[each(0, 1)][each(0, 1)].number = 2
    expect not try_field(default)
  }
}

test "a type is tried with the default that its handle gets" {
  sim.allow_panics(1)
  changes_default = Slip { number: 1, mistake: :is_read_as(2), only_for: 0 }
  panics_with_that = Slip { number: 3, mistake: :panics, only_for: 2 }
  with Flaws = Slips { slips: [changes_default, panics_with_that] } {
    expect not try_field(Dial { number: 1 })
  }
}

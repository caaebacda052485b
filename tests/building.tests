// Building a message, or a blank.

import paramblock { Field, Message, Value }
import sim
import tasks
import ./blocks { raw }
import ./studio { setup_v1, setup_v3, setup_v4, sample_rate, gain, frames, sidechain_v1 }
import ./studio { sidechain_v2, bus, label, surround, old_side, new_side }

test "a message's records are linked in the order that they were added" {
  var message = Message(setup_v3)
  message.add(sidechain_v1, :required)
  message.add(surround, :optional)
  message.set(frames, 516)
  message.set(bus, 3)
  expect message.bytes()
    == raw(1, [0, 0, 0, 0, 0, 0, 0, 0, 4, 0], next: 26)
      + raw(3, [3], next: 43, flags: 1)
      + raw(67, [0, 0, 0, 0])
}

test "an old receiver accepts a new message that sets nothing new" {
  var message = Message(setup_v4)
  message.set(sample_rate, 96_000)
  message.set(gain, 0.5)
  message.set(gain, 1.0)
  expect old_side.read(message.bytes()).root().get(sample_rate) == 96_000
}

test "asking for zero isn't mistaken for asking for nothing" {
  var message = Message(setup_v4)
  message.set(gain, 0.0)
  expect old_side.read(message.bytes()) fails :unknown_tail(1)
  expect new_side.read(message.bytes()).root().get(gain) == 0.0
}

test "a blank block has every record of its schema, with every default" {
  expect old_side.blank() == raw(1, [0, 0, 0, 0], next: 20) + raw(3, [0])
  blank = new_side.blank()
  expect (try new_side.read(blank).extension(sidechain_v2)).get(label) == [u8(' '); 8]
}

test "setting a field that has nowhere to go panics, and isn't dropped" {
  sim.allow_panics(2)
  expect tasks.isolated(() => set_in_first_version(gain, 0.5)) fails tasks.StopReport { .. }
  expect tasks.isolated(() => set_in_first_version(bus, 1)) fails tasks.StopReport { .. }
  expect tasks.isolated(() => set_in_first_version(sample_rate, 1)) succeeds
}

test "adding a kind twice panics" {
  sim.allow_panics(1)
  expect tasks.isolated(() => {
    var message = Message(setup_v1)
    message.add(setup_v4, :optional)
  }) fails tasks.StopReport { .. }
}

fn set_in_first_version<T: Value>(handle: Field<T>, value: T) {
  var message = Message(setup_v1)
  message.set(handle, value)
}

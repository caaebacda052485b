// Looking at a message and changing it, chiefly one that was taken over.

import paramblock { Field, Message, Schema, Value, field }
import sim
import tasks
import ./blocks { raw, junk }
import ./studio { setup_v1, setup_v3, sample_rate, gain, frames, sidechain_v1, bus, output_v1 }
import ./studio { output_v2, channels, order, old_wrapper, new_plugin, new_request, old_request }

const new_wrapper = Schema(setup_v3)

test "a wrapper changes one setting, and the plugin reads all the others" {
  var passed = old_wrapper.take_over(new_request().bytes())
  expect passed.has(sample_rate) and passed.get(sample_rate) == 44_100
  passed.set(sample_rate, 88_200)

  block = new_plugin.read(passed.bytes())
  setup = block.root()
  expect setup.get(sample_rate) == 88_200 and setup.get(gain) == 0.5 and setup.get(frames) == 256
  expect block.extension(sidechain_v1)?.get(bus) == 2
  output = try block.extension(output_v2)
  expect output.get(channels) == 4 and output.get(order) == 1
}

test "a message that was built can be looked at too" {
  request = old_request()
  expect request.has_extension(sidechain_v1) and not request.has_extension(output_v1)
  expect request.has(bus) and request.get(bus) == 2
  expect Message(setup_v3).has(frames) and Message(setup_v3).get(frames) == 512
}

test "a message has the extensions that its schema doesn't know, so they can't be added again" {
  sim.allow_panics(1)
  expect old_wrapper.take_over(old_request().bytes()).has_extension(sidechain_v1)
  expect not old_wrapper.take_over(old_request().bytes()).has_extension(output_v1)
  expect tasks.isolated(() => {
    var passed = old_wrapper.take_over(old_request().bytes())
    passed.add(sidechain_v1, :optional)
  }) fails tasks.StopReport { .. }
}

fn expect_panics<T: Value + Plain>(message: Message, handle: Field<T>) {
  sim.allow_panics(3)
  expect tasks.isolated(() => message.has(handle)) fails tasks.StopReport { .. }
  expect tasks.isolated(() => message.get(handle)) fails tasks.StopReport { .. }
  expect tasks.isolated(() => {
    var changed = copy message
    changed.set(handle, handle.default)
  }) fails tasks.StopReport { .. }
}

test "a handle panics if the schema lacks its field, even though the bytes are there" {
  passed = old_wrapper.take_over(new_request().bytes())
  expect_panics(passed, gain)
  expect_panics(passed, bus)
}

test "a handle panics if the message lacks its record, or if it's from a fork" {
  passed = new_plugin.take_over(old_request().bytes())
  expect_panics(passed, channels)
  expect_panics(passed, setup_v1.followed_by([field("bypass", u32(0))]).field<u32>("bypass"))
}

test "a field that the sender was too old for isn't held, and looking doesn't grow its record" {
  var passed = new_wrapper.take_over(old_request().bytes())
  expect not passed.has(gain) and passed.get(gain) == 1.0
  passed.set(sample_rate, 88_200)
  expect passed.bytes().le32(0) == 20
}

test "setting such a field grows its record to that field's end" {
  var passed = new_wrapper.take_over(old_request().bytes())
  passed.set(gain, 0.5)
  expect passed.bytes().le32(0) == 24
  expect passed.has(gain) and passed.get(gain) == 0.5 and not passed.has(frames)

  block = new_plugin.read(passed.bytes())
  expect block.root().get(gain) == 0.5 and not block.root().has(frames)
  expect block.extension(sidechain_v1)?.get(bus) == 2
}

test "setting a default grows a record too, and the fields in between have their defaults" {
  bytes = each(copy old_request().bytes(), raw(1, [0, 0, 0, 0], next: 26) + junk(6) + raw(3, [2]))
  var passed = new_wrapper.take_over(bytes)
  passed.set(frames, 512)
  expect passed.bytes().le32(0) == 26

  block = new_plugin.read(passed.bytes())
  expect block.root().has(gain) and block.root().get(gain) == 1.0
  expect block.extension(sidechain_v1)?.get(bus) == 2

  passed.set(gain, 0.5)
  expect passed.bytes().le32(0) == 26
}

test "an extension that's added comes last" {
  var passed = new_wrapper.take_over(old_request().bytes())
  if each(false, true) { passed.set(frames, 512) }
  passed.add(output_v1, :required)
  passed.set(channels, 4)
  expect passed.bytes().ends_with(raw(5, [6], flags: 1))

  block = new_plugin.read(passed.bytes())
  expect block.extension(sidechain_v1)?.get(bus) == 2
  expect block.extension(output_v1)?.get(channels) == 4
}

test "a record can still grow once an extension has been added behind it" {
  var passed = new_wrapper.take_over(raw(1, []))
  passed.add(sidechain_v1, :optional)
  passed.set(bus, 2)
  expect passed.bytes().le32(0) == 16

  passed.set(frames, 256)
  expect passed.bytes() == raw(1, [0, 0, 0, 0, 0, 0, 0, 0, 0, 3], next: 26) + raw(3, [2])
}

test "an empty array is held even by a record from a sender that was too old for it" {
  later = setup_v1.followed_by([field("spare", [u8(0); 0]), field("gain", F32(1.0))])
  spare = later.field<[u8; 0]>("spare")
  later_gain = later.field<F32>("gain")
  schema = Schema(later)
  request = Message(setup_v1)

  setup = schema.read(request.bytes()).root()
  expect setup.has(spare) and not setup.has(later_gain)

  passed = schema.take_over(request.bytes())
  expect passed.has(spare) and not passed.has(later_gain)
}

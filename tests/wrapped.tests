// A host and a plugin that are both newer than the wrapper between them.

import paramblock { Layout, Message, Schema, field }

// The fields of `setup` end at 20, 24 and 26.
pub const setup_v1 = Layout(1, "setup", [field("sample_rate", u32(48_000))])
pub const setup_v2 = setup_v1.followed_by([field("gain", F32(1.0))])
pub const setup_v3 = setup_v2.followed_by([field("frames", u16(512))])
pub const sample_rate = setup_v1.field<u32>("sample_rate")
pub const gain = setup_v2.field<F32>("gain")
pub const frames = setup_v3.field<u16>("frames")

pub const sidechain = Layout(3, "sidechain", [field("bus", u8(0))])
pub const bus = sidechain.field<u8>("bus")

// The fields of `output` end at 17 and 19.
pub const output_v1 = Layout(5, "output", [field("channels", u8(2))])
pub const output_v2 = output_v1.followed_by([field("order", u16(0))])
pub const channels = output_v1.field<u8>("channels")
pub const order = output_v2.field<u16>("order")

pub const old_wrapper = Schema(setup_v1)
pub const new_plugin = Schema(setup_v3, [sidechain, output_v2])

pub fn new_request() -> Message {
  var request = Message(setup_v3)
  request.set(sample_rate, 44_100)
  request.set(gain, 0.5)
  request.set(frames, 256)
  request.add(sidechain, :optional)
  request.set(bus, 2)
  request.add(output_v2, :required)
  request.set(channels, 4)
  request.set(order, 1)
  request
}

pub fn old_request() -> Message {
  var request = Message(setup_v1)
  request.set(sample_rate, 44_100)
  request.add(sidechain, :optional)
  request.set(bus, 2)
  request
}

// The records of an imaginary plugin interface, in the versions that the tests share.

import paramblock { Layout, Message, Schema, field }

// A request begins with `setup`, whose versions have 20, 24, 26 and 34 bytes.
pub const setup_v1 = Layout(1, "setup", [field("sample_rate", u32(48_000))])
pub const setup_v2 = setup_v1.followed_by([field("gain", F32(1.0))])
pub const setup_v3 = setup_v2.followed_by([field("frames", u16(512))])
pub const setup_v4 = setup_v3.followed_by([field("position", 0)])
pub const sample_rate = setup_v1.field<u32>("sample_rate")
pub const gain = setup_v2.field<F32>("gain")
pub const frames = setup_v3.field<u16>("frames")
pub const position = setup_v4.field<Int>("position")

// An answer begins with `status`, whose versions have 20 and 24 bytes.
pub const status_v1 = Layout(2, "status", [field("latency", u32(0))])
pub const status_v2 = status_v1.followed_by([field("tail", F32(0.0))])
pub const latency = status_v1.field<u32>("latency")
pub const tail = status_v2.field<F32>("tail")

// The versions of `sidechain` have 17 and 25 bytes.
pub const sidechain_v1 = Layout(3, "sidechain", [field("bus", u8(0))])
pub const sidechain_v2 = sidechain_v1.followed_by([field("label", [u8(' '); 8])])
pub const bus = sidechain_v1.field<u8>("bus")
pub const label = sidechain_v2.field<[u8; 8]>("label")

// The versions of `output` have 17 and 19 bytes.
pub const output_v1 = Layout(5, "output", [field("channels", u8(2))])
pub const output_v2 = output_v1.followed_by([field("order", u16(0))])
pub const channels = output_v1.field<u8>("channels")
pub const order = output_v2.field<u16>("order")

// `meter` has 17 bytes.
pub const meter = Layout(6, "meter", [field("peak", u8(0))])
pub const peak = meter.field<u8>("peak")

// `surround` has 20 bytes. Its kind is equal to `sidechain`'s modulo 64, so the two share a bit in
// the search for repeats.
pub const surround = Layout(67, "surround", [field("speakers", u32(6))])
pub const speakers = surround.field<u32>("speakers")

// The oldest and the newest side that know `sidechain`.
pub const old_side = Schema(setup_v1, [sidechain_v1])
pub const new_side = Schema(setup_v4, [sidechain_v2, surround])

// A wrapper, and a newer plugin that it passes the requests below on to.
pub const old_wrapper = Schema(setup_v1)
pub const new_plugin = Schema(setup_v3, [sidechain_v1, output_v2])

pub fn new_request() -> Message {
  var request = Message(setup_v3)
  request.set(sample_rate, 44_100)
  request.set(gain, 0.5)
  request.set(frames, 256)
  request.add(sidechain_v1, :optional)
  request.set(bus, 2)
  request.add(output_v2, :required)
  request.set(channels, 4)
  request.set(order, 1)
  request
}

pub fn old_request() -> Message {
  var request = Message(setup_v1)
  request.set(sample_rate, 44_100)
  request.add(sidechain_v1, :optional)
  request.set(bus, 2)
  request
}

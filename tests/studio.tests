// The records of an imaginary plugin interface, in the versions that the tests share.

import paramblock { Layout, Schema, field }

// The fields of `setup` end at 20, 22, 26 and 34.
pub const setup_v1 = Layout(1, "setup", [field("rate", u32(48_000)), field("channels", u16(2))])
pub const setup_v2 = setup_v1.followed_by([field("gain", F32(1.0)), field("position", 0)])
pub const rate = setup_v1.field<u32>("rate")
pub const channels = setup_v1.field<u16>("channels")
pub const gain = setup_v2.field<F32>("gain")
pub const position = setup_v2.field<Int>("position")

// The fields of `sidechain` end at 17 and 25.
pub const sidechain_v1 = Layout(2, "sidechain", [field("bus", u8(0))])
pub const sidechain_v2 = sidechain_v1.followed_by([field("label", [u8(' '); 8])])
pub const bus = sidechain_v1.field<u8>("bus")
pub const label = sidechain_v2.field<[u8; 8]>("label")

// This kind is equal to `sidechain`'s modulo 64, so the two share a bit in the search for repeats.
pub const surround = Layout(66, "surround", [field("speakers", u32(6))])
pub const speakers = surround.field<u32>("speakers")

pub const old_side = Schema(setup_v1, [sidechain_v1])
pub const new_side = Schema(setup_v2, [sidechain_v2, surround])

// Writes a record by hand, with a size that counts its header and `body`.
pub fn raw(kind: u32, body: [u8], next: u32 = 0, flags: u32 = 0) -> List<u8> {
  var bytes = List<u8>()
  for word in [u32(16 + body.size), kind, next, flags] { bytes.put_le32(word) }
  bytes.extend(body)
  bytes
}

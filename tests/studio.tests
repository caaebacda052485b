// The records of an imaginary plugin interface, in the versions that the tests share.

import paramblock { Layout, field }

// The fields of `setup` end at 20, 22, 26 and 34.
pub const setup_v1 = Layout(1, "setup", [field("rate", u32(48_000)), field("channels", u16(2))])
pub const setup_v2 = setup_v1.followed_by([field("gain", F32(1.0)), field("position", 0)])
pub const rate = setup_v1.field<u32>("rate")
pub const channels = setup_v1.field<u16>("channels")
pub const gain = setup_v2.field<F32>("gain")
pub const position = setup_v2.field<Int>("position")

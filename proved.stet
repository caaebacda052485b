// Rules that compare several calls. Generic code is proved only for the types that it's used with,
// so this file also uses it with every type of number, and with an array.

import ./paramblock { Field, FieldSpec, Layout, Message, Record, Schema, Value }

// A value reads back as it was written, and its bytes are zeros just when it's the default. So a
// change can't hide in a tail of zeros.
fn is_stored_faithfully<T: Value + Plain>(value: T, default: T, filler: u8) -> ProofOnly<Bool> {
  claim result

  var bytes = List.filled(T.width, filler)
  value.encode(default, edit bytes)
  proof_only(
    identical(T.decode(bytes, default), value)
      and bytes.all(byte => byte == 0) == identical(value, default)
  )
}

// `field`'s checks of a user's own type never refuse one of ours.
fn can_be_declared<T: Value>(default: T) -> Bool {
  claim result

  paramblock.flaw_of(default) is none
}

// Whatever pattern a peer sends for a float is read exactly, unless it's one of the NaNs, which are
// the patterns above infinity's. Stet has only one NaN, so those all read as that.
pub proof fn f32_keeps_its_bits(bytes: [u8], default: F32) {
  require bytes.size == 4

  spec sent = bytes.load_le32(0) ^ default.bits()
  spec value = F32.decode(bytes, default)
  claim if (sent & 0x7fff_ffff) > 0x7f80_0000 { value.is_nan() } else { value.bits() == sent }
}

pub proof fn f64_keeps_its_bits(bytes: [u8], default: F64) {
  require bytes.size == 8

  spec sent = bytes.load_le64(0) ^ default.bits()
  spec value = F64.decode(bytes, default)
  claim if (sent & 0x7fff_ffff_ffff_ffff) > 0x7ff0_0000_0000_0000 {
    value.is_nan()
  } else {
    value.bits() == sent
  }
}

// A handle that was looked up in one version of a record fits every later one.
fn fits_later_versions<T: Value>(layout: Layout, name: Str, more: [FieldSpec]) -> Bool {
  claim if succeeds { result }

  layout.followed_by(more).has_field(layout.field<T>(name))
}

// All that the rules above are about, apart from a field.
pub data Call {
  message: Message,
  schema: Schema,
  wrapper: Schema,
  offer: List<u8>,
  layout: Layout,
  name: Text,
  more: List<FieldSpec>,
}

fn use_with<T: Value + Plain>(call: Call, record: Record, field: Field<T>) {
  value = record.get(field)
  var message = copy call.message
  message.set(field, value)
  _ = message.has(field)
  _ = message.get(field)
  _ = is_stored_faithfully(value, field.default, 0)
  _ = can_be_declared(value)
  _ = fits_later_versions<T>(call.layout, call.name, call.more)
  _ = paramblock.is_read_as_set(edit message, call.schema, call.layout, field, value)
  _ = paramblock.is_read_or_listed(edit message, call.schema, call.layout, field, value)
  _ = paramblock.is_read_alike(call.offer, call.wrapper, call.schema, call.layout, field)
  _ = paramblock.is_short_form_read_alike(call.message, call.schema, call.layout, field)
  _ = paramblock.is_same_in_short_form(call.message, call.schema, call.layout, field)

  var space = copy call.offer
  _ = paramblock.is_answered_as_set(
    edit message,
    call.schema,
    edit space,
    call.layout,
    field,
    value,
  )
}

pub fn use_with_every_type(
  call: Call,
  record: Record,
  unsigned: (Field<u8>, Field<u16>, Field<u32>, Field<u64>),
  signed: (Field<i32>, Field<Int>),
  floats: (Field<F32>, Field<F64>),
  array: Field<[u8; 4]>,
) {
  use_with(call, record, unsigned.0)
  use_with(call, record, unsigned.1)
  use_with(call, record, unsigned.2)
  use_with(call, record, unsigned.3)
  use_with(call, record, signed.0)
  use_with(call, record, signed.1)
  use_with(call, record, floats.0)
  use_with(call, record, floats.1)
  use_with(call, record, array)
}

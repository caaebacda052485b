// Helpers for writing a block by hand.

// Writes a record by hand, with a size that counts its header and `body`.
pub fn raw(kind: u32, body: [u8], next: u32 = 0, flags: u32 = 0) -> List<u8> {
  var bytes = List<u8>()
  for word in [u32(16 + body.size), kind, next, flags] { bytes.put_le32(word) }
  bytes.extend(body)
  bytes
}

// Bytes that stand for a gap between records, or for room that nobody has cleared.
pub fn junk(count: Size) -> List<u8> { List.filled(count, u8(0xee)) }

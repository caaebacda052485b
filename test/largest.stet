// Passes on the largest block that can be taken over, in a built program. Work that grew with the
// square of its records would take hours.

import paramblock { Layout, Schema, field }

const record_count = 1_048_576
const wrapper = Schema(Layout(1, "setup", [field("sample_rate", u32(48_000))]))

// Makes 16 MiB of empty records: setup, and then the kinds 64, 128, 192 and so on.
fn largest_block(flags: u32) -> List<u8> {
  var bytes = List<u8>()
  for i in 0..record_count {
    bytes.put_le32(16)
    bytes.put_le32(if i == 0 { 1 } else { u32(64 * i) })
    bytes.put_le32(if i + 1 < record_count { u32(16 * (i + 1)) } else { 0 })
    bytes.put_le32(flags)
  }

  bytes
}

fn check(name: Str, limit: Duration, expected: Str, call: fn() -> Text fails paramblock.Refusal) {
  start = Clock.monotonic()
  outcome = call() catch refusal { "{refusal}" }
  took = Clock.monotonic() - start
  Console.print("{name}: {took} ({outcome})")
  if outcome != expected { panic("the answer is wrong") }
  if took > limit { panic("the call took too long") }
}

fn reduce(bytes: [u8], description: [u8]) -> Text {
  match wrapper.take_over(bytes).reduce_for(description) {
    :complete(reduced) => "{reduced.size} bytes"
    :lossy(_, losses) => "{losses.size} losses"
    :impossible(_) => "impossible"
  }
}

fn reply(bytes: [u8], take space: List<u8>) -> Text {
  "{wrapper.take_over(bytes).reply_into(edit space)}"
}

fn shorten(bytes: [u8]) -> Text {
  if wrapper.take_over(bytes).short_form() == bytes { "the same" } else { "different" }
}

fn with_kind(take bytes: List<u8>, index: Size, kind: Int) -> List<u8> {
  bytes.store_le32(16 * index + 4, u32(kind))
  bytes
}

fn main() {
  optional = largest_block(flags: 0)
  check("reduce for a blank", 10s, "1048575 losses", () => reduce(optional, wrapper.blank()))
  check("get the short form", 10s, "the same", () => shorten(optional))

  longer = optional + [0]
  check(
    "one byte more",
    10s,
    "the block is too long to pass on",
    () => reduce(longer, wrapper.blank()),
  )
  check("read that", 10s, "1048575 skipped", () => "{wrapper.read(longer).skipped().size} skipped")

  required = largest_block(flags: 1)
  check("reduce for as long a description", 30s, "16777216 bytes", () => reduce(required, optional))
  check("reply into as long an offer", 30s, "whole", () => reply(required, optional))

  // These are at the edges of the batches that a reply is checked in.
  for index in [131_071, 131_072, record_count - 1] {
    kind = 64 * index
    missing = with_kind(copy optional, index, 2)
    reason = "record kind {kind} is required but wasn't offered"
    check("refuse an offer that lacks a kind", 30s, reason, () => reply(required, missing))

    // The repeat that comes first in the offer is named, and not the one that's first in the
    // answer.
    repeats = with_kind(with_kind(with_kind(copy optional, 2, kind), 3, kind), 4, 64)
    check(
      "refuse an offer with repeats",
      30s,
      "record kind {kind} appears twice",
      () => reply(required, repeats),
    )
  }
}

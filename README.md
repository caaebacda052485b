# paramblock

A Stet package that lets audio hosts and plugins of different ages call each other without silently ignoring a requested feature. Calls pass records that begin with a size, grow only at the end, and link to typed extension records.

Add it to a program with `stet add path/to/paramblock studio/paramblock`.

```stet
import studio/paramblock { Layout, Message, Schema, field }

const setup_v1 = Layout(1, "setup", [field("sample_rate", u32(48_000))])
const setup_v2 = setup_v1.followed_by([field("gain", F32(1.0))])
const sample_rate = setup_v1.field<u32>("sample_rate")
const gain = setup_v2.field<F32>("gain")

const old_side = Schema(setup_v1)

fn main() {
  var request = Message(setup_v2)
  request.set(sample_rate, 96_000)
  request.set(gain, 0.5)

  // The old side would refuse that gain, so work out what it can be sent.
  bytes = match request.reduce_for(old_side.blank()) {
    :complete(reduced) => reduced
    :lossy(reduced, losses) => {
      for loss in losses { Console.print("going without {loss}") }  // setup.gain
      reduced
    }
    :impossible(_) => return
  }

  Console.print("{old_side.read(bytes).root().get(sample_rate)} Hz")  // 96000 Hz

  // A reply goes into space that the caller offers.
  var space = old_side.blank()
  Console.print("{request.reply_into(edit space)}")  // trimmed
}
```

demo/main.stet goes on to extensions, refusals and replies in both directions.

| To | Call |
|-|-|
| Declare a record, or its next version | `Layout(kind, name, fields)`, `layout.followed_by(fields)` |
| Say what a receiver understands | `Schema(root, extensions)` |
| Build a request or an answer | `Message(root)`, `add(layout, :required)` or `:optional`, `set(field, value)`, `bytes()` |
| Read a block | `schema.read(bytes)`, then `root()`, `extension(layout)` and `skipped()`. A record has `get(field)` and `has(field)` |
| Offer space for a reply, or describe a receiver | `schema.blank()`. A reply changes the space's headers, so copy the blank over it before each call |
| Reply | `message.reply_into(edit space)` |
| Reduce a request | `message.reduce_for(description)` |

A field is a u8, u16, u32, u64, i32, Int, F32 or F64, or an array of those. Bad bytes from the other side fail with a `Refusal`. A mistake of your own panics, such as setting a field whose record isn't in the message, or using a handle from another layout of the same kind where this one has a different field.

## The format

A block is one buffer, whose first record is at offset 0. Numbers are little-endian.

| Offset in a record | What's there |
|-|-|
| 0 | u32: the record's size, including these 16 bytes |
| 4 | u32: its kind |
| 8 | u32: the next record's offset in the block, at or after this record's end, or 0 for none |
| 12 | u32: 1 if the extension is required, and otherwise 0 |
| 16 | The fields, in order, with no padding |

**Each field is stored XOR its default,** so zeros always mean "nothing was asked for". Once a version is published, never change its fields or their defaults. The package can't detect two sides that disagree about those.

## What's proved

- `read` accepts a block exactly when its chain is well formed and begins with the right kind, every unknown extension is optional, and every known record comes once and has only zeros past its last whole, known field.
- `root` and `extension` return that record's own bytes, and `extension` returns none only if the chain has no such kind.
- A field that a record is too short to hold reads as its default. A value's encoding decodes to the same value, and is all zeros only if it's the default.
- A reply changes no byte outside the offered records. Each of the answer's fields that wholly fits is copied, and the rest of the room is left as it was. A refused reply changes nothing, and it's refused only if the offer is malformed, repeats a record or is for another call, or if one side lacks a record that the other requires.
- Whatever the other side sends, `read` and `reply_into` finish without panicking or allocating, and so do `root`, `extension` and `get` when they're asked about the right kinds. `skipped` finishes without panicking, and `set` doesn't allocate.
- `reduce_for` answers `impossible` exactly when the receiver lacks a required extension.

What's said of fields and values is proved for every type of number, and for an array of four bytes.

## What's only tested

The rest is tested, by examples and against plain models on generated versions and damaged blocks:

- that a message's bytes are well formed, and that `set` and `get` use the same place
- the sizes and links that a reply leaves, and whether it's `whole` or `trimmed`
- that the older receiver accepts a reduced request, and that the losses are just what it won't see
- which kinds `skipped` lists, and looking up a field by its name

## Speed

For a block of four records, bench/main.stet measured 30 to 40 ns to read it and get three fields, 60 to 80 ns to reply, under 200 ns to reduce it and under 1 µs to build it. Reading or replying to the largest block, 4 GiB of empty extensions, takes under 3 s. A kind is found by a linear search, which suits schemas of dozens of extensions and not many thousands. Build the benchmark with `stet build bench/main.stet`, and the demo likewise.

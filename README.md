# paramblock

A Stet package that lets audio hosts and plugins of different ages call each other without silently ignoring a requested feature. Calls pass records that begin with a size, grow only at the end, and link to typed extension records.

Add it to a program with `stet add path/to/paramblock studio/paramblock`.

```stet
import studio/paramblock { Layout, Message, Schema, field }

const setup_v1 = Layout(1, "setup", [field("sample_rate", u32(48_000))])
const setup_v2 = setup_v1.followed_by([field("gain", F32(1.0))])
const sample_rate = setup_v1.field<u32>("sample_rate")
const gain = setup_v2.field<F32>("gain")

const old_side = Schema(setup_v1)

fn main() {
  var request = Message(setup_v2)
  request.set(sample_rate, 96_000)
  request.set(gain, 0.5)

  // The old side would refuse that gain, so work out what it can be sent.
  bytes = match request.reduce_for(old_side.blank()) {
    :complete(reduced) => reduced
    :lossy(reduced, losses) => {
      for loss in losses { Console.print("going without {loss}") }  // setup.gain
      reduced
    }
    :impossible(_) => return
  }

  Console.print("{old_side.read(bytes).root().get(sample_rate)} Hz")  // 96000 Hz

  // A reply goes into space that the caller offers.
  var space = old_side.blank()
  fit = request.reply_into(edit space) catch refusal {
    // Tell the caller, who mustn't read the space.
    Console.print("no answer: {refusal}")
    return
  }

  Console.print("{fit}: {old_side.read(space).root().get(sample_rate)} Hz")  // trimmed: 96000 Hz
}
```

**If a reply is refused, the refusal must reach the caller some other way, and the caller must then not read the space.** Use the call's return code, for example. A refused reply leaves the space untouched, and a blank has the same bytes as a reply of defaults. So a host that read it would be told that every field was answered, and has its default.

demo/main.stet goes on to extensions, refusals and replies in both directions.

| To | Call |
|-|-|
| Declare a record, or its next version | `Layout(kind, name, fields)`, `layout.followed_by(fields)` |
| Say what a receiver understands | `Schema(root, extensions)` |
| Build a request or an answer | `Message(root)`, `add(layout, :required)` or `:optional`, `set(field, value)`, `bytes()` |
| Read a block | `schema.read(bytes)`, then `root()`, `extension(layout)` and `skipped()`. A record has `get(field)` and `has(field)` |
| Offer space for a reply, or describe a receiver | `schema.blank()`. A reply changes the space's headers, so copy the blank over it before each call |
| Reply | `message.reply_into(edit space)`. It's refused if a field that's set in one of the message's required extensions doesn't fit. Tell the caller of any refusal, since the space won't |
| Reduce a request | `message.reduce_for(description)` |
| Make a message from a block that you received | `schema.take_over(bytes)` |
| Look at a message | `has_extension(layout)`, `has(field)`, `get(field)` |
| Leave off the defaults at the end of each record | `message.short_form()` |

A field is a u8, u16, u32, u64, i32, Int, F32 or F64, or an array of those, or a type of your own that's a `Value` (see below). Bad bytes from the other side fail with a `Refusal`. A mistake of your own panics, such as setting or looking at a field whose record isn't in the message, or using a handle from another layout of the same kind where this one has a different field, or has that name elsewhere.

## A type of your own

**Your type has to read every pattern of bytes,** each as a different value, since a newer peer may send one that you've never heard of. A `decode` that panicked would do so on the audio thread, and one that fell back to a known value would silently ignore the request. So keep the number that you don't know, and let the plugin turn the request down:

```stet
import studio/paramblock { Layout, Schema, Value, field }

// `other` is only for numbers over 2.
type Mode = mono | stereo | quad | other(u8)

fn Mode.number(self) -> u8 {
  match self {
    :mono => 0
    :stereo => 1
    :quad => 2
    :other(number) => number
  }
}

Mode is Value {
  width = 1
  zero = Mode.mono
  fn type_name() -> Text { "Mode" }

  fn decode(bytes: [u8], default: Mode) -> Mode {
    match bytes[0] ^ default.number() {
      0 => :mono
      1 => :stereo
      2 => :quad
      number => :other(number)
    }
  }

  fn encode(self, default: Mode, edit bytes: [u8]) { bytes[0] = @number() ^ default.number() }
}

const routing = Layout(7, "routing", [field("mode", Mode.stereo)])
const mode = routing.field<Mode>("mode")
const plugin = Schema(routing)

type UnknownMode { number: u8 }

fn channel_count(request: [u8]) -> Int {
  match plugin.read(request).root().get(mode) {
    :mono => 1
    :stereo => 2
    :quad => 4
    :other(number) => fail UnknownMode { number }
  }
}
```

`field` tries your type with the field's default, and panics unless both of these hold. In a `const`, that stops the build.

- The default is written as zeros, and zeros read as the default.
- The 256 patterns in which all of the type's bytes are equal read, without a panic, as 256 different values. Values are told apart by what `encode` writes for them, so it has to keep an unknown number too.

So a switch that reads anything but 0 as on can't be declared. An array is judged by its items, each with its own default, and a field of no bytes has nothing to try.

**A wider type's other patterns aren't tried.** Those 256 are all that one byte has. With more bytes, it's up to you that the others don't panic or read as another value. At any width, it's also up to you that each value reads back as it was written, and that `decode` and `encode` go only by their arguments.

## Passing a block on

A wrapper sits between a host and a plugin, and may be older than both. It can *take over* a block, which gives it a message with its own copy of the records. That includes their *unknown bytes*: those past the schema's fields, or a record's whole body if the schema lacks its kind.

```stet
import studio/paramblock { Fit, Layout, Schema, field }

const setup = Layout(1, "setup", [field("sample_rate", u32(48_000))])
const status = Layout(2, "status", [field("latency", u32(0))])
const sample_rate = setup.field<u32>("sample_rate")
const latency = status.field<u32>("latency")

const requests = Schema(setup)
const answers = Schema(status)

type RateTooHigh {}

// Runs a plugin at twice the host's sample rate. `space` is what the host offered for the reply.
// If this fails, the host has to be told, and mustn't read `space`.
fn oversample<E>(request: [u8], edit space: [u8], plugin: fn([u8], edit [u8]) fails E) -> Fit {
  var passed = requests.take_over(request)
  doubled = passed.get(sample_rate).checked_mul(2) else fail RateTooHigh {}
  passed.set(sample_rate, doubled)

  // The plugin is offered a copy of the host's own space. It has to fail if it refuses the request
  // or its reply is refused. That failure goes on to the host, and the copy is never read.
  var plugin_space = copy space
  plugin(passed.bytes(), edit plugin_space)

  var answer = answers.take_over(plugin_space)
  if answer.has(latency) { answer.set(latency, answer.get(latency) / 2) }
  answer.reply_into(edit space)
}
```

**Offer the plugin a copy of the host's own space,** so that the side that knows the fields decides what fits. There are two reasons:

- Unknown bytes can't be split. Offered room may end anywhere, so a reply counts them as one last field, which is set if any of them isn't zero. If the plugin had more room than the host, the wrapper would have to leave them all out.
- A reply carries the caller's marks. The wrapper can't see which extensions the plugin's answer requires, so only the plugin can refuse a host that has no room for one.

**A side that acts on a request itself must still `read` it.** Taking over accepts unknown settings and unknown required extensions, and leaves the next receiver to refuse them.

A message that was taken over can also be extended or reduced. A description's sizes are the ends of the receiver's fields, so a reduction keeps unknown bytes up to there. If it cuts any that isn't zero, the loss reads "setup (unknown fields)", and its `is_unknown_fields` is true. A record of an unknown kind is named as in "record kind 3".

**A wrapper can't tell that a sender's size ends inside a field that the wrapper doesn't know,** since a description gives only each record's size, and not where each field ends. It passes those bytes on as they came. If they aren't zeros, a receiver that knows the field refuses the block as it would the original, even after a reduction that was `complete` or a reply that was `whole`. This package never cuts a record there itself.

Taking over allocates, so do it away from the audio thread. It refuses a block of over 16 MiB, or one that has any kind twice.

## The short form

`message.short_form()` returns a new block, to save or pass on in place of `message.bytes()`. It has all of the message's records, with their order, kinds and marks, and nothing between or after them. Each is cut after its last field that differs from its default, so a record with nothing set is just its header. It works on a message that was built or taken over, is never refused and doesn't change the message. It allocates, so ask for it away from the audio thread. If you save or queue blocks, keep them apart and check them for damage (see "The format").

**A field that's cut no longer counts as sent or answered.** It reads as its default, and `has` is false for it, even if it was set to its default or came in a block that was taken over. A record's size is also its room, so don't use a short form as the space for a reply, or as a description.

**A record's unknown bytes are cut only if they're all zeros.** Otherwise they're all kept, even the zeros at their end. Those may be the top bytes of a field that's set, and a receiver refuses a record that ends inside one. So a wrapper's short form can be longer than that of a side that knows every field.

## The format

The format is the package's own. A block is one buffer, whose first record is at offset 0, and its links are offsets and not pointers. Numbers are little-endian.

| Offset in a record | What's there |
|-|-|
| 0 | u32: the record's size, including these 16 bytes |
| 4 | u32: its kind |
| 8 | u32: the next record's offset in the block, at or after this record's end, or 0 for none |
| 12 | u32: 1 if the extension is required, and otherwise 0 |
| 16 | The fields, in order, with no padding |

**Each field is stored XOR its default,** so zeros always mean "nothing was asked for". A peer in another language has to do the same. Once a version is published, never change its fields or their defaults. A block carries no hash of the declarations, so two sides that disagree about a published field aren't detected, and read wrong values.

**Bytes between and after the records are never read, and a block has no total length or checksum.** An honest reply can leave a record after its last one, so such bytes aren't refused. If two blocks arrive as one buffer, the first is accepted and the second is ignored, even if it has a required extension. A link that's damaged to zero hides every later record in the same way, and `skipped` lists none of them. So whoever saves or queues blocks must keep them apart and check them for damage, as by storing a length and a checksum with each.

## What's proved

These rules use a few words in a fixed sense:

- A side *accepts* a block if its `read` succeeds.
- Two layouts of a kind are *versions* of each other if one begins with all of the other's fields.
- Two sides *agree* if their first records are of one kind, and their layouts for each kind that both have are versions of each other. If a message has unknown bytes, they also mustn't end inside one of the receiver's fields.
- A field *that's set* differs from its default. A field *reads as it was set* if `get` returns the value that was given to `set`.
- A chain is *well formed* if each record is at least a header long, lies inside the block, has no unknown flag, and links to a later record or to none, with no overlap.

In a reply or a short form, a record's unknown bytes count as one last field, which is set if any of them isn't zero.

**From one end of a call to the other** (exchange.stet).

- If a request is accepted, a field that was set in a record that the receiver knows reads as that value. A receiver that's too old for the field accepts only its default.
- Between sides that agree, a request is refused exactly when it requires an extension that the receiver lacks, or changes a field that the receiver lacks in a record that it knows.
- If a block is taken over and sent on unchanged, a receiver whose layouts are versions of the wrapper's accepts it exactly when it would accept the original. It finds the same records, and for each field that it knows, `has` and `get` give the same answers.
- A receiver whose layouts are versions of a message's accepts the short form exactly when it would accept the usual block. It finds the same records, and each field that it knows has the same value, even one that the message doesn't know.
- If a short form is accepted, a field that the message knows, in a record that the receiver knows, reads as the message's own `get` gives it.
- Between sides that agree, the receiver accepts a request that was reduced for its `blank()`. In a record that it knows, a field then either reads as it was set or is named in a loss.
- Between sides that agree, a reply into the caller's `blank()` is refused exactly when the answer requires an extension, and the caller lacks either that extension or a field that's set in it. Otherwise the caller accepts it.
- Whatever was offered, if the caller accepts a reply, a field that the reply has reads as it was set. So does one that was left out, if the reply is `whole`. An extension that the answer requires is always there, and every field of it reads as it was set.

**Of each call.**

- `followed_by` keeps the earlier fields as they were, so a handle fits every later version. `layout.field` succeeds exactly when a field has that name, and a type of that name and width, and returns that field's handle.
- A message's bytes are always a well-formed chain of just its records, with their sizes, kinds and flags. A new record has every default, and `add` changes no other record's fields. `blank` has each of the schema's records at its full size, with nothing set.
- `set` stores its value in one of the record's own fields, and changes no other byte, except that a record that didn't hold the field grows to its end. The fields between have their defaults. A value's bytes decode to the same value, and are all zeros only if it's the default. A float that isn't a NaN is read with the exact bits that were sent, and a NaN as a NaN.
- `read` accepts a block exactly when its chain is well formed and begins with the right kind, every unknown extension is optional, and every known record comes once and has only zeros past its last whole, known field.
- `root` and `extension` return that record's own bytes, and `extension` returns none only if the chain has no such kind. `has` says whether the record holds all of a field. If so, `get` decodes those bytes, and otherwise it returns the default. `skipped` has just the chain's kinds that the schema lacks.
- `take_over` succeeds exactly when the block has at most 16 MiB, its chain is well formed and begins with the right kind, no kind comes twice, and no size ends inside a known field that's set. It may also refuse if the block and the schema's layouts come to 4 GiB. The message has just the block's records, with their order, kinds, marks, sizes and contents, except that a size inside a known field is cut back and the first record's flags are 0. Every byte between or after them is zero.
- A message's `has_extension` says whether its block has that kind, and `has` whether the record holds all of a field. If so, `get` decodes those bytes, and otherwise it returns the default. For a field that the message's layout lacks, `has` and `get` never give an answer.
- A reply changes no byte outside the offered records. Each field that the answer holds and that wholly fits is copied, and the rest of the room is left as it was. The reply is a well-formed chain of just the records that were offered and answered. Each keeps its kind and flags, and its size is the end of the last field that fits. It's `whole` exactly when every record was offered, with room for every field that's set.
- A refused reply changes nothing. It's refused exactly when:
  - the offer isn't well formed, begins with the wrong kind, or repeats a kind that the answer has, or
  - one side lacks a record that the other requires, or
  - a field that's set doesn't wholly fit in an extension that the answer requires.
- `reduce_for` refuses a description exactly when it isn't well formed, begins with the wrong kind, repeats a kind that the message has, or requires one that the message lacks. Otherwise it answers `impossible` exactly when the receiver lacks a required extension, and `complete` exactly when there are no losses. The losses are, in order, each extension that the description lacks, each changed field that doesn't fit, and after a record's fields, its unknown bytes if one that's cut isn't zero. The block is a well-formed chain of all the other records, each with its flags and the fields and unknown bytes that fit.
- `short_form` finishes without panicking, and its block is never longer than the usual one. It's a well-formed chain of just the message's records, with their order, kinds and flags, and nothing between or after them. Each has its own bytes up to the least size that holds every field that's set.
- Whatever the other side sends, `read`, `reply_into` and `root` finish without panicking or allocating. So do `extension` and a record's `get`, if the layout or the handle passes the run-time check below. `skipped`, `take_over` and `reduce_for` finish without panicking.
- A message's `set`, `get`, `has`, `has_extension` and `bytes` don't allocate. The first three don't panic for a handle that passes that check.

**Where the proofs stop.**

- The rules on what the other side reads take it that both sides use the same handle. So they say nothing about sides that declare a field differently.
- They also say nothing about a call that panics because its layout or handle fails the run-time check. A handle is proved to pass with its own layout and every later version. It's only tested that a record's `get` and `has` take a handle for a field that's newer than the schema, and that `extension` takes any version of the schema's layout.
- The rule on passing a block on is about a receiver that reads it. A block can leave a wrapper longer than it came, so a second wrapper may refuse it as over 16 MiB.
- `whole` speaks for one reply. A wrapper's reply can be `whole` though the plugin's reply to it was `trimmed`.
- What's said of fields and values is proved for every type of number, and for an array of four bytes, but not for other arrays or for a `Value` of your own.
- That a call doesn't allocate is checked by the compiler for this project's native code, and not for JavaScript.
- Nothing is proved about running out of memory, or about a call that panics for any other mistake of yours.

## What's checked at run time

`set`, `get`, `has` and `extension` check on every call that the handle or the layout fits, and panic if it doesn't. They compare 64-bit hashes of the declarations, so it's only tested that a fork is told from a version. It's proved that `set` never writes anywhere but exactly one of the record's fields, and that a record's `get` and `has` take a handle that fails that comparison only if its field comes after all of the layout's, both in order and in bytes. Of such a handle, only the name is checked: `get` panics if the schema's layout has that name, and otherwise returns the default.

`field` checks a type of your own on every call, as "A type of your own" says. It's proved that those checks pass every type of number, and an array of four bytes.

## What's only tested

These are tested by examples, or against plain models on generated versions and damaged blocks:

- that each type's bytes are little-endian and XOR the default, as a peer in another language expects
- that once a field of a one-byte type of your own is declared, no byte makes `get` panic or reads as another does, and that a faithful type of your own can be declared
- that no two types have the same name
- that a handle has the default that was declared, and when a layout's declaration is refused
- which `Refusal` a bad block or a refused reply gets, which kind it names, and the wording of refusals and losses
- that a reduced block keeps the message's order, with nothing between or after its records
- the order of `skipped`, and that it repeats a kind that came twice
- that the next receiver gives the same `Refusal` for a block that's passed on, or its short form, as for the original
- that the largest block is taken over, shortened, reduced and used as a reply within seconds (test/largest.stet)

## Speed

For a block of four records, bench/main.stet measured 17 to 40 ns to read it and get three fields, 35 to 80 ns to reply, under 200 ns to reduce it and under 1 µs to build it. For a side with up to three kinds, reading or replying to 4 GiB of empty extensions takes 2 to 6 s, depending on the machine's load. Build the benchmark with `stet build bench/main.stet`, and the demo likewise.

A kind is found by a linear search, so a call's time grows with the block's records times the kinds that the side knows. With 48 kinds, a hostile block took 30 to 60 ms for each MiB, so limit a block's size before you take it on the audio thread.

A message that took over more than 64 records finds its kinds in a hash table instead. Taking over 16 MiB of empty extensions and then reducing them or replying with them takes 0.2 to 1.5 s and up to 300 MB, even if the description or the offer is as long. Against 4 GiB of empty extensions, it takes 1 to 2 minutes. Such a reply uses 16 KiB of stack.

A short form's time grows in step with the message. Taking over 16 MiB of empty extensions and getting their short form took 0.2 s, and the short form of a built message of 4 GiB took 3 s.

Declaring an array of 100,000 F32s takes under 1 ms, since the package's own types aren't tried on patterns. A type of your own is tried once for each different default in the field. An array of 100,000 took 1 ms with one default, and 0.5 s with a different one for each item. The compiler allows a `const` a billion steps. That was enough for 32,768 different defaults or for one type of 64 KiB, but not for 50,000 or for 128 KiB, so declare such a field at run time.

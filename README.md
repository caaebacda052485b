# paramblock

A studio's host has to load plugins that were written years before or after it. This Stet package lets the two exchange settings without silently ignoring one. A receiver reads what it understands, gets defaults for what the sender was too old to send, and refuses a request that needs more than it knows.

Add it to a program with `stet add path/to/paramblock studio/paramblock`.

## The words

A call passes a *block* of bytes, which is a chain of *records*. Each record has a number for its *kind*, and then its fields. The first record says which call this is. The others are *extensions*, and the sender marks each as required or optional.

- A *layout* declares one version of a record: its fields, with their types and defaults. A later version can only add fields at the end.
- A *handle* is what you get or set one field with. A field *is set* if it differs from its default.
- A *message* is a request or an answer that you own and can change.
- A *schema* lists the layouts that one side understands in a call.
- A schema's *blank* is a block with all of those records and nothing set. It describes that side to a sender, and it's the space that a caller offers for a reply.

## A request and its reply

A new host sends an old plugin a request with an extension. The plugin refuses it, so the host reduces it to what the plugin knows. The plugin reads that, and replies.

```stet
import studio/paramblock { Layout, Message, Schema, field }

// Both sides know the first release of the interface.
const setup_v1 = Layout(1, "setup", [field("sample_rate", u32(48_000))])
const status = Layout(2, "status", [field("latency", u32(0))])
const output_v1 = Layout(5, "output", [field("channels", u8(2))])
const sample_rate = setup_v1.field<u32>("sample_rate")
const latency = status.field<u32>("latency")
const channels = output_v1.field<u8>("channels")

// Only the host knows the second release, which adds a field.
const setup_v2 = setup_v1.followed_by([field("gain", F32(1.0))])
const gain = setup_v2.field<F32>("gain")

const plugin_schema = Schema(setup_v1, [output_v1])
const host_schema = Schema(status)

// This fails if the request or the reply is refused, and the host then mustn't read `space`.
fn run_plugin(request: [u8], edit space: [u8]) {
  block = plugin_schema.read(request)
  Console.print("plugin: running at {block.root().get(sample_rate)} Hz")
  if block.extension(output_v1) is some(output) {
    Console.print("plugin: using {output.get(channels)} channels")
  }

  var answer = Message(status)
  answer.set(latency, 64)
  fit = answer.reply_into(edit space)
  Console.print("plugin: my reply is {fit}")
}

fn call_plugin(request: [u8]) {
  var space = host_schema.blank()
  run_plugin(request, edit space) catch refusal {
    Console.print("host: refused, since {refusal}")
    return
  }

  Console.print("host: the latency is {host_schema.read(space).root().get(latency)}")
}

fn main() {
  var request = Message(setup_v2)
  request.set(sample_rate, 96_000)
  request.set(gain, 0.5)
  request.add(output_v1, :required)
  request.set(channels, 4)
  call_plugin(request.bytes())

  match request.reduce_for(plugin_schema.blank()) {
    :complete(reduced) => call_plugin(reduced)
    :lossy(reduced, losses) => {
      for loss in losses { Console.print("host: going without {loss}") }
      call_plugin(reduced)
    }
    :impossible(_) => Console.print("host: the plugin lacks a required extension")
  }
}
```

It prints:

```text
host: refused, since record kind 1 sets an unknown field
host: going without setup.gain
plugin: running at 96000 Hz
plugin: using 4 channels
plugin: my reply is whole
host: the latency is 64
```

A receiver skips an optional extension that it doesn't know, and `block.skipped()` lists those kinds. A record's `has(handle)` says whether a field was sent or answered. A reply is `trimmed` if the caller had no room for an optional extension or for a field that's set. It's refused if that would cut anything that's set out of an extension that the answer requires. demo/main.stet shows more, and `stet doc paramblock.stet` lists every call.

- **If a reply is refused, tell the caller some other way,** such as the call's return code. The caller mustn't read the space, since an untouched blank looks just like a full answer of defaults.
- **Copy the blank over the space before each call.** A reply shrinks the sizes in the space, so a second reply there may lose answers.
- **Build, reduce, take over and shorten messages away from the audio thread,** since those calls allocate, as `blank` and `skipped` do. Reading, getting, setting, sending and replying don't.
- **Never change a field or its default once it's published.** A block carries no hash of the declarations, so two sides that disagree read wrong values with no warning.

Bad bytes from the other side fail with a `Refusal`, but a mistake of your own panics. One such mistake is to use a handle on a message that lacks its record. Another is to use a handle from a *fork*, a layout of the same kind that has a different field in that place or before it.

## A type of your own

A field is a u8, u16, u32, u64, i32, Int, F32 or F64, a type of your own that's a `Value`, or an array of any of those.

**Your type has to read every pattern of bytes,** each as a different value, since a newer peer may send one that you've never heard of. A `decode` that panicked would do so on the audio thread, and one that fell back to a known value would silently ignore the request. So keep the number that you don't know, and have the plugin turn down a request for `other`:

```stet
import studio/paramblock { Layout, Value, field }

// `other` is only for numbers over 2.
type Mode = mono | stereo | quad | other(u8)

fn Mode.number(self) -> u8 {
  match self {
    :mono => 0
    :stereo => 1
    :quad => 2
    :other(number) => number
  }
}

Mode is Value {
  width = 1
  zero = Mode.mono
  fn type_name() -> Text { "Mode" }

  fn decode(bytes: [u8], default: Mode) -> Mode {
    match bytes[0] ^ default.number() {
      0 => :mono
      1 => :stereo
      2 => :quad
      number => :other(number)
    }
  }

  fn encode(self, default: Mode, edit bytes: [u8]) { bytes[0] = @number() ^ default.number() }
}

const routing = Layout(7, "routing", [field("mode", Mode.stereo)])
```

`field` tries your type with the field's default, and panics unless both of these hold. In a `const`, that stops the build. An array is judged by its items, each with its own default.

- The default is written as zeros, and zeros read as the default.
- The 256 patterns in which all of the type's bytes are equal read as 256 different values, so a switch that reads anything but 0 as on can't be declared. Values are told apart by what `encode` writes, so it has to keep an unknown number too.

**If your type is wider than a byte, its other patterns aren't tried,** and it's up to you that they don't panic or read as another value. At any width, it's up to you that each value reads back as it was written, and that `decode` and `encode` go only by their arguments.

**Declare a very large field of your own type at run time.** The compiler allows a `const` a billion steps. That was enough to try 32,768 different defaults or one type of 64 KiB, but not 50,000 or 128 KiB.

## Passing a block on

A wrapper sits between a host and a plugin, and may be older than both. `schema.take_over(bytes)` copies a block into a message, which the wrapper can look at, change, extend, send, reduce or reply with. The message keeps each record's *unknown bytes*: those past the schema's fields, or its whole body if the schema lacks its kind.

```stet
import studio/paramblock { Fit, Layout, Schema, field }

const setup = Layout(1, "setup", [field("sample_rate", u32(48_000))])
const status = Layout(2, "status", [field("latency", u32(0))])
const sample_rate = setup.field<u32>("sample_rate")
const latency = status.field<u32>("latency")

const requests = Schema(setup)
const answers = Schema(status)

type RateTooHigh {}

// Runs a plugin at twice the host's sample rate. `space` is what the host offered for the reply.
// If this fails, the host has to be told, and mustn't read `space`.
fn oversample<E>(request: [u8], edit space: [u8], plugin: fn([u8], edit [u8]) fails E) -> Fit {
  var passed = requests.take_over(request)
  doubled = passed.get(sample_rate).checked_mul(2) else fail RateTooHigh {}
  passed.set(sample_rate, doubled)

  // The plugin is offered a copy of the host's own space. It has to fail if it refuses the request
  // or its reply is refused. That failure goes on to the host, and the copy is never read.
  var plugin_space = copy space
  plugin(passed.bytes(), edit plugin_space)

  var answer = answers.take_over(plugin_space)
  if answer.has(latency) { answer.set(latency, answer.get(latency) / 2) }
  answer.reply_into(edit space)
}
```

- **Offer the plugin a copy of the host's own space,** so that the side that knows the fields decides what fits. A reply counts unknown bytes as one last field, which is set if any of them isn't zero, so a wrapper with less room than the plugin had would leave them all out. A reply also carries the caller's marks, so the wrapper can't see which extensions the plugin requires.
- **A side that acts on a request itself must still `read` it.** Taking over accepts unknown settings and unknown required extensions, and leaves the next receiver to refuse them.
- **`whole` speaks for one reply.** A wrapper's reply can be `whole` though the plugin's reply to it was `trimmed`.
- **Taking over refuses a block of over 16 MiB, or one that has any kind twice.** A block can leave a wrapper longer than it came, so a second wrapper may refuse what the first took over.
- **A wrapper can't tell that a sender's size ends inside a field that the wrapper doesn't know.** It passes those bytes on. If they aren't zeros, a receiver that knows the field refuses the block as it would the original, even after a `complete` reduction or a `whole` reply. This package never cuts a record there itself.

## The short form

`message.short_form()` returns a new block, to save or send in place of `message.bytes()`. It has all of the message's records, back to back, and each is cut after its last field that's set.

- **A field that's cut no longer counts as sent or answered.** It reads as its default, and `has` is false for it.
- **Don't use a short form in place of a blank.** A record's size is also its room, and a short form has none to spare.
- **Unknown bytes are cut only if they're all zeros,** since zeros at their end may be the top of a field that's set. So a wrapper's short form can be longer than that of a side that knows every field.

## The format

The format is the package's own. A block is one buffer, whose first record is at offset 0. Numbers are little-endian.

| Offset in a record | What's there |
|-|-|
| 0 | u32: the record's size, including these 16 bytes |
| 4 | u32: its kind |
| 8 | u32: the next record's offset in the block, at or after this record's end, or 0 for none |
| 12 | u32: 1 if the extension is required, and otherwise 0 |
| 16 | The fields, in order, with no padding |

**Each field is stored XOR its default,** so zeros always mean "nothing was asked for". A peer in another language has to do the same.

**If you save or queue blocks, keep them apart and check them for damage,** as by storing a length and a checksum with each. A block has neither, and bytes between and after its records are never read, since an honest reply can leave some. So if two blocks arrive as one buffer, the second is ignored, even if it has a required extension. A link that's damaged to zero hides every later record in the same way, and `skipped` lists none of them.

## Speed

For a block of four records, bench/main.stet measured 17 to 40 ns to read it and get three fields, 35 to 80 ns to reply, under 200 ns to reduce it and under 1 µs to build it. Build it with `stet build bench/main.stet`.

**Limit a block's size before you read it or reply into it on the audio thread.** A call's time grows with the block's records times the kinds that your side knows. With 48 kinds, a hostile block took 30 to 60 ms for each MiB. A message that took over more than 64 records uses a hash table instead, and its reply needs 16 KiB of stack.

| The largest jobs | What they took |
|-|-|
| Reading or replying to 4 GiB of empty extensions, with three known kinds | 2 to 6 s |
| Taking over 16 MiB of empty extensions, and then shortening, reducing or replying | 0.2 to 1.5 s, and up to 300 MB |
| Reducing that message for 4 GiB of empty extensions, or replying into them | 1 to 2 minutes |
| The short form of a built message of 4 GiB | 3 s |
| Declaring an array of 100,000 items | 1 ms, or 0.5 s for your own type with a different default for each |

## What's proved

These hold for every input. exchange.stet states the rules about a whole exchange exactly, and each call's own claims are at the top of its function. Two sides *agree* if their first records have the same kind, their layouts of each kind are versions of each other, and a wrapper's unknown bytes don't end inside one of the receiver's fields.

- **No setting is silently ignored.** If a request is accepted, each field reads as it was set, in every record that the receiver knows. Between sides that agree, a request is refused exactly when it requires an extension that the receiver lacks, or sets a field that the receiver lacks in a record that it knows.
- **A field that wasn't sent reads as its default,** and setting one field never changes another.
- **A reduction lists all that it loses, and nothing else.** It's `impossible` exactly when the receiver lacks a required extension. Otherwise, a receiver that agrees accepts what was reduced for its blank.
- **A reply stays inside the records that were offered, and never writes part of a field.** A refused reply changes nothing.
- **An answer reads as it was set.** That goes for each field that a reply holds, for all of a `whole` reply, and for all of an extension that the answer requires. A caller that agrees can read any reply that went into its blank.
- **Passing a block on unchanged loses nothing, and nor does a short form.** If a receiver's layouts are versions of those that the block was taken over or built with, it accepts the block exactly when it would accept the original, and finds the same records with the same values.
- **No bytes from the other side cause a panic or a hang** in reading, replying, reducing or taking over. Reading, getting, setting, sending and replying don't allocate.

### Where the proofs stop

- What's said of fields is proved for every type of number and for an array of four bytes, but not for other arrays or for a type of your own.
- The rules take it that both sides declare a field alike. A wrapper's reply or reduction also relies on the sender not to have split a field. The rule on passing a block on is about a receiver that reads it, and not about a second wrapper.
- Nothing is proved about running out of memory, or about a call that panics for a mistake of yours.
- That a handle or a layout fits is checked on every call, by 64-bit hashes of the declarations. A handle is proved to pass with its own layout and every later one. If its field comes after all of the schema's, only its name is checked, so a fork's handle can pass for a newer version's.
- The compiler checks that a call doesn't allocate for this project's native code, and not for JavaScript.

### What's only tested

The tests use examples, and plain models on generated versions and damaged blocks. They alone show these things:

- Each type is stored little-endian and XOR its default, as a peer in another language expects, and has a name of its own.
- A faithful type of your own can be declared. Once a one-byte type is, no byte makes `get` panic or reads as another does.
- A bad declaration is refused, and a handle has the default that was declared.
- The hashes tell a fork from a version. A record takes a handle that's newer than the schema, and `extension` takes any version of a layout.
- Each fault gets the right `Refusal`, even after the block is passed on or shortened, and refusals and losses have the right words.
- A reduced block keeps the message's order, with nothing between or after its records. `skipped` keeps the block's order and its repeats.
- The largest block that can be taken over is shortened, reduced and used as a reply within seconds.

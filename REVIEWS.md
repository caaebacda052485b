# Reviews

## 2027-01-08, at d306a50

**No bug was found.**

### What was tried
- A built caller was compared with a model written for this review, on 2.9 million calls, and every answer and refusal matched. Each message was passed on up to six times among four sides of different ages: as it was, as a short form, reduced, or as a reply. The blocks had every type of number, empty, long and nested arrays, gaps, shuffled and repeated records, sizes inside fields and damaged bytes. Some had about 64 records, where lookups change, with kinds that are all equal modulo 64.
- Constants with odd defaults (-0.0, a subnormal, a NaN, infinity and the extreme integers), empty and non-ASCII names, and an array of a million floats all read back as they should.
- A saved short form was cut off at every byte, and was refused each time.
- Blocks of 16 MiB, with eleven patterns of kinds, were taken over, shortened, reduced and used as replies. No call took over 0.7 s.
- Both of README.md's examples ran in a separate project that added the package, and the wrapper's was released.

### For the owner to decide
README.md or NOTES.md names each of these gaps, and each was seen. The records are TICKET.md's.

1. **A wrapper's short form keeps zeros that the ticket says should go.** This is the open question in NOTES.md. A host sets only gain, to 0.5, in a setup that has 1,024 untouched floats after v3's fields. Its short form has 24 bytes, but that of a wrapper that knows setup v1 has 4,122. The reason that's given holds: with frames 513 and its last zero cut, a v3 plugin refuses the block.
2. **Two sides that disagree about a default read wrong values, with no warning.** A gain of 0.5, sent with a default of 1.0, reads as 1.0 where the default was declared as 0.5.
3. **A caller isn't told that an extension which it required was trimmed.** A host requires output, with room only for channels. The plugin's answer marks output optional, and has order 1. The reply goes through without it, and only the plugin gets `trimmed`. A wrapper that passes that reply on, as README.md's does, gets `whole`.
4. **Space that's offered twice loses answers.** After a v1 plugin has replied into a blank of setup v3, a v3 plugin replies there with gain 0.5. The plugin gets `trimmed`, and the host reads 1.0. A reply into a short form is trimmed too.
5. **A wrapper can refuse a block that the plugin would read.** One has the same unknown, optional kind twice. Another is the ticket's block of 16 MiB, which leaves a first wrapper 4 bytes longer, so that a second refuses it as too long. Its short form gets through.
6. **A `complete` reduction or a `whole` reply can still be refused.** A setup of size 25 ends inside frames, after the 01 of 513. A wrapper that knows setup v1 reduces it, or replies with it, for a v3 side, which then refuses: "record kind 1 ends inside a field that's set".

### What's called proved
Each sentence of that part of README.md was checked against its claims. It said that `extension` and `get` don't panic for a layout or a handle "that fits", but the claims take that from the code's own check and hashes. In a scratch copy, `extension` was made to panic on every other version of a layout, and `get` on some newer handles. All 194 claims were still proved, though tests/handles.tests caught both slips. README.md now says that this is only tested, as is the order of a reduced block's records, and it names what gaps 2, 3 and 5 mean for the proved rules.

## 2027-01-08, a second review, at 39bbff5

**No bug was found.** This review looked where the first didn't, mostly from a separate project that added the package.

### What was tried
- **Other builds.** Development, optimized, released, JavaScript and Wasm builds each matched a new model on 60,000 pairs of a block and an offer, which were read, rewritten, passed on, shortened, reduced and used as replies. They had an array of a user's own `Value`, kinds 0, 2^31 and 2^32 - 1, integers around 2^53, signaling NaNs, a block inside a field, headers in the gaps, and a block as its own offer. The package's tests also pass as JavaScript, and so do those that can run as Wasm.
- **Copies and tasks.** A constant held a message that took over 5,000 records. 64 tasks replied with it, while each changed its own copy and kept undo steps. No copy changed another.
- **Far offsets.** Links of 2^31 - 1 to 2^32 - 1, and records that cross 4 GiB, were read and answered correctly. Sizes that would wrap a u32 were refused.
- **Large layouts.** An array of 2.9 million floats read back, and the compiler confirmed that getting and setting it don't allocate. Declaring a layout is quadratic in its fields, as is looking up every handle: each took 0.1 s for 10,000 fields, and under 10 s for 65,536.
- **Hostile times.** The hash table of kinds has a random seed, so I didn't try to make them collide. With 64 required records, the most that do without it, a reply into a hostile 16 MiB took 0.5 s. README.md's figures are about right: 4 GiB of extensions took 1.5 s to read, 76 s to reduce for and 126 s to reply into, and test/largest.stet used 299 MB. As JavaScript, which those figures don't mention, taking over the largest block and replying with it took 9 s, in a process of about 1 GB.
- **An importer's proofs.** `stet prove deps` proves all 194 claims there. A function of its own that reads and replies was proved not to panic or allocate.

### For the owner to decide
These add to the six above, and each was seen. README.md or NOTES.md gives the rule behind each. The records are TICKET.md's.

7. **A block that's damaged, or joined to another, can lose a required extension with no warning,** since bytes after the last record are never read. The short form of an empty setup and a required output with channels 4 has 33 bytes. With byte 8, its link, set to zero, old and new plugins both accept it and find no output. Put after another short form, as a queue without framing might deliver it, the whole request is ignored.
8. **Space that was never answered reads as a full answer.** A host offers its blank of status, and of an output with only channels. The plugin's reply, with latency 64, is refused for lack of room, and so changes nothing. If the host reads the space anyway, `has` says that latency was answered, and it's 0. README.md doesn't say that the refusal has to reach the host some other way.
9. **Updating a plugin can make it refuse a request that it used to take.** A host sends an optional output with order 1. A plugin that doesn't know output accepts that, but one that knows only channels refuses: "record kind 5 sets an unknown field".
10. **A peer's byte can panic `get`, through a `Value` of your own.** A type with three cases, whose `decode` indexes them, passes `field`'s check, and each case reads back as it was written. A block with a 3 there is accepted, and `get` then panics. The trait's comment says that every pattern of bytes has to be a value, but README.md asks only that values read back.
11. **An old side takes a fork's handle for a newer version's.** A fork has bypass, u32 (7), after setup v1. A plugin that knows setup v1 reads an untouched setup v2, and `has` says that bypass was sent, and `get` gives 7.

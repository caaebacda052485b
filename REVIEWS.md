# Reviews

## 2027-01-08, at d306a50

**No bug was found.**

### What was tried
- A built caller was compared with a model written for this review, on 2.9 million calls, and every answer and refusal matched. Each message was passed on up to six times among four sides of different ages: as it was, as a short form, reduced, or as a reply. The blocks had every type of number, empty, long and nested arrays, gaps, shuffled and repeated records, sizes inside fields and damaged bytes. Some had about 64 records, where lookups change, with kinds that are all equal modulo 64.
- Constants with odd defaults (-0.0, a subnormal, a NaN, infinity and the extreme integers), empty and non-ASCII names, and an array of a million floats all read back as they should.
- A saved short form was cut off at every byte, and was refused each time.
- Blocks of 16 MiB, with eleven patterns of kinds, were taken over, shortened, reduced and used as replies. No call took over 0.7 s.
- Both of README.md's examples ran in a separate project that added the package, and the wrapper's was released.

### For the owner to decide
README.md or NOTES.md names each of these gaps, and each was seen. The records are TICKET.md's.

1. **A wrapper's short form keeps zeros that the ticket says should go.** This is the open question in NOTES.md. A host sets only gain, to 0.5, in a setup that has 1,024 untouched floats after v3's fields. Its short form has 24 bytes, but that of a wrapper that knows setup v1 has 4,122. The reason that's given holds: with frames 513 and its last zero cut, a v3 plugin refuses the block.
2. **Two sides that disagree about a default read wrong values, with no warning.** A gain of 0.5, sent with a default of 1.0, reads as 1.0 where the default was declared as 0.5.
3. **A caller isn't told that an extension which it required was trimmed.** A host requires output, with room only for channels. The plugin's answer marks output optional, and has order 1. The reply goes through without it, and only the plugin gets `trimmed`. A wrapper that passes that reply on, as README.md's does, gets `whole`.
4. **Space that's offered twice loses answers.** After a v1 plugin has replied into a blank of setup v3, a v3 plugin replies there with gain 0.5. The plugin gets `trimmed`, and the host reads 1.0. A reply into a short form is trimmed too.
5. **A wrapper can refuse a block that the plugin would read.** One has the same unknown, optional kind twice. Another is the ticket's block of 16 MiB, which leaves a first wrapper 4 bytes longer, so that a second refuses it as too long. Its short form gets through.
6. **A `complete` reduction or a `whole` reply can still be refused.** A setup of size 25 ends inside frames, after the 01 of 513. A wrapper that knows setup v1 reduces it, or replies with it, for a v3 side, which then refuses: "record kind 1 ends inside a field that's set".

### What's called proved
Each sentence of that part of README.md was checked against its claims. It said that `extension` and `get` don't panic for a layout or a handle "that fits", but the claims take that from the code's own check and hashes. In a scratch copy, `extension` was made to panic on every other version of a layout, and `get` on some newer handles. All 194 claims were still proved, though tests/handles.tests caught both slips. README.md now says that this is only tested, as is the order of a reduced block's records, and it names what gaps 2, 3 and 5 mean for the proved rules.

# Notes

## Rules that must always hold
1. A setting that I changed is never silently ignored. If a record that the receiver knows has anything but zeros past the fields that it knows, the call is refused.
2. An extension that the receiver doesn't know is refused if I marked it required, and otherwise skipped.
3. A field that the sender was too old to send reads as its default, and every other field reads as it was set. Setting one field never changes another.
4. A reply changes nothing outside the records that I offered, and never writes part of a field, whether or not the side that replies knows that field. A refused reply changes nothing at all.
5. The older receiver accepts a request that was reduced for it, and everything that it won't see is in the list of losses. A reply that leaves out a setting reports that too. Both hold whether or not I know the field. This rule and the one before have README.md's limit on a size that ends inside a field that a wrapper doesn't know.
6. If my reply goes through, it holds every field that I set in an extension that I marked required.
7. No bytes from the other side can make reading, replying, reducing or taking over crash or hang. Reading, looking, setting, sending and replying never allocate.
8. Passing a block on loses nothing. Apart from what I set or add, the next receiver reads or refuses it just as it would the original. That goes for a short form too, in which every field has the same value as in the message, though a default that was cut counts as not sent.
9. Asking for the short form doesn't change the message, and it's never longer than the usual block.
10. Once a field of a one-byte type of my own is declared, no byte from the other side can make getting it panic, and no two bytes read as the same value.
11. A type that stores its default as zeros, and reads and writes every pattern faithfully, can always be declared at run time.

## Other rules
- A size that ends inside a known field is accepted only if the field's bytes up to there are zeros. The field then counts as not sent.
- A known extension with a nonzero unknown tail is refused even if it's optional, since the receiver would otherwise act on half of it.
- An empty array takes no bytes, so `has` is true for it even if the sender's layout ended just before it.
- A kind that the receiver knows may appear only once in a block that it reads. Unknown optional kinds may repeat there.
- A flag bit other than "required" is refused on any record, since it may ask for something. The required bit means nothing on the first record.
- A float that isn't a NaN keeps its exact bits, so -0.0 is a change from a default of 0.0. Every NaN reads as a NaN, and is sent as 0x7fc00000, or 0x7ff8000000000000 in an F64. A side that needs a NaN's sign or payload can declare the field as a u32 or a u64 whose default is the float's bits, which is the same on the wire.
- A handle's default is the declared one, after it's written and read back against the type's `zero`. Declaring a field tries a type's patterns with both. Of an array's items whose defaults are written alike, only the first is tried.
- A handle fits a layout if the two agree on the name, type and default of its field and of every field before it. Any other handle panics, except that a record's `get` and `has` take one whose field comes after all of the layout's and has a name that the layout lacks, and `get` returns its default. `extension` panics unless the schema has an earlier, the same or a later version of the layout.
- A reply is refused if the caller marked a record required and the answer lacks it, or the answer marks one required and the caller didn't offer it.
- `no_room` names the first extension in the answer's order that's required and lacks room for a field that's set. Any other refusal comes ahead of it.
- Only the answer's mark counts for that. An extension that it marks optional is trimmed even if the caller marked it required, and so is the first record.
- A reply keeps the caller's flags, and leaves the bytes past its last whole field as they were.
- A reduction may drop a field that's set in a required extension, since the sender sees that before sending. The loss is listed and marked as required.
- Dropping a field that has its default isn't a loss. Dropping an extension always is, since its presence may be the request.
- A receiver's description is checked as an offer is, so one that marks an extension required refuses a request without it.
- Taking over gives its refusals in the same order as reading, and a block's length is checked ahead of them all. With a schema of nearly 4 GiB, a block is also too long if the room for its fields would put a record beyond any link.
- Taking over cuts a size that ends inside a known field back to that field's start, and clears the first record's required bit.
- Taking over puts zeros after a record that's shorter than the schema's layout, up to the layout's size, so that it can grow without allocating. They're sent on with the block.
- Setting a field that a record doesn't hold grows the record to that field's end, even if the value is the default. Nothing else grows a record.
- A message's `get`, `has` and `set` panic on a handle whose field its layout lacks, even if the bytes are there. `has_extension` goes by kind alone and never panics, so it's true just when `add` would panic for a repeat.
- A reduction keeps unknown bytes up to the size in the receiver's description. If any that it cuts isn't zero, that's one loss, such as "setup (unknown fields)", after the record's named losses and with its mark. A record of an unknown kind is named as in "record kind 3".
- A short form goes by a field's bytes. So where a default is a NaN, it keeps a NaN with other bits that came in a block that was taken over.

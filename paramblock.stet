// Size-prefixed records and chains of extensions, for audio hosts and plugins of different ages.

pub module

part format, chain, values, trial, layout, schema, reading
part message, placed, lookup, building, access, passing, short
part offer, matching, many, reply, reduce
part exchange, proofs/fields, proofs/replying, proofs/reducing, proofs/exchanging, proofs/passing_on
part proofs/shortening

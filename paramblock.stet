// Size-prefixed records and chains of extensions, for audio hosts and plugins of different ages.

pub module

part format, values, trial, layout, chain, reading, message, passing, reply, reduce, short, large
part exchange, proofs/fields, proofs/replying, proofs/reducing, proofs/exchanging, proofs/passing_on
part proofs/shortening

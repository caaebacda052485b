// Size-prefixed records and chains of extensions, for audio hosts and plugins of different ages.

pub module

part format, values, layout, chain, reading, message, passing, reply, reduce, short, large, exchange
part proofs/fields, proofs/replying, proofs/reducing, proofs/exchanging, proofs/passing_on
part proofs/shortening

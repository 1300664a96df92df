# Notes

## Open questions
- SPEC.md doesn't say what a symbol is, or how small a model is. Here a symbol is a byte, and a model has 1 to 8 states.
- It doesn't say whether the smaller method is kept for each block or for the whole stream. Here it's for each block, since one choice for a whole stream would need memory for all of it. The result is never larger than either method alone.
- It doesn't say where the starting bits come from. Here each block starts from 32 bits, which are a checksum of the stream so far. Both methods pay for them.
- It doesn't ask for damage to be found. The check here is a CRC-32, and records of one size that end in their own CRC-32 all change it alike. So a mix of two streams of such records, with the same header, decodes without an error. Is that worth a version 2 of the format, with a hash in its place?
- It doesn't say whether streams can be trusted. Here there's no limit on symbols unless you pass `max_symbols`, as with Stet's own decompressors, so 32 forged bytes can take 270 MB and a second. A default limit would refuse large streams that are good.

## Rules that must always hold
1. I get back exactly the symbols that I compressed.
2. Every bit that the coder borrowed from my stack is back in its place after decoding.
3. Any symbol can be coded with any model: none has a frequency of zero, even if it was missing from the training data.
4. The sizes that I'm told are real ones, which include the model and the starting bits.
5. What's kept is never larger than bits-back coding alone, or than the likeliest path alone.
6. The memory that a stream needs depends on its block size, and not on its length.
7. Damaged input never crashes my program, and I never get a block whose symbols don't match its CRC-32. So an accident that changes a symbol is refused, but for a chance of about 1 in 2^32, or the mix of streams that's described above. Damage that changes none may be accepted.

## Other rules
- When the two methods tie, the likeliest path is kept, since it's faster to decode.
- Both methods use the same model, which is fitted to make the symbols likely over all paths.
- A block has 1 to 16,777,216 symbols, so that a header can't ask its reader for more memory than that.
- There's no way to store symbols uncoded. Unless I give `states`, noise gets a flat model, and grows by 16 bytes, and about 8 more for each block. A model that doesn't suit the symbols can double their size.
- A sample has at least 64 pieces, or one for each of its symbols, at uneven gaps from the start to the end. The same input always gives the same sample.
- A symbol that's too rare in the sample to pay for its place in the model gets the lowest frequency, and costs 16 bits.
- A decoder returns no symbol of a block until the block has passed its check. It returns every block before a damaged one, and then fails on every call. If the damage makes a frame look longer, the decoder waits for the rest, and `finish` says that the stream is incomplete.
- Bytes after the last block are an error.
- With the same model and block size, the same symbols give the same bytes, however they're divided among writes and cores.
- A stream that was written by an earlier version has to decode, or the version in the header has to change.

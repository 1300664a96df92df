# Notes

## Rules that must always hold
1. I get back exactly the symbols that I compressed, however often the model changed.
2. Every bit that the coder borrowed from my stack is back in its place after decoding.
3. Any symbol can be coded with any model: none has a frequency of zero, even if it was missing from the training data.
4. The sizes that I'm told are real ones, which include every model that was sent and the starting bits. So is the size without adapting.
5. What's kept is never larger than bits-back coding alone, or than the likeliest path alone, with the same models and stored blocks.
6. The memory that a stream needs depends on its block size, and not on its length or the number of its models, even if it's forged.
7. Damaged input never crashes my program, and I never get a block whose symbols don't match its CRC-32. So an accident that changes a symbol is refused, but for a chance of about 1 in 2^32, or a mix of two streams of records that end in their own CRC-32. Damage that changes none may be accepted.
8. Adapting never costs me more than one byte for each block, over the same stream without it. And an adapting stream is never larger than its header, its symbols and 12 bytes for each block. Both count each block that a flush ended, and the last block, even an empty one.
9. After a flush, the bytes that I've been given are enough for a reader to return every symbol that I've written.
10. Every stream and every stack that I've already saved still gives back its symbols and its borrowed bits, by the same calls. So a change to the format needs a new version in the header.
11. With a model that was fitted to my symbols, bits-back coding costs about their information, whatever their codes and whatever the stack holds. The older `push_block` is the exception, since rule 10 fixes its bytes.
12. A lasting change that's noticed in a fresh stream is also noticed after a short burst of other content, or among bursts of flushes. The exception is moods with a hundred codes or more each, which can be missed while bursts of flushes hold over two thirds of the symbols.

## Other rules
### Blocks
- A block has 1 to 16,777,216 symbols, so that a header can't ask its reader for more memory than that.
- Both methods use the same model, which is fitted to make the symbols likely over all paths. When they tie, the likeliest path is kept, since it's faster to decode.
- In a stream that doesn't adapt, noise gets a flat model unless I give `states`. It then grows by 16 bytes, and about 8 more for each block.

### Decoding
- After a damaged block, a decoder fails on every call.
- A flushed block with no symbols is damage.
- The offset in an error stops at 2^63 - 1, however long the stream is.

### Fitting
- A sample has at least 64 pieces, or one for each of its symbols, at uneven gaps from the start to the end. The same input always gives the same sample.
- The look for spells that the sample skipped covers an eighth of the input, so it finds any spell of 1,100 symbols, and shorter ones if there are many. They bring a second fit if they waste over 2% of the whole.
- A few strays may get the lowest frequency, and cost 16 bits each. So may symbols that are spread so thinly that a place in the model would save little.

### Adapting
- A block is stored only if that's smaller than coding it. Of the earlier models, only the one that looks best for it is tried, and a tie goes to the starting one.
- A new model is fitted to the block that brings it and the ones before, and is sent only if it codes that block better than any other choice. It takes the place of the model that has gone unused for longest, or of its own rougher version.
- The last block has to pay for its model by itself. Any other may use what earlier blocks saved, so its frame can be longer than it would have been, but rule 8 holds wherever the stream ends.
- With small blocks or frequent flushes, a change in the symbols' frequencies is noticed after 256 bytes or more. A change in their order alone is noticed after 65,536 symbols, or up to seven times that in a stream that has long been quiet, or four blocks if that's more. Blocks that are under a quarter of the usual length are judged apart, and if both kinds need a model, the long ones get theirs first.
- A stream that its model suits, or that nothing suits, doesn't keep paying for fits. After many changes that were over too soon to pay, a lasting one is noticed later, and one that would save less than half may wait about as long as those went on. Order that a fit couldn't capture, as in text, brings no other fit of such symbols until it grows by half, or the stream has been quiet for long.

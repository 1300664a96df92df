# Notes

## Open questions
- Is one gap in rule 12 acceptable? While bursts of flushes hold over two thirds of the symbols, the long blocks may be too few to show moods with a hundred codes or more each. The flushes then take most of the bytes, so the loss was under 1% of the stream. Closing it would mean keeping more than 65,536 recent symbols, or fitting to stale ones.

## Rules that must always hold
1. I get back exactly the symbols that I compressed, however often the model changed.
2. Every bit that the coder borrowed from my stack is back in its place after decoding.
3. Any symbol can be coded with any model: none has a frequency of zero, even if it was missing from the training data.
4. The sizes that I'm told are real ones, which include every model that was sent and the starting bits. So is the size without adapting.
5. What's kept is never larger than bits-back coding alone, or than the likeliest path alone, with the same models and stored blocks.
6. The memory that a stream needs depends on its block size, and not on its length or the number of its models, even if it's forged.
7. Damaged input never crashes my program, and I never get a block whose symbols don't match its CRC-32. So an accident that changes a symbol is refused, but for a chance of about 1 in 2^32, or a mix of two streams of records that end in their own CRC-32. Damage that changes none may be accepted.
8. Adapting never costs me more than one byte for each block, over the same stream without it. And an adapting stream is never larger than its header, its symbols and 12 bytes for each block. Both count each block that a flush ended, and the last block, even an empty one.
9. After a flush, the bytes that I've been given are enough for a reader to return every symbol that I've written.
10. Every stream and every stack that I've already saved still gives back its symbols and its borrowed bits, by the same calls.
11. With a model that was fitted to my symbols, bits-back coding costs about their information, whatever their codes and whatever the stack holds. The older `push_block` is the exception, since rule 10 fixes its bytes.
12. A lasting change that's noticed in a fresh stream is also noticed after a short burst of other content, or among bursts of flushes.

## Other rules
- A symbol is a byte, a model has 1 to 8 states, and the method is chosen for each block.
- Each block has 32 starting bits, which are a CRC-32 of the header and the symbols so far, with no hash. Both methods pay for them, and so does a stored block or a flushed one.
- There's no limit on symbols unless I pass `max_symbols`.
- When the two methods tie, the likeliest path is kept, since it's faster to decode.
- Both methods use the same model, which is fitted to make the symbols likely over all paths.
- A block has 1 to 16,777,216 symbols, so that a header can't ask its reader for more memory than that.
- Only an adapting stream stores symbols uncoded. In any other, unless I give `states`, noise gets a flat model, and grows by 16 bytes, and about 8 more for each block, and a model that doesn't suit the symbols can double their size.
- An adapting stream is version 4 of the format, even if its model never changes. Any other is version 3. Versions 1 and 2 are read but not written, and a reader that knows only those refuses a new stream's header.
- A flush doesn't change the version, since the header may have gone already.
- A flush never ends the stream, so one that stops just after a flush is incomplete. A flushed block with no symbols is damage.
- For a flushed stream, the size without adapting is that of one which is flushed at the same places.
- A block is stored only if that's smaller than coding it. Of the earlier models, only the one that looks best for it is tried, and a tie goes to the starting one.
- A new model takes the place of the one that has gone unused for longest, or of its own rougher version.
- A new model is sent only with a block that it codes better than any other choice. The last block has to pay for its model by itself, but a flushed one doesn't.
- What earlier blocks saved may pay for a small block's model. The frame that carries it is then longer than it would have been, but rule 8 holds wherever the stream ends.
- A block's bytes come out of the write that fills it, or the flush that ends it, so a new model is fitted to that block and the ones before it.
- With small blocks or frequent flushes, a change in the symbols' frequencies is noticed after 256 bytes or more. A change in their order alone is noticed after 65,536 symbols, or up to seven times that in a stream that has long been quiet, or four blocks if that's more.
- Blocks that are under a quarter of the usual length are judged apart from the others. If both kinds need a model, the long ones get theirs first.
- Some lasting changes are never noticed, and they can be large, such as twice the bytes. The check sees frequencies, order in the last two symbols, moods with codes of their own, and cycles of up to eight symbols. It can miss any other order, such as a longer cycle, a mostly random one, or moods that share many codes.
- A stream that its model suits, or that nothing suits, doesn't keep paying for fits. So after many changes that were over too soon to pay, a lasting one is noticed later, and one that would save less than half may wait about as long as those went on.
- Order that a fit couldn't capture, as in text, doesn't bring another fit until it grows by half, or the stream has been quiet for long. That goes only for symbols like those that were fitted.
- A sample has at least 64 pieces, or one for each of its symbols, at uneven gaps from the start to the end. The same input always gives the same sample.
- With the default sample or a larger one, a fit also serves spells of activity that its sample skipped, wherever they fall. It looks at an eighth of the input for them, so it finds any spell of 1,100 symbols, and shorter ones if there are many. It fits again if they waste over 2% of the whole. A smaller sample gets no such look.
- A few strays may get the lowest frequency, and cost 16 bits each. So may symbols that are spread so thinly that a place in the model would save little.
- A decoder returns no symbol of a block until the block has passed its check. It returns every block before a damaged one, and then fails on every call. If the damage makes a frame look longer, the decoder waits for the rest, and `finish` says that the stream is incomplete.
- Bytes after the last block are an error.
- The offset in an error stops at 2^63 - 1, however long the stream is.
- With the same starting model, block size and choice of whether to adapt, the same symbols, flushed at the same places, give the same bytes, however they're divided among writes and cores.
- A stream that was written by an earlier version has to decode, or the version in the header has to change.

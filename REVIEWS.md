# Reviews

## 2027-01-09, of b8308e7

No symbol was lost or changed, and nothing panicked. The bugs are all streams that come out larger than README.md and NOTES.md say.

### What was tried
- 600 random streams of moods, text, noise, cycles and runs, with lopsided models, block sizes from 1 to 2^24, and flushes in bursts. Each flush delivered every symbol, the bytes didn't depend on the writes, and `without_adapting` was the real size. 60 were also compared on one core and four.
- 250 streams with no flush have the same bytes and sizes as at 27e0d69, before flushes, at about the same speed. That build refuses a flushed stream as damaged.
- About 127,000 flipped bits in flushed frames. None gave a wrong symbol, or made a stream seem finished.
- Decoding a byte at a time, the README's examples and its table of flushes, and the demo on an empty file, a missing one and a folder.
- Adapting to changes with a known best model, after different histories and with different flushes.

### Bugs, worst first
Below, `machine` is `Machine.new(1)` from the demo, `model` is `fit(machine.run(86_400))`, and a block is the default 65,536 symbols.

**1. After a short burst of other content, a change in order goes unnoticed for hundreds or thousands of blocks.**
- Input: to `Encoder.new(model, adapt: true)`, write 20 blocks of the machine, 3 blocks of `"temp=41 fan=on door=shut\n"` repeated, and 3 more of the machine. Then write 300 blocks of the machine in which each piece of 200 symbols is sorted.
- Right: those 300 blocks take about 330,000 bytes. They take 329,717 if the three blocks of text are left out. NOTES.md says that a change in order alone is noticed after one block's worth of symbols, or seven at most. Its exception, for many changes that were over too soon, doesn't apply.
- Seen: 1,653,866 bytes, five times as many. The new model comes 254 blocks late.
- The wait grows with the stream's age. With 300 blocks of the machine at the start, and then a machine that prints each symbol twice, it was 4,097 blocks, or 268 million symbols, against 4 blocks without the text. With 20 at the start, three blocks of this project's source text also hid that change for 254.

**2. Some large, lasting changes are never noticed, though `fit` finds their model.**
- Input: 100 blocks from four moods, each with 64 codes of its own. With `rng = random.new(1)` and `mood = 0`, each symbol is `{ if rng.below(100) == 0 { mood = rng.below(4) }; u8(64 * mood + rng.below(64)) }`. Adapt, starting from `model` or from none.
- Right: about 4,984,421 bytes, which is what `compress` gives with no model. README.md admits only to missing a change that's worth a few percent, and this one is worth 24%.
- Seen: 6,554,122 bytes from none. Either way, all 100 blocks are stored as noise, and no model is sent. Two moods of 128 codes are missed too.
- Likewise, `"aaababbb".repeat(1_000_000)`, adapting from a model that was fitted to 65,536 random `a`s and `b`s, takes 1,006,501 bytes with no new model. `compress` with no model takes 6,714.

**3. Bursts of flushes stop an adapting stream from finding a model for its long blocks.**
- Input: to `Encoder.new(model, adapt: true)`, write 240 hours, of 3,600 symbols each, of `"..o.*o"` repeated. In each hour, flush after each of the first 600 symbols, as during an alarm, and once more at the hour's end.
- Right: about 1,010,640 bytes of frames. The same hours take that if the encoder first had 72,000 of those symbols with no flush between them. NOTES.md says that the change is noticed within seven times 65,536 symbols, and these are 864,000.
- Seen: 1,163,475 bytes, which is 15% more, and no new model.
- With only 60 such flushes an hour, and the machine's symbols with `.` and `o` swapped, it's 262,174 bytes against 240,347, again with no new model.

**4. Minor: on a long input, giving `states` can beat leaving it out,** which README.md says it never does.
- Input: 300 blocks from eight faint moods. With `rng` and `mood` as in 2, each symbol is `{ if rng.below(30) == 0 { mood = rng.below(8) }; if rng.below(100) < 20 { u8(mood * 32 + rng.below(32)) } else { u8(rng.below(256)) } }`.
- Right: `compress(symbols)` is no larger than with `fit(symbols, states: 8)`, which gives 19,603,528 bytes.
- Seen: 19,662,922 bytes, which is 0.3% more.

### Known gaps, for the owner to decide
The documents name each of these. You have settled the last two before, but flushes give them new weight.
- **Damage can silence a live reader.** If it makes a frame look longer, `Decoder.next` returns none, with no error, until that many bytes have come. With the machine flushed each minute, about 2% of flipped bits did that, and the worst held back the next 115 flushes. So an alarm could go unreported for nearly two hours, with no sign of trouble.
- **Records that end in their own CRC-32 can be swapped between streams.** Flushing after each record lines the blocks up with them, at any block size. I put one flush of stream B in place of stream A's, with the same model and records of the same length. It decoded with no error, as `A: ok`, `B: ok`, `A: ok`, where A's second record was `A: FIRE`.
- **Forged bytes are costly without `max_symbols`.** 74 bytes took 261 MB and 1.4 seconds on four cores before they were refused. That limit is on the whole stream, so a reader that follows a machine for ever has no good value for it.

# Reviews

## 2027-01-09, of b8308e7

No symbol was lost or changed, and nothing panicked. The bugs are all streams that come out larger than README.md and NOTES.md say.

### What was tried
- 600 random streams of moods, text, noise, cycles and runs, with lopsided models, block sizes from 1 to 2^24, and flushes in bursts. Each flush delivered every symbol, the bytes didn't depend on the writes, and `without_adapting` was the real size. 60 were also compared on one core and four.
- 250 streams with no flush have the same bytes and sizes as at 27e0d69, before flushes, at about the same speed. That build refuses a flushed stream as damaged.
- About 127,000 flipped bits in flushed frames. None gave a wrong symbol, or made a stream seem finished.
- Decoding a byte at a time, the README's examples and its table of flushes, and the demo on an empty file, a missing one and a folder.
- Adapting to changes with a known best model, after different histories and with different flushes.

### Bugs, worst first
Below, `machine` is `Machine.new(1)` from the demo, `model` is `fit(machine.run(86_400))`, and a block is the default 65,536 symbols.

**1. After a short burst of other content, a change in order goes unnoticed for hundreds or thousands of blocks.**
- Input: to `Encoder.new(model, adapt: true)`, write 20 blocks of the machine, 3 blocks of `"temp=41 fan=on door=shut\n"` repeated, and 3 more of the machine. Then write 300 blocks of the machine in which each piece of 200 symbols is sorted.
- Right: those 300 blocks take about 330,000 bytes. They take 329,717 if the three blocks of text are left out. NOTES.md says that a change in order alone is noticed after one block's worth of symbols, or seven at most. Its exception, for many changes that were over too soon, doesn't apply.
- Seen: 1,653,866 bytes, five times as many. The new model comes 254 blocks late.
- The wait grows with the stream's age. With 300 blocks of the machine at the start, and then a machine that prints each symbol twice, it was 4,097 blocks, or 268 million symbols, against 4 blocks without the text. With 20 at the start, three blocks of this project's source text also hid that change for 254.

**2. Some large, lasting changes are never noticed, though `fit` finds their model.**
- Input: 100 blocks from four moods, each with 64 codes of its own. With `rng = random.new(1)` and `mood = 0`, each symbol is `{ if rng.below(100) == 0 { mood = rng.below(4) }; u8(64 * mood + rng.below(64)) }`. Adapt, starting from `model` or from none.
- Right: about 4,984,421 bytes, which is what `compress` gives with no model. README.md admits only to missing a change that's worth a few percent, and this one is worth 24%.
- Seen: 6,554,122 bytes from none. Either way, all 100 blocks are stored as noise, and no model is sent. Two moods of 128 codes are missed too.
- Likewise, `"aaababbb".repeat(1_000_000)`, adapting from a model that was fitted to 65,536 random `a`s and `b`s, takes 1,006,501 bytes with no new model. `compress` with no model takes 6,714.

**3. Bursts of flushes stop an adapting stream from finding a model for its long blocks.**
- Input: to `Encoder.new(model, adapt: true)`, write 240 hours, of 3,600 symbols each, of `"..o.*o"` repeated. In each hour, flush after each of the first 600 symbols, as during an alarm, and once more at the hour's end.
- Right: about 1,010,640 bytes of frames. The same hours take that if the encoder first had 72,000 of those symbols with no flush between them. NOTES.md says that the change is noticed within seven times 65,536 symbols, and these are 864,000.
- Seen: 1,163,475 bytes, which is 15% more, and no new model.
- With only 60 such flushes an hour, and the machine's symbols with `.` and `o` swapped, it's 262,174 bytes against 240,347, again with no new model.

**4. Minor: on a long input, giving `states` can beat leaving it out,** which README.md says it never does.
- Input: 300 blocks from eight faint moods. With `rng` and `mood` as in 2, each symbol is `{ if rng.below(30) == 0 { mood = rng.below(8) }; if rng.below(100) < 20 { u8(mood * 32 + rng.below(32)) } else { u8(rng.below(256)) } }`.
- Right: `compress(symbols)` is no larger than with `fit(symbols, states: 8)`, which gives 19,603,528 bytes.
- Seen: 19,662,922 bytes, which is 0.3% more.

### Known gaps, for the owner to decide
The documents name each of these. You have settled the last two before, but flushes give them new weight.
- **Damage can silence a live reader.** If it makes a frame look longer, `Decoder.next` returns none, with no error, until that many bytes have come. With the machine flushed each minute, about 2% of flipped bits did that, and the worst held back the next 115 flushes. So an alarm could go unreported for nearly two hours, with no sign of trouble.
- **Records that end in their own CRC-32 can be swapped between streams.** Flushing after each record lines the blocks up with them, at any block size. I put one flush of stream B in place of stream A's, with the same model and records of the same length. It decoded with no error, as `A: ok`, `B: ok`, `A: ok`, where A's second record was `A: FIRE`.
- **Forged bytes are costly without `max_symbols`.** 74 bytes took 261 MB and 1.4 seconds on four cores before they were refused. That limit is on the whole stream, so a reader that follows a machine for ever has no good value for it.

## 2027-01-09, of 0ba4b62

This one looked where the review above didn't: at the bare coder, the cost of bits-back coding itself, `fit`, and the decoder's errors. No symbol or borrowed bit was lost, and nothing panicked. The code hasn't changed, so the four bugs above are still open.

### What was tried
All of it went through the public calls, from a project that added the package.
- 3,000 lopsided models on empty, zeroed and random stacks. Each block and stack came back, and so did a pop followed by a push. Transitions were rounded to within 2 slots of their share.
- `push_block` and `sizes.bits_back` against the symbols' information, -log2 P(symbols), by a separate forward algorithm in 64-bit floats. That found bug 1.
- `likeliest_states` against a separate search, on 600 inputs of 65,535 symbols. It was never more than 0.002 bits from the best.
- `fit` came within 2% of the true model for 80 random ones of 2 to 8 states, and within twice its size for all 69 cycles of two codes and up to 8 symbols. Sample sizes from 1 to the largest Int worked, and noise grew as NOTES.md says.
- 18,000 streams with bytes dropped, added, zeroed or repeated, or that began again partway. Each was refused after the blocks before the damage, with the same error whether it came whole or in pieces.
- Times at block sizes from 1 to 2^24, with bytes arriving singly or all at once, and memory for large blocks. A decoder took up to 6 bytes for each symbol, and not 3, when the model didn't suit them.
- Eight compressions at once gave the same bytes as one at a time, and as a development build on one core.

### Bugs, worst first

**1. Bits-back coding can take ten times a block's information or more, with a model that was fitted to those very symbols.**
- Input: a machine that goes through five phases, `symbols = List.filled_by(1_000_000, i => u8(i / 3000 % 5))`, and `model = fit(symbols)`.
- Right: their information is 1,259 bytes, and that's about what bits-back coding should take, since the path is meant to be free. README.md allows for a waste of "up to 60 bytes for 65,536 symbols", which is under 1,000 here.
- Seen: `push_block`, on a stack that holds `"a note"`, leaves 11,931 bytes. `compress(symbols)` reports a `sizes.bits_back` of 15,506, against 1,442 for the likeliest path. With 48 added to each code, the information is the same, but those two come to 1,519 and 1,660.
- It depends on what's on the stack. The first 65,536 symbols have 82 bytes of information, and wasted over 500 on 326 of 1,000 stacks of random bytes. The worst with a model of its own was `u8(248 + i / 3600 % 8)`, whose first block took 12,982 bytes for 78, on `"a note"`.
- A caller of `push_block` pays all of that. `compress` keeps the likeliest path, so it loses only what bits-back coding should have saved, and reports a misleading comparison. For example, let `day` be `Machine.new(1).run(86_400)`, and each of a million symbols be `{ at = i % 11_400; if at < 600 { day[i % 86_400] } else { u8((at - 600) / 3600) } }`. Bits-back coding wins 5 of the 16 blocks, `sizes.bits_back` is 29,518, and 10,372 bytes are kept. With 48 added to the three quiet codes, it wins all 16, and both sizes are 10,227.

**2. Minor: one flipped bit can make a flush pass for the end of the stream.**
- Input: a model from `Model.of_weights` with two states, each with transitions of `[1, 1]`, of which one outputs only `.` and the other only `o`. Write `"!"`, flush, and send nothing more. The flush's bytes are `1e 01 21 00 4c bd 91 09 05`. Change the last to `01`.
- Right: it's refused, as it is without the flip. NOTES.md says that a stream which stops just after a flush is incomplete, and README.md says that a cut stream is refused.
- Seen: `decompress` succeeds and returns `"!"`, so a machine that died after its alarm seems to have finished. If the stream does go on, the reader fails with "there's more data after the last block".
- It takes both a cut and a flip, and it changes no symbol. With that model, 88 of 22,144 flips did it. With the flat model and three fitted ones, none of 91,424 did.

### Known gap, for the owner to decide
- **`compress` can miss hours of activity in a quiet month.** NOTES.md says that a symbol which is too rare in the sample costs 16 bits. Take 30 days of `.`, and put the first six hours of `day` in place of those that begin at symbol 864,000. `compress` takes 22,460 bytes, where a model that was fitted to all the symbols takes 5,881, and `adapt: true` takes 5,611. Of the six days that I tried it on, two came out like that, and five did with three hours of activity.

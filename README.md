# bitsback
A Stet package that compresses sequences with hidden moods, such as a machine's status symbols.

It fits a hidden Markov model of 1 to 8 states to your bytes, and rounds it to frequencies out of 65,536. Many paths of states could explain the same symbols, and sending the likeliest one wastes the bits that single it out. *Bits-back coding* draws a path from bits that are already written, and the decoder gives those bits back, so the choice is free. A symbol is a byte. Each block is coded both ways, and the smaller is kept.

Add the package with `stet add PATH/TO/THIS/FOLDER local/bitsback`, and then:

```stet
import local/bitsback

fn main() {
  symbols = "....o...oo*o*!*o....".repeat(500)
  packed = bitsback.compress(symbols)
  sizes = packed.sizes
  Console.print("kept {sizes.kept} bytes, of {sizes.bits_back} and {sizes.likeliest_path}")
  Console.print("{bitsback.decompress(packed.bytes) == symbols.bytes}")
}
```

| Call | What it does |
|-|-|
| `compress(symbols)` | Returns `bytes` and `sizes`. You can also give it a model and a block size, and ask it to `adapt`. |
| `decompress(bytes)` | Returns the symbols, or fails with a `DecodeError`. There's no limit unless you pass `max_symbols`, so do that for bytes that you don't trust, since a few can ask for millions of symbols. |
| `fit(training)` | Returns a `Model`, from a sample of 65,536 symbols, and from any busy spells that the sample skipped. You can set `states` and `sample_size`, but a smaller sample gets no look for such spells. Without `states`, it tries 1 to 8 and keeps the best. |
| `Model.of_weights(states)` | Rounds a model that you already know. `to_bytes` and `from_bytes` save one. |
| `likeliest_states(model, symbols)` | Guesses the mood behind each symbol. |
| `Encoder`, `Decoder` | Handle a stream that's too long to hold. `flush` sends what's waiting. |
| `Stack`, `push_symbols`, `pop_symbols` | The bare coder, with no header or checksum, for a format of your own. |

`sizes.kept`, `sizes.bits_back` and `sizes.likeliest_path` are each the bytes of a whole stream, with its header, its models and 32 starting bits for each block. core/format.stet describes the stream. It's written as version 3, or 4 if it may adapt, with flushes or without, which older readers refuse. Streams of versions 1 and 2 still decode.

## Streams, and borrowing your own bits
```stet
import local/bitsback { Decoder, Encoder, Stack }

fn main() {
  model = bitsback.fit("....o...oo*o*!*o....".repeat(50))

  // Symbols that the training data never had can still be coded.
  var encoder = Encoder.new(model, block_size: 8), decoder = Decoder.new()
  for piece in ["....o...oo", "*!?!*o.."] {
    decoder.write(encoder.write(piece))
    while decoder.next() is some(symbols) { Console.print(symbols.utf8_lossy()) }
  }

  decoder.write(encoder.finish().bytes)
  while decoder.next() is some(symbols) { Console.print(symbols.utf8_lossy()) }
  decoder.finish()

  // The path is drawn from the note's bits, and popping the block puts them back.
  var stack = Stack.new()
  stack.push_bytes("a note")
  bitsback.push_symbols(edit stack, model, "..o*!")
  Console.print(bitsback.pop_symbols(edit stack, model, 5).utf8_lossy())
  Console.print(stack.pop_bytes(6).utf8_lossy())
}
```
`push_block` and `pop_block` are the older form of those two calls, and can waste ten times a block's information or more. They stay for stacks that you've already saved. A stack doesn't say which pair wrote it, and the wrong one pops other symbols with no error. So does another model, so save yours with `to_bytes`, since `fit` may find a different one in a later version.

An encoder needs about 32 bytes for each symbol of a block, on each core that it uses. That's 2 MB at the default block size of 65,536. A decoder works on up to 16 blocks at once, and needs about 3 bytes for each of their symbols.

## Sending what's waiting
A symbol waits in the encoder until its block is full. `flush` ends that block early, and returns all the bytes that you haven't had yet, which are enough for a reader to return every symbol so far. The stream goes on, so it's incomplete if it stops there, and its next block has room for a whole block size. You can flush any encoder at any time, and the reader needs no option.

```stet
import local/bitsback { Decoder, Encoder }

fn main() {
  var encoder = Encoder.new(bitsback.fit("....o...oo*o*!*o....".repeat(50)))
  var decoder = Decoder.new()
  for second in ["o", ".", "!", ".", "."] {
    decoder.write(encoder.write(second))
    if second == "!" { decoder.write(encoder.flush()) }
    while decoder.next() is some(symbols) { Console.print(symbols.utf8_lossy()) }  // o.!
  }

  decoder.write(encoder.finish().bytes)
  while decoder.next() is some(symbols) { Console.print(symbols.utf8_lossy()) }  // ..
  decoder.finish()
}
```

**A flush costs about 7 to 9 bytes,** and nothing if no symbol is waiting. Most of that is what any block costs: 4 bytes for its check, 1 or more for its size, and the rest of its last byte. Ending it early adds only its count of symbols, and about two bits. The count takes 1 byte for up to 127 symbols, 2 for up to 16,383, 3 for up to 2,097,151, and otherwise 4. So a short flush costs about 1.25 bytes more than a full block of the same symbols. Here's the demo's day:

| Flushed | Bytes | For each flush | In blocks of that size, with no flush |
|-|-|-|-|
| Never | 13,883 | | |
| Each hour | 14,078 | 8.1 | 14,025 |
| Each minute | 23,446 | 6.6 | 21,647 |
| Each second | 604,893 | 6.8 | 487,244 |

A flushed block counts in `sizes.blocks`. If the stream adapts, it's like any other block: it takes a byte to name a later model, may bring a new one, or may be stored, with 5 bytes and its count.

## Adapting when the symbols change
One model serves a whole stream, and symbols that it doesn't suit can double in size. With `adapt: true`, that's only the starting model. Each block may also use one of seven models that were sent earlier, bring a new one, or be stored uncoded. The reader needs no option.

```stet
import local/bitsback { Encoder }

fn main() {
  before = "....o...oo*o*!*o....".repeat(5000)
  after = "WWWWXWWWXXYXYZYXWWWW".repeat(5000)

  sizes = bitsback.compress(before + after, bitsback.fit(before), adapt: true).sizes
  Console.print("{sizes.kept} bytes, and {sizes.without_adapting} without adapting")
  Console.print("{sizes.new_models} new models, {sizes.stored_blocks} stored blocks")

  // With no model, all symbols start out equally likely.
  var encoder = Encoder.new(none, block_size: 600, adapt: true)
  bytes = encoder.write(after) + encoder.finish().bytes
  Console.print("{bitsback.decompress(bytes) == after.bytes}")
}
```

Adapting never costs more than one byte for each block, and the stream is never larger than its header, its symbols and 12 bytes for each block. Both count each flushed block, and the last block, even an empty one. So a small block's model may have to wait until earlier blocks have saved its bytes.

`sizes.model_bytes` is the total for the starting model and every new one. `sizes.bits_back` and `sizes.likeliest_path` are for the same models and stored blocks, and `sizes.without_adapting` is exactly what the starting model and block size would have given alone, with the same flushes.

The encoder fits only when a cheap check shows that the symbols have changed, and less and less often while that doesn't pay. The check sees a change in how often each symbol occurs, order in the last two symbols, moods that have codes of their own, and cycles of up to eight symbols. core/watcher.stet has the details.

**Other changes can be missed for ever, and the loss can be large.** That's so for a change that's worth only a few percent, but also for these, where `compress` with no model does find a better one:

| Missed | Larger by |
|-|-|
| Moods that share a hundred codes or more, and only favor different ones | 14% |
| A cycle in which most places are random, such as an `a` and then seven random `a`s and `b`s | 13% |
| A longer cycle whose last two symbols say nothing of the next, such as `aaaabaabbababbbb` | 98% |

Those are examples, and not limits. A burst of flushes or of other content doesn't hide a change, with one exception: moods with a hundred codes or more each can be missed while bursts of flushes hold over two thirds of the symbols. If you know that your symbols have changed, `fit` them and start a new stream.

These speeds are for four cores, and all but the last two are for 64 million symbols at the default block size:

| Stream | Symbols a second |
|-|-|
| Without adapting | 90 million |
| The starting model suits it, or it's noise | 80 million |
| A new model suits it. Each block is still coded by the starting one too | 27 million |
| Text, which no model suits well, with a few fits in vain | 17 million |
| Every block has 160 codes of its own, and gets a model | 110,000 |
| The worst that was found: the same, with 20 codes in blocks of 260 | 25,000, or 17,000 on one core |

bench/adapting.stet times those last two.

Adapting adds up to about 3 MB to an encoder, mostly while it fits, and 1 byte for each symbol of a block. It adds up to about 400 KB of models to a decoder. Neither grows with the stream or the number of its models.

## The demo
    stet build demo/main.stet -o tmp/demo
    tmp/demo              # a day of a made-up machine
    tmp/demo README.md    # or any file

It prints the moods that it found, and then:

    as they came         86,400 bytes
    likeliest path       14,638 bytes
    bits-back            13,883 bytes
    kept                 13,883 bytes

bench/main.stet times 64 million of those symbols. On four cores of an AMD EPYC, it compresses about 95 million a second by both methods, and decompresses about 160 million. One core does about 24 and 50 million. Fitting takes 0.3 to 0.8 seconds on four cores, or twice that if its sample skipped a busy spell, and about 4 ms even for a few symbols, so fit one model for many short messages.

## What's proved
proved.stet states the round trips, and core/stream.stet says what a stream means. A *frame* is the bytes of one block.

**Everything comes back.**
- `decompress` gives back exactly the symbols that `compress` was given, if `max_symbols` allows that many. That holds for any model and block size, however often the model changes.
- So do an `Encoder` and a `Decoder`, however the symbols and the bytes are cut into pieces, and wherever you flush.
- After a flush, a `Decoder` that has only the bytes so far returns exactly the symbols so far, and doesn't fail, in whatever pieces they arrive.
- On any stack, `pop_symbols` undoes `push_symbols`: it returns the symbols, and every borrowed bit is back in its place. The same holds for `pop_block` and `push_block`, for the likeliest path, and for `push_bytes`.
- A stack, a model, a header and a frame each read back from their bytes.

**Any symbol can be coded.**
- In every model, whether fitted, given or read from bytes, each symbol and each transition has a frequency of at least 1. A state's frequencies of each kind add up to exactly 65,536.
- Rounding never rules out a state when a path is drawn, however long the block is.
- `push_symbols` and `push_block` can't panic. Nor can coding a block by both methods, apart from the check on `log2` that's described below.

**Damaged input is safe.**
- No input can make `decompress`, a `Decoder`, `pop_symbols`, `pop_block`, `Model.from_bytes` or `Stack.from_bytes` panic, and `decompress` and `Decoder.next` always end.
- You never get a block that fails its check, which is the CRC-32 of the header and the symbols so far. That includes stored blocks, flushed ones and those with a new model. Which damage that check catches is only tested.
- `decompress` succeeds only if the stream has its last block, nothing after that, and at most `max_symbols` symbols.

**Sizes and buffers are bounded.**
- `sizes.kept` is the number of bytes that were returned, and is no more than `sizes.bits_back` or `sizes.likeliest_path`.
- An adapting stream is no larger than `sizes.without_adapting` plus one byte for each block. It's also no larger than its header, its symbols and 12 bytes for each block.
- A stream that doesn't adapt reports no new model or stored block, and its `sizes.without_adapting` is `sizes.kept`.
- A flush ends the waiting symbols as one block. If none are waiting, it adds nothing to the stream or its sizes.
- An encoder or a decoder has at most eight models that blocks can name, and never loses the starting one.
- Both methods write a frame that decodes to its block, even the one that isn't kept.
- Between calls, an encoder keeps less than one block of symbols, and none of its frames. If it adapts, it also keeps fewer than 65,536 recent symbols. Its eight small samples of earlier ones are only covered by the tests of memory.
- A call of `Decoder.next` returns no more symbols than 16 full blocks have.
- When `Decoder.next` returns none, less than one frame is waiting. That's under 26 bytes plus 4 times the block size, and 65,539 more if the stream adapts. Until the header is whole, it's under 65,544 bytes.

### Where the proofs stop
- They don't cover running out of memory or time. A few forged bytes can ask for 16 blocks of 16 million symbols, unless you pass `max_symbols`. Even then, a `Decoder` keeps a frame's bytes until they have all arrived, which can be 64 MB.
- What's proved of `compress` and an `Encoder` holds for calls that return. That they always return, and that `fit` does, is only tested. The encoder's 64-bit counts of bytes and symbols are checked for overflow at run time.
- A flush is proved to deliver its symbols only if its bytes arrive undamaged. Damage can make a frame look longer, and a `Decoder` then waits for the rest with no error, even through later flushes.
- Of the reported sizes, only `sizes.kept` is proved to be that of a real stream. For the sizes that it's compared with above, that's only tested.
- The likeliest path's costs come from `log2`. That each is 0 to 16 bits is checked at run time, and tested for all 65,536 frequencies.
- The proofs show that this version's decoder undoes this version's encoder, given IEEE floats. A change to both could keep them true, and only the stored streams would notice.
- They don't say that the output is small, what bits-back coding wastes, what a flush costs, or that an adapting stream ever finds a better model.

## What's only tested
- Stored streams of all four versions still decode, with flushes and without, and those of versions 3 and 4 are still written byte for byte. They cover every number of states, and stored/ has those that are long enough to pin the order of the float sums. A saved stack still pops by `pop_block`, and `push_block` still writes it.
- The bits-back encoder writes what a plain version does, and paths are drawn as often as they should be.
- Bits-back coding costs about a block's information, for any codes and on any stack that was tried. It wastes a byte or so if every state is plausible. A state that's nearly impossible is still drawn once in 65,536 symbols, which wastes up to 4 bytes. With seven such states, that's about 27 bytes for 65,536 symbols, and was under 100 on each of thousands of stacks.
- The likeliest path and training's counts agree with a search of every path.
- Fitting finds known models and cycles, and giving `states` never beats leaving it out, on an input that fits in the sample. Its sample is fair to the moods of a regular rhythm. Three or six busy hours in a quiet month are served wherever they fall, within 15% of a fit to the whole month. It's still a local search, which may not find the best model there is.
- Each reported size is that of a stream that the test lays out by itself, and that decodes. The size without adapting is that of the stream which is written without the option.
- The same symbols, flushed at the same places, give the same bytes, however they're divided among writes. An adapting stream's are the same on one core, and come out of the write that fills each block.
- A flush each minute costs at most 1.3 bytes more than a block of a minute. A stream that's flushed often adapts about as well as one with small blocks.
- Adapting follows new codes, a new order, bursts of noise and rare alarms, in large blocks and small. It finds 2 to 8 moods that divide all the codes among them, and every cycle of two codes and up to 8 symbols, within seven blocks. It still finds a change after a burst of text or among bursts of flushes. It doesn't fit noise, or symbols that the model suits. The scripts in test/ check the sizes of long streams. slow/ checks the times, and fits whole months, though the gate doesn't run it.
- Streams with a cut, or with lost, repeated or garbled blocks, are refused, and a `Decoder` first returns the blocks before the damage.
- A stream with a flipped bit is refused, or else gives the right symbols. The check covers the header and the symbols, and not whether the stream adapts or how they were coded. So a flip is accepted if it names the other method where both write the same bytes, or another path that outputs the same symbols. A flip in a new model is noticed at the first block that it spoils, if there is one. The check is a CRC-32, which is no defense against someone who means to change the symbols. Nor can it tell apart records that end in their own CRC-32, so if your blocks are made of those, a mix of two streams with the same header can be accepted.
- Memory doesn't grow with a stream's length. On one core, 30 million symbols go through an encoder and a decoder within 3 MB, and 200,000 tiny blocks or flushes within 200 KB. On all cores, 80 million symbols add less than 4 MB to the process. When adapting on one core, 4 million symbols, or 150 models, go through within 3.2 MB, and a decoder reads 5,000 forged models within 700 KB.

On several cores, the system may show the process growing slowly, since the allocator keeps some of the pages that were freed. Measured by hand on four, with writes of a million symbols, it reached 48 MB after 12 billion symbols, and stayed between 48 and 55 MB up to 40 billion. In another run, the memory in use peaked at about 9.5 MB, for 6 million symbols and for 1.8 billion alike.

# bitsback
This Stet package compresses sequences with hidden moods, such as a machine's status symbols. A symbol is a byte.

It fits a hidden Markov model of 1 to 8 states to your symbols. Many paths of states could explain them, and sending the likeliest one wastes the bits that single it out. *Bits-back coding* draws a path from bits that are already written, and the decoder gives those bits back, so the choice is free. Each block of symbols is coded both ways, and the smaller is kept.

## Compressing some symbols
In your project, run `stet add PATH/TO/THIS/FOLDER local/bitsback`. Save this as example.stet, and run it with `stet run example.stet`.

```stet
import local/bitsback

fn main() {
  symbols = "....o...oo*o*!*o....".repeat(500)
  packed = bitsback.compress(symbols)
  Console.print("{symbols.size} symbols took {packed.sizes.kept} bytes.")
  Console.print("They came back: {bitsback.decompress(packed.bytes) == symbols.bytes}")
}
```

It prints:

    10000 symbols took 1048 bytes.
    They came back: true

`sizes.bits_back` and `sizes.likeliest_path` say what each method would have taken alone. Like `sizes.kept`, they count the header, the models and each block's 32 starting bits, which are also its check.

To see the moods that it finds, run `stet build demo/main.stet -o tmp/demo` in this folder. Then `tmp/demo` compresses a made-up machine's day, and `tmp/demo FILE` compresses your own file.

## What's proved
- You get back exactly your symbols, with any model and block size, if `max_symbols` allows that many. That holds however the symbols and bytes are cut into pieces, wherever you flush, and however often the model changes.
- After a flush, a `Decoder` that has the bytes so far, undamaged, returns exactly the symbols so far. A flush with no symbol waiting adds nothing.
- On any stack, popping undoes pushing, and puts every borrowed bit back. Stacks and models read back from their bytes.
- Any symbol can be coded, since every frequency in every model is at least 1 out of 65,536. Pushing symbols can't panic.
- No input can make decoding or `from_bytes` panic, and `decompress` and `Decoder.next` always end.
- You never get a block that fails its check, which is the CRC-32 of the header and the symbols so far. `decompress` succeeds only if the stream has a last block, nothing after it, and at most `max_symbols` symbols.
- `sizes.kept` is the number of bytes returned, and is no more than `sizes.bits_back` or `sizes.likeliest_path`. Only an adapting stream reports new models or stored blocks.
- An adapting stream is at most `sizes.without_adapting` plus one byte for each block. It's also at most its header, its symbols and 12 bytes for each block. Flushed blocks count, and so does the last, even if it's empty.
- Each end has at most eight models that blocks can name, and never loses the starting one. Between calls, an encoder has less than a block waiting, and fewer than 65,536 recent symbols to fit to.
- `Decoder.next` returns no more symbols than 16 full blocks have. When it returns none, the bytes that are waiting are fewer than 26 plus 4 times the block size, and 65,539 more if the stream adapts. Until the header is whole, they're fewer than 65,544.

The proofs assume IEEE floats, and don't cover running out of memory or time. What they say of encoding holds for calls that return: the encoder's 64-bit counts, and the range of the costs that come from `log2`, are checked at run time. proved.stet states the round trips, and core/stream.stet says what a stream means.

## What's only tested
- Fitting and encoding always return.
- Streams of all four versions, and stacks, that were saved earlier still decode. The proofs only show that today's decoder undoes today's encoder.
- The reported sizes other than `sizes.kept` are those of real streams.
- Bits-back coding costs about a block's information. A model with nearly impossible states wastes some tens of bytes in 65,536 symbols.
- The likeliest path is the likeliest, and fitting finds known models, cycles, and a few busy hours in a quiet month.
- Adapting follows the changes that are listed below, and a flush costs what's said there.
- With the same model and options, the same symbols and flushes give the same bytes, however they're divided among writes and cores.
- Memory doesn't grow with a stream's length or the number of its models.
- A stream with a cut, or with lost, repeated or garbled blocks, is refused, and a `Decoder` first returns the blocks before the damage. A stream with a flipped bit is refused, or gives the right symbols. But a cut and a flip together can make a flush pass for the end, so a machine that died can seem to have finished.

## Damaged and untrusted streams
- **Pass `max_symbols` for bytes that you don't trust.** Without it there's no limit, and under a hundred forged bytes can ask for 16 blocks of 16 million symbols. Even with it, a `Decoder` may hold 64 MB while it waits for a block. The limit is on the whole stream, so no value suits a reader that goes on for ever.
- **Damage can silence a live reader.** If it makes a block look longer, `Decoder.next` returns none, with no error, until that many bytes have come. That can hold back a hundred later flushes or more. If the input ends first, `finish` says that the stream is incomplete.
- **A CRC-32 is no defense against forgery.** Nor can it tell apart records that end in their own CRC-32. If your blocks are made of those, as when you flush after each, a mix of two streams with the same header can be accepted.

## Models
`compress` fits a model unless you give it one. Fitting takes up to a second or two, and some milliseconds even for a few symbols, so reuse one model for many short messages.

| Call | What it does |
|-|-|
| `fit(training)` | Fits a model to a sample of 65,536 symbols, and to any busy spells that the sample skipped. It tries 1 to 8 states, unless you give `states`. |
| `Model.of_weights(states)` | Rounds a model that you already know. |
| `to_bytes`, `Model.from_bytes` | Save a model, and read it back. |
| `likeliest_states(model, symbols)` | Guesses the mood behind each symbol. |

Fitting is a local search, and may not find the best model. On an input that's longer than the sample, giving `states` can do slightly better than leaving it out. With a `sample_size` under the default, it doesn't look for skipped spells, and a quiet month can then take three times the bytes. Unless a stream adapts, symbols that its model doesn't suit can double in size.

## Long streams and flushing
An `Encoder` and a `Decoder` handle a stream that's too long to hold. A block's bytes come out of the write that fills it. `flush` ends the block early, so that a reader can return every symbol so far.

```stet
import local/bitsback { Decoder, Encoder }

fn main() {
  var encoder = Encoder.new(bitsback.fit("....o...oo*o*!*o....".repeat(50)))
  var decoder = Decoder.new()
  for second in ["o", ".", "!", ".", "."] {
    decoder.write(encoder.write(second))
    if second == "!" { decoder.write(encoder.flush()) }
    while decoder.next() is some(symbols) { Console.print(symbols.utf8_lossy()) }  // o.!
  }

  decoder.write(encoder.finish().bytes)
  while decoder.next() is some(symbols) { Console.print(symbols.utf8_lossy()) }  // ..
  decoder.finish()
}
```

A flush costs about 7 to 9 bytes. For a few symbols, that's about 1.25 more than a full block of them would. The next block has room for a whole block size. A flush never ends the stream, so one that stops there is incomplete.

An encoder needs about 32 bytes for each symbol of a block, on each core that it uses. That's 2 MB at the default `block_size` of 65,536. A decoder works on up to 16 blocks at once, and needs up to about 6 bytes for each of their symbols. On several cores, the system may show some tens of MB more, which the allocator keeps.

core/format.stet describes the bytes. A stream is version 4 if it may adapt, and otherwise 3, with flushes or without. Versions 1 and 2 are still read, but a reader that knows only those refuses a new stream.

## Adapting when the symbols change
Pass `adapt: true` to `compress` or `Encoder.new`, and the model is only the one to start with. An `Encoder` may then be given `none`. Each block can use an earlier model, bring a new one, or be stored uncoded, and the reader needs no option. `sizes.without_adapting` is what the starting model would have taken alone, with the same flushes.

The encoder fits only when a cheap check shows a change. The check sees how often each symbol occurs, order in the last two symbols, moods that have codes of their own, and cycles of up to eight symbols.

**Other changes can be missed for ever, and can cost twice the bytes or more.** Examples are a longer cycle such as `aaaabaabbababbbb`, a cycle whose places are mostly random, moods that share a hundred codes or more, and any change that's worth only a few percent. Moods with a hundred codes or more each can also be missed while bursts of flushes hold over two thirds of the symbols. If you know that your symbols have changed, `fit` them and start a new stream.

On four cores, a stream compresses at about 90 million symbols a second. Adapting slows that a little while the starting model suits it, and to about a third once another does. A stream in which every block needs a new model can fall to about 20,000. Adapting also adds about 3 MB and a byte for each symbol of a block to an encoder, and 400 KB to a decoder.

## Borrowing your own bits
The bare coder has no header or check, and is for a format of your own.

```stet
import local/bitsback { Stack }

fn main() {
  model = bitsback.fit("....o...oo*o*!*o....".repeat(50))

  // The path is drawn from the note's bits, and popping the symbols puts them back.
  var stack = Stack.new()
  stack.push_bytes("a note")
  bitsback.push_symbols(edit stack, model, "..o*!")
  Console.print(bitsback.pop_symbols(edit stack, model, 5).utf8_lossy())  // ..o*!
  Console.print(stack.pop_bytes(6).utf8_lossy())  // a note
}
```

`push_block` and `pop_block` are an older pair, which can waste ten times a block's information or more. They stay for stacks that you've already saved. A stack doesn't say which pair wrote it, and the wrong one pops other symbols with no error. So does another model, so save yours with `to_bytes`, since a later version's `fit` may find a different one.

## Running the tests
A change has to pass `stet prove --thorough`, and then `stet test --thorough --scripts`, which runs the first three kinds below.

| Place | What belongs there | How to run it |
|-|-|-|
| NAME.tests, beside a module in core/ or demo/ | Tests of that module's own functions. | `stet test` |
| test/NAME.tests | Tests of what a caller sees, with a file for each topic. | `stet test` |
| optimized/NAME.stet | Checks that need an optimized build or a process of their own, such as long streams and memory. Each needs a link, test/NAME.sh, to optimized/run.sh. | `sh test/NAME.sh` |
| slow/NAME.stet | Checks that take minutes, or need idle cores. | `stet build slow/NAME.stet -o tmp/NAME && tmp/NAME` |

Their shared code is in test/helpers/, and shared samples are in core/samples.tests. The streams in stored/ were written by earlier versions, so never write them again. The programs in bench/ only print speeds, and are built like those in slow/.

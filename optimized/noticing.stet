// Checks that an adapting stream notices lasting changes. test/noticing.sh builds and runs this.

import bitsback { Encoder, Model }
import random
import ../demo/machine { Machine }
import ./limits { check, check_size, sizes_of }

const block_size = 65_536

fn main() {
  check_moods()
  check_cycle()
}

// Adapts to `before` and then `after`, and returns the bytes for the latter's whole blocks.
fn size_after(model: Model?, before: [u8], after: [u8]) -> Int {
  var encoder = Encoder.new(copy model, adapt: true)
  (start, middle) = (encoder.write(before), encoder.write(after))
  check(bitsback.decompress(start + middle + encoder.finish().bytes) == before + after, "decoding")
  middle.size
}

// The codes are shared out among the moods, and the mood is drawn afresh once in `length` symbols.
fn moods(codes: [u8], count: Size, length: Size, blocks: Size) -> List<u8> {
  var rng = random.new(1), mood = 0
  share = codes.size / count
  List.filled_by(blocks * block_size, _ => {
    if rng.below(length) == 0 { mood = rng.below(count) }
    codes[share * mood + rng.below(share)]
  })
}

fn all_codes() -> List<u8> { List.filled_by(256, i => u8(i)) }

fn check_moods() {
  var machine = Machine.new(1)
  model = bitsback.fit(machine.run(86_400))
  quiet = machine.run(300 * block_size)
  for count in [4, 2] {
    symbols = moods(all_codes(), count, 100, blocks: 100)
    limit = sizes_of(symbols).kept * 105 / 100
    check_size(sizes_of(symbols, bitsback.fit([]), adapt: true).kept, limit, "{count} moods")
    check_size(sizes_of(symbols, model, adapt: true).kept, limit, "{count} moods from a model")
    check_size(size_after(model, quiet, symbols), limit, "{count} moods in an old stream")
  }
}

fn check_cycle() {
  var rng = random.new(1)
  model = bitsback.fit(List.filled_by(block_size, _ => "ab"[rng.below(2)]))
  sizes = sizes_of("aaababbb".repeat(1_000_000), model, adapt: true)
  check_size(sizes.kept, 80_000, "a cycle of eight")
  check(sizes.new_models >= 1, "a model for a cycle of eight")
}

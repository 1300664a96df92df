// Times the slowest streams to adapt to that have been found, in which every block pays for a fit.

import bitsback { BlockSize, Encoder }
import random

fn main() {
  time(block_size: 65_536, codes: 160, blocks: 20)
  time(block_size: 260, codes: 20, blocks: 400)
}

// Each block has its own few codes, in no order, which gives a fit the most to search in vain.
fn time(block_size: BlockSize, codes: Size, blocks: Size) {
  var rng = random.new(1), encoder = Encoder.new(none, block_size, adapt: true)
  start = Clock.monotonic()
  for _ in 0..blocks {
    alphabet = rng.bytes(codes)
    _ = encoder.write(List.filled_by(block_size, _ => rng.choice(alphabet) else never))
  }

  sizes = encoder.finish().sizes
  speed = F64(sizes.symbols) / (Clock.monotonic() - start).float_seconds()
  Console.print(
    "blocks of {block_size}: {sizes.new_models} models, {speed.to_fixed(0)} symbols a second"
  )
}

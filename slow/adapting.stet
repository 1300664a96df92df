// Checks how long adapting takes, on the largest streams and blocks. It needs an optimized build
// and four idle cores, so the gate doesn't run it:
//
//     stet build slow/adapting.stet -o tmp/adapting && tmp/adapting

import bitsback { BlockSize, Model }
import random
import ../demo/machine { Machine }

const largest_block = 1 << 24

fn main() {
  var machine = Machine.new(7), rng = random.new(7)
  model = bitsback.fit(machine.run(86_400))
  symbols = machine.run(64_000_000)

  (adapting, plain) = times("the machine", symbols, model, 65_536)
  check(adapting <= plain * 2, "the time for a machine that stays the same")

  (for_noise, _) = times("noise", rng.bytes(16_000_000), model, 65_536)
  check(for_noise < 10s, "the time for noise")

  // A block by the starting model, by a new one, stored, and stored with the largest count.
  start = symbols[..largest_block]
  changing = start + start.map(symbol => symbol ^ 64) + rng.bytes(2 * largest_block - 1)
  _ = times("the largest blocks", changing, model, largest_block)
}

// Checks a stream's limits, and returns how long it took with adapting and without.
fn times(name: Str, symbols: [u8], model: Model, block_size: BlockSize) -> (Duration, Duration) {
  start = Clock.monotonic()
  packed = bitsback.compress(symbols, model, block_size, adapt: true)
  middle = Clock.monotonic()
  plain = bitsback.compress(symbols, model, block_size)
  end = Clock.monotonic()

  (size, blocks) = (packed.bytes.size, symbols.size / block_size + 1)
  Console.print(
    "{name}: {size} bytes in {(middle - start).ms()} ms, against {plain.bytes.size} in {(end - middle).ms()} ms"
  )
  check(bitsback.decompress(packed.bytes) == symbols, "decoding {name}")
  check(packed.sizes.without_adapting == plain.bytes.size, "the size of {name} without adapting")
  check(size <= plain.bytes.size + blocks, "the limit of a byte for each block")
  check(size <= 9 + model.to_bytes().size + symbols.size + 12 * blocks, "the limit of 12 bytes")
  (middle - start, end - middle)
}

fn check(is_right: Bool, what: Str) {
  if not is_right { panic("{what} went wrong") }
}

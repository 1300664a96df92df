// Checks how long adapting takes, on the largest streams and blocks. It needs an optimized build
// and four idle cores, so the gate doesn't run it:
//
//     stet build slow/adapting.stet -o tmp/adapting && tmp/adapting

import bitsback { BlockSize, Model }
import random
import ../demo/machine { Machine }
import ../test/helpers/checks { check, check_adapted }

const largest_block = 1 << 24

fn main() {
  var machine = Machine.new(7), rng = random.new(7)
  model = bitsback.fit(machine.run(86_400))
  symbols = machine.run(64_000_000)

  (adapting, unadapted) = times("the machine", symbols, model, 65_536)
  check(adapting <= unadapted * 2, "the time for a machine that stays the same")

  (for_noise, _) = times("noise", rng.bytes(16_000_000), model, 65_536)
  check(for_noise < 10s, "the time for noise")

  // A block by the starting model, by a new one, stored, and stored with the largest count.
  start = symbols[..largest_block]
  changing = start + start.map(symbol => symbol ^ 64) + rng.bytes(2 * largest_block - 1)
  _ = times("the largest blocks", changing, model, largest_block)
}

// Checks a stream's limits, and returns how long it took with adapting and without.
fn times(name: Str, symbols: [u8], model: Model, block_size: BlockSize) -> (Duration, Duration) {
  start = Clock.monotonic()
  packed = bitsback.compress(symbols, model, block_size, adapt: true)
  middle = Clock.monotonic()
  unadapted = bitsback.compress(symbols, model, block_size)
  end = Clock.monotonic()

  (with_it, without) = (middle - start, end - middle)
  Console.print("{name}: {packed.bytes.size} bytes in {with_it.ms()} ms")
  Console.print("  without adapting: {unadapted.bytes.size} bytes in {without.ms()} ms")
  check_adapted(packed, unadapted, symbols, model, blocks: symbols.size / block_size + 1)
  (with_it, without)
}

// Flushes long streams, and the largest blocks.

import bitsback
import random
import tasks
import ../demo/machine { Machine }
import ../test/helpers/checks { check }
import ../test/helpers/pipe { Pipe }

const largest_block = 1 << 24

fn main() {
  var machine = Machine.new(7), rng = random.new(7)
  day = machine.run(86_400)
  model = bitsback.fit(day)

  // The most symbols that can wait, coded and then stored.
  most = largest_block - 1
  _ = Pipe.new(model, largest_block, adapt: false).flush_every(machine.run(most), most)
  noisy = Pipe.new(model, largest_block, adapt: true).flush_every(rng.bytes(most), most)
  check(noisy.sizes.stored_blocks == 1, "the largest flush of noise")

  // A day whose codes change at noon, flushed each minute.
  symbols = day[..43_200] + day[43_200..].map(symbol => symbol ^ 64)
  small = bitsback.compress(symbols, model, 60, adapt: true).sizes
  sizes = Pipe.new(model, adapt: true).flush_every(symbols, 60).sizes
  check(sizes.kept <= small.kept + 2 * 1440, "adapting between flushes")

  // An isolated task has only one core.
  alone = tasks.isolated(() => Pipe.new(model, 600, adapt: true).flush_every(symbols, 7000))
  check(
    alone == Pipe.new(model, 600, adapt: true).flush_every(symbols, 7000),
    "flushes on one core",
  )
}

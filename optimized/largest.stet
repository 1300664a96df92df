// Codes the largest block, and a stream that's never held whole.

import bitsback
import random
import ../demo/machine { Machine }
import ../test/helpers/checks { check }
import ../test/helpers/pipe { Pipe }

const largest_block = 1 << 24

fn main() {
  var machine = Machine.new(7)
  model = bitsback.fit(machine.run(20_000))

  // The largest block that the format allows, ending in noise that the model has never seen.
  var rng = random.new(7)
  symbols = machine.run(largest_block - 1000) + rng.bytes(2000)
  packed = bitsback.compress(symbols, model, largest_block)
  check(packed.sizes.blocks == 2 and packed.sizes.bits_back_blocks >= 1, "the blocks")
  check(bitsback.decompress(packed.bytes) == symbols, "the largest block")

  // A forged frame that claims the largest block, with one byte of payload.
  header_size = 9 + packed.sizes.model_bytes
  check(is_bad_block(packed.bytes[..header_size] + [5, 1]), "a forged frame")

  // A stream that's never held whole, by either end.
  var pipe = Pipe.new(model, records: false)
  for _ in 0..40 { pipe.write(machine.run(300_000)) }
  _ = pipe.finish()
}

fn is_bad_block(bytes: [u8]) -> Bool {
  _ = bitsback.decompress(bytes) catch e { return e is :bad_block(_) }
  false
}

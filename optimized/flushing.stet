// Flushes long streams, and the largest blocks.

import bitsback { BlockSize, Compressed, Decoder, Encoder, Model }
import random
import tasks
import ../demo/machine { Machine }
import ../test/helpers/checks { check, default_block_size }

const largest_block = 1 << 24

fn main() {
  var machine = Machine.new(7), rng = random.new(7)
  day = machine.run(86_400)
  model = bitsback.fit(day)

  // The most symbols that can wait, coded and then stored.
  most = largest_block - 1
  _ = flushed(machine.run(most), model, largest_block, most, adapt: false)
  noisy = flushed(rng.bytes(most), model, largest_block, most, adapt: true)
  check(noisy.sizes.stored_blocks == 1, "the largest flush of noise")

  // A day whose codes change at noon, flushed each minute.
  symbols = day[..43_200] + day[43_200..].map(symbol => symbol ^ 64)
  small = bitsback.compress(symbols, model, 60, adapt: true).sizes
  sizes = flushed(symbols, model, default_block_size, 60, adapt: true).sizes
  check(sizes.kept <= small.kept + 2 * 1440, "adapting between flushes")

  // An isolated task has only one core.
  alone = tasks.isolated(() => flushed(symbols, model, 600, 7000, adapt: true))
  check(alone == flushed(symbols, model, 600, 7000, adapt: true), "flushes on one core")
}

// Flushes after each piece, and checks that a decoder then returns all of it.
fn flushed(
  symbols: [u8],
  model: Model,
  block_size: BlockSize,
  piece_size: Size,
  adapt: Bool,
) -> Compressed {
  var encoder = Encoder.new(model, block_size, adapt), decoder = Decoder.new(), bytes = List<u8>()
  for piece in symbols.chunks(piece_size) {
    sent = encoder.write(piece) + encoder.flush()
    bytes += sent
    decoder.write(sent)
    var received = List<u8>()
    while decoder.next() is some(more) { received += more }
    check(received == piece, "a flush of {piece_size}")
  }

  rest = encoder.finish()
  bytes += rest.bytes
  check(bitsback.decompress(bytes) == symbols, "decoding flushes of {piece_size}")
  Compressed { bytes, sizes: rest.sizes }
}

// What a caller sees of streams that adapt.

import bitsback { BlockSize, Compressed, Encoder, Model }
import random
import ../core/samples

// Compresses some symbols, and expects all that must hold of any adapting stream.
fn adapted(symbols: [u8], model: Model, block_size: BlockSize) -> Compressed {
  packed = bitsback.compress(symbols, model, block_size, adapt: true)
  plain = bitsback.compress(symbols, model, block_size).bytes
  (size, blocks) = (packed.bytes.size, symbols.size / block_size + 1)
  expect bitsback.decompress(packed.bytes) == symbols
  expect packed.sizes.kept == size and packed.sizes.without_adapting == plain.size
  expect size <= plain.size + blocks
  expect size <= 9 + model.to_bytes().size + symbols.size + 12 * blocks
  packed
}

fn noise(count: Size) -> List<u8> {
  var rng = random.new(count)
  rng.bytes(count)
}

fn moods(count: Size) -> List<u8> { samples.outputs_of(samples.blurry_model(), count, 1) }

test "noise is stored, and what the model suits is still coded" {
  sizes =
    adapted(moods(200) + noise(300) + moods(100) + noise(50), samples.blurry_model(), 100).sizes
  expect sizes.blocks == 7 and sizes.stored_blocks == 4
}

test "an encoder with no model and no symbols writes a stream of nothing" {
  packed = Encoder.new(none, adapt: true).finish()
  expect packed.sizes.model_bytes == 7 and packed.sizes.stored_blocks == 0
  expect bitsback.decompress(packed.bytes).is_empty()
}

type SmallBlock = Int where 1 <= it <= 40

test "any symbols come back within the limits, with any model and block size" (
  states: bitsback.StateCount,
  seed: u32,
  strangers: List<u8>,
  count: u8,
  block_size: SmallBlock,
) {
  model = samples.random_model(states, seed)
  _ = adapted(samples.outputs_of(model, count, seed) + strangers, model, block_size)
}

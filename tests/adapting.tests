// What a caller sees of streams that adapt.

import bitsback { BlockSize, Compressed, Encoder, Model }
import random
import ../core/samples

// Compresses some symbols, and expects all that must hold of any adapting stream.
fn adapted(symbols: [u8], model: Model, block_size: BlockSize) -> Compressed {
  packed = bitsback.compress(symbols, model, block_size, adapt: true)
  plain = bitsback.compress(symbols, model, block_size).bytes
  (size, blocks) = (packed.bytes.size, symbols.size / block_size + 1)
  expect bitsback.decompress(packed.bytes) == symbols
  expect packed.sizes.kept == size and packed.sizes.without_adapting == plain.size
  expect size <= plain.size + blocks
  expect size <= 9 + model.to_bytes().size + symbols.size + 12 * blocks
  packed
}

fn noise(count: Size) -> List<u8> {
  var rng = random.new(count)
  rng.bytes(count)
}

fn moods(count: Size) -> List<u8> { samples.outputs_of(samples.blurry_model(), count, 1) }

test "noise is stored, and what the model suits is still coded" {
  sizes =
    adapted(moods(200) + noise(300) + moods(100) + noise(50), samples.blurry_model(), 100).sizes
  expect sizes.blocks == 7 and sizes.stored_blocks == 4
}

test "an encoder with no model and no symbols writes a stream of nothing" {
  packed = Encoder.new(none, adapt: true).finish()
  expect packed.sizes.model_bytes == 7 and packed.sizes.stored_blocks == 0
  expect bitsback.decompress(packed.bytes).is_empty()
}

type SmallBlock = Int where 1 <= it <= 40

test "any symbols come back within the limits, with any model and block size" (
  states: bitsback.StateCount,
  seed: u32,
  strangers: List<u8>,
  count: u8,
  block_size: SmallBlock,
) {
  model = samples.random_model(states, seed)
  _ = adapted(samples.outputs_of(model, count, seed) + strangers, model, block_size)
}

// The same moods, in three other symbols for each number.
fn recoded(count: Size, number: u8) -> List<u8> { moods(count).map(symbol => symbol + 3 * number) }

test "new codes get a model, which is used again when they return" {
  (before, after) = (moods(2000), recoded(2000, 1))
  sizes = adapted(before + after + before + after, samples.blurry_model(), 2000).sizes
  expect sizes.new_models == 1 and sizes.stored_blocks == 0

  // That beats noticing the change myself, and starting another stream.
  first = bitsback.compress(before + before, samples.blurry_model(), 2000)
  second = bitsback.compress(after + after, bitsback.fit(after), 2000)
  expect sizes.kept <= first.bytes.size + second.bytes.size
}

test "small blocks adapt, though none of them could pay for a model" {
  // Storing saves nothing over the flat model, so only the byte for each block can pay.
  block_size = each(4, 16)
  sizes = adapted(moods(4000), bitsback.fit([]), block_size).sizes
  expect sizes.new_models >= 1 and sizes.kept < sizes.without_adapting - 1000
}

test "the limits hold wherever a stream of small blocks ends" {
  for count in 240..=400 by 8 { _ = adapted(moods(count), bitsback.fit([]), 8) }
}

test "the last block gets a model only if it pays for it" {
  expect adapted(recoded(100, 1), samples.blurry_model(), 500).sizes.new_models == 1
  expect adapted(recoded(10, 1), samples.blurry_model(), 500).sizes.new_models == 0
}

test "a model that's in use outlasts any number of others, and so does the starting one" {
  var symbols = List<u8>()
  for number in 2..=13 { symbols += recoded(300, 1) + recoded(300, u8(number)) }
  sizes = adapted(symbols + moods(300), samples.blurry_model(), 300).sizes
  expect sizes.new_models == 13 and sizes.stored_blocks == 0
}

// What a caller sees of streams that adapt.

import bitsback { Encoder }
import ../core/samples { blurry, noise }
import ./helpers/checks { adapted }
import ./helpers/damage { expect_safe_flips }

test "noise is stored, and what the model suits is still coded" {
  sizes =
    adapted(blurry(200) + noise(300) + blurry(100) + noise(50), samples.blurry_model(), 100).sizes
  expect sizes.blocks == 7 and sizes.stored_blocks == 4
}

test "an encoder with no model and no symbols writes a stream of nothing" {
  packed = Encoder.new(none, adapt: true).finish()
  expect packed.sizes.model_bytes == 7 and packed.sizes.stored_blocks == 0
  expect bitsback.decompress(packed.bytes).is_empty()
}

type SmallBlock = Int where 1 <= it <= 40

test "any symbols come back within the limits, with any model and block size" (
  states: bitsback.StateCount,
  seed: u32,
  strangers: List<u8>,
  count: u8,
  block_size: SmallBlock,
) {
  model = samples.random_model(states, seed)
  expect adapted(samples.outputs_of(model, count, seed) + strangers, model, block_size) succeeds
}

// The blurry model's moods, in three other codes for each number.
fn recoded(count: Size, number: u8) -> List<u8> { blurry(count).map(symbol => symbol + 3 * number) }

test "new codes get a model, which is used again when they return" {
  (before, after) = (blurry(2000), recoded(2000, 1))
  sizes = adapted(before + after + before + after, samples.blurry_model(), 2000).sizes
  expect sizes.new_models == 1 and sizes.stored_blocks == 0

  // That beats noticing the change myself, and starting another stream.
  first = bitsback.compress(before + before, samples.blurry_model(), 2000)
  second = bitsback.compress(after + after, bitsback.fit(after), 2000)
  expect sizes.kept <= first.bytes.size + second.bytes.size
}

test "small blocks adapt, though none of them could pay for a model" {
  // Storing saves nothing over the flat model, so only the byte for each block can pay.
  block_size = each(4, 16)
  sizes = adapted(blurry(4000), bitsback.fit([]), block_size).sizes
  expect sizes.new_models >= 1 and sizes.kept < sizes.without_adapting - 1000
}

test "the limits hold wherever a stream of small blocks ends" {
  for count in 240..=400 by 8 { expect adapted(blurry(count), bitsback.fit([]), 8) succeeds }
}

test "the last block gets a model only if it pays for it" {
  expect adapted(recoded(100, 1), samples.blurry_model(), 500).sizes.new_models == 1
  expect adapted(recoded(10, 1), samples.blurry_model(), 500).sizes.new_models == 0
}

test "a model that's in use outlasts any number of others, and so does the starting one" {
  var symbols = List<u8>()
  for number in 2..=13 { symbols += recoded(300, 1) + recoded(300, u8(number)) }
  sizes = adapted(symbols + blurry(300), samples.blurry_model(), 300).sizes
  expect sizes.new_models == 13 and sizes.stored_blocks == 0
}

// Blocks of 300: by the starting model, by a new one, stored, by that model again, and stored.
pub fn a_bit_of_everything() -> List<u8> {
  blurry(300) + "x".repeat(300).bytes + noise(300) + "x".repeat(300).bytes + noise(20)
}

// Returns the stream's header, and then each block's frame.
fn parts_of(symbols: [u8]) -> List<List<u8>> {
  var encoder = Encoder.new(samples.blurry_model(), 300, adapt: true)
  var parts: List<List<u8>> = [encoder.write([])]
  for block in symbols.chunks(300) { parts.push(encoder.write(block)) }
  rest = encoder.finish()
  expect rest.sizes.new_models == 1 and rest.sizes.stored_blocks == 2
  parts[parts.size - 1] = rest.bytes
  parts
}

test "a stream with a new model and a stored block is refused if it's cut, goes on or is too long" {
  symbols = a_bit_of_everything()
  bytes = parts_of(symbols).flatten()
  for size in 0..bytes.size { expect bitsback.decompress(bytes[..size]) fails :truncated }
  expect bitsback.decompress(bytes + [0]) fails :trailing_bytes(_)
  expect bitsback.decompress(bytes, symbols.size) == symbols
  for limit in [299, 599, 899, 1199, symbols.size - 1] {
    expect bitsback.decompress(bytes, limit) fails :too_many_symbols(_)
  }
}

test "with a bit flipped, it gives every block before the damage, and never a wrong symbol" {
  symbols = a_bit_of_everything()
  parts = parts_of(symbols)
  part = each(0..parts.size)
  expect_safe_flips(parts, part, symbols, safe: 300 * max(part - 1, 0))
}

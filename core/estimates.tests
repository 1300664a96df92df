import random
import ./model { StateCount }
import ./textbook
import ./samples

test "a block's information is what the textbook says" (
  states: StateCount,
  seed: u32,
  symbols: List<u8>,
) {
  model = samples.random_model(states, seed)
  block = samples.outputs_of(model, 100, seed) + symbols
  expect (information(Chances.of(model), block) - textbook.information(model, block)).abs() < 0.01
}

test "a block goes to the model that suits it, and never costs more than storing it" {
  models = [Chances.of(samples.random_model(2, 1)), Chances.of(samples.blurry_model())]
  expect of_block(models, "aaabbcbb", by_starting: 128.0).slot == 1
  expect of_block(models, "aaabbcbb", by_starting: 15.0)
    == Estimate { slot: 0, bits: 15.0, lead: 0.0 }
  expect of_blocks(models, "????????", block_size: 4) == 80.0
}

test "a tally, worked by hand" {
  tally = Tally.of("aabc")
  expect (tally.bits() - 6.0).abs() < 0.1 and tally.model_bits() == 48.0
}

test "the predictor sees a cycle of eight, though the last two symbols say nothing of the next" {
  expect by_recent_symbols("aaababbb".repeat(max_predicted_size / 8)) < 8192.0 / 20.0
}

test "pairs show two moods of 128 codes, and no order in noise" {
  var rng = random.new(1)
  noise = rng.bytes(65_536)
  two_moods = List.filled_by(noise.size, i => (noise[i] & 254) | u8(i / 200 % 2))
  expect by_pairs(noise, 8192).all(bits => bits > 8.0 * 8192.0)
  expect by_pairs(two_moods, 8192).all(bits => 7.0 < bits / 8192.0 < 7.7)
}

test "the predictor sees order in the last two symbols, and none in noise" {
  var rng = random.new(1)
  expect by_recent_symbols("aabb".repeat(max_predicted_size / 4)) < 8192.0 / 20.0
  expect by_recent_symbols(List.filled_by(max_predicted_size, i => u8.wrap(i))) < 3.0 * 8192.0
  expect by_recent_symbols(rng.bytes(max_predicted_size)) > 8.0 * 8192.0
}

import ./model { StateCount }
import ./plain
import ./samples

test "a block's information is what the textbook says" (
  states: StateCount,
  seed: u32,
  symbols: List<u8>,
) {
  model = samples.random_model(states, seed)
  block = samples.outputs_of(model, 100, seed) + symbols
  expect (information(Chances.of(model), block) - plain.information(model, block)).abs() < 0.01
}

test "a block goes to the model that suits it, and never costs more than storing it" {
  models = [Chances.of(samples.random_model(2, 1)), Chances.of(samples.blurry_model())]
  expect of_block(models, "aaabbcbb").slot == 1
  expect of_block(models, "????").bits == 40.0
}

test "a tally, worked by hand" {
  tally = Tally.of("aabc")
  expect (tally.bits() - 6.0).abs() < 0.1 and tally.model_bits() == 48.0
}

// Models and sequences that several modules' tests share.

import random
import ./model { Model, StateWeights, alphabet_size }

// Two moods that output the same symbols, so that many paths explain each sequence.
pub fn blurry_model() -> Model {
  Model.of_weights([
    StateWeights { transitions: [9, 1], outputs: [('a', 8), ('b', 2)] },
    StateWeights { transitions: [2, 8], outputs: [('a', 2), ('b', 6), ('c', 2)] },
  ]) else never
}

// Its weights range from zero to billions, so that it has both tiny and overwhelming chances.
pub fn random_model(states: Size, seed: u32) -> Model {
  var rng = random.new(seed)
  Model.of_weights(List.filled_by(states, _ => StateWeights {
    transitions: List.filled_by(states, _ => random_weight(edit rng)),
    outputs: List.filled_by(rng.below(9), _ => (u8(rng.below(6) * 51), random_weight(edit rng))),
  })) else never
}

fn random_weight(edit rng: random.Rng) -> u32 {
  u32(rng.below(rng.choice([1, 100, 100, 1 << 32]) else never))
}

// Runs a model, and returns what it outputs.
pub fn outputs_of(model: Model, count: Size, seed: u32) -> List<u8> {
  var rng = random.new(seed), state = 0
  List.filled_by(count, _ => {
    state = model.transitions[state].symbol_at(u16.wrap(rng.next()))
    model.outputs[state].symbol_at(u16.wrap(rng.next()))
  })
}

// Symbols that the blurry model suits.
pub fn blurry(count: Size) -> List<u8> { outputs_of(blurry_model(), count, 1) }

pub fn noise(count: Size) -> List<u8> {
  var rng = random.new(count)
  rng.bytes(count)
}

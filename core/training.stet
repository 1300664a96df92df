// Improves a model by the Baum-Welch algorithm: count how often each transition and each output is
// expected to have happened, and make those counts the new weights.

import ./chances { Chances, Matrix, Row, boost, boost_bits, times, times_matrix, zeros }
import ./model { Model, StateWeights, alphabet_size, max_states }

// A model, and how many bits it needs for the pieces that it was trained on.
pub data Trained { model: Model, bits: F64 }

// Trains on pieces of a sequence, for `rounds` rounds or until a round saves under `min_gain` bits.
// The pieces should have a few thousand symbols at most, since each is counted in 32-bit floats.
pub fn train(take model: Model, pieces: [[u8]], rounds: Size, min_gain: F64) -> Trained {
  var counts = Counts.of(model, pieces)
  var best = Trained { model, bits: counts.bits }
  for _ in 0..rounds {
    next = counts.to_model(best.model.states())
    counts = Counts.of(next, pieces)

    // Rounding to frequencies can make a round slightly worse.
    gain = best.bits - counts.bits
    if gain > 0.0 { best = Trained { model: next, bits: counts.bits } }
    if gain < min_gain { break }
  }

  best
}

// Returns a model that has forgotten the outputs that are too rare to pay for their own bytes.
pub fn prune(model: Model, pieces: [[u8]]) -> Trained {
  var counts = Counts.of(model, pieces)
  for state in 0..model.states() {
    for symbol, edit row in counts.outputs {
      bits_saved = row[state] * F64(model.output_frequency(state, u8(symbol))).log2()
      if bits_saved < bits_per_frequency { row[state] = 0.0 }
    }
  }

  pruned = counts.to_model(model.states())
  Trained { model: pruned, bits: Counts.of(pruned, pieces).bits }
}

// About what one more frequency adds to a model's bytes.
pub const bits_per_frequency = 16.0

data Counts {
  bits: F64 = 0.0,
  transitions: [[F64; max_states]; max_states] = [[0.0; max_states]; max_states],
  outputs: [[F64; max_states]; alphabet_size] = [[0.0; max_states]; alphabet_size],
}

fn Counts.of(model: Model, pieces: [[u8]]) -> Counts {
  chances = Chances.of(model)
  var counts = Counts {}
  for piece in pieces { counts.add(chances, piece) }
  counts
}

simd fn Counts.add(edit self, chances: Chances, piece: [u8]) {
  var beliefs = List.filled(piece.size + 1, chances.first)
  var was_boosted = List.filled(piece.size, false), belief = copy chances.first
  for i, symbol in piece {
    was_boosted[i] = chances.advance(edit belief, symbol)
    beliefs[i + 1] = belief
  }

  total = beliefs[piece.size].sum()
  @bits += F64(boost_bits * was_boosted.count(was => was)) - F64(total).log2()

  // `future` is the chance of the later symbols from each state. It repeats the belief's boosts, so
  // the product of the two is always each state's chance given the whole piece.
  backward = transposed(chances.transitions)
  var future: Row = [1.0 / total; max_states]
  var moves = [zeros; max_states], outputs = [zeros; alphabet_size]
  for i, symbol in reverse piece {
    visits = times(beliefs[i + 1], future)
    for k in 0..max_states { outputs[symbol][k] += visits[k] }

    if was_boosted[i] { future = times(future, [boost; max_states]) }
    arriving = times(future, chances.outputs[symbol])
    for from in 0..max_states {
      for k in 0..max_states { moves[from][k] += beliefs[i][from] * arriving[k] }
    }

    future = times_matrix(arriving, backward)
  }

  for from, row in moves {
    for k in 0..max_states {
      @transitions[from][k] += F64(row[k] * chances.transitions[from][k])
    }
  }

  for symbol, row in outputs {
    for k in 0..max_states { @outputs[symbol][k] += F64(row[k]) }
  }
}

fn transposed(matrix: Matrix) -> Matrix {
  var result = [zeros; max_states]
  for i in 0..max_states {
    for k in 0..max_states { result[k][i] = matrix[i][k] }
  }

  result
}

fn Counts.to_model(self, states: Size) -> Model {
  model_of(
    List.filled_by(states, state => copy @transitions[state][..states]),
    List.filled_by(states, state => @outputs.map(row => row[state])),
  )
}

// Rounds a model that has a list of weights for each state's transitions, and one for its outputs.
pub fn model_of(transitions: [List<F64>], outputs: [List<F64>]) -> Model {
  states = List.filled_by(transitions.size, state => {
    weights = whole_weights(outputs[state])
    StateWeights {
      transitions: whole_weights(transitions[state]),
      outputs: List.filled_by(weights.size, symbol => (u8(symbol), weights[symbol])),
    }
  })

  Model.of_weights(states) else panic("there are 1 to 8 states, with a transition for each pair")
}

fn whole_weights(weights: [F64]) -> List<u32> {
  total = weights.sum()
  if total == 0.0 { return List.filled(weights.size, u32(0)) }
  weights.map(weight => u32((weight / total * 1e9).to_int() else panic("weights are finite")))
}

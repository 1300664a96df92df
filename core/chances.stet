// A model's chances as floats, with one vector lane for each state, and the forward filter that
// works out which state a sequence is probably in.
//
// A decoder has to repeat its encoder's filter to the last bit. It does, on any machine, because
// only IEEE sums, products and quotients are used, and nothing comes near underflow. So the order
// of the sums here is part of the format.

import ./model { Model, alphabet_size, max_states }
import ./stack { slot_count }

// A number for each state. The lanes of states that the model doesn't have hold zero.
pub type Row = [F32; max_states]
pub type Matrix = [Row; max_states]

pub const zeros: Row = [0.0; max_states]

// A power of two, so that multiplying by it rounds nothing.
pub const boost_bits = 64
pub const boost = F32(2.0.powi(boost_bits))

pub data Chances {
  first: Row = zeros,
  transitions: Matrix = [zeros; max_states],  // From the row's state to the lane's.
  outputs: [Row; alphabet_size] = [zeros; alphabet_size],
}

pub fn Chances.of(model: Model) -> Chances {
  var chances = Chances {}
  for state in 0..model.states() {
    chances.first[state] = F32(model.first.spans[state].size) / F32(slot_count)
    for to, span in model.transitions[state].spans {
      chances.transitions[state][to] = F32(span.size) / F32(slot_count)
    }

    for symbol, span in model.outputs[state].spans {
      chances.outputs[symbol][state] = F32(span.size) / F32(slot_count)
    }
  }

  chances
}

// Moves a belief past one more symbol. A belief is in proportion to the chance of each state, given
// the symbols so far. Returns whether it was also multiplied by `boost`.
//
// Boosting now and then is much faster than dividing by the total each time. No chance is under
// 2^-16, so it keeps the total between 2^-16 and 2^80, and each state above 2^-32 of the total.
pub inline fn Chances.advance(self, edit belief: Row, symbol: u8) -> Bool {
  expected = times_matrix(belief, @transitions)
  belief = times(expected, @outputs[symbol])

  is_faint = expected[0] < 1.0
  if is_faint {
    for k in 0..max_states { belief[k] *= boost }
  }

  is_faint
}

pub inline fn times(a: Row, b: Row) -> Row {
  var product = zeros
  for k in 0..max_states { product[k] = a[k] * b[k] }
  product
}

// Returns the sum of a matrix's rows, each multiplied by its weight. The sum is a tree, so that its
// additions can overlap.
pub inline fn times_matrix(w: Row, m: Matrix) -> Row {
  var sum = zeros
  for k in 0..max_states {
    low = (w[0] * m[0][k] + w[1] * m[1][k]) + (w[2] * m[2][k] + w[3] * m[3][k])
    high = (w[4] * m[4][k] + w[5] * m[5][k]) + (w[6] * m[6][k] + w[7] * m[7][k])
    sum[k] = low + high
  }

  sum
}

// A model's chances as floats, with one vector lane for each state, and the forward filter that
// works out which state a sequence is probably in.
//
// A decoder has to repeat its encoder's filter to the last bit. It does, on any machine, because
// only IEEE sums, products and quotients are used, and nothing comes near underflow. So the order
// of the sums here is part of the format.

part proofs/chances

must not panic

import ./model { Model, StateCount, alphabet_size, max_states }
import ./frequencies { Table, leaves_a_slot_each }
import ./stack { Span, slot_count }

// A number for each state. The lanes of states that the model doesn't have hold zero.
pub type Row = [F32; max_states]
pub type Matrix = [Row; max_states]

pub const zeros: Row = [0.0; max_states]

// A power of two, so that multiplying by it rounds nothing.
pub const boost_bits = 64
pub const boost = F32(2.0.powi(boost_bits))

pub type Chances {
  pub readonly states: StateCount,
  pub readonly first: Row,
  pub readonly transitions: Matrix,  // From the row's state to the lane's.
  pub readonly outputs: [Row; alphabet_size],
}
  claim is_belief(@first, @states)
  claim every from in 0..max_states {
    are_chances(@transitions[from], if from < @states { @states } else { 0 }, 1.0)
      and total_of(@transitions[from]) <= 1.0001
  }
  claim every symbol in 0..alphabet_size {
    are_chances(@outputs[symbol], @states, max_output_chance)
  }

// The other 255 symbols have a slot each.
const max_output_chance: F32 = 0.997

// Each state's lane has a chance of at least about 2^-16, and the other lanes have zero.
pub spec fn are_chances(row: Row, states: Int, most: F32) -> Bool {
  every k in 0..max_states {
    if k < states { 1.5e-5 <= row[k] <= most } else { row[k] == 0.0 }
  }
}

// A belief stays far from both underflow and overflow.
pub spec fn is_belief(belief: Row, states: Int) -> Bool {
  (every k in 0..max_states {
    0.0 <= belief[k] <= 2e24 and (k < states or belief[k] == 0.0)
  })
    and belief[0] >= 1e-5
    and total_of(belief) <= 1.9e24
}

pub spec fn total_of(row: Row) -> F64 {
  F64(row[0])
    + F64(row[1])
    + F64(row[2])
    + F64(row[3])
    + F64(row[4])
    + F64(row[5])
    + F64(row[6])
    + F64(row[7])
}

pub fn Chances.of(model: Model) -> Chances {
  claim result.states == model.states()

  states = model.states()
  var transitions = [zeros; max_states], outputs = [zeros; alphabet_size]
  for state in 0..states {
    invariant every from in 0..max_states {
      are_chances(transitions[from], if from < state { states } else { 0 }, 1.0)
        and total_of(transitions[from]) <= 1.0001
    }

    transitions[state] = row_of(model.transitions[state])
  }

  for state, table in model.outputs {
    for symbol, span in table.spans {
      invariant every i, row in outputs {
        are_chances(row, state + Int(i < symbol), max_output_chance)
      }

      proof leaves_a_slot_each(table, symbol)
      outputs[symbol][state] = chance_of(span)
    }
  }

  Chances { states, first: row_of(model.first), transitions, outputs }
}

fn row_of(table: Table) -> Row {
  require table.spans.size <= max_states
  claim are_chances(result, table.spans.size, 1.0) and total_of(result) <= 1.0001

  var row = zeros
  for k, span in table.spans {
    invariant are_chances(row, k, 1.0)
    invariant every i in 0..k { F64(row[i]) <= F64(table.spans[i].size) / 65536.0 + 5e-7 }

    row[k] = chance_of(span)
  }

  proof a_row_adds_up(table, row)
  row
}

fn chance_of(span: Span) -> F32 {
  claim 1.5e-5 <= result <= 1.0
  claim F64(result) <= F64(span.size) / 65536.0 + 5e-7
  claim if span.size <= slot_count - 255 { result <= max_output_chance }

  F32(span.size) / F32(slot_count)
}

// Moves a belief past one more symbol. A belief is in proportion to the chance of each state, given
// the symbols so far. Returns whether it was also multiplied by `boost`.
//
// Boosting now and then is much faster than dividing by the total each time. No chance is under
// 2^-16, so it keeps the total between 2^-16 and 2^80, and each state above 2^-32 of the total.
pub inline fn Chances.advance(self, edit belief: Row, symbol: u8) -> Bool {
  claim if is_belief(old belief, @states) { is_belief(belief, @states) }

  expected = times_matrix(belief, @transitions)
  belief = times(expected, @outputs[symbol])
  proof if is_belief(old belief, @states) {
    after_a_symbol(self, old belief, symbol, expected, belief)
  }

  is_faint = expected[0] < 1.0
  if is_faint {
    spec faint = belief
    for k in 0..max_states { belief[k] *= boost }
    proof if is_faint_belief(faint, @states) { a_boost_restores_it(faint, belief, @states) }
  }

  is_faint
}

pub spec fn Chances.advanced(self, belief: Row, symbol: u8) -> Row {
  opaque

  claim if is_belief(belief, @states) { is_belief(result, @states) }

  var next = belief
  _ = @advance(edit next, symbol)
  next
}

pub inline fn times(a: Row, b: Row) -> Row {
  claim every k in 0..max_states { identical(result[k], a[k] * b[k]) }

  var product = zeros
  for k in 0..max_states { product[k] = a[k] * b[k] }
  product
}

// Returns the sum of a matrix's rows, each multiplied by its weight. The sum is a tree, so that its
// additions can overlap.
pub inline fn times_matrix(w: Row, m: Matrix) -> Row {
  claim every k in 0..max_states { identical(result[k], lane_sum(w, m, k)) }

  var sum = zeros
  for k in 0..max_states {
    low = (w[0] * m[0][k] + w[1] * m[1][k]) + (w[2] * m[2][k] + w[3] * m[3][k])
    high = (w[4] * m[4][k] + w[5] * m[5][k]) + (w[6] * m[6][k] + w[7] * m[7][k])
    sum[k] = low + high
  }

  sum
}

pub spec fn lane_sum(w: Row, m: Matrix, k: Int) -> F32 {
  require 0 <= k < max_states

  tree_sum(terms_of(w, m, k))
}

spec fn terms_of(w: Row, m: Matrix, k: Int) -> Row {
  require 0 <= k < max_states

  [
    w[0] * m[0][k],
    w[1] * m[1][k],
    w[2] * m[2][k],
    w[3] * m[3][k],
    w[4] * m[4][k],
    w[5] * m[5][k],
    w[6] * m[6][k],
    w[7] * m[7][k],
  ]
}

spec fn tree_sum(t: Row) -> F32 {
  ((t[0] + t[1]) + (t[2] + t[3])) + ((t[4] + t[5]) + (t[6] + t[7]))
}

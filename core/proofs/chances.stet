// Why a belief never underflows or overflows, however the floats round.

part of chances

// Transitions only share a belief's total among the states, apart from rounding.
proof fn moving_keeps_the_total(belief: Row, transitions: Matrix, expected: Row) {
  require every i in 0..max_states {
    0.0 <= belief[i] <= 2e24
      and are_fractions(transitions[i])
      and total_of(transitions[i]) <= 1.0001
  }

  require every k in 0..max_states { identical(expected[k], lane_sum(belief, transitions, k)) }
  claim total_of(expected) <= total_of(belief) * 1.001 + 1e-20
}

// Any state can move to state 0, so its lane is only small if the whole belief is.
proof fn first_lane_follows_the_total(belief: Row, transitions: Matrix) {
  require belief[0] >= 1e-5
  require every i in 0..max_states {
    0.0 <= belief[i] <= 2e24
      and 0.0 <= transitions[i][0] <= 1.0
      and (belief[i] == 0.0 or transitions[i][0] >= 1.5e-5)
  }

  claim F64(lane_sum(belief, transitions, 0)) >= total_of(belief) * 1.4e-5
  claim lane_sum(belief, transitions, 0) >= 1e-10

  terms = terms_of(belief, transitions, 0)
  prove every i in 0..max_states { is_share_of(terms[i], belief[i]) } by {
    a_term_is_a_share(belief[i], transitions[i][0])
  }

  shares_add_up(terms, belief)
}

spec fn is_share_of(term: F32, weight: F32) -> Bool {
  0.0 <= weight <= 2e24 and 0.0 <= term <= 2e24 and F64(term) >= F64(weight) * 1.45e-5 - 1e-30
}

proof fn a_term_is_a_share(weight: F32, chance: F32) {
  require 0.0 <= weight <= 2e24, 0.0 <= chance <= 1.0, weight == 0.0 or chance >= 1.5e-5
  claim is_share_of(weight * chance, weight)
}

proof fn shares_add_up(terms: Row, belief: Row) {
  require belief[0] >= 1e-5, every i in 0..max_states { is_share_of(terms[i], belief[i]) }
  claim F64(tree_sum(terms)) >= total_of(belief) * 1.4e-5 and tree_sum(terms) >= 1e-10
}

// An output takes away more than rounding can add.
proof fn an_output_shrinks_the_total(expected: Row, output: Row, belief: Row) {
  require every k in 0..max_states {
    0.0 <= expected[k] <= 2e25
      and 0.0 <= output[k] <= max_output_chance
      and identical(belief[k], expected[k] * output[k])
  }

  claim total_of(belief) <= total_of(expected) * 0.998 + 1e-20
  claim every k in 0..max_states { 0.0 <= belief[k] <= 2e25 }
  claim every k in 0..max_states { output[k] != 0.0 or belief[k] == 0.0 }
}

proof fn no_lane_passes_the_total(row: Row) {
  require every k in 0..max_states { 0.0 <= row[k] <= 2e25 }
  claim total_of(row) >= 0.0 and (row[0] < 1e-5 or total_of(row) >= 9e-6)
  claim if total_of(row) <= 1.9e24 {
    every k in 0..max_states { row[k] <= 2e24 }
  }

  claim if total_of(row) <= 7.5e4 {
    every k in 0..max_states { row[k] <= 8e4 }
  }
}

// What's known of a belief once it has passed a symbol, before any boost.
proof fn after_a_symbol(chances: Chances, before: Row, symbol: u8, expected: Row, after: Row) {
  require is_belief(before, chances.states)
  require every k in 0..max_states {
    identical(expected[k], lane_sum(before, chances.transitions, k))
      and identical(after[k], expected[k] * chances.outputs[symbol][k])
  }

  claim if expected[0] < 1.0 {
    is_faint_belief(after, chances.states)
  } else {
    is_belief(after, chances.states)
  }

  prove every i in 0..max_states { are_fractions(chances.transitions[i]) }
  prove every k in 0..max_states { 0.0 <= expected[k] <= 2e25 } by {
    lane_is_bounded(before, chances.transitions, k)
  }

  moving_keeps_the_total(before, chances.transitions, expected)
  first_lane_follows_the_total(before, chances.transitions)
  an_output_shrinks_the_total(expected, chances.outputs[symbol], after)
  no_lane_passes_the_total(after)
  no_lane_passes_the_total(expected)
  no_lane_passes_the_total(before)
  totals_compare(total_of(before), total_of(expected), total_of(after), expected[0])
  first_lane_survives(expected[0], chances.outputs[symbol][0])
  prove every k in 0..max_states { k < chances.states or after[k] == 0.0 }
}

proof fn totals_compare(before: F64, expected: F64, after: F64, first_lane: F32) {
  require 9e-6 <= before <= 1.9e24, 0.0 <= expected <= before * 1.001 + 1e-20
  require after <= expected * 0.998 + 1e-20, F64(first_lane) >= before * 1.4e-5
  claim after <= before and (first_lane >= 1.0 or before <= 7.5e4)
}

proof fn first_lane_survives(expected: F32, output: F32) {
  require 1e-10 <= expected <= 2e25, 1.5e-5 <= output <= 1.0
  claim expected * output >= 1e-15 and (expected < 1.0 or expected * output >= 1e-5)
}

spec fn is_faint_belief(belief: Row, states: Int) -> Bool {
  (every k in 0..max_states { 0.0 <= belief[k] <= 8e4 and (k < states or belief[k] == 0.0) })
    and belief[0] >= 1e-15
    and total_of(belief) <= 7.5e4
}

proof fn a_boost_restores_it(faint: Row, boosted: Row, states: Int) {
  require is_faint_belief(faint, states)
  require every k in 0..max_states { identical(boosted[k], faint[k] * boost) }
  claim is_belief(boosted, states)
}

pub spec fn are_fractions(row: Row) -> Bool {
  every k in 0..max_states { 0.0 <= row[k] <= 1.0 }
}

pub proof fn lane_is_bounded(w: Row, m: Matrix, k: Int) {
  require 0 <= k < max_states
  require every i in 0..max_states { 0.0 <= w[i] <= 2e24 and 0.0 <= m[i][k] <= 1.0 }
  claim 0.0 <= w[0] * m[0][k] <= lane_sum(w, m, k) <= 2e25
}

// Rounding never turns a larger product or sum into a smaller one.
pub proof fn a_larger_lane_has_a_larger_sum(w: Row, m: Matrix, j: Int, k: Int) {
  require 0 <= j < max_states, 0 <= k < max_states
  require every i in 0..max_states { 0.0 <= w[i] <= 2e24 and 0.0 <= m[i][j] <= m[i][k] <= 1.0 }
  claim lane_sum(w, m, j) <= lane_sum(w, m, k)

  prove every i in 0..max_states {
    0.0 <= terms_of(w, m, j)[i] <= terms_of(w, m, k)[i] <= 2e24
  } by {
    products_keep_order(w[i], m[i][j], m[i][k])
  }

  sums_keep_order(terms_of(w, m, j), terms_of(w, m, k))
}

proof fn products_keep_order(weight: F32, less: F32, more: F32) {
  require 0.0 <= weight <= 2e24, 0.0 <= less <= more <= 1.0
  claim 0.0 <= weight * less <= weight * more <= 2e24
}

proof fn sums_keep_order(a: Row, b: Row) {
  require every i in 0..max_states { 0.0 <= a[i] <= b[i] <= 2e24 }
  claim tree_sum(a) <= tree_sum(b)

  prove 0.0 <= a[0] + a[1] <= b[0] + b[1] <= 4.1e24
  prove 0.0 <= a[2] + a[3] <= b[2] + b[3] <= 4.1e24
  prove 0.0 <= a[4] + a[5] <= b[4] + b[5] <= 4.1e24
  prove 0.0 <= a[6] + a[7] <= b[6] + b[7] <= 4.1e24
  prove 0.0 <= (a[0] + a[1]) + (a[2] + a[3]) <= (b[0] + b[1]) + (b[2] + b[3]) <= 9e24
  prove 0.0 <= (a[4] + a[5]) + (a[6] + a[7]) <= (b[4] + b[5]) + (b[6] + b[7]) <= 9e24
}

// The chances of a table add up to 1, apart from rounding.
proof fn a_row_adds_up(table: Table, row: Row) {
  require table.spans.size <= max_states
  require every k in 0..max_states {
    0.0 <= row[k] <= 1.0
      and F64(row[k]) <= F64(slots_before(table, k + 1) - slots_before(table, k)) / 65536.0 + 5e-7
  }

  claim total_of(row) <= 1.0001
}

spec fn slots_before(table: Table, k: Int) -> Int {
  claim 0 <= result <= slot_count

  if 0 <= k < table.spans.size { table.spans[k].start } else { slot_count }
}

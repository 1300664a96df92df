// Why the floats give every state a slot, however they round.

part of bits_back

// Each row rises from lane to lane, and stops rising at the model's last state.
spec fn makes_running_totals(matrix: Matrix, states: Int) -> Bool {
  matrix[0][0] >= 1.5e-5 and every i in 0..max_states {
    every k in 0..max_states {
      0.0 <= matrix[i][0] <= matrix[i][k] <= matrix[i][max_states - 1] <= 1.0
        and (k == 0 or matrix[i][k - 1] <= matrix[i][k])
        and (k < states - 1 or matrix[i][k] == matrix[i][max_states - 1])
    }
  }
}

spec fn are_running_totals(totals: Row, states: Int) -> Bool {
  1e-10 <= totals[max_states - 1] <= 2e25 and every k in 0..max_states {
    0.0 <= totals[k] <= totals[max_states - 1]
      and (k == 0 or totals[k - 1] <= totals[k])
      and (k < states - 1 or totals[k] >= totals[max_states - 1])
  }
}

proof fn totals_rise(belief: Row, matrix: Matrix, states: Int, totals: Row) {
  require is_belief(belief, states), makes_running_totals(matrix, states)
  require every k in 0..max_states { identical(totals[k], lane_sum(belief, matrix, k)) }
  claim are_running_totals(totals, states)

  last = max_states - 1
  prove every k in 0..max_states { 0.0 <= totals[k] <= 2e25 } by {
    chances.lane_is_bounded(belief, matrix, k)
  }

  prove totals[last] >= 1e-10 by {
    chances.lane_is_bounded(belief, matrix, last)
    a_product_is_not_tiny(belief[0], matrix[0][last])
  }

  prove every k in 1..max_states { totals[k - 1] <= totals[k] } by {
    chances.a_larger_lane_has_a_larger_sum(belief, matrix, k - 1, k)
  }

  prove every k in 0..max_states {
    if k >= states - 1 { totals[last] <= totals[k] }
  } by {
    chances.a_larger_lane_has_a_larger_sum(belief, matrix, last, k)
  }
}

proof fn a_product_is_not_tiny(weight: F32, chance: F32) {
  require 1e-5 <= weight <= 2e24, 1.5e-5 <= chance <= 1.0
  claim weight * chance >= 1e-10
}

// How many of the spare slots a running total stands for.
spec fn slots_for(total: F32, whole: F32, spare: Int) -> Int {
  opaque

  require 0 <= spare <= slot_count

  nearest_integer(total * (F32(spare) / whole))
}

proof fn rising_totals_give_ends(totals: Row, states: Int, ends: Ends) {
  require 1 <= states <= max_states, are_running_totals(totals, states)

  spec spare = slot_count - states
  spec whole = totals[max_states - 1]

  require every k in 0..max_states { ends[k] == slots_for(totals[k], whole, spare) + k + 1 }

  claim are_ends(ends, states)

  the_whole_gets_every_slot(whole, spare)
  more_gets_no_fewer(totals[0], whole, whole, spare)
  prove every k in 1..states { ends[k - 1] < ends[k] <= slot_count }
}

proof fn more_gets_no_fewer(less: F32, more: F32, whole: F32, spare: Int) {
  require 0.0 <= less <= more <= whole, 1e-10 <= whole <= 2e25
  require slot_count - max_states <= spare < slot_count
  claim 0 <= slots_for(less, whole, spare) <= slots_for(more, whole, spare)

  scale = F32(spare) / whole
  rounding_keeps_order(less * scale, more * scale)
}

// Scaling is off by much less than half a slot, so rounding makes it exact.
proof fn the_whole_gets_every_slot(whole: F32, spare: Int) {
  require 1e-10 <= whole <= 2e25, slot_count - max_states <= spare < slot_count
  claim slots_for(whole, whole, spare) == spare

  scaled = whole * (F32(spare) / whole)
  scaling_is_close(whole, spare)
  rounding_keeps_order(F32(spare) - 0.25, scaled)
  a_quarter_is_rounded_off()
}

proof fn scaling_is_close(whole: F32, spare: Int) {
  require 1e-10 <= whole <= 2e25, slot_count - max_states <= spare < slot_count
  claim 0.0 <= F32(spare) / whole <= 1e15
  claim 0.0 <= F32(spare) - 0.25 <= whole * (F32(spare) / whole) <= F32(spare) + 0.25 <= 7e4
}

proof fn a_quarter_is_rounded_off() {
  claim every n in slot_count - max_states..slot_count {
    nearest_integer(F32(n) - 0.25) == n and nearest_integer(F32(n) + 0.25) == n
  }
}

proof fn rounding_keeps_order(x: F32, y: F32) {
  require 0.0 <= x <= y <= 7e4
  claim nearest_integer(x) <= nearest_integer(y)

  prove 8_388_608.0 <= x + F32(1 << 23) <= y + F32(1 << 23) <= 9e6
}

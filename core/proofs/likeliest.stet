// Why the search for the likeliest path never wraps, and never picks a state that the model lacks.

part of likeliest

spec fn is_cost(cost: Int, is_in_model: Bool) -> Bool {
  0 <= cost <= 16 * one_bit and cost % max_states == 0 and (is_in_model or cost == 16 * one_bit)
}

// The first `marked` rows of transitions have their state in their low bits.
spec fn Costs.are_for(self, states: Int, marked: Int) -> Bool {
  (every k in 0..max_states { is_cost(@first[k], k < states) })
    and (every symbol in 0..alphabet_size {
      every k in 0..max_states { is_cost(@outputs[symbol][k], k < states) }
    })
    and every from in 0..max_states {
      every k in 0..max_states {
        is_cost(
          @transitions[from][k] - if from < marked { from } else { 0 },
          from < states and k < states,
        )
      }
    }
}

// The costs are within 32 bits of zero and of each other, and no missing state beats state 0.
spec fn are_best_costs(best: CostRow, states: Int) -> Bool {
  every k in 0..max_states {
    -32 * one_bit <= best[k] <= 32 * one_bit
      and best[k] % max_states == 0
      and (k < states or best[k] >= best[0])
      and every j in 0..max_states { best[k] - best[j] <= 32 * one_bit }
  }
}

spec fn is_cheapest(cost: Int, best: CostRow, t: [CostRow; max_states], k: Int) -> Bool {
  require 0 <= k < max_states

  (every i in 0..max_states { cost <= best[i] + t[i][k] })
    and any i in 0..max_states { cost == best[i] + t[i][k] }
}

proof fn a_step_stays_in_range(
  costs: Costs,
  states: Int,
  symbol: u8,
  best: CostRow,
  arrivals: CostRow,
  next: CostRow,
) {
  require 1 <= states <= max_states,
    costs.are_for(states, marked: max_states),
    are_best_costs(best, states)
  require every k in 0..max_states {
    is_cheapest(arrivals[k], best, costs.transitions, k)
      and next[k] == (arrivals[k] & ~state_mask) +% (costs.outputs[symbol][k] -% best[0])
  }

  claim are_best_costs(next, states)
  claim every k in 0..max_states { 0 <= arrivals[k] & state_mask < states }

  // Nothing wraps, since each new cost is within one step of the cheapest old one.
  least = best[..].min() else 0

  prove every k in 0..max_states {
    next[k] == (arrivals[k] & ~state_mask) + costs.outputs[symbol][k] - best[0]
      and least - best[0] <= next[k] <= least - best[0] + 32 * one_bit
      and next[k] % max_states == 0
  }
}

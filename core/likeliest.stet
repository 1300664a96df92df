// The method that bits-back coding is compared with: send the single likeliest path, which the
// Viterbi algorithm finds, and then the symbols. It borrows nothing, and gets nothing back.

part proofs/likeliest

import ./model { Model, alphabet_size, max_states }
import ./stack { Bits, Popped, Span, Stack, slot_count }

// What a stack holds, if its top is a block of `count` symbols that was coded by this method.
internal spec fn popped(bits: Bits, model: Model, count: Int) -> Popped {
  opaque

  claim result.symbols.size == max(count, 0)

  popped_after(model.first.under(bits), model, model.first.top(bits), count)
}

spec fn popped_after(bits: Bits, model: Model, previous: Int, count: Int) -> Popped {
  require 0 <= previous < model.states()
  decreases count
  claim result.symbols.size == max(count, 0)

  if count <= 0 { return Popped { symbols: [], rest: bits } }
  state = model.transitions[previous].top(bits)
  moved = model.transitions[previous].under(bits)
  later = popped_after(model.outputs[state].under(moved), model, state, count - 1)
  later.after([model.outputs[state].top(moved)])
}

// Pushes a block of symbols. It needs 9 bytes of memory for each.
pub fn push(edit onto: Stack, model: Model, symbols: [u8]) {
  claim popped(onto.bits(), model, symbols.size) == Popped { symbols, rest: (old onto).bits() }
  claim onto.bits().byte_count() <= (old onto).bits().byte_count() + 4 * symbols.size + 2
  claim never panics except [cost_of]
  claim terminates

  states = path(model, symbols)
  for i, symbol in reverse symbols {
    invariant onto.bits().byte_count() <= (old onto).bits().byte_count() + 4 * (symbols.size - i)
    invariant if states[i] < model.states() {
      popped_after(onto.bits(), model, states[i], symbols.size - i)
        == Popped { symbols: symbols[i..], rest: (old onto).bits() }
    }

    model.outputs[states[i + 1]].push(edit onto, symbol)
    model.transitions[states[i]].push(edit onto, states[i + 1])
  }

  model.first.push(edit onto, states[0])
}

// Undoes a `push` of `count` symbols with the same model.
pub fn pop(edit from: Stack, model: Model, count: Size) -> List<u8> {
  claim popped((old from).bits(), model, count) == Popped { symbols: result, rest: from.bits() }
  claim result.size == count
  claim never panics
  claim terminates

  var symbols = List.filled(count, u8(0)), state = model.first.pop(edit from)
  for i, edit symbol in symbols {
    invariant popped((old from).bits(), model, count)
      == popped_after(from.bits(), model, state, count - i).after(symbols[..i])

    state = model.transitions[state].pop_guessing(edit from, state)
    symbol = model.outputs[state].pop(edit from)
  }

  symbols
}

// Returns the state before the first symbol, and then the state that outputs each symbol.
pub simd fn path(model: Model, symbols: [u8]) -> List<u8> {
  claim result.size == symbols.size + 1 and every state in result { state < model.states() }

  costs = Costs.of(model)

  // The cost of the best path to each state, less that of an earlier step, so that it stays small.
  var best = copy costs.first
  var came_from = List.filled(symbols.size, [u8(0); max_states])
  for i, symbol in symbols {
    invariant are_best_costs(best, model.states()) and came_from.size == symbols.size
    invariant every row in came_from {
      every k in 0..max_states { row[k] < model.states() }
    }

    arrivals = cheapest_arrivals(best, costs.transitions)
    spec before = best
    baseline = best[0]
    for k in 0..max_states { came_from[i][k] = u8.wrap(arrivals[k] & state_mask) }
    for k in 0..max_states {
      best[k] = (arrivals[k] & ~state_mask) +% (costs.outputs[symbol][k] -% baseline)
    }

    proof a_step_stays_in_range(costs, model.states(), symbol, before, arrivals, best)
  }

  var state = u8(best[..model.states()].find_min_by(cost => cost) else never)
  var states = List.filled(symbols.size + 1, state)
  for i in reverse 0..symbols.size {
    state = came_from[i][state]
    states[i] = state
  }

  states
}

// A cost is in units of 2^-23 of a bit, for each state. No step costs over 32 bits, so no number in
// the search passes 96 bits either way, and the wrapping operators never wrap.
type CostRow = [i32; max_states]
const one_bit = 1 << 23

// A transition's cost has the state that it leaves in its low bits. So one minimum finds both the
// best cost and where it came from, and a tie goes to the lowest state.
const state_mask: i32 = max_states - 1

// A state that the model doesn't have costs as much as a frequency of 1, so it never wins.
const dearest: CostRow = [16 * one_bit; max_states]

data Costs {
  first: CostRow = dearest,
  // From the row's state to the lane's.
  transitions: [CostRow; max_states] = [dearest; max_states],
  outputs: [CostRow; alphabet_size] = [dearest; alphabet_size],
}

fn Costs.of(model: Model) -> Costs {
  claim result.are_for(model.states(), marked: max_states)

  var costs = Costs {}
  for state in 0..model.states() {
    invariant costs.are_for(model.states(), marked: 0)

    costs.first[state] = cost_of(model.first.spans[state])
    for to, span in model.transitions[state].spans { costs.transitions[state][to] = cost_of(span) }

    for symbol, span in model.outputs[state].spans {
      if span.size > 1 { costs.outputs[symbol][state] = cost_of(span) }
    }
  }

  for state in 0..max_states {
    invariant costs.are_for(model.states(), marked: state)

    for k in 0..max_states { costs.transitions[state][k] += i32(state) }
  }

  costs
}

fn cost_of(span: Span) -> i32 {
  claim is_cost(result, is_in_model: true)

  bits = (F64(slot_count) / F64(span.size)).log2()
  cost = (bits * F64(one_bit)).to_int(0, 16 * one_bit) else panic("a cost is 0 to 16 bits")
  i32(cost) & ~state_mask
}

inline fn cheapest_arrivals(best: CostRow, t: [CostRow; max_states]) -> CostRow {
  proved require every i in 0..max_states {
    -32 * one_bit <= best[i] <= 32 * one_bit
      and every k in 0..max_states { 0 <= t[i][k] <= 17 * one_bit }
  }

  claim every k in 0..max_states { is_cheapest(result[k], best, t, k) }

  var cheapest = [i32(0); max_states]
  for k in 0..max_states {
    a = min(best[0] +% t[0][k], best[1] +% t[1][k])
    b = min(best[2] +% t[2][k], best[3] +% t[3][k])
    c = min(best[4] +% t[4][k], best[5] +% t[5][k])
    d = min(best[6] +% t[6][k], best[7] +% t[7][k])
    cheapest[k] = min(min(a, b), min(c, d))
  }

  cheapest
}

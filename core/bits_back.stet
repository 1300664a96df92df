// Bits-back coding of one block.
//
// Sending a path of states and then the symbols costs -log P(path, symbols). But the encoder
// doesn't choose the path. It *pops* it from the stack, by the chance of each path given the
// symbols, which takes off -log P(path | symbols) bits. The decoder learns the path and the
// symbols, so it can push those bits back. What's left is -log P(symbols), whichever path was
// drawn.
//
// The path is drawn one state at a time, from its end, and each step is pushed as soon as it's
// known. So most draws borrow bits that the block itself has just written, and a block of any
// length needs only a few starting bits. (Townsend and Murray, "Lossless compression with state
// space models using bits back coding", 2021.)

import ./chances { Chances, Matrix, Row, times_matrix, zeros }
import ./model { Model, StateCount, max_states }
import ./stack { Span, Stack, slot_count }

// Pushes a block of symbols. It needs 32 bytes of memory for each.
pub simd fn push(edit onto: Stack, model: Model, symbols: [u8]) {
  chances = Chances.of(model)
  posterior = Posterior.of(chances, model.states())

  var beliefs = List<Row>(), belief = copy chances.first
  beliefs.reserve(symbols.size)
  for symbol in symbols {
    beliefs.push(belief)
    _ = chances.advance(edit belief, symbol)
  }

  var state = borrow(edit onto, posterior.ends(belief, end_of_block), likely: 0)
  for i, symbol in reverse symbols {
    previous = borrow(edit onto, posterior.ends(beliefs[i], state), likely: state)
    model.outputs[state].push(edit onto, symbol)
    model.transitions[previous].push(edit onto, state)
    state = previous
  }

  model.first.push(edit onto, state)
}

// Undoes a `push` of `count` symbols with the same model, and leaves the stack as it was before.
pub simd fn pop(edit from: Stack, model: Model, count: Size) -> List<u8> {
  chances = Chances.of(model)
  posterior = Posterior.of(chances, model.states())

  var symbols = List.filled(count, u8(0)), belief = copy chances.first
  var previous = model.first.pop(edit from)
  for edit symbol in symbols {
    state = model.transitions[previous].pop_guessing(edit from, previous)
    symbol = model.outputs[state].pop(edit from)
    give_back(edit from, posterior.ends(belief, state), previous)
    _ = chances.advance(edit belief, symbol)
    previous = state
  }

  give_back(edit from, posterior.ends(belief, end_of_block), previous)
  symbols
}

// Stands for the next state when there isn't one.
const end_of_block = max_states

// Where each state's span ends. The model's last state ends at `slot_count`.
type Ends = [u32; max_states]

// Works out the chance of each state, given the symbols up to it and the state after it.
type Posterior {
  // For each next state, the matrix that turns a belief into running totals of those chances.
  totals: [Matrix; max_states + 1],
  // The slots that are left once each state has been given one.
  spare_slots: F32,
}

fn Posterior.of(chances: Chances, states: StateCount) -> Posterior {
  var totals = [[zeros; max_states]; max_states + 1]
  for state in 0..states {
    for lane in state..max_states {
      for next in 0..states { totals[next][state][lane] = chances.transitions[state][next] }
      totals[end_of_block][state][lane] = 1.0
    }
  }

  Posterior { totals, spare_slots: F32(slot_count - states) }
}

// Every lane adds in the same order, so rounding can't make a running total fall, and each state
// keeps its one slot.
inline fn Posterior.ends(self, belief: Row, next: Size) -> Ends {
  totals = times_matrix(belief, @totals[next])
  scale = @spare_slots / totals[max_states - 1]

  var ends = [u32(0); max_states]
  for k in 0..max_states { ends[k] = nearest_integer(totals[k] * scale) + u32(k + 1) }
  ends
}

// Adding 2^23 to a smaller number rounds it, and leaves it in the float's low 23 bits.
inline fn nearest_integer(x: F32) -> u32 { (x + F32(1 << 23)).bits() & 0x7f_ffff }

inline fn span_of(ends: Ends, state: Size) -> Span {
  start = if state == 0 { 0 } else { ends[state - 1] }
  Span { start, size: ends[state] - start }
}

// Pops a state. Trying the likely one first lets the processor start on the next step early.
inline fn borrow(edit from: Stack, ends: Ends, likely: Size) -> Size {
  from.stir()

  var state = likely
  if not span_of(ends, state).has(from.slot()) {
    state = 0
    while from.slot() >= ends[state] { state += 1 }
  }

  from.pop(span_of(ends, state))
  state
}

inline fn give_back(edit onto: Stack, ends: Ends, state: Size) {
  onto.push(span_of(ends, state))
  onto.stir()
}

// Bits-back coding of one block.
//
// Sending a path of states and then the symbols costs -log P(path, symbols). But the encoder
// doesn't choose the path. It *pops* it from the stack, by the chance of each path given the
// symbols, which takes off -log P(path | symbols) bits. The decoder learns the path and the
// symbols, so it can push those bits back. What's left is -log P(symbols), whichever path was
// drawn.
//
// The path is drawn one state at a time, from its end, and each step is pushed as soon as it's
// known. So most draws borrow bits that the block itself has just written, and a block of any
// length needs only a few starting bits. (Townsend and Murray, "Lossless compression with state
// space models using bits back coding", 2021.)

part proofs/posterior

must not panic

import ./chances { Chances, Matrix, Row, is_belief, lane_sum, times_matrix, zeros }
import ./model { Model, StateCount, max_states }
import ./stack { Bits, Popped, Span, Stack, slot_count }

// How a state is drawn. Saved data was written in both ways, so neither may ever change.
//
// Each state has a slot, even one that's nearly impossible, and drawing that wastes up to 32 bits.
// It also pushes two spans of one slot, which decide all the bits that the next draw would read. So
// an `unkeyed` draw can repeat such a mistake for thousands of symbols. A `keyed` one mixes in a
// key that changes with each symbol, so it's fair whatever those bits are.
pub type Draw = unkeyed | keyed

// Returns a state's key, from the low bits of the number of symbols after it. The factor is odd, so
// 65,536 draws in a row get every key, and it comes from the golden ratio, which spreads them
// evenly.
inline fn Draw.key(self, count: u16) -> u16 {
  match self {
    :unkeyed => 0
    :keyed => count *% 40_503
  }
}

// What a stack holds, if its top is a block of `count` symbols that was coded by this method.
internal spec fn popped(bits: Bits, model: Model, count: Int, draw: Draw) -> Popped {
  opaque

  claim result.symbols.size == max(count, 0)

  popped_after(
    model.first.under(bits),
    model,
    Chances.of(model).first,
    model.first.top(bits),
    count,
    draw,
  )
}

// The same, partway through a block: after the state `previous`, and with a belief about it.
spec fn popped_after(
  bits: Bits,
  model: Model,
  belief: Row,
  previous: Int,
  count: Int,
  draw: Draw,
) -> Popped {
  require 0 <= previous < model.states(), is_belief(belief, model.states())
  decreases count
  claim result.symbols.size == max(count, 0)

  chances = Chances.of(model)
  posterior = Posterior.of(chances)
  if count <= 0 {
    return Popped {
      symbols: [],
      rest: posterior.given_back(bits, belief, end_of_block, previous, draw.key(0)),
    }
  }

  state = model.transitions[previous].top(bits)
  moved = model.transitions[previous].under(bits)
  symbol = model.outputs[state].top(moved)
  rest = posterior.given_back(
    model.outputs[state].under(moved),
    belief,
    state,
    previous,
    draw.key(u16.wrap(count)),
  )
  popped_after(rest, model, chances.advanced(belief, symbol), state, count - 1, draw)
    .after([symbol])
}

// Pushes a block of symbols. It needs 32 bytes of memory for each.
pub simd fn push(edit onto: Stack, model: Model, symbols: [u8], draw: Draw) {
  claim popped(onto.bits(), model, symbols.size, draw)
    == Popped { symbols, rest: (old onto).bits() }
  claim onto.bits().byte_count() <= (old onto).bits().byte_count() + 4 * symbols.size + 2

  chances = Chances.of(model)
  posterior = Posterior.of(chances)

  var beliefs = List<Row>(), belief = copy chances.first
  beliefs.reserve(symbols.size)
  for i, symbol in symbols {
    invariant beliefs.size == i and identical(belief, belief_at(chances, symbols, i))
    invariant every k in 0..i { identical(beliefs[k], belief_at(chances, symbols, k)) }

    beliefs.push(belief)
    _ = chances.advance(edit belief, symbol)
  }

  var state = posterior.borrow(edit onto, belief, end_of_block, draw.key(0), likely: 0)
  for i, symbol in reverse symbols {
    invariant state < model.states()
    invariant onto.bits().byte_count() <= (old onto).bits().byte_count() + 4 * (symbols.size - i)
    invariant popped_after(
      onto.bits(),
      model,
      belief_at(chances, symbols, i),
      state,
      symbols.size - i,
      draw,
    ) == Popped { symbols: symbols[i..], rest: (old onto).bits() }

    previous = posterior.borrow(
      edit onto,
      beliefs[i],
      state,
      draw.key(u16.wrap(symbols.size - i)),
      likely: state,
    )
    model.outputs[state].push(edit onto, symbol)
    model.transitions[previous].push(edit onto, state)
    state = previous
  }

  model.first.push(edit onto, state)
}

// The belief after the first `count` symbols.
spec fn belief_at(chances: Chances, symbols: [u8], count: Int) -> Row {
  require 0 <= count <= symbols.size
  decreases count
  claim is_belief(result, chances.states)

  if count == 0 { return chances.first }
  chances.advanced(belief_at(chances, symbols, count - 1), symbols[count - 1])
}

// Undoes a `push` of `count` symbols with the same model and draw, and leaves the stack as it was
// before.
pub simd fn pop(edit from: Stack, model: Model, count: Size, draw: Draw) -> List<u8> {
  claim popped((old from).bits(), model, count, draw)
    == Popped { symbols: result, rest: from.bits() }
  claim result.size == count

  chances = Chances.of(model)
  posterior = Posterior.of(chances)

  var symbols = List.filled(count, u8(0)), belief = copy chances.first
  var previous = model.first.pop(edit from)
  for i, edit symbol in symbols {
    invariant previous < model.states() and is_belief(belief, model.states())
    invariant popped((old from).bits(), model, count, draw)
      == popped_after(from.bits(), model, belief, previous, count - i, draw).after(symbols[..i])

    state = model.transitions[previous].pop_guessing(edit from, previous)
    symbol = model.outputs[state].pop(edit from)
    posterior.give_back(edit from, belief, state, previous, draw.key(u16.wrap(count - i)))
    _ = chances.advance(edit belief, symbol)
    previous = state
  }

  posterior.give_back(edit from, belief, end_of_block, previous, draw.key(0))
  symbols
}

// Stands for the next state when there isn't one.
const end_of_block = max_states

// Where each state's span ends. The model's last state ends at `slot_count`.
type Ends = [u32; max_states]

// Each of the model's states has at least one slot, and together they have them all.
spec fn are_ends(ends: Ends, states: Int) -> Bool {
  1 <= states <= max_states
    and ends[0] >= 1
    and ends[states - 1] == slot_count
    and (every k in 1..states { ends[k - 1] < ends[k] <= slot_count })
}

// Works out the chance of each state, given the symbols up to it and the state after it.
type Posterior {
  states: StateCount,
  // For each next state, the matrix that turns a belief into running totals of those chances.
  totals: [Matrix; max_states + 1],
  // The slots that are left once each state has been given one.
  spare_slots: F32,
}
  claim identical(@spare_slots, F32(slot_count - @states))
  claim every next in 0..=max_states {
    if next < @states or next == end_of_block { makes_running_totals(@totals[next], @states) }
  }

fn Posterior.of(chances: Chances) -> Posterior {
  claim result.states == chances.states

  states = chances.states
  var totals = [[zeros; max_states]; max_states + 1]
  for next in 0..states {
    invariant every done in 0..next { makes_running_totals(totals[done], states) }

    var arrivals = zeros
    for from in 0..max_states { arrivals[from] = chances.transitions[from][next] }
    totals[next] = running_totals(arrivals, states)
  }

  totals[end_of_block] = running_totals([1.0; max_states], states)
  Posterior { states, totals, spare_slots: F32(slot_count - states) }
}

// Returns the matrix in which each state's chance counts toward its own lane and all later ones.
fn running_totals(chances: Row, states: StateCount) -> Matrix {
  proved require every state in 0..states { 1.5e-5 <= chances[state] <= 1.0 }
  claim makes_running_totals(result, states)

  var matrix = [zeros; max_states]
  for state in 0..states {
    for lane in state..max_states {
      invariant every i in 0..max_states {
        every k in 0..max_states {
          identical(
            matrix[i][k],
            if i <= k and (i < state or (i == state and k < lane)) { chances[i] } else { 0.0 },
          )
        }
      }

      matrix[state][lane] = chances[state]
    }
  }

  matrix
}

spec fn Posterior.can_follow(self, belief: Row, next: Int) -> Bool {
  is_belief(belief, @states) and (0 <= next < @states or next == end_of_block)
}

// Every lane adds in the same order, so rounding can't make a running total fall, and each state
// keeps its one slot.
inline fn Posterior.ends(self, belief: Row, next: Size) -> Ends {
  require next <= end_of_block
  proved require @can_follow(belief, next)
  claim are_ends(result, @states)

  totals = times_matrix(belief, @totals[next])
  scale = @spare_slots / totals[max_states - 1]

  var ends = [u32(0); max_states]
  for k in 0..max_states { ends[k] = nearest_integer(totals[k] * scale) + u32(k + 1) }
  proof {
    totals_rise(belief, @totals[next], @states, totals)
    rising_totals_give_ends(totals, @states, ends)
  }

  ends
}

// Adding 2^23 to a smaller number rounds it, and leaves it in the float's low 23 bits.
inline fn nearest_integer(x: F32) -> u32 { (x + F32(1 << 23)).bits() & 0x7f_ffff }

inline fn span_of(ends: Ends, state: Size) -> Span {
  start = if state == 0 { 0 } else { ends[state - 1] }
  Span { start, size: ends[state] - start }
}

// Pops a state. Trying the likely one first lets the processor start on the next step early.
inline fn Posterior.borrow(
  self,
  edit from: Stack,
  belief: Row,
  next: Size,
  key: u16,
  likely: Size,
) -> Size {
  proved require @can_follow(belief, next), likely < @states
  claim result < @states
  claim @given_back(from.bits(), belief, next, result, key) == (old from).bits()
  claim from.bits().byte_count() <= (old from).bits().byte_count()

  ends = @ends(belief, next)
  proof stack.stirring_undoes_itself(from, key)
  from.stir(key)

  var state = likely
  if not span_of(ends, state).has(from.slot()) {
    state = 0
    while from.slot() >= ends[state] {
      invariant state < @states and (state == 0 or from.slot() >= ends[state - 1])

      state += 1
    }
  }

  proof stack.push_undoes_pop(from, span_of(ends, state))
  proof stack.a_pop_adds_no_bytes(from, span_of(ends, state))
  from.pop(span_of(ends, state))
  state
}

inline fn Posterior.give_back(
  self,
  edit onto: Stack,
  belief: Row,
  next: Size,
  state: Size,
  key: u16,
) {
  proved require @can_follow(belief, next), state < @states
  claim onto.bits() == @given_back((old onto).bits(), belief, next, state, key)

  onto.push(span_of(@ends(belief, next), state))
  onto.stir(key)
}

spec fn Posterior.given_back(
  self,
  bits: Bits,
  belief: Row,
  next: Int,
  state: Int,
  key: u16,
) -> Bits {
  opaque

  require @can_follow(belief, next), 0 <= state < @states

  bits.pushed(span_of(@ends(belief, next), state)).stirred(key)
}

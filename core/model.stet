// A hidden Markov model whose chances have been rounded to integer frequencies.
//
// A block begins in a state that's chosen evenly, and that has no output. For each symbol, the
// model then moves to its next state, and that state outputs the symbol. So the path of a block
// has one more state than the block has symbols.

part model_format

must not panic

import leb128
import ./frequencies { Table, frequencies_give_the_table_back }
import ./stack { slot_count }

// The chances of eight states fill one 32-byte vector.
pub const max_states = 8
pub const alphabet_size = 256

pub type StateCount = Int where 1 <= it <= max_states

// What a caller knows about one state, as weights that only matter in proportion to each other.
pub data StateWeights {
  transitions: List<u32>,    // One for each state that may come next.
  outputs: List<(u8, u32)>,  // A symbol that isn't listed has a weight of zero.
}

pub type Model {
  internal readonly first: Table,
  internal readonly transitions: List<Table>,
  internal readonly outputs: List<Table>,
}
  claim 1 <= @transitions.size <= max_states
  claim @outputs.size == @transitions.size and @first.spans.size == @transitions.size
  claim @first == even_table(@transitions.size)
  claim every table in @transitions { table.spans.size == @transitions.size }
  claim every table in @outputs { table.spans.size == alphabet_size }

Model is Equal

fn Model.of_tables(take transitions: List<Table>, take outputs: List<Table>) -> Model {
  require 1 <= transitions.size <= max_states, outputs.size == transitions.size
  require transitions.all(table => table.spans.size == transitions.size)
  require outputs.all(table => table.spans.size == alphabet_size)
  claim result.transitions == old transitions and result.outputs == old outputs

  Model { first: even_table(transitions.size), transitions, outputs }
}

fn even_table(states: StateCount) -> Table { Table.of_weights(List.filled(states, u32(1))) }

// Rounds a model that you already know. It returns none unless there are 1 to 8 states, each with
// a transition to every state. If a symbol is listed twice, its last weight counts.
pub fn Model.of_weights(states: [StateWeights]) -> Model? {
  if not (1 <= states.size <= max_states) { return none }

  var transitions = List<Table>(), outputs = List<Table>()
  for state in states {
    if state.transitions.size != states.size { return none }
    var weights = [u32(0); alphabet_size]
    for (symbol, weight) in state.outputs { weights[symbol] = weight }
    transitions.push(Table.of_weights(state.transitions))
    outputs.push(Table.of_weights(weights))
  }

  Model.of_tables(transitions, outputs)
}

pub fn Model.states(self) -> StateCount { @transitions.size }

// Returns how many times in 65,536 one state is followed by another.
pub fn Model.transition_frequency(self, from: Size, to: Size) -> u32 {
  require from < @states(), to < @states()
  claim result >= 1

  @transitions[from].spans[to].size
}

// Returns how many times in 65,536 a state outputs a symbol.
pub fn Model.output_frequency(self, state: Size, symbol: u8) -> u32 {
  require state < @states()
  claim result >= 1

  @outputs[state].spans[symbol].size
}

// A model as bytes.
//
// The first byte is the number of states. Each state's table of transitions follows, and then its
// table of outputs. A table is a series of runs of equal frequencies, so that the many symbols that
// were never seen cost almost nothing. A run is a LEB128 number, which is twice the frequency less
// one, plus 1 if the run is longer than one. If so, a byte gives its length less one.

part of model

const max_table_size = alphabet_size * (leb128.max_size + 1)

// The bytes of the states from `state` on.
spec fn states_from(model: Model, state: Int) -> List<u8> {
  decreases model.states() - state

  if not (0 <= state < model.states()) { return [] }
  runs_from(model.transitions[state], 0)
    + runs_from(model.outputs[state], 0)
    + states_from(model, state + 1)
}

// The bytes of a table's runs, from the one that starts at `symbol`.
spec fn runs_from(table: Table, symbol: Int) -> List<u8> {
  decreases table.spans.size - symbol

  if not (0 <= symbol < table.spans.size) { return [] }
  repeats = repeats_after(table, symbol)
  run_bytes(table.spans[symbol].size, repeats) + runs_from(table, symbol + repeats + 1)
}

spec fn repeats_after(table: Table, symbol: Int) -> Int {
  require 0 <= symbol < table.spans.size
  decreases table.spans.size - symbol
  claim 0 <= result < table.spans.size - symbol
  claim every i in symbol..symbol + result + 1 { table.spans[i].size == table.spans[symbol].size }

  is_repeated =
    symbol + 1 < table.spans.size and table.spans[symbol + 1].size == table.spans[symbol].size
  if is_repeated { 1 + repeats_after(table, symbol + 1) } else { 0 }
}

spec fn run_bytes(frequency: Int, repeats: Int) -> List<u8> {
  require frequency >= 1, 0 <= repeats <= 255

  if repeats == 0 {
    leb128.encoding(2 * frequency - 2)
  } else {
    leb128.encoding(2 * frequency - 1) + [u8(repeats)]
  }
}

pub fn Model.to_bytes(self) -> List<u8> {
  claim result.size < 1 << 16
  claim Model.from_bytes(result) == self

  var out: List<u8> = [u8(@states())]
  for state in 0..@states() {
    invariant out + states_from(self, state) == [u8(@states())] + states_from(self, 0)

    put_table(edit out, @transitions[state])
    put_table(edit out, @outputs[state])
  }

  out
}

fn put_table(edit out: List<u8>, table: Table) {
  claim out.size <= old out.size + max_table_size
  claim out == old out + runs_from(table, 0)

  var repeats = u8(0)
  for i, span in table.spans {
    invariant repeats <= i and out.size <= old out.size + i * (leb128.max_size + 1)
    invariant out + runs_from(table, i - repeats) == old out + runs_from(table, 0)
    invariant if i < table.spans.size {
      repeats_after(table, i - repeats) == repeats + repeats_after(table, i)
    } else {
      repeats == 0
    }

    if table.spans.get(i + 1)?.size == span.size {
      repeats += 1
      continue
    }

    leb128.put(edit out, u64(span.size - 1) * 2 + u64(repeats > 0))
    if repeats > 0 { out.push(repeats) }
    repeats = 0
  }
}

// Undoes `to_bytes`. It returns none unless the bytes are exactly one whole model.
pub fn Model.from_bytes(bytes: [u8]) -> Model? {
  claim every model: Model {
    if bytes == [u8(model.states())] + states_from(model, 0) { result == model }
  }

  claim never panics
  claim terminates

  states = Int(try bytes.first())
  if not (1 <= states <= max_states) { return none }

  var transitions = List<Table>(), outputs = List<Table>(), at = 1
  for state in 0..states {
    // These show that no bytes can make this panic or fill memory, so a proof knows that it
    // returns. Keep them apart: the prover doesn't find that from one long invariant.
    invariant 1 <= at <= bytes.size and transitions.size == state and outputs.size == state
    invariant transitions.all(table => table.spans.size == states)
    invariant outputs.all(table => table.spans.size == alphabet_size)
    invariant every model: Model {
      if bytes == [u8(model.states())] + states_from(model, 0) {
        transitions == model.transitions[..state]
          and outputs == model.outputs[..state]
          and bytes[at..] == states_from(model, state)
      }
    }

    transitions.push(try read_table(bytes, edit at, states))
    outputs.push(try read_table(bytes, edit at, alphabet_size))
  }

  if at != bytes.size { return none }
  Model.of_tables(transitions, outputs)
}

fn read_table(bytes: [u8], edit at: Int, size: Size) -> Table? {
  require size <= alphabet_size, 0 <= at <= bytes.size
  claim 0 <= at <= bytes.size
  claim if result is some(table) { table.spans.size == size }
  claim every table: Table {
    if table.spans.size == size and runs_from(table, 0).is_prefix_of(bytes[old at..]) {
      result == table and bytes[old at..] == runs_from(table, 0) + bytes[at..]
    }
  }

  var frequencies = List<u32>()
  while frequencies.size < size {
    invariant every table: Table {
      if table.spans.size == size and runs_from(table, 0).is_prefix_of(bytes[old at..]) {
        frequencies.size <= size
          and (every i, frequency in frequencies { frequency == table.spans[i].size })
          and runs_from(table, frequencies.size).is_prefix_of(bytes[at..])
          and at + runs_from(table, frequencies.size).size == old at + runs_from(table, 0).size
      }
    }

    (frequency, repeats) = try read_run(bytes, edit at)
    frequencies.grow_by(Int(repeats) + 1, frequency)
  }

  if frequencies.size != size { return none }
  prove every table: Table {
    if table.spans.size == size and runs_from(table, 0).is_prefix_of(bytes[old at..]) {
      Table.of_frequencies(frequencies) == table
    }
  } by {
    frequencies_give_the_table_back(table, frequencies)
  }

  Table.of_frequencies(frequencies)
}

// Returns a run's frequency, and how many times it's repeated.
fn read_run(bytes: [u8], edit at: Int) -> (u32, u8)? {
  require 0 <= at <= bytes.size
  claim old at <= at <= bytes.size
  claim every frequency in 1..=slot_count {
    every repeats in 0..256 {
      if run_bytes(frequency, repeats).is_prefix_of(bytes[old at..]) {
        result is some(run)
          and run.0 == frequency
          and run.1 == repeats
          and at == old at + run_bytes(frequency, repeats).size
      }
    }
  }

  run = try leb128.read(bytes, edit at)
  if run / 2 >= slot_count { return none }

  var repeats = u8(0)
  if run % 2 == 1 {
    repeats = try bytes.get(at)
    at += 1
  }

  (u32(run / 2 + 1), repeats)
}

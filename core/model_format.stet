// A model as bytes.
//
// The first byte is the number of states. Each state's table of transitions follows, and then its
// table of outputs. A table is a series of runs of equal frequencies, so that the many symbols that
// were never seen cost almost nothing. A run is a LEB128 number, which is twice the frequency less
// one, plus 1 if the run is longer than one. If so, a byte gives its length less one.

part of model

const max_table_size = alphabet_size * (leb128.max_size + 1)

pub fn Model.to_bytes(self) -> List<u8> {
  claim result.size < 1 << 16

  var out: List<u8> = [u8(@states())]
  for state in 0..@states() {
    put_table(edit out, @transitions[state])
    put_table(edit out, @outputs[state])
  }

  out
}

fn put_table(edit out: List<u8>, table: Table) {
  claim out.size <= old out.size + max_table_size

  var repeats = u8(0)
  for i, span in table.spans {
    invariant repeats <= i and out.size <= old out.size + i * (leb128.max_size + 1)

    if table.spans.get(i + 1)?.size == span.size {
      repeats += 1
      continue
    }

    leb128.put(edit out, u64(span.size - 1) * 2 + u64(repeats > 0))
    if repeats > 0 { out.push(repeats) }
    repeats = 0
  }
}

// Undoes `to_bytes`. It returns none unless the bytes are exactly one whole model.
pub fn Model.from_bytes(bytes: [u8]) -> Model? {
  states = Int(try bytes.first())
  if not (1 <= states <= max_states) { return none }

  var transitions = List<Table>(), outputs = List<Table>(), at = 1
  for _ in 0..states {
    transitions.push(try read_table(bytes, edit at, states))
    outputs.push(try read_table(bytes, edit at, alphabet_size))
  }

  if at != bytes.size { return none }
  Model.of_tables(transitions, outputs)
}

fn read_table(bytes: [u8], edit at: Int, size: Size) -> Table? {
  require size <= alphabet_size
  claim if result is some(table) { table.spans.size == size }

  var frequencies = List<u32>()
  while frequencies.size < size {
    run = try leb128.read(bytes, edit at)
    if run / 2 >= slot_count { return none }

    var length = 1
    if run % 2 == 1 {
      length += try bytes.get(at)
      at += 1
    }

    frequencies.grow_by(length, u32(run / 2 + 1))
  }

  if frequencies.size != size { return none }
  Table.of_frequencies(frequencies)
}

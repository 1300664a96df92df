import ./bits_back
import ./model { StateCount }
import ./textbook
import ./samples

test "no path is likelier" (states: StateCount, seed: u32, odd_one: u8) {
  model = samples.random_model(states, seed)
  symbols = [odd_one] + samples.outputs_of(model, if states <= 3 { 4 } else { 1 }, seed)
  found = textbook.path_information(model, path(model, symbols), symbols)
  for other in textbook.all_paths(model, symbols.size) {
    expect found <= textbook.path_information(model, other, symbols) + 0.0001
  }
}

test "a long path costs what a slow search finds, however unlikely its symbols" {
  states = each(1..=8)
  model = samples.random_model(states, u32(states))
  symbols = samples.outputs_of(model, 500, 1)
    + List.filled(500, u8(7))
    + samples.outputs_of(samples.random_model(8, 99), 500, 2)

  var best = List.filled(states, F64(states).log2())
  for symbol in symbols {
    best = List.filled_by(states, to => {
      costs =
        List.filled_by(states, from => best[from] - textbook.transition(model, from, to).log2())
      (costs.min_by(cost => cost) else never) - textbook.output(model, to, symbol).log2()
    })
  }

  found = textbook.path_information(model, path(model, symbols), symbols)
  expect (found - (best.min_by(cost => cost) else never)).abs() < 0.01
}

// The prover doesn't follow log2, so this is what shows that `cost_of` never panics.
test "every frequency has a cost, and a higher one costs less" {
  var last = 16 * one_bit + 1
  for size in 1..=slot_count {
    cost = cost_of(Span { start: 0, size: u32(size) })
    expect 0 <= cost < last
    last = cost
  }
}

test "popping restores the symbols and the stack" (
  states: StateCount,
  seed: u32,
  first: List<u8>,
  count: u8,
) {
  model = samples.random_model(states, seed)
  symbols = first + samples.outputs_of(model, count, seed)
  var stack = Stack.of_word(seed)
  push(edit stack, model, symbols)
  expect pop(edit stack, model, symbols.size) == symbols and stack == Stack.of_word(seed)
}

test "bits-back coding saves what it costs to name one path among many" {
  model = samples.blurry_model()
  symbols = samples.outputs_of(model, 8000, 1)
  var with_path = Stack.of_word(0x9e37_79b9), with_bits_back = Stack.of_word(0x9e37_79b9)
  push(edit with_path, model, symbols)
  bits_back.push(edit with_bits_back, model, symbols, :keyed)

  choice = textbook.path_information(model, path(model, symbols), symbols)
    - textbook.information(model, symbols)
  saved = with_path.to_bytes().size - with_bits_back.to_bytes().size
  expect choice > 1000.0 and (F64(8 * saved) - choice).abs() < 10.0
}

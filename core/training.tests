import ./model { StateCount }
import ./textbook
import ./samples

test "the counts are those of all paths, each by its chance" (seed: u32, odd_one: u8) {
  model = samples.random_model(1 + seed % 3, seed)
  piece = samples.outputs_of(model, 2, seed) + [odd_one, 0]
  information = textbook.information(model, piece)

  var expected = Counts {}
  for path in textbook.all_paths(model, piece.size) {
    chance = 2.0.pow(information - textbook.path_information(model, path, piece))
    for i, symbol in piece {
      expected.transitions[path[i]][path[i + 1]] += chance
      expected.outputs[symbol][path[i + 1]] += chance
    }
  }

  counts = Counts.of(model, [piece[..]])
  for k in 0..max_states {
    for from, row in counts.transitions {
      expect (row[k] - expected.transitions[from][k]).abs() < 1e-4
    }

    for symbol in piece {
      expect (counts.outputs[symbol][k] - expected.outputs[symbol][k]).abs() < 1e-4
    }
  }
}

test "each symbol is counted once, however unlikely it is" (states: StateCount, seed: u32) {
  model = samples.random_model(states, seed)
  piece = samples.outputs_of(model, 100, seed)
    + List.filled(50, u8(7))
    + samples.outputs_of(samples.random_model(8, ~seed), 50, seed)

  counts = Counts.of(model, [piece[..], []])
  expect (counts.bits - textbook.information(model, piece)).abs() < 0.01
  expect (counts.transitions.sum(row => row.sum()) - 200.0).abs() < 0.01
  expect (counts.outputs[7].sum() - F64(piece.count(symbol => symbol == 7))).abs() < 0.01
}

test "training finds the model that made the symbols" {
  truth = samples.blurry_model()
  symbols = samples.outputs_of(truth, 10_000, 1)
  guess = Model.of_weights([
    StateWeights { transitions: [2, 1], outputs: [('a', 2), ('b', 1), ('c', 1)] },
    StateWeights { transitions: [1, 2], outputs: [('a', 1), ('b', 1), ('c', 1)] },
  ]) else never

  found = train(guess, symbols.chunks(1000).list(), 100, 0.05).model
  for state in 0..2 {
    expect (textbook.transition(found, state, 0) - textbook.transition(truth, state, 0)).abs()
      < 0.03
    expect (textbook.output(found, state, 'a') - textbook.output(truth, state, 'a')).abs() < 0.03
  }
}

import random
import ./model { StateWeights }
import ./textbook
import ./samples

test "it finds how many moods there are, and codes as well as the true model" {
  truth = Model.of_weights([
    StateWeights { transitions: [96, 3, 1], outputs: [('a', 9), ('b', 1)] },
    StateWeights { transitions: [4, 94, 2], outputs: [('a', 2), ('b', 7), ('c', 1)] },
    StateWeights { transitions: [5, 1, 94], outputs: [('b', 1), ('c', 4), ('d', 5)] },
  ]) else never

  symbols = samples.outputs_of(truth, 4000, 1)
  found = fit(symbols, none, default_sample_size)
  expect found.states() == 3
  expect textbook.information(found, symbols) < textbook.information(truth, symbols) + 8.0
}

test "it finds a cycle" {
  symbols = "aab".repeat(400)
  found = fit(symbols, none, default_sample_size)
  expect found.states() == 3 and textbook.information(found, symbols) < 20.0
}

test "it finds a cycle that two or three states do nothing for" {
  symbols = "aabb".repeat(100)
  found = fit(symbols, none, default_sample_size)
  expect found.states() == 4 and textbook.information(found, symbols) < 20.0
}

type Period = Int where 1 <= it <= 8

// What some symbols and their model take together.
fn bits_with(model: Model, symbols: [u8]) -> F64 {
  textbook.information(model, symbols) + 8.0 * F64(model.to_bytes().size)
}

test "giving the number of states never beats leaving it out" (
  states: StateCount,
  period: Period,
  seed: u32,
) {
  var rng = random.new(seed)
  cycle = List.filled_by(period, _ => u8(rng.below(2)))
  symbols = List.filled_by(1000, i => if rng.below(200) == 0 { u8(9) } else { cycle[i % period] })
  chosen = fit(symbols, none, default_sample_size)
  given = fit(symbols, states, default_sample_size)
  expect bits_with(chosen, symbols) <= bits_with(given, symbols) + 0.01
}

test "noise, and nothing at all, get the flat model" {
  var rng = random.new(1)
  found = fit(rng.bytes(each(0, 1, 2000)), none, default_sample_size)
  expect found.states() == 1 and found.output_frequency(0, 0) == 256
}

test "it has the states that were asked for, and a slot for what it never saw" {
  states = each(1, 2, 8)
  found = fit("abcaab".repeat(each(0, 40)), states, default_sample_size)
  expect found.states() == states
  expect found.output_frequency(states - 1, 'z') >= 1
}

test "a symbol that's too rare to pay for its frequency is left out" {
  found = fit("a".repeat(20_000) + "x" + "c".repeat(50), 1, default_sample_size)
  expect found.output_frequency(0, 'x') == 1 and found.output_frequency(0, 'c') > 100
}

test "a spell that the model never saw is found wherever it is" (at: u16) {
  var symbols = List.filled(70_000, u8('.'))
  quiet = fit(symbols[..1000], 1, default_sample_size)
  symbols[at..][..1100].fill('!')
  missed = missed_pieces(quiet, symbols)
  expect not missed.is_empty() and missed.all(piece => piece.has('!'))
}

test "a few strays aren't worth a second fit, and nor is noise or what the model suits" {
  var rng = random.new(1)
  strays = List.filled_by(70_000, i => if i % 1021 == 0 and i < 20_000 { '!' } else { u8('.') })
  expect missed_pieces(fit(strays[1..1000], 1, default_sample_size), strays).is_empty()
  expect missed_pieces(flat_model(), rng.bytes(70_000)).is_empty()

  expect missed_pieces(samples.blurry_model(), samples.blurry(70_000)).is_empty()
}

test "a sample has the size that was asked for, and runs from the start to the end" {
  symbols = List.filled_by(each(0, 1, 1025, 3000, 10_000), i => u8(i / 40))
  size = each(1, 1024, 1025, 2999, 4096)
  pieces = sample(symbols, size)
  expect pieces.sum(piece => piece.size) == min(size, symbols.size)
  expect pieces.all(piece => 1 <= piece.size <= max_sampled_piece_size)
  expect pieces.first()?.first() == symbols.first()
  if pieces.size > 1 { expect pieces.last()?.last() == symbols.last() }
}

test "a sample takes no symbol twice, and keeps their order" (count: u8, size: SampleSize) {
  taken = sample(List.filled_by(count, i => u8(i)), size).flat_map(piece => copy piece)
  expect taken.size == min(size, count) and taken.is_sorted() and Set.of(taken).size == taken.size
}

test "a mood that fills half of each period has about half of the sample, with any rhythm" {
  half = each(1, 700, 5000)
  size = each(256, 4096, default_sample_size)
  period = ".".repeat(half / 2) + "o".repeat(half) + ".".repeat(half - half / 2)
  for periods in 1..=130 {
    symbols = period.repeat(periods)
    busy = sample(symbols, size).sum(piece => piece.count(symbol => symbol == 'o'))
    expect 0.25 <= F64(busy) / F64(min(size, symbols.size)) <= 0.75
  }
}

test "the demo's machine has three moods, and bits-back coding saves 4% or more on it" {
  var machine = Machine.new(1)
  symbols = machine.run(12_000)
  model = bitsback.fit(symbols)
  sizes = bitsback.compress(symbols, model).sizes
  expect model.states() == 3 and sizes.kept <= sizes.likeliest_path * 96 / 100
}

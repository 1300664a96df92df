type Weights = List<u32> where 1 <= it.size <= 256

test round {
  [0]              => [65_536]
  [0, 0, 0, 0]     => [16_384, 16_384, 16_384, 16_384]
  [1, 3]           => [16_385, 49_151]
  [0, 7, 0]        => [1, 65_534, 1]
  [0xffff_ffff, 1] => [65_535, 1]
}

test "frequencies follow their weights" (weights: Weights) {
  total = weights.sum(weight => Int(weight))
  for i, frequency in Table.of_weights(weights).frequencies() {
    share = if total == 0 { 1.0 / F64(weights.size) } else { F64(weights[i]) / F64(total) }

    // Each earlier symbol may have passed on half a slot of rounding.
    expect (F64(frequency - 1) - share * F64(slot_count - weights.size)).abs() <= F64(i + 1) / 2.0
  }
}

test "each slot belongs to the symbol whose turn it is" {
  table = Table.of_weights(List.filled_by(256, i => u32(if i % 50 < 3 { i * i } else { 0 })))
  var slot = 0
  for symbol, frequency in table.frequencies() {
    for _ in 0..frequency {
      expect table.symbol_at(u16(slot)) == symbol
      slot += 1
    }
  }

  expect slot == slot_count
}

test "frequencies with a zero, or with the wrong total, are refused" {
  expect Table.of_frequencies([]) is none
  expect Table.of_frequencies([65_536, 0]) is none
  expect Table.of_frequencies([65_534, 1]) is none
  expect Table.of_frequencies([65_535, 2]) is none
  expect Table.of_frequencies([65_535, 1])?.frequencies() == [65_535, 1]
}

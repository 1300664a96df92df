fn sizes_of(sizes: [u32]) -> List<(Int, Int)> {
  symbols = List.filled(sizes.sum(size => Int(size)) + 5, u8(0))
  of(symbols, sizes.map(size => Block { size, bits: 1.0 }))
    .map(group => (Int(group.blocks), Int(group.block_size())))
}

test "a burst is apart from the long blocks, however many of the symbols it has" {
  count = each(1, 600, 3000)
  expect sizes_of(List.filled(count, u32(1)) + [600]) == [(1, 600), (count, 1)]
}

test "blocks of about one size are one group, and so is an empty last block" {
  expect sizes_of([60, 30, 90]) == [(3, 60)] and sizes_of([0]) == [(1, 1)]
}

test "each symbol goes to its own block's group" {
  blocks = [
    Block { size: 1, bits: 2.0 },
    Block { size: 9, bits: 7.0 },
    Block { size: 1, bits: 3.0 },
  ]
  expect of("old!aaaaaaaaa?", blocks) == [
    Group { symbols: "aaaaaaaaa".bytes, blocks: 1, bits: 7.0 },
    Group { symbols: "!?".bytes, blocks: 2, bits: 5.0, long_bits: 7.0 },
  ]
}

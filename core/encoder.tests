import ./model { StateCount, StateWeights }
import ./samples

type SmallBlock = Int where 1 <= it <= 40

fn encode(model: Model, symbols: [u8], block_size: BlockSize) -> Compressed {
  var encoder = Encoder.new(model, block_size)
  start = encoder.write(symbols)
  rest = encoder.finish()
  Compressed { bytes: start + rest.bytes, sizes: rest.sizes }
}

test "the sizes are those of whole streams, and each block is the smaller" (
  states: StateCount,
  seed: u32,
  count: u8,
  block_size: SmallBlock,
) {
  model = samples.random_model(states, seed)
  symbols = samples.outputs_of(model, count, seed)

  // Write the stream three ways, straight from the format's description.
  header = Header { model, block_size }
  var drawn = header.to_bytes(), named = header.to_bytes(), kept = header.to_bytes(), wins = 0
  for start in 0..=symbols.size by block_size {
    block = symbols[start..].first_items(block_size)
    checksum = crc.crc32(0, header.to_bytes() + symbols[..start + block.size])
    a = frame_by(:bits_back, header, block, checksum)
    b = frame_by(:likeliest_path, header, block, checksum)
    drawn += a
    named += b
    kept += if a.size < b.size { a } else { b }
    if a.size < b.size { wins += 1 }
  }

  blocks = symbols.size / block_size + 1
  expect encode(model, symbols, block_size) == Compressed {
    bytes: kept,
    sizes: Sizes {
      kept: kept.size,
      bits_back: drawn.size,
      likeliest_path: named.size,
      model_bytes: model.to_bytes().size,
      starting_bits: 32 * blocks,
      symbols: symbols.size,
      blocks,
      bits_back_blocks: wins,
    },
  }
}

test "how the symbols arrive makes no difference, and at most a block waits" (
  pieces: List<List<u8>>,
  block_size: SmallBlock,
) {
  model = samples.blurry_model()
  var encoder = Encoder.new(model, block_size), bytes = List<u8>(), symbols = List<u8>()
  for piece in pieces {
    bytes += encoder.write(piece)
    symbols += piece
    expect encoder.waiting.size == symbols.size % block_size and encoder.unsent.is_empty()
  }

  expect bytes + encoder.finish().bytes == encode(model, symbols, block_size).bytes
}

test "a stream can use both methods" {
  // Both states output a and b, so those have many explanations. Only the first outputs c.
  model = Model.of_weights([
    StateWeights { transitions: [9, 1], outputs: [('a', 2), ('b', 1), ('c', 3)] },
    StateWeights { transitions: [1, 9], outputs: [('a', 1), ('b', 2)] },
  ]) else never

  sizes = encode(model, "aab".repeat(100) + "c".repeat(299), 300).sizes
  expect sizes.blocks == 2 and sizes.bits_back_blocks == 1 and sizes.kept < sizes.likeliest_path
}

test "a write of more than one batch gives the same bytes as many small ones" {
  model = samples.blurry_model()
  symbols = samples.outputs_of(model, each(batch_size, batch_size + 1, 2 * batch_size + 3), 1)
  var encoder = Encoder.new(model, 1), bytes = List<u8>()
  for symbol in symbols { bytes += encoder.write([symbol]) }
  expect bytes + encoder.finish().bytes == encode(model, symbols, 1).bytes
}

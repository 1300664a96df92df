import ./decoder { Decoder }
import ./model { StateCount, StateWeights }
import ./samples

type SmallBlock = Int where 1 <= it <= 40

fn encode(model: Model, symbols: [u8], block_size: BlockSize) -> Compressed {
  var encoder = Encoder.new(model, block_size)
  start = encoder.write(symbols)
  rest = encoder.finish()
  Compressed { bytes: start + rest.bytes, sizes: rest.sizes }
}

// The next three functions follow format.stet's description, and share no code with the writers of
// headers and frames.

fn plain_number(n: Int) -> List<u8> {
  if n < 128 { [u8(n)] } else { [u8(128 + n % 128)] + plain_number(n / 128) }
}

fn plain_header(model: Model, block_size: BlockSize) -> List<u8> {
  saved = model.to_bytes()
  concat(["BB", [1], u32(block_size).le_bytes(), u16(saved.size).le_bytes(), saved])
}

fn plain_frame(stack: Stack, is_bits_back: Bool, count: Size, is_last: Bool) -> List<u8> {
  payload = stack.to_bytes()
  tag = plain_number(4 * payload.size + 2 * Int(is_last) + Int(is_bits_back))
  if is_last { tag + plain_number(count) + payload } else { tag + payload }
}

fn decoded(bytes: [u8]) -> List<u8> {
  var decoder = Decoder.new(), symbols = List<u8>()
  decoder.write(bytes)
  while decoder.next() is some(more) { symbols += more }
  decoder.finish()
  symbols
}

// Writes the stream three ways, and expects the encoder to agree with them.
fn expect_real_sizes(model: Model, symbols: [u8], block_size: BlockSize) {
  header = plain_header(model, block_size)
  var drawn = copy header, named = copy header, kept = copy header, wins = 0
  for start in 0..=symbols.size by block_size {
    block = symbols[start..].first_items(block_size)
    checksum = crc.crc32(0, header + symbols[..start + block.size])
    var drawn_stack = Stack.of_word(checksum), named_stack = Stack.of_word(checksum)
    bits_back.push(edit drawn_stack, model, block)
    likeliest.push(edit named_stack, model, block)

    is_last = start + block_size > symbols.size
    a = plain_frame(drawn_stack, is_bits_back: true, count: block.size, is_last: is_last)
    b = plain_frame(named_stack, is_bits_back: false, count: block.size, is_last: is_last)
    drawn += a
    named += b
    kept += if a.size < b.size { a } else { b }
    if a.size < b.size { wins += 1 }
  }

  // The two that weren't kept are real streams too.
  expect decoded(drawn) == symbols and decoded(named) == symbols

  blocks = symbols.size / block_size + 1
  expect encode(model, symbols, block_size) == Compressed {
    bytes: kept,
    sizes: Sizes {
      kept: kept.size,
      bits_back: drawn.size,
      likeliest_path: named.size,
      model_bytes: model.to_bytes().size,
      starting_bits: 32 * blocks,
      symbols: symbols.size,
      blocks,
      bits_back_blocks: wins,
      without_adapting: kept.size,
    },
  }
}

test "the sizes are those of whole streams, and each block is the smaller" (
  states: StateCount,
  seed: u32,
  count: u8,
  block_size: SmallBlock,
) {
  model = samples.random_model(states, seed)
  expect_real_sizes(model, samples.outputs_of(model, count, seed), block_size)
}

test "the sizes are real when a frame's numbers take several bytes" {
  model = samples.blurry_model()
  symbols = samples.outputs_of(model, 1000, 1) + "?".repeat(2000).bytes
  expect_real_sizes(model, symbols, each(128, 800, 70_000))
}

test "how the symbols arrive makes no difference, and at most a block waits" (
  pieces: List<List<u8>>,
  block_size: SmallBlock,
) {
  model = samples.blurry_model()
  var encoder = Encoder.new(model, block_size), bytes = List<u8>(), symbols = List<u8>()
  for piece in pieces {
    bytes += encoder.write(piece)
    symbols += piece
    expect encoder.waiting.size == symbols.size % block_size and encoder.unsent.is_empty()
  }

  expect bytes + encoder.finish().bytes == encode(model, symbols, block_size).bytes
}

test "a stream can use both methods" {
  // Both states output a and b, so those have many explanations. Only the first outputs c.
  model = Model.of_weights([
    StateWeights { transitions: [9, 1], outputs: [('a', 2), ('b', 1), ('c', 3)] },
    StateWeights { transitions: [1, 9], outputs: [('a', 1), ('b', 2)] },
  ]) else never

  sizes = encode(model, "aab".repeat(100) + "c".repeat(299), 300).sizes
  expect sizes.blocks == 2 and sizes.bits_back_blocks == 1 and sizes.kept < sizes.likeliest_path
}

test "a write of more than one batch gives the same bytes as many small ones" {
  model = samples.blurry_model()
  symbols = samples.outputs_of(model, each(batch_size, batch_size + 1, 2 * batch_size + 3), 1)
  var encoder = Encoder.new(model, 1), bytes = List<u8>()
  for symbol in symbols { bytes += encoder.write([symbol]) }
  expect bytes + encoder.finish().bytes == encode(model, symbols, 1).bytes
}

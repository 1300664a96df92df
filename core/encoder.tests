import random
import ./decoder { Decoder }
import ./model { StateCount, StateWeights }
import ./samples

type SmallBlock = Int where 1 <= it <= 40

fn encode(model: Model, symbols: [u8], block_size: BlockSize, adapt: Bool = false) -> Compressed {
  var encoder = Encoder.new(model, block_size, adapt)
  start = encoder.write(symbols)
  rest = encoder.finish()
  Compressed { bytes: start + rest.bytes, sizes: rest.sizes }
}

// The next three functions follow format.stet's description, and share no code with the writers of
// headers and frames.

fn plain_number(n: Int) -> List<u8> {
  if n < 128 { [u8(n)] } else { [u8(128 + n % 128)] + plain_number(n / 128) }
}

fn plain_header(model: Model, block_size: BlockSize) -> List<u8> {
  saved = model.to_bytes()
  concat(["BB", [3], u32(block_size).le_bytes(), u16(saved.size).le_bytes(), saved])
}

fn plain_frame(stack: Stack, is_bits_back: Bool, count: Size, is_last: Bool) -> List<u8> {
  payload = stack.to_bytes()
  tag = plain_number(4 * payload.size + 2 * Int(is_last) + Int(is_bits_back))
  if is_last { tag + plain_number(count) + payload } else { tag + payload }
}

fn decoded(bytes: [u8]) -> List<u8> {
  var decoder = Decoder.new(), symbols = List<u8>()
  decoder.write(bytes)
  while decoder.next() is some(more) { symbols += more }
  decoder.finish()
  symbols
}

// Writes the stream three ways, and expects the encoder to agree with them.
fn expect_real_sizes(model: Model, symbols: [u8], block_size: BlockSize) {
  header = plain_header(model, block_size)
  var drawn = copy header, named = copy header, kept = copy header, wins = 0
  for start in 0..=symbols.size by block_size {
    block = symbols[start..].first_items(block_size)
    checksum = crc.crc32(0, header + symbols[..start + block.size])
    var drawn_stack = Stack.of_word(checksum), named_stack = Stack.of_word(checksum)
    bits_back.push(edit drawn_stack, model, block, :keyed)
    likeliest.push(edit named_stack, model, block)

    is_last = start + block_size > symbols.size
    a = plain_frame(drawn_stack, is_bits_back: true, count: block.size, is_last: is_last)
    b = plain_frame(named_stack, is_bits_back: false, count: block.size, is_last: is_last)
    drawn += a
    named += b
    kept += if a.size < b.size { a } else { b }
    if a.size < b.size { wins += 1 }
  }

  // The two that weren't kept are real streams too.
  expect decoded(drawn) == symbols and decoded(named) == symbols

  blocks = symbols.size / block_size + 1
  expect encode(model, symbols, block_size) == Compressed {
    bytes: kept,
    sizes: Sizes {
      kept: kept.size,
      bits_back: drawn.size,
      likeliest_path: named.size,
      model_bytes: model.to_bytes().size,
      starting_bits: 32 * blocks,
      symbols: symbols.size,
      blocks,
      bits_back_blocks: wins,
      without_adapting: kept.size,
    },
  }
}

test "the sizes are those of whole streams, and each block is the smaller" (
  states: StateCount,
  seed: u32,
  count: u8,
  block_size: SmallBlock,
) {
  model = samples.random_model(states, seed)
  expect_real_sizes(model, samples.outputs_of(model, count, seed), block_size)
}

test "the sizes are real when a frame's numbers take several bytes" {
  model = samples.blurry_model()
  symbols = samples.outputs_of(model, 1000, 1) + "?".repeat(2000).bytes
  expect_real_sizes(model, symbols, each(128, 800, 70_000))
}

test "how the symbols arrive makes no difference, and at most a block waits" (
  pieces: List<List<u8>>,
  block_size: SmallBlock,
) {
  model = samples.blurry_model()
  var encoder = Encoder.new(model, block_size), bytes = List<u8>(), symbols = List<u8>()
  for piece in pieces {
    bytes += encoder.write(piece)
    symbols += piece
    expect encoder.waiting.size == symbols.size % block_size and encoder.unsent.is_empty()
  }

  expect bytes + encoder.finish().bytes == encode(model, symbols, block_size).bytes
}

test "a stream can use both methods" {
  // Both states output a and b, so those have many explanations. Only the first outputs c.
  model = Model.of_weights([
    StateWeights { transitions: [9, 1], outputs: [('a', 2), ('b', 1), ('c', 3)] },
    StateWeights { transitions: [1, 9], outputs: [('a', 1), ('b', 2)] },
  ]) else never

  sizes = encode(model, "aab".repeat(100) + "c".repeat(299), 300).sizes
  expect sizes.blocks == 2 and sizes.bits_back_blocks == 1 and sizes.kept < sizes.likeliest_path
}

test "a write of more than one batch gives the same bytes as many small ones" {
  model = samples.blurry_model()
  symbols = samples.outputs_of(model, each(batch_size, batch_size + 1, 2 * batch_size + 3), 1)
  var encoder = Encoder.new(model, 1), bytes = List<u8>()
  for symbol in symbols { bytes += encoder.write([symbol]) }
  expect bytes + encoder.finish().bytes == encode(model, symbols, 1).bytes
}

type Kind = moods | noise | new_codes | newer_codes
type RunLength = Int where 0 <= it <= 600

fn changing(runs: [(Kind, RunLength)], seed: u32) -> List<u8> {
  var rng = random.new(seed)
  runs.flat_map(((kind, count)) => {
    moods = samples.outputs_of(samples.blurry_model(), count, seed)
    match kind {
      :moods => moods
      :noise => rng.bytes(count)
      :new_codes => moods.map(symbol => symbol ^ 8)
      :newer_codes => moods.map(symbol => symbol ^ 16)
    }
  })
}

fn every_kind_twice() -> List<u8> {
  changing(Kind.all.map(kind => (kind, RunLength(600))), 1).repeat(2)
}

// A block's frame in an adapting stream, from format.stet's description.
fn plain_marked(
  source: Source,
  models: [Model],
  block: [u8],
  checksum: u32,
  is_bits_back: Bool,
  is_last: Bool,
  is_flushed: Bool = false,
) -> List<u8> {
  (mark, model) = match source {
    :stored if is_flushed => {
      return concat([[11], plain_number(block.size), checksum.le_bytes(), block])
    }
    :stored => {
      start = if is_last { concat([[9], u32(block.size).le_bytes()]) } else { [8] }
      return concat([start, checksum.le_bytes(), block])
    }
    :known(slot) => (concat([[u8(slot)]]), models[slot])
    :new(slot, new) => {
      saved = new.to_bytes()
      (concat([[10, u8(slot)], u16(saved.size).le_bytes(), saved]), new)
    }
  }

  frame = plain_coded(model, block, checksum, is_bits_back, is_last, is_flushed)
  if mark == [0] and frame[0] >= 16 { frame } else { mark + frame }
}

fn plain_coded(
  model: Model,
  block: [u8],
  checksum: u32,
  is_bits_back: Bool,
  is_last: Bool,
  is_flushed: Bool,
) -> List<u8> {
  var stack = Stack.of_word(checksum)
  if is_flushed {
    stack = Stack.from_bytes(concat([checksum.le_bytes(), [1]])) else never
  }

  if is_bits_back {
    bits_back.push(edit stack, model, block, :keyed)
  } else {
    likeliest.push(edit stack, model, block)
  }

  plain_frame(stack, is_bits_back, block.size, is_last or is_flushed)
}

// Takes only each block's source from the encoder, and writes the stream three ways from those.
fn expect_real_adapting_sizes(model: Model, symbols: [u8], block_size: BlockSize) -> Sizes {
  packed = encode(model, symbols, block_size, adapt: true)
  header = plain_header(model, block_size)
  var kept = concat(["BB", [4], header[3..]]), drawn = copy kept, named = copy kept
  var models: List<Model> = [model], sent = List<Model>(), wins = 0, stored = 0
  for start in 0..=symbols.size by block_size {
    block = symbols[start..].first_items(block_size)
    checksum = crc.crc32(0, header + symbols[..start + block.size])
    is_last = start + block_size > symbols.size
    :whole(frame, _) =
      format.read_frame(packed.bytes[kept.size..], block_size, adapts: true) else never
    (a, b) = (
      plain_marked(frame.source, models, block, checksum, true, is_last),
      plain_marked(frame.source, models, block, checksum, false, is_last),
    )
    drawn += a
    named += b
    kept += if a.size < b.size { a } else { b }
    if a.size < b.size { wins += 1 }

    // Only a new model may cost more than the starting one or storing would, and ties are coded.
    size = min(a.size, b.size)
    if frame.source is :new(slot, new) {
      sent.push(new)
      if slot < models.size { models[slot] = new } else { models.push(new) }
    } else {
      by_starting = [true, false]
          .map(method => plain_marked(:known(0), models, block, checksum, method, is_last).size)
          .min()
        else never
      expect size <= plain_marked(:stored, models, block, checksum, false, is_last).size
      expect size < by_starting or frame.source is :known(0)
      if frame.source is :stored { stored += 1 }
    }
  }

  expect decoded(drawn) == symbols and decoded(named) == symbols and decoded(kept) == symbols

  blocks = symbols.size / block_size + 1
  plain_size = encode(model, symbols, block_size).bytes.size
  expect kept.size <= min(plain_size + blocks, header.size + symbols.size + 12 * blocks)
  expect packed == Compressed {
    bytes: kept,
    sizes: Sizes {
      kept: kept.size,
      bits_back: drawn.size,
      likeliest_path: named.size,
      model_bytes: model.to_bytes().size + sent.sum(new => new.to_bytes().size),
      starting_bits: 32 * blocks,
      symbols: symbols.size,
      blocks,
      bits_back_blocks: wins,
      new_models: sent.size,
      stored_blocks: stored,
      without_adapting: plain_size,
    },
  }

  packed.sizes
}

type FewRuns = List<(Kind, RunLength)> where it.size <= 3

test "an adapting stream's sizes are those of whole streams" (
  runs: FewRuns,
  seed: u32,
  block_size: SmallBlock,
) {
  set_time_limit(120s)
  _ = expect_real_adapting_sizes(samples.blurry_model(), changing(runs, seed), 3 * block_size)
}

test "the sizes are real with new models, earlier ones and stored blocks together" {
  sizes = expect_real_adapting_sizes(samples.blurry_model(), every_kind_twice(), each(30, 600))
  expect sizes.new_models >= 2 and sizes.stored_blocks >= 1 and sizes.bits_back_blocks >= 1
}

test "the starting model's frame is marked when its payload is short" {
  // The last block is empty, and about one checksum in 256 is short.
  flat = fitting.flat_model()
  marked = List
    .filled_by(1000, i => expect_real_adapting_sizes(flat, [], i + 1))
    .count(sizes => sizes.kept > sizes.without_adapting)
  expect marked > 0
}

test "an adapting stream's bytes come out of the write that fills each block, however it's written" {
  (model, symbols) = (samples.blurry_model(), every_kind_twice())
  whole = encode(model, symbols, 10, adapt: true)
  expect whole.sizes.new_models >= 2 and whole.sizes.blocks > batch_size

  var encoder = Encoder.new(model, 10, adapt: true), bytes = List<u8>()
  var decoder = Decoder.new(), written = 0, received = 0
  for piece in symbols.chunks(each(1, 11, 999)) {
    more = encoder.write(piece)
    bytes += more
    written += piece.size
    decoder.write(more)
    while decoder.next() is some(block) { received += block.size }
    expect received == written - written % 10
  }

  rest = encoder.finish()
  expect bytes + rest.bytes == whole.bytes and rest.sizes == whole.sizes
}

// Flushes after each run of symbols but the last, and writes each run in pieces of one size.
fn encode_flushed(runs: [List<u8>], block_size: BlockSize, adapt: Bool, piece: Size) -> Compressed {
  var encoder = Encoder.new(samples.blurry_model(), block_size, adapt), bytes = List<u8>()
  for i, run in runs {
    if i > 0 { bytes += encoder.flush() }
    for symbols in run.chunks(piece) { bytes += encoder.write(symbols) }
  }

  rest = encoder.finish()
  Compressed { bytes: bytes + rest.bytes, sizes: rest.sizes }
}

// Cuts the runs into blocks as the README says, and writes the stream three ways. It takes only
// each block's source from the encoder.
fn expect_real_flushed_sizes(runs: [List<u8>], block_size: BlockSize, adapt: Bool) -> Sizes {
  var blocks = runs.flat_map(run => run.chunks(block_size).map(block => copy block))
  if (runs.last() else []).size % block_size == 0 { blocks.push([]) }

  packed = encode_flushed(runs, block_size, adapt, piece: 10_000)
  header = plain_header(samples.blurry_model(), block_size)
  var kept = concat(["BB", [3 + u8(adapt)], header[3..]]), drawn = copy kept, named = copy kept
  var models: List<Model> = [samples.blurry_model()], checksum = crc.crc32(0, header)
  for i, block in blocks {
    checksum = crc.crc32(checksum, block)
    is_last = i == blocks.size - 1
    is_flushed = block.size < block_size and not is_last
    :whole(frame, _) = format.read_frame(packed.bytes[kept.size..], block_size, adapt) else never
    frames = [true, false].map(method => if adapt {
      plain_marked(frame.source, models, block, checksum, method, is_last, is_flushed)
    } else {
      plain_coded(models[0], block, checksum, method, is_last, is_flushed)
    })

    drawn += frames[0]
    named += frames[1]
    kept += if frames[0].size < frames[1].size { frames[0] } else { frames[1] }
    if frame.source is :new(slot, new) {
      if slot < models.size { models[slot] = new } else { models.push(new) }
    }
  }

  (symbols, sizes) = (runs.flatten(), packed.sizes)
  expect decoded(drawn) == symbols and decoded(named) == symbols and decoded(kept) == symbols
  expect packed.bytes == kept and packed == encode_flushed(runs, block_size, adapt, piece: 3)
  expect (sizes.kept, sizes.bits_back, sizes.likeliest_path) == (kept.size, drawn.size, named.size)
  expect sizes.blocks == blocks.size and sizes.starting_bits == 32 * blocks.size
  expect sizes.without_adapting == encode_flushed(runs, block_size, false, piece: 10_000).bytes.size
  sizes
}

test "a flushed stream's sizes are those of whole streams, however it's written" (
  runs: List<(Kind, SmallBlock?)>,
  seed: u32,
  block_size: SmallBlock,
  adapt: Bool,
) {
  set_time_limit(120s)
  symbols = runs.map(((kind, count)) => changing([(kind, RunLength(count else 0))], seed))
  _ = expect_real_flushed_sizes(symbols, block_size, adapt)
}

test "the sizes are real when flushed blocks bring models, name them and are stored" {
  runs = every_kind_twice().chunks(200).map(run => copy run)
  sizes = expect_real_flushed_sizes(runs, each(150, default_block_size), adapt: true)
  expect sizes.new_models >= 2 and sizes.stored_blocks >= 1
}

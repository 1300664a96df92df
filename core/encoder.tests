import random
import ./decoder { Decoder }
import ./layout
import ./model { StateCount, StateWeights }
import ./samples

type SmallBlock = Int where 1 <= it <= 40

// Flushes after each run of symbols but the last, and writes each run in pieces of one size.
fn encode_runs(
  model: Model,
  runs: [List<u8>],
  block_size: BlockSize,
  adapt: Bool,
  piece_size: Size = 10_000,
) -> Compressed {
  var encoder = Encoder.new(model, block_size, adapt), bytes = List<u8>()
  for i, run in runs {
    if i > 0 { bytes += encoder.flush() }
    for symbols in run.chunks(piece_size) { bytes += encoder.write(symbols) }
  }

  rest = encoder.finish()
  Compressed { bytes: bytes + rest.bytes, sizes: rest.sizes }
}

fn encode(model: Model, symbols: [u8], block_size: BlockSize, adapt: Bool = false) -> Compressed {
  encode_runs(model, [copy symbols], block_size, adapt)
}

fn decoded(bytes: [u8]) -> List<u8> {
  var decoder = Decoder.new(), symbols = List<u8>()
  decoder.write(bytes)
  while decoder.next() is some(more) { symbols += more }
  decoder.finish()
  symbols
}

// Lays out the stream by each method and by the smaller, and expects the encoder to agree in every
// byte and every size. It takes only each block's source from the encoder, and only if that adapts.
fn expect_real_sizes(model: Model, runs: [List<u8>], block_size: BlockSize, adapt: Bool) -> Sizes {
  packed = encode_runs(model, runs, block_size, adapt)
  (header, blocks) =
    (layout.header(model, block_size, adapt), layout.blocks(model, runs, block_size))
  var kept = copy header, drawn = copy header, named = copy header
  var models: List<Model> = [model], sent = List<Model>(), wins = 0, stored = 0
  for block in blocks {
    source = if adapt { source_at(packed.bytes[kept.size..], block_size) } else { :known(0) }
    by_bits_back = block.frame(source, models, :bits_back, adapt)
    by_path = block.frame(source, models, :likeliest_path, adapt)
    is_win = by_bits_back.size < by_path.size
    frame = if is_win { by_bits_back } else { by_path }
    if adapt { expect_best_source(block, source, frame.size, model) }

    drawn += by_bits_back
    named += by_path
    kept += frame
    wins += Int(is_win)
    stored += Int(source is :stored)
    if source is :new(slot, new) {
      sent.push(new)
      if slot < models.size { models[slot] = new } else { models.push(new) }
    }
  }

  // The two that weren't kept are real streams too.
  symbols = runs.flatten()
  expect decoded(drawn) == symbols and decoded(named) == symbols and decoded(kept) == symbols

  unadapted = if adapt { encode_runs(model, runs, block_size, adapt: false).bytes } else { kept }
  if adapt {
    expect kept.size <= unadapted.size + blocks.size
    expect kept.size <= header.size + symbols.size + 12 * blocks.size
  }

  expect packed == encode_runs(model, runs, block_size, adapt, piece_size: 3)
  expect packed == Compressed {
    bytes: kept,
    sizes: Sizes {
      kept: kept.size,
      bits_back: drawn.size,
      likeliest_path: named.size,
      model_bytes: model.to_bytes().size + sent.sum(new => new.to_bytes().size),
      starting_bits: 32 * blocks.size,
      symbols: symbols.size,
      blocks: blocks.size,
      bits_back_blocks: wins,
      new_models: sent.size,
      stored_blocks: stored,
      without_adapting: unadapted.size,
    },
  }

  packed.sizes
}

fn source_at(bytes: [u8], block_size: BlockSize) -> Source {
  :whole(frame, _) = format.read_frame(bytes, block_size, adapts: true) else never
  frame.source
}

// Only a new model may cost more than the starting one or storing would, and ties are coded.
fn expect_best_source(block: layout.Block, source: Source, size: Size, starting: Model) {
  if source is :new(_, _) { return }
  expect size <= block.stored().size
  expect source is :known(0)
    or Method.all.all(
      method => size < block.frame(:known(0), [starting], method, adapts: true).size
    )
}

test "the sizes are those of whole streams, and each block is the smaller" (
  states: StateCount,
  seed: u32,
  count: u8,
  block_size: SmallBlock,
) {
  model = samples.random_model(states, seed)
  _ = expect_real_sizes(model, [samples.outputs_of(model, count, seed)], block_size, adapt: false)
}

test "the sizes are real when a frame's numbers take several bytes" {
  model = samples.blurry_model()
  symbols = samples.outputs_of(model, 1000, 1) + "?".repeat(2000).bytes
  _ = expect_real_sizes(model, [symbols], each(128, 800, 70_000), adapt: false)
}

test "how the symbols arrive makes no difference, and at most a block waits" (
  pieces: List<List<u8>>,
  block_size: SmallBlock,
) {
  model = samples.blurry_model()
  var encoder = Encoder.new(model, block_size), bytes = List<u8>(), symbols = List<u8>()
  for piece in pieces {
    bytes += encoder.write(piece)
    symbols += piece
    expect encoder.waiting.size == symbols.size % block_size and encoder.unsent.is_empty()
  }

  expect bytes + encoder.finish().bytes == encode(model, symbols, block_size).bytes
}

test "a stream can use both methods" {
  // Both states output a and b, so those have many explanations. Only the first outputs c.
  model = Model.of_weights([
    StateWeights { transitions: [9, 1], outputs: [('a', 2), ('b', 1), ('c', 3)] },
    StateWeights { transitions: [1, 9], outputs: [('a', 1), ('b', 2)] },
  ]) else never

  sizes = encode(model, "aab".repeat(100) + "c".repeat(299), 300).sizes
  expect sizes.blocks == 2 and sizes.bits_back_blocks == 1 and sizes.kept < sizes.likeliest_path
}

test "a write of more than one batch gives the same bytes as many small ones" {
  model = samples.blurry_model()
  symbols = samples.outputs_of(model, each(batch_size, batch_size + 1, 2 * batch_size + 3), 1)
  var encoder = Encoder.new(model, 1), bytes = List<u8>()
  for symbol in symbols { bytes += encoder.write([symbol]) }
  expect bytes + encoder.finish().bytes == encode(model, symbols, 1).bytes
}

type Kind = blurry | noise | new_codes | newer_codes
type RunLength = Int where 0 <= it <= 600

fn changing(runs: [(Kind, RunLength)], seed: u32) -> List<u8> {
  var rng = random.new(seed)
  runs.flat_map(((kind, count)) => {
    blurry = samples.outputs_of(samples.blurry_model(), count, seed)
    match kind {
      :blurry => blurry
      :noise => rng.bytes(count)
      :new_codes => blurry.map(symbol => symbol ^ 8)
      :newer_codes => blurry.map(symbol => symbol ^ 16)
    }
  })
}

fn every_kind_twice() -> List<u8> {
  changing(Kind.all.map(kind => (kind, RunLength(600))), 1).repeat(2)
}

type FewRuns = List<(Kind, RunLength)> where it.size <= 3

test "an adapting stream's sizes are those of whole streams" (
  runs: FewRuns,
  seed: u32,
  block_size: SmallBlock,
) {
  set_time_limit(120s)
  _ = expect_real_sizes(samples.blurry_model(), [changing(runs, seed)], 3 * block_size, adapt: true)
}

test "the sizes are real with new models, earlier ones and stored blocks together" {
  sizes =
    expect_real_sizes(samples.blurry_model(), [every_kind_twice()], each(30, 600), adapt: true)
  expect sizes.new_models >= 2 and sizes.stored_blocks >= 1 and sizes.bits_back_blocks >= 1
}

test "the starting model's frame is marked when its payload is short" {
  // The last block is empty, and about one checksum in 256 is short.
  flat = fitting.flat_model()
  marked = List
    .filled_by(1000, i => expect_real_sizes(flat, [], i + 1, adapt: true))
    .count(sizes => sizes.kept > sizes.without_adapting)
  expect marked > 0
}

test "an adapting stream's bytes come out of the write that fills each block, however it's written" {
  (model, symbols) = (samples.blurry_model(), every_kind_twice())
  whole = encode(model, symbols, 10, adapt: true)
  expect whole.sizes.new_models >= 2 and whole.sizes.blocks > batch_size

  var encoder = Encoder.new(model, 10, adapt: true), bytes = List<u8>()
  var decoder = Decoder.new(), written = 0, received = 0
  for piece in symbols.chunks(each(1, 11, 999)) {
    more = encoder.write(piece)
    bytes += more
    written += piece.size
    decoder.write(more)
    while decoder.next() is some(block) { received += block.size }
    expect received == written - written % 10
  }

  rest = encoder.finish()
  expect bytes + rest.bytes == whole.bytes and rest.sizes == whole.sizes
}

test "a flushed stream's sizes are those of whole streams, however it's written" (
  runs: List<(Kind, SmallBlock?)>,
  seed: u32,
  block_size: SmallBlock,
  adapt: Bool,
) {
  set_time_limit(120s)
  symbols = runs.map(((kind, count)) => changing([(kind, RunLength(count else 0))], seed))
  _ = expect_real_sizes(samples.blurry_model(), symbols, block_size, adapt)
}

test "the sizes are real when flushed blocks bring models, name them and are stored" {
  runs = every_kind_twice().chunks(200).map(run => copy run)
  sizes =
    expect_real_sizes(samples.blurry_model(), runs, each(150, default_block_size), adapt: true)
  expect sizes.new_models >= 2 and sizes.stored_blocks >= 1
}

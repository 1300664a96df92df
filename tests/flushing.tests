// What a caller sees of streams that are flushed.

import bitsback { BlockSize, Compressed, Decoder, Encoder, Model }
import random
import ../core/samples
import ../demo/machine { Machine }

fn machine_symbols(count: Size) -> List<u8> {
  var machine = Machine.new(7)
  machine.run(count)
}

fn machine_model() -> Model { bitsback.fit(machine_symbols(5000), states: 3) }

// An encoder whose bytes go straight to a decoder.
type Link {
  encoder: Encoder,
  decoder: Decoder,
  written: List<u8> = [],
  bytes: List<u8> = [],
  received: List<u8> = [],
}

fn Link.new(model: Model, block_size: BlockSize = 65_536, adapt: Bool = false) -> Link {
  Link { encoder: Encoder.new(model, block_size, adapt), decoder: Decoder.new() }
}

fn Link.deliver(edit self, bytes: [u8]) {
  @bytes.extend(bytes)
  @decoder.write(bytes)
  while @decoder.next() is some(more) { @received += more }
}

fn Link.write(edit self, symbols: [u8]) {
  @written.extend(symbols)
  @deliver(@encoder.write(symbols))
}

// Expects every symbol to arrive and the stream to stay open, and returns the flush's bytes.
fn Link.flush(edit self) -> List<u8> {
  bytes = @encoder.flush()
  @deliver(bytes)
  expect @received == @written and @encoder.sent == @bytes.size
  expect @decoder.finish() fails :truncated
  bytes
}

// Expects the rest to arrive, and returns the whole stream.
fn Link.finish(take self) -> Compressed {
  rest = (take @encoder).finish()
  @decoder.write(rest.bytes)
  while @decoder.next() is some(more) { @received += more }
  expect @decoder.finish() succeeds

  bytes = @bytes + rest.bytes
  expect @received == @written and bitsback.decompress(bytes) == @written
  expect rest.sizes.kept == bytes.size and rest.sizes.symbols == @written.size
  Compressed { bytes, sizes: rest.sizes }
}

// Flushes after each piece of this size.
fn flushed_every(take link: Link, symbols: [u8], piece_size: Size) -> Compressed {
  for piece in symbols.chunks(piece_size) {
    link.write(piece)
    _ = link.flush()
  }

  link.finish()
}

test "a flush delivers what's waiting, and the stream goes on" {
  symbols = machine_symbols(100)
  var link = Link.new(machine_model())
  link.write(symbols[..60])
  expect link.received.is_empty()
  _ = link.flush()
  link.write(symbols[60..])
  expect link.received == symbols[..60]

  sizes = link.finish().sizes
  expect sizes.symbols == 100 and sizes.blocks == 2 and sizes.starting_bits == 64
}

test "a flush each minute costs little more than blocks of a minute" {
  (model, day) = (machine_model(), machine_symbols(86_400))
  sizes = flushed_every(Link.new(model), day, 60).sizes
  expect sizes.blocks == 1441

  // The owner allows 4 bytes for each flush, and the README promises about 1.25.
  expect sizes.kept - bitsback.compress(day, model, 60).bytes.size <= 1440 * 13 / 10
}

test "the block after a flush has room for a whole block size" {
  symbols = machine_symbols(28)
  var link = Link.new(machine_model(), 8)
  link.write(symbols[..5])
  expect link.received.size == 0
  _ = link.flush()
  expect link.received.size == 5
  link.write(symbols[5..25])
  expect link.received.size == 21
  _ = link.flush()
  expect link.received.size == 25
  link.write(symbols[25..])
  expect link.received.size == 25
  expect link.finish().sizes.blocks == 5
}

test "with no symbol waiting, a flush adds nothing" {
  (model, symbols, adapt) = (machine_model(), machine_symbols(16), each(false, true))
  var link = Link.new(model, 8, adapt)
  expect link.flush().size == 9 + model.to_bytes().size
  link.write(symbols)
  expect link.flush().is_empty() and link.flush().is_empty()
  expect link.finish() == bitsback.compress(symbols, model, 8, adapt)
}

test "the same flush gives the same bytes, however the symbols are written" {
  (model, symbols) = (machine_model(), machine_symbols(100))
  var whole = Link.new(model), singly = Link.new(model)
  whole.write(symbols[..37])
  _ = whole.flush()
  whole.write(symbols[37..])
  for i, symbol in symbols {
    singly.write([symbol])
    if i == 36 { _ = singly.flush() }
  }

  expect whole.finish() == singly.finish()
}

test "every symbol can be flushed by itself" {
  expect flushed_every(Link.new(machine_model()), machine_symbols(1000), 1).sizes.blocks == 1001
}

fn noise(count: Size) -> List<u8> {
  var rng = random.new(count)
  rng.bytes(count)
}

// Flushes an adapting stream after each piece, and expects it to keep to its limits.
fn adapted(symbols: [u8], model: Model, piece_size: Size) -> Compressed {
  packed = flushed_every(Link.new(model, adapt: true), symbols, piece_size)
  plain = flushed_every(Link.new(model), symbols, piece_size).bytes
  (size, blocks) = (packed.bytes.size, symbols.size.ceil_div(piece_size) + 1)
  expect packed.sizes.without_adapting == plain.size and packed.sizes.blocks == blocks
  expect size <= plain.size + blocks
  expect size <= 9 + model.to_bytes().size + symbols.size + 12 * blocks
  packed
}

test "flushed noise is stored, with 6 bytes for each flush" {
  model = samples.blurry_model()
  sizes = adapted(noise(1000), model, 100).sizes
  expect sizes.stored_blocks == 10
  expect sizes.kept == 9 + sizes.model_bytes + 1000 + 10 * 6 + 6
}

test "a stream that's flushed often adapts as well as one with small blocks" {
  (symbols, model, piece_size) = (machine_symbols(4000), bitsback.fit([]), each(4, 16, 200))
  sizes = adapted(symbols, model, piece_size).sizes
  small = bitsback.compress(symbols, model, piece_size, adapt: true).sizes
  count_bytes = if piece_size < 128 { 1 } else { 2 }
  expect sizes.new_models >= 1 and sizes.kept <= small.kept + (count_bytes + 1) * sizes.blocks
}

test "no model is sent if flushes come too often for naming it to pay" {
  // A model would save about a bit for each symbol, and naming it costs 8 for each flush.
  model = bitsback.fit(".o*!abc".repeat(100), states: 1)
  expect adapted(machine_symbols(4000), model, 4).sizes.new_models == 0
  expect adapted(machine_symbols(4000), model, 100).sizes.new_models >= 1
}

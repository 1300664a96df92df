// What a caller sees of streams that are flushed.

import bitsback { BlockSize, Compressed, Decoder, Encoder, Model }
import ../demo/machine { Machine }

fn machine_symbols(count: Size) -> List<u8> {
  var machine = Machine.new(7)
  machine.run(count)
}

fn machine_model() -> Model { bitsback.fit(machine_symbols(5000), states: 3) }

// An encoder whose bytes go straight to a decoder.
type Link {
  encoder: Encoder,
  decoder: Decoder,
  written: List<u8> = [],
  bytes: List<u8> = [],
  received: List<u8> = [],
}

fn Link.new(model: Model, block_size: BlockSize = 65_536, adapt: Bool = false) -> Link {
  Link { encoder: Encoder.new(model, block_size, adapt), decoder: Decoder.new() }
}

fn Link.deliver(edit self, bytes: [u8]) {
  @bytes.extend(bytes)
  @decoder.write(bytes)
  while @decoder.next() is some(more) { @received += more }
}

fn Link.write(edit self, symbols: [u8]) {
  @written.extend(symbols)
  @deliver(@encoder.write(symbols))
}

// Expects every symbol to arrive and the stream to stay open, and returns the flush's bytes.
fn Link.flush(edit self) -> List<u8> {
  bytes = @encoder.flush()
  @deliver(bytes)
  expect @received == @written and @encoder.sent == @bytes.size
  expect @decoder.finish() fails :truncated
  bytes
}

// Expects the rest to arrive, and returns the whole stream.
fn Link.finish(take self) -> Compressed {
  rest = (take @encoder).finish()
  @decoder.write(rest.bytes)
  while @decoder.next() is some(more) { @received += more }
  expect @decoder.finish() succeeds

  bytes = @bytes + rest.bytes
  expect @received == @written and bitsback.decompress(bytes) == @written
  expect rest.sizes.kept == bytes.size and rest.sizes.symbols == @written.size
  Compressed { bytes, sizes: rest.sizes }
}

// Flushes after each piece of this size.
fn flushed_every(take link: Link, symbols: [u8], piece_size: Size) -> Compressed {
  for piece in symbols.chunks(piece_size) {
    link.write(piece)
    _ = link.flush()
  }

  link.finish()
}

test "a flush delivers what's waiting, and the stream goes on" {
  symbols = machine_symbols(100)
  var link = Link.new(machine_model())
  link.write(symbols[..60])
  expect link.received.is_empty()
  _ = link.flush()
  link.write(symbols[60..])
  expect link.received == symbols[..60]

  sizes = link.finish().sizes
  expect sizes.symbols == 100 and sizes.blocks == 2 and sizes.starting_bits == 64
}

test "a flush each minute costs little more than blocks of a minute" {
  (model, day) = (machine_model(), machine_symbols(86_400))
  sizes = flushed_every(Link.new(model), day, 60).sizes
  expect sizes.blocks == 1441

  // The owner allows 4 bytes for each flush, and the README promises about 1.25.
  expect sizes.kept - bitsback.compress(day, model, 60).bytes.size <= 1440 * 13 / 10
}

test "the block after a flush has room for a whole block size" {
  symbols = machine_symbols(28)
  var link = Link.new(machine_model(), 8)
  link.write(symbols[..5])
  expect link.received.size == 0
  _ = link.flush()
  expect link.received.size == 5
  link.write(symbols[5..25])
  expect link.received.size == 21
  _ = link.flush()
  expect link.received.size == 25
  link.write(symbols[25..])
  expect link.received.size == 25
  expect link.finish().sizes.blocks == 5
}

test "with no symbol waiting, a flush adds nothing" {
  (model, symbols, adapt) = (machine_model(), machine_symbols(16), each(false, true))
  var link = Link.new(model, 8, adapt)
  expect link.flush().size == 9 + model.to_bytes().size
  link.write(symbols)
  expect link.flush().is_empty() and link.flush().is_empty()
  expect link.finish() == bitsback.compress(symbols, model, 8, adapt)
}

test "the same flush gives the same bytes, however the symbols are written" {
  (model, symbols) = (machine_model(), machine_symbols(100))
  var whole = Link.new(model), singly = Link.new(model)
  whole.write(symbols[..37])
  _ = whole.flush()
  whole.write(symbols[37..])
  for i, symbol in symbols {
    singly.write([symbol])
    if i == 36 { _ = singly.flush() }
  }

  expect whole.finish() == singly.finish()
}

test "every symbol can be flushed by itself" {
  expect flushed_every(Link.new(machine_model()), machine_symbols(1000), 1).sizes.blocks == 1001
}

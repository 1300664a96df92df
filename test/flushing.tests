// What a caller sees of streams that are flushed.

import bitsback { Compressed, Decoder, Encoder, Model, StateWeights }
import codec
import ../core/samples { noise }
import ../demo/machine { Machine }
import ./helpers/checks { check_adapted }
import ./helpers/damage { expect_safe_flips }
import ./helpers/pipe { Pipe }

fn machine_symbols(count: Size) -> List<u8> {
  var machine = Machine.new(7)
  machine.run(count)
}

fn machine_model() -> Model { bitsback.fit(machine_symbols(5000), states: 3) }

test "a flush delivers what's waiting, and the stream goes on" {
  symbols = machine_symbols(100)
  var pipe = Pipe.new(machine_model())
  pipe.write(symbols[..60])
  expect pipe.received() == 0
  _ = pipe.flush()
  pipe.write(symbols[60..])
  expect pipe.received() == 60

  sizes = pipe.finish().sizes
  expect sizes.symbols == 100 and sizes.blocks == 2 and sizes.starting_bits == 64
}

test "a flush each minute costs little more than blocks of a minute" {
  (model, day) = (machine_model(), machine_symbols(86_400))
  sizes = Pipe.new(model).flush_every(day, 60).sizes
  expect sizes.blocks == 1441

  // The owner allows 4 bytes for each flush, and the README promises about 1.25.
  expect sizes.kept - bitsback.compress(day, model, 60).bytes.size <= 1440 * 13 / 10
}

test "the block after a flush has room for a whole block size" {
  symbols = machine_symbols(28)
  var pipe = Pipe.new(machine_model(), 8)
  pipe.write(symbols[..5])
  expect pipe.received() == 0
  _ = pipe.flush()
  expect pipe.received() == 5
  pipe.write(symbols[5..25])
  expect pipe.received() == 21
  _ = pipe.flush()
  expect pipe.received() == 25
  pipe.write(symbols[25..])
  expect pipe.received() == 25
  expect pipe.finish().sizes.blocks == 5
}

test "with no symbol waiting, a flush adds nothing" {
  (model, symbols, adapt) = (machine_model(), machine_symbols(16), each(false, true))
  var pipe = Pipe.new(model, 8, adapt)
  expect pipe.flush().size == 9 + model.to_bytes().size
  pipe.write(symbols)
  expect pipe.flush().is_empty() and pipe.flush().is_empty()
  expect pipe.finish() == bitsback.compress(symbols, model, 8, adapt)
}

test "the same flush gives the same bytes, however the symbols are written" {
  (model, symbols) = (machine_model(), machine_symbols(100))
  var whole = Pipe.new(model), singly = Pipe.new(model)
  whole.write(symbols[..37])
  _ = whole.flush()
  whole.write(symbols[37..])
  for i, symbol in symbols {
    singly.write([symbol])
    if i == 36 { _ = singly.flush() }
  }

  expect whole.finish() == singly.finish()
}

test "every symbol can be flushed by itself" {
  expect Pipe.new(machine_model()).flush_every(machine_symbols(1000), 1).sizes.blocks == 1001
}

// Flushes an adapting stream after each piece, and expects it to keep to its limits.
fn adapted_with_flushes(symbols: [u8], model: Model, piece_size: Size) -> Compressed {
  packed = Pipe.new(model, adapt: true).flush_every(symbols, piece_size)
  unadapted = Pipe.new(model).flush_every(symbols, piece_size)
  check_adapted(packed, unadapted, symbols, model, blocks: symbols.size.ceil_div(piece_size) + 1)
  packed
}

test "flushed noise is stored, with 6 bytes for each flush" {
  model = samples.blurry_model()
  sizes = adapted_with_flushes(noise(1000), model, 100).sizes
  expect sizes.stored_blocks == 10
  expect sizes.kept == 9 + sizes.model_bytes + 1000 + 10 * 6 + 6
}

test "a stream that's flushed often adapts as well as one with small blocks" {
  (symbols, model, piece_size) = (machine_symbols(4000), bitsback.fit([]), each(4, 16, 200))
  sizes = adapted_with_flushes(symbols, model, piece_size).sizes
  small = bitsback.compress(symbols, model, piece_size, adapt: true).sizes
  count_bytes = if piece_size < 128 { 1 } else { 2 }
  expect sizes.new_models >= 1 and sizes.kept <= small.kept + (count_bytes + 1) * sizes.blocks
}

test "no model is sent if flushes come too often for naming it to pay" {
  // A model would save about a bit for each symbol, and naming it costs 8 for each flush.
  model = bitsback.fit(".o*!abc".repeat(100), states: 1)
  expect adapted_with_flushes(machine_symbols(4000), model, 4).sizes.new_models == 0
  expect adapted_with_flushes(machine_symbols(4000), model, 100).sizes.new_models >= 1
}

pub fn few_runs() -> List<Text> { ["aaabaaaab", "bbcbbabcbbbcaaaa", "?", "WXYZ", "ab"] }

// Returns a stream in blocks of 10, cut after the header and after each run's flush.
pub fn parts_of(runs: [Text], adapt: Bool) -> List<List<u8>> {
  var encoder = Encoder.new(samples.blurry_model(), 10, adapt)
  var parts: List<List<u8>> = [encoder.flush()]
  for run in runs { parts.push(encoder.write(run) + encoder.flush()) }
  parts + [encoder.finish().bytes]
}

test "a flushed stream is refused if it's cut, goes on or is too long" {
  bytes = parts_of(few_runs(), each(false, true)).flatten()
  for size in 0..bytes.size { expect bitsback.decompress(bytes[..size]) fails :truncated }
  expect bitsback.decompress(bytes + [0]) fails :trailing_bytes(_)
  expect bitsback.decompress(bytes, 32).size == 32
  for limit in 0..32 {
    expect bitsback.decompress(bytes, limit) fails :too_many_symbols(_)
  }
}

test "a flush that's lost or repeated is noticed" {
  var parts = parts_of(few_runs(), each(false, true))
  at = each(1..parts.size - 1)
  if each(false, true) { _ = parts.remove(at) } else { parts.insert(at, parts[at]) }
  expect bitsback.decompress(parts.flatten()) fails :bad_block(_)
}

test "with a bit flipped, it gives every flush before the damage, and never a wrong symbol" {
  (symbols, parts) = (few_runs().join("").into_bytes(), parts_of(few_runs(), each(false, true)))
  part = each(0..parts.size)
  expect_safe_flips(parts, part, symbols, safe: few_runs()[..max(part - 1, 0)].join("").size)
}

test "a frame that's damaged to look longer is waited for, and refused once enough has arrived" {
  var encoder = Encoder.new(bitsback.fit([])), decoder = Decoder.new()
  header = encoder.flush()
  var first = encoder.write("abc") + encoder.flush()
  second = encoder.write("def") + encoder.flush()
  expect first[0] == 0x22
  first[0] = 0x32

  decoder.write(header + first)
  expect decoder.next() is none
  expect decoder.finish() fails :truncated
  decoder.write(second)
  expect decoder.next() fails :bad_block(16)
}

// This is a weakness of the format, which the owner has accepted and the README warns of.
test "a cut and a flipped bit together can make a flush pass for the end" {
  model = Model.of_weights([
    StateWeights { transitions: [1, 1], outputs: [('.', 1)] },
    StateWeights { transitions: [1, 1], outputs: [('o', 1)] },
  ]) else never

  var encoder = Encoder.new(model)
  var bytes = encoder.write("!") + encoder.flush()
  expect codec.hex(bytes.last_items(9)) == "1e012100c4fbae7e05"
  expect bitsback.decompress(bytes, 1000) fails :truncated
  bytes[bytes.size - 1] = 0x01
  expect bitsback.decompress(bytes, 1000) == "!".bytes
}

// What a caller sees of fitting, compressing and the bare coder.

import bitsback {
  Encoder, Model, Stack, StateCount, StateWeights, compress, decompress, fit, likeliest_states,
  pop_symbols, push_symbols,
}
import codec
import crc
import random
import ../core/samples

type SmallBlock = Int where 1 <= it <= 40
type FewSymbols = List<u8> where it.size <= 60

test "any symbols come back, with a fitted model" (symbols: FewSymbols) {
  expect decompress(compress(symbols).bytes) == symbols
}

test "any symbols come back, with any model and block size" (
  states: StateCount,
  seed: u32,
  strangers: List<u8>,
  count: u8,
  block_size: SmallBlock,
) {
  model = samples.random_model(states, seed)
  symbols = samples.outputs_of(model, count, seed) + strangers
  expect decompress(compress(symbols, model, block_size).bytes) == symbols
}

test "every symbol that was missing from the training data comes back" {
  symbols = List.filled_by(256, i => u8(i))
  expect decompress(compress(symbols, fit("aab".repeat(100))).bytes) == symbols
}

test "a stream of moods is fitted, and bits-back coding wins" {
  symbols = samples.blurry(5000)
  packed = compress(symbols)
  expect packed.sizes.kept == packed.sizes.bits_back < packed.sizes.likeliest_path * 95 / 100
  expect decompress(packed.bytes) == symbols
}

// The machine is idle at night, and busy for half of each day.
fn days(count: Size) -> Text {
  (".".repeat(2500) + "o".repeat(5000) + ".".repeat(2500)).repeat(count)
}

test "nine weeks of a daily rhythm are fitted by day as well as by night" {
  expect fit(days(63), states: 1).output_frequency(0, 'o') > 65_536 / 4
}

test "a small sample isn't just the start" {
  expect fit(days(1), states: 1, sample_size: 1000).output_frequency(0, 'o') > 65_536 / 4
}

test "noise grows by only a few bytes" {
  var rng = random.new(1)
  expect compress(rng.bytes(1000)).bytes.size <= 1000 + 16 + 4 + 4
}

test "a block borrows the caller's own bits, and gives them back" {
  model = samples.blurry_model()
  var stack = Stack.new()
  stack.push_bytes("a note")
  push_symbols(edit stack, model, "abbacab")

  var received = Stack.from_bytes(stack.to_bytes()) else never
  expect pop_symbols(edit received, model, 7) == "abbacab".bytes
  expect received.pop_bytes(6) == "a note".bytes and received == Stack.new()
}

test "the likeliest states follow the moods" {
  expect likeliest_states(samples.blurry_model(), "aaabaacbcb") == [0, 0, 0, 0, 0, 0, 1, 1, 1, 1]
}

test "of states that are equally likely, the first is chosen, and no symbols have no states" {
  twin = StateWeights { transitions: [1, 1], outputs: [('a', 1), ('b', 1)] }
  model = Model.of_weights([twin, twin]) else never
  expect likeliest_states(model, "abba") == [0, 0, 0, 0] and likeliest_states(model, "").is_empty()
}

fn three_blocks() -> List<u8> {
  model = samples.blurry_model()
  compress(samples.outputs_of(model, 100, 1), model, 40).bytes
}

// Flips each bit of a stream in turn, and returns those that `decompress` accepts, as a byte's
// offset and a bit of it. None of them may change the symbols.
fn harmless_flips(bytes: [u8]) -> List<(Int, Int)> {
  symbols = decompress(bytes)
  var flips = List<(Int, Int)>()
  for offset in 0..bytes.size {
    for bit in 0..8 {
      var damaged = copy bytes
      damaged[offset] ^= u8(1) << bit
      found = decompress(damaged, 1000) catch _ { continue }
      expect found == symbols
      flips.push((offset, bit))
    }
  }

  flips
}

test "this stream is refused with any bit flipped" {
  expect harmless_flips(three_blocks()).is_empty()
}

test "if both methods write the same payload, the method's bit can flip" {
  // With one state and one symbol, two unkeyed draws undo each other, and keyed ones don't.
  older = codec.from_hex("42420100000100070001feff07ff03ff16013b617914f2") else never
  expect decompress(older) == "a".bytes and harmless_flips(older) == [(16, 0)]

  bytes = compress("a").bytes
  expect codec.hex(bytes) == "42420300000100070001feff07ff03ff1601aa61c8925a"
  expect harmless_flips(bytes).is_empty()
}

test "a flipped bit can name another path that outputs the same symbols" {
  twin = StateWeights { transitions: [1, 1], outputs: [('a', 1), ('b', 1)] }
  bytes = compress("a", Model.of_weights([twin, twin]) else never).bytes

  // One bit chooses each of the path's two states.
  expect harmless_flips(bytes) == [(37, 7), (38, 0)]
}

// Returns a stream of two blocks, cut between them. Each block is a record that ends in a checksum.
fn two_records(text: Str, checksum: fn([u8]) -> u32) -> (List<u8>, List<u8>) {
  record = concat([text, checksum(text).le_bytes()])
  var writer = Encoder.new(samples.blurry_model(), record.size)
  start = writer.write(record)
  (start, writer.write(record) + writer.finish().bytes)
}

test "a block from another stream is refused" {
  (start, _) = two_records("aaaa", _ => 0)
  (_, rest) = two_records("bbbb", _ => 0)
  expect decompress(start + rest) fails :bad_block(_)
}

// This is a weakness of the check, which the owner has accepted and the README warns of.
test "records that end in their own CRC-32 look alike to the check, so two streams can be mixed" {
  (start, _) = two_records("aaaa", text => crc.crc32(0, text))
  (_, rest) = two_records("bbbb", text => crc.crc32(0, text))
  mixed = decompress(start + rest)
  expect mixed[..4] == "aaaa".bytes and mixed[8..12] == "bbbb".bytes
}

type FewStates = Int where 1 <= it <= 3

test "a flipped bit never gives other symbols" (
  states: FewStates,
  seed: u32,
  count: SmallBlock,
  block_size: SmallBlock,
) {
  model = samples.random_model(states, seed)
  _ = harmless_flips(compress(samples.outputs_of(model, count, seed), model, block_size).bytes)
}

test "a stream that's cut short anywhere, or that goes on, is refused" {
  bytes = three_blocks()
  for size in 0..bytes.size { expect decompress(bytes[..size]) fails :truncated }
  expect decompress(bytes + [0]) fails :trailing_bytes(_)
  expect decompress("not a stream") fails :bad_header
}

test "the limit on symbols is exact" {
  expect decompress(three_blocks(), 100).size == 100
  expect decompress(three_blocks(), 99) fails :too_many_symbols(99)
}

test "a huge block is refused by the limit, before any work is done on it" {
  var bytes = three_blocks()
  bytes.store_le32(3, 1 << 24)
  expect decompress(bytes, 1000) fails :too_many_symbols(1000)
}

fn error_text(bytes: [u8], max_symbols: Size = 3) -> Text {
  _ = decompress(bytes, max_symbols) catch e { return "{e}" }
  "no error"
}

test "an error says what's wrong, and where" {
  bytes = compress("abc", fit([])).bytes
  expect bytes.size == 25
  var flipped = copy bytes
  flipped[18] ^= 1

  expect error_text("abc") == "this isn't a bitsback stream, or its header is damaged"
  expect error_text(bytes[..24]) == "the stream is incomplete"
  expect error_text(flipped) == "the block at byte 16, or the model, is damaged"
  expect error_text(bytes + [0]) == "there's more data after the last block, at byte 25"
  expect error_text(bytes, 2) == "the stream has more symbols than max_symbols, which is 2"
}

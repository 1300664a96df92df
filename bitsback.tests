import codec
import random
import ./core/samples

type SmallBlock = Int where 1 <= it <= 40
type FewSymbols = List<u8> where it.size <= 60

test "any symbols come back, with a fitted model" (symbols: FewSymbols) {
  expect decompress(compress(symbols).bytes) == symbols
}

test "any symbols come back, with any model and block size" (
  states: StateCount,
  seed: u32,
  strangers: List<u8>,
  count: u8,
  block_size: SmallBlock,
) {
  model = samples.random_model(states, seed)
  symbols = samples.outputs_of(model, count, seed) + strangers
  expect decompress(compress(symbols, model, block_size).bytes) == symbols
}

test "every symbol that was missing from the training data comes back" {
  symbols = List.filled_by(256, i => u8(i))
  expect decompress(compress(symbols, fit("aab".repeat(100))).bytes) == symbols
}

test "a stream of moods is fitted, and bits-back coding wins" {
  symbols = samples.outputs_of(samples.blurry_model(), 5000, 1)
  packed = compress(symbols)
  expect packed.sizes.kept == packed.sizes.bits_back < packed.sizes.likeliest_path * 95 / 100
  expect decompress(packed.bytes) == symbols
}

test "noise grows by only a few bytes" {
  var rng = random.new(1)
  expect compress(rng.bytes(1000)).bytes.size <= 1000 + 16 + 4 + 4
}

// Stored streams have to stay readable, so these bytes may only change with the format's version.
test "a stream that was written earlier still decodes" {
  symbols = "aaaaaaabaaaabbcbbabcbbbcaaaaaaabaaabaaaacbbbbcbabbaaaaab?"
  stored = "42420132000000230002ca9907b266016080b00680cc01019ce6cc0196b306016080cc0180e404"
    + "80cc01019b309c101f95ec61a92869dc0b1c1e07052f74d44ad723"
  expect codec.hex(compress(symbols, samples.blurry_model(), 50).bytes) == stored
  expect decompress(codec.from_hex(stored) else never, 1000) == symbols.bytes
}

test "a block borrows the caller's own bits, and gives them back" {
  model = samples.blurry_model()
  var stack = Stack.new()
  stack.push_bytes("a note")
  push_block(edit stack, model, "abbacab")

  var received = Stack.from_bytes(stack.to_bytes()) else never
  expect pop_block(edit received, model, 7) == "abbacab".bytes
  expect received.pop_bytes(6) == "a note".bytes and received == Stack.new()
}

test "the likeliest states follow the moods" {
  expect likeliest_states(samples.blurry_model(), "aaabaacbcb") == [0, 0, 0, 0, 0, 0, 1, 1, 1, 1]
}

fn three_blocks() -> List<u8> {
  model = samples.blurry_model()
  compress(samples.outputs_of(model, 100, 1), model, 40).bytes
}

test "a stream with any bit flipped is refused" {
  bytes = three_blocks()
  for bit in 0..8 * bytes.size {
    var damaged = copy bytes
    damaged[bit / 8] ^= u8(1) << (bit % 8)
    expect decompress(damaged, 1000) fails _
  }
}

test "a stream that's cut short anywhere, or that goes on, is refused" {
  bytes = three_blocks()
  for size in 0..bytes.size { expect decompress(bytes[..size]) fails :truncated }
  expect decompress(bytes + [0]) fails :trailing_bytes(_)
  expect decompress("not a stream") fails :bad_header
}

test "the limit on symbols is exact" {
  expect decompress(three_blocks(), 100).size == 100
  expect decompress(three_blocks(), 99) fails :too_many_symbols(99)
}

test "a huge block is refused by the limit, before any work is done on it" {
  var bytes = three_blocks()
  bytes.store_le32(3, 1 << 24)
  expect decompress(bytes, 1000) fails :too_many_symbols(1000)
}

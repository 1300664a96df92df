import ./encoder { Encoder }
import ./model { StateCount }
import ./samples

const block_size = 10

// Returns the header, and then each block's frame.
fn parts_of(symbols: [u8]) -> List<List<u8>> {
  var encoder = Encoder.new(samples.blurry_model(), block_size)
  var parts: List<List<u8>> = [encoder.write([])]
  for block in symbols.chunks(block_size) {
    bytes = encoder.write(block)
    if block.size == block_size { parts.push(bytes) }
  }

  parts.push(encoder.finish().bytes)
  parts
}

fn failure_of(edit decoder: Decoder) -> DecodeError? {
  _ = decoder.next() catch e { return e }
  none
}

test "bytes can arrive in pieces of any size, and only one frame waits" (count: u8, piece: u8) {
  symbols = samples.outputs_of(samples.blurry_model(), count, count)
  parts = parts_of(symbols)
  longest = parts.map(part => part.size).max() else never

  var decoder = Decoder.new(), output = List<u8>()
  for bytes in parts.flatten().chunks(Int(piece) + 1) {
    expect decoder.finish() fails :truncated
    decoder.write(bytes)
    expect decoder.input.size < longest + bytes.size
    while decoder.next() is some(more) {
      expect more.size <= batch_size * block_size
      output += more
    }
  }

  expect decoder.finish() succeeds
  expect output == symbols
}

test "the blocks before a lost, repeated or spoiled one are returned, and no others" {
  symbols = samples.outputs_of(samples.blurry_model(), 55, 1)
  var parts = parts_of(symbols)
  match each(0..5) {
    0 => { _ = parts.remove(3) }
    1 => parts.insert(3, parts[2])
    2 => parts.swap(3, 4)
    3 => parts[3] = List.filled(10, u8(0xff))
    else => parts[3] = [4, 0]
  }

  var decoder = Decoder.new()
  decoder.write(parts.flatten())
  expect decoder.next() == symbols[..20]
  decoder.write([])
  for _ in 0..2 {
    expect failure_of(edit decoder) == :bad_block(parts[..3].flatten().size)
  }

  expect decoder.finish() fails _
}

test "a forged payload is refused, with any model" (
  states: StateCount,
  seed: u32,
  method: format.Method,
  count: u8,
  payload: List<u8>,
) {
  header = Header { model: samples.random_model(states, seed), block_size: 256 }
  var decoder = Decoder.new()
  decoder.write(header.to_bytes() + Frame { method, count, is_last: true, payload }.to_bytes())
  expect decoder.next() fails :bad_block(_)
}

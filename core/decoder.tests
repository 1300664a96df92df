import ./encoder { Encoder }
import ./model { Model, StateCount, StateWeights }
import ./samples

const block_size = 10

// Returns the header, and then each block's frame.
fn parts_of(symbols: [u8]) -> List<List<u8>> {
  var encoder = Encoder.new(samples.blurry_model(), block_size)
  var parts: List<List<u8>> = [encoder.write([])]
  for block in symbols.chunks(block_size) {
    bytes = encoder.write(block)
    if block.size == block_size { parts.push(bytes) }
  }

  parts.push(encoder.finish().bytes)
  parts
}

fn failure_of(edit decoder: Decoder) -> DecodeError? {
  _ = decoder.next() catch e { return e }
  none
}

test "bytes can arrive in pieces of any size, and only one frame waits" (count: u8, piece: u8) {
  symbols = samples.outputs_of(samples.blurry_model(), count, count)
  parts = parts_of(symbols)
  longest = parts.map(part => part.size).max() else never

  var decoder = Decoder.new(), output = List<u8>()
  for bytes in parts.flatten().chunks(Int(piece) + 1) {
    expect decoder.finish() fails :truncated
    decoder.write(bytes)
    expect decoder.input.size < longest + bytes.size
    while decoder.next() is some(more) {
      expect more.size <= batch_size * block_size
      output += more
    }
  }

  expect decoder.finish() succeeds
  expect output == symbols
}

test "the blocks before a lost, repeated or spoiled one are returned, and no others" {
  symbols = samples.blurry(55)
  var parts = parts_of(symbols)
  match each(0..5) {
    0 => { _ = parts.remove(3) }
    1 => parts.insert(3, parts[2])
    2 => parts.swap(3, 4)
    3 => parts[3] = List.filled(10, u8(0xff))
    else => parts[3] = [4, 0]
  }

  var decoder = Decoder.new()
  decoder.write(parts.flatten())
  expect decoder.next() == symbols[..20]
  decoder.write([])
  for _ in 0..2 {
    expect failure_of(edit decoder) == :bad_block(parts[..3].flatten().size)
  }

  expect decoder.finish() fails _
}

test "a forged payload is refused, with any model" (
  states: StateCount,
  seed: u32,
  method: format.Method,
  count: u8,
  payload: List<u8>,
) {
  header = format.Header { model: samples.random_model(states, seed), block_size: 256 }
  var decoder = Decoder.new()
  decoder.write(header.to_bytes() + Frame { method, count, ending: none, payload }.to_bytes())
  expect decoder.next() fails :bad_block(_)
}

// Lays out an adapting stream of "abab…", with a block from each source. It's coded by the model
// that's beside the source, whether or not that's the right one.
fn stream_of(blocks: [(Source, u32)]) -> List<u8> {
  header = format.Header { model: numbered(0), block_size, adapts: true }
  var bytes = header.to_bytes(), checksum = format.header_checksum(bytes)
  for (source, number) in blocks {
    checksum = crc.crc32(checksum, "ababababab")
    var stack = Stack.of_word(checksum)
    likeliest.push(edit stack, numbered(number), "ababababab")
    payload = stack.to_bytes()
    bytes += Frame { source, count: block_size, ending: :full, payload }.to_bytes(adapts: true)
  }

  payload = checksum.le_bytes()
  bytes + Frame { source: :stored, count: 0, ending: :last, payload }.to_bytes(adapts: true)
}

fn numbered(number: u32) -> Model {
  Model.of_weights([StateWeights { transitions: [1], outputs: [('a', 1), ('b', number)] }])
    else never
}

test "a new model fills its slot, and leaves the others as they were" {
  var decoder = Decoder.new(), count = 0
  decoder.write(stream_of([
    (:new(1, numbered(1)), 1),
    (:new(2, numbered(2)), 2),
    (:known(1), 1),
    (:new(1, numbered(3)), 3),
    (:known(0), 0),
    (:known(1), 3),
    (:known(2), 2),
  ]))

  while decoder.next() is some(more) { count += more.size }
  expect decoder.finish() succeeds
  expect count == 70
}

test "a block that names an empty slot is refused" {
  var decoder = Decoder.new()
  decoder.write(stream_of([(:known(1), 0)]))
  expect decoder.next() fails :bad_block(_)
}

test "a forged stream can't make a decoder keep more than eight models" (
  slots: List<format.LaterSlot>,
) {
  var decoder = Decoder.new()
  decoder.write(stream_of(slots.map(slot => (Source.new(slot, numbered(u32(slot))), u32(slot)))))
  while decoder.next() is not none { expect (decoder.context else never).models.size <= 8 }
  expect decoder.finish() succeeds
}

// Lays out a stream from each block's symbols, and how it says that it ended.
fn flushed_stream(blocks: [(Str, Ending)], is_stored: Bool) -> List<u8> {
  header = format.Header { model: numbered(1), block_size, adapts: is_stored }
  var bytes = header.to_bytes(), checksum = format.header_checksum(bytes)
  for (symbols, ending) in blocks {
    checksum = crc.crc32(checksum, symbols)
    var stack = Start { checksum, ending }.stack()
    likeliest.push(edit stack, header.model, symbols)
    payload = if is_stored { concat([checksum.le_bytes(), symbols]) } else { stack.to_bytes() }
    bytes += Frame {
      source: if is_stored { :stored } else { :known(0) },
      count: symbols.size,
      ending: if is_stored { ending } else if symbols.size == block_size { :full } else { none },
      payload,
    }.to_bytes(header.adapts)
  }

  bytes
}

test "a stream goes on after a flushed block, and one call then returns several" {
  blocks = [("ab", Ending.flushed), ("ababababab", :full), ("b", :flushed), ("aa", :last)]
  count = each(3, 4)
  var decoder = Decoder.new()
  decoder.write(flushed_stream(blocks[..count], is_stored: each(false, true)))
  expect decoder.next() == "ab".bytes
  expect decoder.next() == concat(blocks[1..count].map(block => block.0.bytes))
  expect decoder.next() is none
  if count == 4 {
    expect decoder.finish() succeeds
  } else {
    expect decoder.finish() fails :truncated
  }
}

test "a block after the last is refused, even if it passes its check" {
  blocks = [("a", Ending.flushed), ("ab", :last), ("b", each(Ending.last, Ending.flushed))]
  is_stored = each(false, true)
  var decoder = Decoder.new()
  decoder.write(flushed_stream(blocks, is_stored))
  expect decoder.next() == "a".bytes and decoder.next() == "ab".bytes
  expect failure_of(edit decoder) == :trailing_bytes(flushed_stream(blocks[..2], is_stored).size)
}

test "a flushed block that's empty or full is refused" {
  var decoder = Decoder.new()
  decoder.write(flushed_stream([(each("", "ababababab"), :flushed)], is_stored: each(false, true)))
  expect decoder.next() fails :bad_block(_)
}

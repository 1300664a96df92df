// The rules that take several calls to state. Each function makes the real calls, and is only here
// for its claim, which covers every input.

import system
import ./bitsback { Decoder, Encoder, Model, Stack }
import ./core/format { BlockSize, Frame, Header }
import ./core/likeliest
import ./core/stream { joined, symbols_of }

// Popping a block restores its symbols, and every bit that it borrowed.
pub fn a_block_comes_back(stack: Stack, model: Model, symbols: [u8]) -> Bool {
  claim result

  var changed = copy stack
  bitsback.push_symbols(edit changed, model, symbols)
  bitsback.pop_symbols(edit changed, model, symbols.size) == symbols and changed == stack
}

pub fn a_block_comes_back_by_the_older_calls(stack: Stack, model: Model, symbols: [u8]) -> Bool {
  claim result

  var changed = copy stack
  bitsback.push_block(edit changed, model, symbols)
  bitsback.pop_block(edit changed, model, symbols.size) == symbols and changed == stack
}

pub fn a_block_comes_back_by_its_likeliest_path(stack: Stack, model: Model, symbols: [u8]) -> Bool {
  claim result

  var changed = copy stack
  likeliest.push(edit changed, model, symbols)
  likeliest.pop(edit changed, model, symbols.size) == symbols and changed == stack
}

// What's pushed onto a stack is still there once the stack has been saved and read back.
pub fn a_saved_stack_comes_back(stack: Stack, bytes: [u8]) -> Bool {
  claim result

  var changed = copy stack
  changed.push_bytes(bytes)
  var restored = Stack.from_bytes(changed.to_bytes()) else return false
  restored.pop_bytes(bytes.size) == bytes and restored == stack
}

pub proof fn a_saved_model_comes_back(model: Model) {
  claim Model.from_bytes(model.to_bytes()) == model
}

// A header or a frame reads back, whatever follows it.

pub proof fn a_header_comes_back(header: Header, later: [u8]) {
  claim if header.to_bytes() returns bytes {
    format.header_at(bytes + later) == :whole(header, bytes.size)
  }
}

pub proof fn a_frame_comes_back(frame: Frame, block_size: BlockSize, adapts: Bool, later: [u8]) {
  require frame.fits(block_size, adapts)
  claim if frame.to_bytes(adapts) returns bytes {
    format.frame_at(bytes + later, block_size, adapts) == :whole(frame, bytes.size)
  }

  if frame.to_bytes(adapts) returns bytes {
    format.more_bytes_keep_a_frame(bytes, later, block_size, adapts)
  }
}

// With any model or none, any block size and any limit that's high enough, adapting or not.
pub fn a_stream_comes_back(
  symbols: [u8],
  model: Model?,
  block_size: BlockSize,
  adapt: Bool,
  max_symbols: Size,
) -> Bool {
  require symbols.size <= max_symbols
  claim succeeds and result

  bytes = bitsback.compress(symbols, model, block_size, adapt).bytes
  bitsback.decompress(bytes, max_symbols) == symbols
}

// The size of a write, and how many times to flush after it.
pub data Piece { size: Size, flushes: Size }

// The symbols can be written in pieces of any sizes, with flushes anywhere or none. The bytes can
// arrive in any pieces too.
pub fn a_stream_comes_back_in_pieces(
  symbols: [u8],
  model: Model?,
  block_size: BlockSize,
  adapt: Bool,
  symbol_pieces: [Piece],
  byte_pieces: [Size],
) -> Bool {
  require adapt or model is not none
  claim succeeds and result

  bytes = encode_in_pieces(symbols, model, block_size, adapt, symbol_pieces, has_end: true)
  decode_in_pieces(bytes, byte_pieces, has_end: true) == symbols
}

// The same, but the stream isn't finished, and the decoder has only the bytes up to a flush.
pub fn a_flush_delivers_every_symbol(
  symbols: [u8],
  model: Model?,
  block_size: BlockSize,
  adapt: Bool,
  symbol_pieces: [Piece],
  byte_pieces: [Size],
) -> Bool {
  require adapt or model is not none
  claim succeeds and result

  bytes = encode_in_pieces(symbols, model, block_size, adapt, symbol_pieces, has_end: false)
  decode_in_pieces(bytes, byte_pieces, has_end: false) == symbols
}

fn encode_in_pieces(
  symbols: [u8],
  model: Model?,
  block_size: BlockSize,
  adapt: Bool,
  pieces: [Piece],
  has_end: Bool,
) -> List<u8> {
  require adapt or model is not none
  claim symbols_of(result, has_end) == some(symbols)

  var encoder = Encoder.new(model, block_size, adapt), bytes = List<u8>(), at = 0
  for piece in pieces {
    // The encoder stands for all the symbols and bytes so far.
    invariant 0 <= at <= symbols.size and encoder.has_written(symbols[..at], bytes)

    written = symbols[at..].first_items(piece.size)
    bytes += encoder.write(written)
    at += written.size
    for _ in 0..piece.flushes {
      invariant encoder.has_written(symbols[..at], bytes)

      bytes += encoder.flush()
    }
  }

  bytes += encoder.write(symbols[at..])
  if has_end { bytes + encoder.finish().bytes } else { bytes + encoder.flush() }
}

fn decode_in_pieces(bytes: [u8], sizes: [Size], has_end: Bool) -> List<u8> {
  spec meaning = stream.symbols_within(bytes, system.default_decode_limit, has_end)

  claim if has_end or meaning is not none {
    meaning == if succeeds { some(result) } else { none }
  }

  claim never panics

  var decoder = Decoder.new(), symbols = List<u8>(), rest = bytes
  for size in sizes {
    // What has been returned, and what's still to come, make up the stream.
    invariant meaning == joined(symbols, decoder.to_come(rest, has_end))

    piece = rest.first_items(size)
    rest = rest[piece.size..]
    decoder.write(piece)
    while decoder.next() is some(more) {
      invariant meaning == joined(symbols, decoder.to_come(rest, has_end))

      symbols.extend(more)
    }
  }

  decoder.write(rest)
  while decoder.next() is some(more) {
    invariant meaning == joined(symbols, decoder.to_come([], has_end))

    symbols.extend(more)
  }

  if has_end { decoder.finish() }
  symbols
}

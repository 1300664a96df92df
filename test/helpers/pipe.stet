// An encoder whose bytes go straight to a decoder. It checks each symbol that comes out.

import bitsback { BlockSize, Compressed, Decoder, Encoder, Model }
import ./checks { check, default_block_size }

pub type Pipe { encoder: Encoder, reader: Reader }

type Reader {
  decoder: Decoder = Decoder.new(),
  expected: List<u8> = [],  // The symbols that have gone in, and haven't come out.
  symbol_count: Int = 0,
  byte_count: Int = 0,
  record: Record?,
}

// All the symbols and all the bytes so far.
type Record { symbols: List<u8> = [], bytes: List<u8> = [] }

// Turn `records` off for a stream that mustn't be held whole.
pub fn Pipe.new(
  model: Model,
  block_size: BlockSize = default_block_size,
  adapt: Bool = false,
  records: Bool = true,
) -> Pipe {
  reader = Reader { record: if records { Record {} } else { none } }
  Pipe { encoder: Encoder.new(model, block_size, adapt), reader }
}

// Returns how many symbols have come out.
pub fn Pipe.received(self) -> Int { @reader.symbol_count }

pub fn Pipe.write(edit self, symbols: [u8]) {
  if edit @reader.record is some(record) { record.symbols.extend(symbols) }
  @reader.expected.extend(symbols)
  @reader.receive(@encoder.write(symbols))
}

// Checks that every symbol arrives and the stream stays open, and returns the flush's bytes.
pub fn Pipe.flush(edit self) -> List<u8> {
  bytes = @encoder.flush()
  @reader.receive(bytes)
  check(@reader.expected.is_empty() and @encoder.sent == @reader.byte_count, "a flush")
  check(@reader.is_incomplete(), "going on after a flush")
  bytes
}

// Checks that the rest arrives. Returns the stream's sizes, and its bytes if they were recorded.
pub fn Pipe.finish(take self) -> Compressed {
  rest = (take @encoder).finish()
  sizes = rest.sizes
  @reader.receive(rest.bytes)
  @reader.decoder.finish()
  check(@reader.expected.is_empty(), "the last block")
  check(sizes.kept == @reader.byte_count and sizes.symbols == @reader.symbol_count, "the sizes")

  record = @reader.record else return Compressed { bytes: [], sizes }
  check(bitsback.decompress(record.bytes) == record.symbols, "decoding the whole stream")
  Compressed { bytes: record.bytes, sizes }
}

// Flushes after each piece of this size, and then finishes.
pub fn Pipe.flush_every(take self, symbols: [u8], piece_size: Size) -> Compressed {
  for piece in symbols.chunks(piece_size) {
    @write(piece)
    _ = @flush()
  }

  @finish()
}

fn Reader.receive(edit self, bytes: [u8]) {
  if edit @record is some(record) { record.bytes.extend(bytes) }
  @byte_count += bytes.size
  @decoder.write(bytes)
  while @decoder.next() is some(more) {
    check(@expected.starts_with(more), "the symbols that came out")
    @expected.remove_range(0, more.size)
    @symbol_count += more.size
  }
}

fn Reader.is_incomplete(self) -> Bool {
  @decoder.finish() catch e { return e is :truncated }
  false
}

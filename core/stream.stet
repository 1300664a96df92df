// What a stream means, for proofs. The encoder claims to write a stream that means its symbols, and
// the decoder claims to return what a stream means. None of this is compiled.

import crc { crc32_of }
import ./bits_back
import ./context { Context }
import ./format { Ending, Frame, frame_at, header_at }
import ./likeliest
import ./stack { Bits, Popped, Stack }

// The symbols of a whole stream, or none if the bytes are anything else. Without `has_end`, the
// bytes have to stop between two frames of a stream that goes on, as they do after a flush.
pub spec fn symbols_of(bytes: [u8], has_end: Bool) -> List<u8>? {
  :whole(header, size) = header_at(bytes) else return none
  symbols_in(Context.of(header), format.checksum_of_header(bytes[..size]), bytes[size..], has_end)
}

// The same, but also none if there are more than `max_symbols`.
pub spec fn symbols_within(bytes: [u8], max_symbols: Int, has_end: Bool) -> List<u8>? {
  symbols = try symbols_of(bytes, has_end)
  if symbols.size <= max_symbols { symbols } else { none }
}

// The symbols of some whole frames, which all have to pass their checks. `checksum` is that of the
// stream before them, and `has_end` says whether they finish it.
pub spec fn symbols_in(context: Context, checksum: u32, bytes: [u8], has_end: Bool) -> List<u8>? {
  decreases bytes.size

  if bytes.size == 0 {
    return if has_end { none } else { [] }
  }

  :whole(frame, size) = frame_at(bytes, context.block_size, context.adapts) else return none
  block = try block_in(context, checksum, frame)
  if ending_of(context, frame) is :last {
    return if has_end and size == bytes.size { block } else { none }
  }

  next = context.after(frame.source)
  joined(block, symbols_in(next, crc32_of(checksum, block), bytes[size..], has_end))
}

// The context that follows some whole frames.
pub spec fn context_after(context: Context, bytes: [u8]) -> Context {
  decreases bytes.size
  claim result.block_size == context.block_size and result.adapts == context.adapts

  :whole(frame, size) = frame_at(bytes, context.block_size, context.adapts) else return context
  context_after(context.after(frame.source), bytes[size..])
}

// The symbols of a frame, if popping them leaves their checksum, the bit of a flush if they can
// have one, and nothing else.
pub spec fn block_in(context: Context, checksum: u32, frame: Frame) -> List<u8>? {
  popped = try popped_from(context, frame)
  start = starting_bits(crc32_of(checksum, popped.symbols), ending_of(context, frame))
  if popped.rest == start { popped.symbols } else { none }
}

pub spec fn starting_bits(checksum: u32, ending: Ending) -> Bits {
  Bits { head: u64(checksum) + if ending is :flushed { 1 << 32 } else { 0 }, words: [] }
}

// A short block was flushed if it has symbols, and a bit above its checksum.
pub spec fn ending_of(context: Context, frame: Frame) -> Ending {
  if frame.ending == :full { return :full }
  popped = popped_from(context, frame) else return :last
  if frame.count > 0 and popped.rest.head >= 1 << 32 { :flushed } else { :last }
}

pub spec fn popped_from(context: Context, frame: Frame) -> Popped? {
  opaque

  claim if result is some(popped) { popped.symbols.size == frame.count }

  if frame.source is :stored {
    if frame.payload.size != 4 + frame.count { return none }
    start = starting_bits(frame.payload.load_le32(0), try frame.ending)
    return Popped { symbols: frame.payload[4..], rest: start }
  }

  model = try context.model_for(frame.source)
  bits = (try Stack.from_bytes(frame.payload)).bits()
  match frame.method {
    :bits_back => bits_back.popped(bits, model, frame.count, context.draw)
    :likeliest_path => likeliest.popped(bits, model, frame.count)
  }
}

pub spec fn joined(first: [u8], later: List<u8>?) -> List<u8>? { first + try later }

// Frames that follow each other mean their symbols in turn.
pub proof fn frames_join(
  context: Context,
  checksum: u32,
  first: [u8],
  symbols: [u8],
  later: [u8],
  has_end: Bool,
) {
  require symbols_in(context, checksum, first, has_end: false) == some(symbols)
  decreases first.size
  claim symbols_in(context, checksum, first + later, has_end) == joined(
    symbols,
    symbols_in(context_after(context, first), crc32_of(checksum, symbols), later, has_end),
  )
  claim context_after(context, first + later) == context_after(context_after(context, first), later)

  if first.size == 0 { return }
  format.more_bytes_keep_a_frame(first, later, context.block_size, context.adapts)
  if frame_at(first, context.block_size, context.adapts) is :whole(frame, size)
      and block_in(context, checksum, frame) is some(block) {
    rest = symbols[block.size..]
    prove (first + later)[size..] == first[size..] + later
    crc.crc32_of_concatenation(checksum, block, rest)
    frames_join(
      context.after(frame.source),
      crc32_of(checksum, block),
      first[size..],
      rest,
      later,
      has_end,
    )
  }
}

// Nothing can follow the last frame.
pub proof fn the_end_is_final(
  context: Context,
  checksum: u32,
  bytes: [u8],
  later: [u8],
  has_end: Bool,
) {
  require symbols_in(context, checksum, bytes, has_end: true) is not none,
    later.size > 0 or not has_end
  decreases bytes.size
  claim symbols_in(context, checksum, bytes + later, has_end) is none

  format.more_bytes_keep_a_frame(bytes, later, context.block_size, context.adapts)
  if frame_at(bytes, context.block_size, context.adapts) is :whole(frame, size)
      and ending_of(context, frame) is not :last
      and block_in(context, checksum, frame) is some(block) {
    the_end_is_final(
      context.after(frame.source),
      crc32_of(checksum, block),
      bytes[size..],
      later,
      has_end,
    )
  }
}

// Adds one frame that has passed its check to some that have.
pub proof fn one_more_frame(
  context: Context,
  checksum: u32,
  first: [u8],
  symbols: [u8],
  bytes: [u8],
  frame: Frame,
  block: [u8],
) {
  spec has_end = ending_of(context_after(context, first), frame) is :last

  require symbols_in(context, checksum, first, has_end: false) == some(symbols)
  require frame_at(bytes, context.block_size, context.adapts) == :whole(frame, bytes.size)
  require block_in(context_after(context, first), crc32_of(checksum, symbols), frame) == some(block)

  claim symbols_in(context, checksum, first + bytes, has_end) == some(symbols + block)
  claim context_after(context, first + bytes) == context_after(context, first).after(frame.source)
  claim crc32_of(crc32_of(checksum, symbols), block) == crc32_of(checksum, symbols + block)

  frames_join(context, checksum, first, symbols, bytes, has_end)
}

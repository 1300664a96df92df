// Why the frames that an encoder writes, a few at a time, make up one stream.

part of encoder

// Whether some bytes are exactly a frame, whose payload pops as these symbols and then `start`.
spec fn is_frame_of(bytes: [u8], context: Context, symbols: [u8], start: u32) -> Bool {
  opaque

  :whole(frame, size) = format.frame_at(bytes, context.block_size, context.adapts) else return false
  size == bytes.size
    and frame.is_last == (symbols.size < context.block_size)
    and stream.popped_from(context, frame)
      == some(Popped { symbols, rest: Bits { head: start, words: [] } })
}

spec fn all_of(blocks: [[u8]]) -> List<u8> { blocks.flat_map(block => block) }

spec fn checksum_after(checksum: u32, blocks: [[u8]], count: Int) -> u32 {
  require 0 <= count <= blocks.size
  decreases count

  if count == 0 { return checksum }
  crc32_of(checksum_after(checksum, blocks, count - 1), blocks[count - 1])
}

// The part of an encoder that coding a block reads and changes.
spec data Output { context: Context, unsent: List<u8>, checksum: u32 }

spec fn Encoder.output(self) -> Output {
  Output { context: @context, unsent: @unsent, checksum: @checksum }
}

// Whether `after` is `before` with the frames of some more symbols.
spec fn adds(before: Output, symbols: [u8], after: Output, has_end: Bool) -> Bool {
  opaque

  after.context == before.context
    and before.unsent.is_prefix_of(after.unsent)
    and symbols_in(before.context, before.checksum, after.unsent[before.unsent.size..], has_end)
      == some(symbols)
    and after.checksum == crc32_of(before.checksum, symbols)
}

proof fn nothing_is_added(output: Output) { claim adds(output, [], output, has_end: false) }

proof fn a_block_is_added(first: Output, symbols: [u8], before: Output, bytes: [u8], block: [u8]) {
  spec checksum = crc32_of(before.checksum, block)
  spec after = Output { context: before.context, unsent: before.unsent + bytes, checksum }

  require adds(first, symbols, before, has_end: false),
    is_frame_of(bytes, before.context, block, checksum)

  claim adds(first, symbols + block, after, block.size < before.context.block_size)

  earlier = before.unsent[first.unsent.size..]
  if format.frame_at(bytes, before.context.block_size, before.context.adapts) is :whole(frame, _) {
    stream.one_more_frame(first.context, first.checksum, earlier, symbols, bytes, frame, block)
  }
}

proof fn additions_join(first: Output, earlier: [u8], middle: Output, later: [u8], last: Output) {
  require adds(first, earlier, middle, has_end: false), adds(middle, later, last, has_end: false)
  claim adds(first, earlier + later, last, has_end: false)

  (a, b) = (middle.unsent[first.unsent.size..], last.unsent[middle.unsent.size..])
  stream.frames_join(first.context, first.checksum, a, earlier, b, has_end: false)
}

proof fn a_write_follows(
  before: Encoder,
  symbols: [u8],
  coded: [u8],
  output: Output,
  after: Encoder,
) {
  require adds(before.output(), coded, output, has_end: false)
  require after.context == before.context,
    after.checksum == output.checksum,
    after.unsent.is_empty()
  require coded + after.waiting == before.waiting + symbols
  claim every past: Past {
    if before.follows(past) {
      after.follows(Past { symbols: past.symbols + symbols, bytes: past.bytes + output.unsent })
    }
  } by {
    the_stream_goes_on(before, past, coded, output, has_end: false)
  }
}

proof fn the_stream_is_whole(encoder: Encoder, output: Output) {
  require adds(encoder.output(), encoder.waiting, output, has_end: true)
  claim every past: Past {
    if encoder.follows(past) { symbols_of(past.bytes + output.unsent) == some(past.symbols) }
  } by {
    the_stream_goes_on(encoder, past, encoder.waiting, output, has_end: true)
  }
}

proof fn the_stream_goes_on(
  encoder: Encoder,
  past: Past,
  symbols: [u8],
  output: Output,
  has_end: Bool,
) {
  spec bytes = past.bytes + output.unsent
  spec earlier = past.symbols[..past.symbols.size - encoder.waiting.size]

  require encoder.follows(past), adds(encoder.output(), symbols, output, has_end)

  claim header_at(bytes) is :whole(header, size)
    and stream.context_after(Context.of(header), bytes[size..]) == output.context
    and symbols_in(
      Context.of(header),
      format.checksum_of_header(bytes[..size]),
      bytes[size..],
      has_end,
    ) == some(earlier + symbols)
    and output.checksum == crc32_of(format.checksum_of_header(bytes[..size]), earlier + symbols)

  (start, frames) = (past.bytes + encoder.unsent, output.unsent[encoder.unsent.size..])
  prove bytes == start + frames
  format.more_bytes_keep_a_header(start, frames)
  if header_at(start) is :whole(_, end) {
    first = format.checksum_of_header(start[..end])
    stream.frames_join(encoder.context, first, start[end..], earlier, frames, has_end)
  }
}

// Why the frames that an encoder writes, a few at a time, make up one stream.

part of encoder

// Whether some bytes are exactly a frame from this source, whose payload pops as these symbols and
// then `start`.
spec fn is_frame_of(
  bytes: [u8],
  context: Context,
  source: Source,
  symbols: [u8],
  start: Start,
) -> Bool {
  opaque

  :whole(frame, size) = format.frame_at(bytes, context.block_size, context.adapts) else return false
  size == bytes.size
    and frame.source == source
    and frame.is_short() == (symbols.size < context.block_size)
    and stream.popped_from(context, frame) == some(all_popped(symbols, start))
}

spec fn all_popped(symbols: [u8], start: Start) -> Popped {
  Popped { symbols, rest: stream.starting_bits(start.checksum, start.ending) }
}

spec fn Choice.is_for(self, context: Context, symbols: [u8], start: Start) -> Bool {
  is_frame_of(@frame, context, @source, symbols, start)
}

// A plan never needs bytes that other blocks have saved.
spec fn Plan.is_for(self, context: Context, symbols: [u8], start: Start) -> Bool {
  opaque

  @choice.is_for(context, symbols, start)
    and @choice.source is not :new(_, _)
    and if context.adapts {
      @choice.frame.size <= min(@unadapted_size + 1, symbols.size + 12)
    } else {
      @choice.source is :known(0) and @choice.frame.size == @unadapted_size
    }
}

// Whether both payloads pop as these symbols by this model, and aren't too long for a frame.
spec fn Coded.is_for(self, model: Model, context: Context, symbols: [u8], start: Start) -> Bool {
  drawn = Stack.from_bytes(@drawn) else return false
  named = Stack.from_bytes(@named) else return false
  @count == symbols.size
    and @ending.allows(@count, context.block_size)
    and max(@drawn.size, @named.size) <= 4 * @count + 6 + Int(@ending is not :full)
    and bits_back.popped(drawn.bits(), model, @count, context.draw) == all_popped(symbols, start)
    and likeliest.popped(named.bits(), model, @count) == all_popped(symbols, start)
}

// Whether the source names such a model, in a way that the stream allows.
spec fn Coded.can_use(self, context: Context, source: Source, symbols: [u8], start: Start) -> Bool {
  model = context.model_for(source) else return false
  @is_for(model, context, symbols, start) and (context.adapts or source is :known(0))
}

// The size of the smaller frame, with no mark.
spec fn Coded.unadapted_size(self) -> Int {
  min(@frame(:bits_back, :known(0)).coded_size(), @frame(:likeliest_path, :known(0)).coded_size())
}

// Whether an adapting stream would keep to its limits with one more frame, of `count` symbols.
spec fn Encoder.can_afford(self, choice: Choice, count: Int, unadapted_size: Int) -> Bool {
  (kept, blocks) = (@sizes.kept + choice.frame.size, @sizes.blocks + 1)
  kept <= @sizes.without_adapting + unadapted_size + blocks
    and kept <= @header_size + @sizes.symbols + count + 12 * blocks
}

// Whether all that adding a block leaves alone is the same.
spec fn Encoder.is_like(self, other: Encoder) -> Bool {
  @waiting == other.waiting
    and @sent == other.sent
    and @header_size == other.header_size
    and @block_size() == other.block_size()
    and @adapts() == other.adapts()
}

// Whether some blocks can all end in this way. Only full ones come several at a time.
spec fn are_blocks(blocks: [[u8]], ending: Ending, block_size: BlockSize) -> Bool {
  (ending is :full or blocks.size == 1)
    and every block in blocks { ending.allows(block.size, block_size) }
}

spec fn all_of(blocks: [[u8]]) -> List<u8> { blocks.flat_map(block => block) }

spec fn checksum_after(checksum: u32, blocks: [[u8]], count: Int) -> u32 {
  require 0 <= count <= blocks.size
  decreases count

  if count == 0 { return checksum }
  crc32_of(checksum_after(checksum, blocks, count - 1), blocks[count - 1])
}

// The part of an encoder that coding a block reads and changes.
spec data Output { context: Context, unsent: List<u8>, checksum: u32, symbols: Int }

spec fn Encoder.output(self) -> Output {
  Output { context: @context, unsent: @unsent, checksum: @checksum, symbols: @sizes.symbols }
}

// Whether `after` is `before` with the frames of some more symbols.
spec fn adds(before: Output, symbols: [u8], after: Output, has_end: Bool) -> Bool {
  opaque

  claim if result {
    after.context.block_size == before.context.block_size
      and after.context.adapts == before.context.adapts
  }

  if not before.unsent.is_prefix_of(after.unsent) { return false }
  frames = after.unsent[before.unsent.size..]
  symbols_in(before.context, before.checksum, frames, has_end) == some(symbols)
    and after.context == stream.context_after(before.context, frames)
    and after.checksum == crc32_of(before.checksum, symbols)
    and after.symbols == before.symbols + symbols.size
}

proof fn nothing_is_added(output: Output) { claim adds(output, [], output, has_end: false) }

proof fn additions_join(
  first: Output,
  earlier: [u8],
  middle: Output,
  later: [u8],
  last: Output,
  has_end: Bool,
) {
  require adds(first, earlier, middle, has_end: false), adds(middle, later, last, has_end)
  claim adds(first, earlier + later, last, has_end)

  (a, b) = (middle.unsent[first.unsent.size..], last.unsent[middle.unsent.size..])
  stream.frames_join(first.context, first.checksum, a, earlier, b, has_end)
}

proof fn a_write_follows(before: Encoder, symbols: [u8], coded: [u8], after: Encoder) {
  require adds(before.output(), coded, after.output(), has_end: false)
  require after.header_size == before.header_size, after.sent == before.sent
  require coded + after.waiting == before.waiting + symbols
  claim every past: Past {
    if before.follows(past) {
      after.follows(Past { symbols: past.symbols + symbols, bytes: past.bytes })
    }
  } by {
    the_stream_goes_on(before, past, coded, after.output(), has_end: false)
  }
}

proof fn the_stream_is_whole(encoder: Encoder, output: Output) {
  require adds(encoder.output(), encoder.waiting, output, has_end: true)
  claim every past: Past {
    if encoder.follows(past) {
      symbols_of(past.bytes + output.unsent, has_end: true) == some(past.symbols)
        and header_at(past.bytes + output.unsent) is :whole(_, size)
        and size == encoder.header_size
        and output.symbols == past.symbols.size
    }
  } by {
    the_stream_goes_on(encoder, past, encoder.waiting, output, has_end: true)
  }
}

proof fn the_stream_goes_on(
  encoder: Encoder,
  past: Past,
  symbols: [u8],
  output: Output,
  has_end: Bool,
) {
  spec bytes = past.bytes + output.unsent
  spec earlier = past.symbols[..past.symbols.size - encoder.waiting.size]

  require encoder.follows(past), adds(encoder.output(), symbols, output, has_end)

  claim header_at(bytes) is :whole(header, size)
    and size == encoder.header_size
    and stream.context_after(Context.of(header), bytes[size..]) == output.context
    and symbols_in(
      Context.of(header),
      format.checksum_of_header(bytes[..size]),
      bytes[size..],
      has_end,
    ) == some(earlier + symbols)
    and output.checksum == crc32_of(format.checksum_of_header(bytes[..size]), earlier + symbols)

  (start, frames) = (past.bytes + encoder.unsent, output.unsent[encoder.unsent.size..])
  prove bytes == start + frames
  format.more_bytes_keep_a_header(start, frames)
  if header_at(start) is :whole(header, end) {
    first = format.checksum_of_header(start[..end])
    stream.frames_join(Context.of(header), first, start[end..], earlier, frames, has_end)
  }
}

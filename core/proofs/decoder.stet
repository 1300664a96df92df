// Why a decoder returns what its stream means, however the bytes arrive.

part of decoder

// The bytes, and the symbols, of the first `count` frames.

spec fn size_of(frames: [(Frame, Size)], count: Int) -> Int {
  require 0 <= count <= frames.size
  claim result >= 0

  frames[..count].sum(frame => frame.1)
}

spec fn symbols_for(frames: [(Frame, Size)], count: Int) -> Int {
  require 0 <= count <= frames.size
  claim result >= 0

  frames[..count].sum(frame => frame.0.count)
}

// Whether the bytes so far neither finish the stream, nor reach a flush that has more symbols.
spec fn Decoder.needs_more(self) -> Bool {
  @to_come([], has_end: true) is none and (@to_come([], has_end: false) else []).size == 0
}

spec fn ends_batch(frame: Frame) -> Bool { frame.source is :new(_, _) }

// Whether the input has this frame after the ones before it, within the limit on symbols.
spec fn Decoder.has_frame(self, context: Context, frames: [(Frame, Size)], i: Int) -> Bool {
  require 0 <= i < frames.size

  at = @used + size_of(frames, i)
  at <= @input.size
    and frame_at(@input[at..], context.block_size, context.adapts)
      == :whole(frames[i].0, frames[i].1)
    and @symbols + symbols_for(frames, i) + frames[i].0.count <= @max_symbols
    and (i == 0 or not ends_batch(frames[i - 1].0))
}

// Whether this is `before`, moved past frames that pass their checks and hold these symbols.
spec fn Decoder.has_checked(self, before: Decoder, symbols: [u8]) -> Bool {
  opaque

  context = before.context else return false
  @input == before.input
    and @max_symbols == before.max_symbols
    and not before.has_ended
    and before.used <= @used <= @input.size
    and symbols_in(context, before.checksum, @input[before.used..@used], @has_ended)
      == some(symbols)
    and @context == stream.context_after(context, @input[before.used..@used])
    and @checksum == crc32_of(before.checksum, symbols)
    and @symbols == before.symbols + symbols.size
}

proof fn nothing_is_checked(decoder: Decoder) {
  require decoder.context is not none, not decoder.has_ended
  claim decoder.has_checked(decoder, [])
}

proof fn a_block_is_checked(
  first: Decoder,
  symbols: [u8],
  before: Decoder,
  block: [u8],
  after: Decoder,
) {
  require before.has_checked(first, symbols), not before.has_ended
  require before.context is some(context)
    and frame_at(before.input[before.used..], context.block_size, context.adapts)
      is :whole(frame, size)
    and stream.block_in(context, before.checksum, frame) == some(block)
    and after.used == before.used + size
    and after.has_ended == (stream.ending_of(context, frame) is :last)
    and after.context == context.after(frame.source)
  require after.input == before.input, after.max_symbols == before.max_symbols
  require after.checksum == crc32_of(before.checksum, block),
    after.symbols == before.symbols + block.size
  claim after.has_checked(first, symbols + block)

  if before.context is some(context)
      and first.context is some(start)
      and frame_at(before.input[before.used..], context.block_size, context.adapts)
        is :whole(frame, size) {
    (earlier, bytes) = (before.input[first.used..before.used], before.input[before.used..][..size])
    format.a_frame_needs_only_its_own_bytes(
      before.input[before.used..],
      context.block_size,
      context.adapts,
    )
    stream.one_more_frame(start, first.checksum, earlier, symbols, bytes, frame, block)
  }
}

proof fn checked_symbols_come_first(before: Decoder, symbols: [u8], after: Decoder) {
  require after.has_checked(before, symbols)
  claim after.input == before.input
  claim every later: List<u8>, has_end: Bool {
    before.to_come(later, has_end) == joined(symbols, after.to_come(later, has_end))
  } by {
    (used, rest) = (before.input[before.used..after.used], after.input[after.used..] + later)
    if before.context is some(context) {
      if not after.has_ended {
        stream.frames_join(context, before.checksum, used, symbols, rest, has_end)
      } else if rest.size > 0 or not has_end {
        stream.the_end_is_final(context, before.checksum, used, rest, has_end)
      }
    }
  }
}

// Once a header has arrived, later bytes can't change what it is.
proof fn a_header_decides(decoder: Decoder) {
  require decoder.context is none
  claim every later: List<u8> {
    format.header_at(decoder.input) is :incomplete
      or format.header_at(decoder.input + later) == format.header_at(decoder.input)
  }
}

// Nor can they mend a frame that's invalid, fails its check or has too many symbols.
proof fn a_bad_frame_is_final(decoder: Decoder) {
  require not decoder.has_ended
  claim every later: List<u8>, has_end: Bool {
    if decoder.context is some(context) and decoder.to_come(later, has_end) is not none {
      match frame_at(decoder.input[decoder.used..], context.block_size, context.adapts) {
        :invalid => false
        :incomplete => later.size > 0 or (decoder.pending() == 0 and not has_end)
        :whole(frame, _) => stream.block_in(context, decoder.checksum, frame) is not none
          and decoder.symbols + frame.count <= decoder.max_symbols
      }
    }
  } by {
    if decoder.context is some(context) {
      format.more_bytes_keep_a_frame(
        decoder.input[decoder.used..],
        later,
        context.block_size,
        context.adapts,
      )
    }
  }
}

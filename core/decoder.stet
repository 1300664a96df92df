// Reads a stream as its bytes arrive, and checks each block before returning it.

part proofs/decoder

import crc { crc32_of }
import parallel
import system
import ./bits_back
import ./context { Context }
import ./format { BlockSize, Ending, Frame, Source, Start, frame_at, read_frame, read_header }
import ./likeliest
import ./stack { Popped, Stack }
import ./stream { joined, symbols_in, symbols_of }

// How many blocks are decoded side by side. It also limits what one call can return.
const batch_size = 16

// An offset counts bytes from the start of the stream.
pub type DecodeError =
  | bad_header
  | bad_block(Int)
  | truncated
  | trailing_bytes(Int)
  | too_many_symbols(Int)

DecodeError is Shown {
  fn text(self) -> Text {
    match self {
      :bad_header => "this isn't a bitsback stream, or its header is damaged"
      :bad_block(offset) => "the block at byte {offset}, or the model, is damaged"
      :truncated => "the stream is incomplete"
      :trailing_bytes(offset) => "there's more data after the last block, at byte {offset}"
      :too_many_symbols(limit) => "the stream has more symbols than max_symbols, which is {limit}"
    }
  }
}

pub type Decoder {
  max_symbols: Size,
  input: List<u8> = [],
  used: Size = 0,    // How much of `input` has been decoded.
  dropped: Int = 0,  // How many bytes came before `input`.
  context: Context? = none,
  checksum: u32 = 0,
  symbols: Int = 0,
  has_ended: Bool = false,
  was_flushed: Bool = false,
}
  claim @used <= @input.size and 0 <= @symbols <= @max_symbols and @dropped >= 0
  claim if @context is none { @used == 0 and @dropped == 0 and not @has_ended }

// The symbols that are still to be returned, if `later` is the rest of the stream. It's none if
// that stream is damaged, or has too many symbols. Without `has_end`, `later` only goes up to a
// flush.
pub spec fn Decoder.to_come(self, later: [u8], has_end: Bool) -> List<u8>? {
  opaque

  bytes = @input[@used..] + later
  symbols = try match @context {
    none => symbols_of(bytes, has_end)
    some(_) if @has_ended => if bytes.size == 0 and has_end { some(List<u8>()) } else { none }
    some(context) => symbols_in(context, @checksum, bytes, has_end)
  }

  if @symbols + symbols.size <= @max_symbols { symbols } else { none }
}

// The symbols of the waiting frames up to an index of `input`, if they all pass their checks.
spec fn Decoder.checked_up_to(self, end: Int, has_end: Bool) -> List<u8>? {
  if not (@used <= end <= @input.size) { return none }
  if @context is some(context) {
    return symbols_in(context, @checksum, @input[@used..end], has_end)
  }

  :whole(header, size) = format.header_at(@input) else return none
  if end < size { return none }
  symbols_in(
    Context.of(header),
    format.checksum_of_header(@input[..size]),
    @input[size..end],
    has_end,
  )
}

// How many bytes have arrived, and haven't been decoded.
pub spec fn Decoder.pending(self) -> Int { @input.size - @used }

spec fn Decoder.block_size(self) -> Int { @context?.block_size else 0 }

// The longest frame, or at first the longest header.
spec fn Decoder.most_pending(self) -> Int {
  context = @context else return 65_544
  4 * context.block_size + 26 + if context.adapts { 65_539 } else { 0 }
}

// A byte can stand for over a thousand symbols, so give a limit for a stream that you don't trust.
pub fn Decoder.new(max_symbols: Size = system.default_decode_limit) -> Decoder {
  claim every bytes: List<u8>, has_end: Bool {
    result.to_come(bytes, has_end) == stream.symbols_within(bytes, max_symbols, has_end)
  }

  Decoder { max_symbols }
}

// Takes the stream's next bytes. Call `next` until it returns none before you write more, or they
// pile up.
pub fn Decoder.write(edit self, bytes: [u8]) {
  claim every later: List<u8>, has_end: Bool {
    @to_come(later, has_end) == (old self).to_come(bytes + later, has_end)
  }

  claim @input.size == (old self).pending() + bytes.size
  claim never panics

  @dropped = @offset()
  @input.remove_range(0, @used)
  @used = 0
  @input.extend(bytes)
}

// Returns the symbols of the next few blocks, or none if no whole block is waiting. Every block
// before a damaged one is returned first, and from then on each call fails.
pub fn Decoder.next(edit self) -> List<u8>? fails DecodeError {
  claim every later: List<u8>, has_end: Bool {
    (old self).to_come(later, has_end)
      == if succeeds { joined(result else [], @to_come(later, has_end)) } else { none }
  }

  // Even if the stream is damaged further on, what's returned has passed its checks.
  claim if succeeds and result is some(symbols) {
    (old self).checked_up_to(@used, @has_ended) == some(symbols)
  }

  // It returns none only at the end, or when it needs more bytes.
  claim if succeeds and result is none {
    @to_come([], has_end: true) == if @is_finished() { some(List<u8>()) } else { none }
  }

  // It holds nothing back after a flush.
  claim if succeeds and result is none { (@to_come([], has_end: false) else []).size == 0 }
  claim if succeeds and result is not none { @pending() < (old self).pending() }

  // However long the stream is, a call returns a few blocks, and less than a frame is left waiting.
  // The README gives these numbers, so they mustn't come from the code's own constants.
  claim if succeeds { (result else []).size <= 16 * @block_size() }
  claim if succeeds and result is none { @pending() < @most_pending() }
  claim never panics
  claim terminates

  if @context is none { @start() }
  if @context is none { return none }
  if @has_ended {
    if @used < @input.size { fail :trailing_bytes(@offset()) }
    return none
  }

  spec started = self
  output = @next_blocks()
  proof if output is some(symbols) { checked_symbols_come_first(started, symbols, self) }
  output
}

// Call this when the input has ended and `next` has returned none. It fails unless that was the end
// of the stream.
pub fn Decoder.finish(self) fails DecodeError {
  claim succeeds == @is_finished()
  claim never panics

  if not @has_ended { fail :truncated }
  if @used < @input.size { fail :trailing_bytes(@offset()) }
}

pub spec fn Decoder.is_finished(self) -> Bool { @has_ended and @pending() == 0 }

// An offset is only for error messages, so it stops at 2^63 - 1 and doesn't end a forged stream of
// that length in a panic.
fn Decoder.offset(self) -> Int { @dropped.saturating_add(@used) }

// Reads the header, if all of it has arrived.
fn Decoder.start(edit self) fails DecodeError {
  proved require @context is none
  claim every later: List<u8>, has_end: Bool {
    (old self).to_come(later, has_end) == if succeeds { @to_come(later, has_end) } else { none }
  }

  claim if @context is none { @needs_more() }
  claim if succeeds and @context is none { @pending() < @most_pending() }
  claim @pending() <= (old self).pending()

  proof format.read_header_is_header_at(@input)
  proof a_header_decides(self)
  match read_header(@input) {
    :invalid => fail :bad_header
    :incomplete => {}
    :whole(header, size) => {
      @context = Context.of(header)
      @checksum = format.header_checksum(@input[..size])
      @used = size
    }
  }
}

// Decodes the next batch of blocks, and returns those before the first that fails its check.
fn Decoder.next_blocks(edit self) -> List<u8>? fails DecodeError {
  proved require @context is not none and not @has_ended
  claim if succeeds and result is some(output) {
    @has_checked(old self, output) and @used > old @used
  } else {
    self == old self
  }

  claim if fails {
    every later: List<u8>, has_end: Bool { @to_come(later, has_end) is none }
  }

  claim if succeeds and result is none { @needs_more() and @pending() < @most_pending() }
  claim if succeeds { (result else []).size <= batch_size * @block_size() }

  context = @context else never
  frames = @whole_frames(context)
  if frames.is_empty() { return none }

  var output = List<u8>()
  spec batch = frames
  spec first = context
  proof nothing_is_checked(self)
  block_size = context.block_size
  for i, block in parallel.map(frames, ((frame, size)) => decode(context, frame, size)) {
    invariant @has_checked(old self, output) and (i > 0 or self == old self)
    invariant @used == old @used + size_of(batch, i)
      and @symbols == old @symbols + symbols_for(batch, i)
    invariant @context == if i > 0 { first.after(batch[i - 1].0.source) } else { first }
    invariant output.size <= i * block_size
    invariant @has_ended == (i > 0 and stream.ending_of(first, batch[i - 1].0) is :last)

    // A short block isn't known to be the last until it's decoded, so a batch may go on past it.
    if @has_ended { break }

    checksum = crc.crc32(@checksum, block.symbols)
    ending = block.checked_ending(checksum, block_size) else {
      if i > 0 { break }
      proof a_bad_frame_is_final(self)
      fail :bad_block(@offset())
    }

    spec before = self
    spec earlier = output
    output.extend(block.symbols)
    (@context else never).learn(block.source)
    @checksum = checksum
    @symbols += block.symbols.size
    @used += block.frame_size
    @has_ended = ending is :last
    if ending is :flushed { @was_flushed = true }
    proof a_block_is_checked(old self, earlier, before, block.symbols, self)
  }

  output
}

// Returns the next batch of frames, each with its size. Only a problem with the first is a failure.
fn Decoder.whole_frames(self, context: Context) -> List<(Frame, Size)> fails DecodeError {
  proved require @context == context and not @has_ended
  claim if succeeds {
    every i in 0..result.size { @has_frame(context, result, i) }
  }

  claim if succeeds and result.is_empty() { @needs_more() and @pending() < @most_pending() }
  claim if succeeds { result.size <= batch_size }
  claim if fails {
    every later: List<u8>, has_end: Bool { @to_come(later, has_end) is none }
  }

  proof a_bad_frame_is_final(self)
  var frames = List<(Frame, Size)>(), at = @used, symbols = @symbols
  while frames.size < batch_size {
    invariant at == @used + size_of(frames, frames.size) and at <= @input.size
    invariant symbols == @symbols + symbols_for(frames, frames.size) and symbols <= @max_symbols
    invariant every i in 0..frames.size {
      @has_frame(context, frames, i) and not ends_batch(frames[i].0)
    }

    proof format.read_frame_is_frame_at(@input[at..], context.block_size, context.adapts)
    reading = read_frame(@input[at..], context.block_size, context.adapts)
    if reading is :invalid and frames.is_empty() { fail :bad_block(@offset()) }
    :whole(frame, size) = reading else break

    symbols += frame.count
    if symbols > @max_symbols {
      if frames.is_empty() { fail :too_many_symbols(@max_symbols) }
      break
    }

    frames.push((frame, size))
    at += size

    // A batch shares one context, so it ends at a new model.
    if frame.source is :new(_, _) { break }

    // Until a stream has been flushed, what follows a short block is likely to be stray bytes.
    if frame.is_short() and not @was_flushed { break }
  }

  frames
}

// `given_back` is what's left of the block's stack, or none if it has no stack or no model.
data Block { symbols: List<u8>, given_back: Stack?, source: Source, frame_size: Size }

// Returns what ended the block, or none if it fails its check.
fn Block.checked_ending(self, checksum: u32, block_size: BlockSize) -> Ending? {
  ending: Ending = if @symbols.size == block_size {
    :full
  } else if @symbols.size > 0 and @given_back == Start { checksum, ending: :flushed }.stack() {
    :flushed
  } else {
    :last
  }

  if @given_back == Start { checksum, ending }.stack() { ending } else { none }
}

fn decode(context: Context, frame: Frame, frame_size: Size) -> Block {
  proved require frame.fits(context.block_size, context.adapts)
  claim result.source == frame.source and result.frame_size == frame_size
  claim match result.given_back {
    some(stack) => result.symbols.size == frame.count
      and stream.popped_from(context, frame)
        == some(Popped { symbols: result.symbols, rest: stack.bits() })
    none => stream.popped_from(context, frame) is none
  }

  source = frame.source
  if source is :stored {
    start = Start { checksum: frame.payload.load_le32(0), ending: frame.ending else never }.stack()
    return Block { symbols: frame.payload[4..], given_back: start, source, frame_size }
  }

  (some(model), some(payload)) = (context.model_for(source), Stack.from_bytes(frame.payload))
    else return Block { symbols: [], given_back: none, source, frame_size }

  var stack = payload
  symbols = match frame.method {
    :bits_back => bits_back.pop(edit stack, model, frame.count, context.draw)
    :likeliest_path => likeliest.pop(edit stack, model, frame.count)
  }

  Block { symbols, given_back: stack, source, frame_size }
}

// Reads a stream as its bytes arrive, and checks each block before returning it.

import crc
import parallel
import system
import ./bits_back
import ./format { Frame, Header, read_frame, read_header }
import ./likeliest
import ./stack { Stack }

// How many blocks are decoded side by side. It also limits what one call can return.
const batch_size = 16

// An offset counts bytes from the start of the stream.
pub type DecodeError =
  | bad_header
  | bad_block(Int)
  | truncated
  | trailing_bytes(Int)
  | too_many_symbols(Int)

DecodeError is Shown {
  fn text(self) -> Text {
    match self {
      :bad_header => "this isn't a bitsback stream, or its header is damaged"
      :bad_block(offset) => "the block at byte {offset}, or the model, is damaged"
      :truncated => "the stream is incomplete"
      :trailing_bytes(offset) => "there's more data after the last block, at byte {offset}"
      :too_many_symbols(limit) => "the stream has more symbols than max_symbols, which is {limit}"
    }
  }
}

pub type Decoder {
  max_symbols: Size,
  input: List<u8> = [],
  used: Size = 0,    // How much of `input` has been decoded.
  dropped: Int = 0,  // How many bytes came before `input`.
  header: Header? = none,
  checksum: u32 = 0,
  symbols: Int = 0,
  has_ended: Bool = false,
}

// A byte can stand for over a thousand symbols, so give a limit for a stream that you don't trust.
pub fn Decoder.new(max_symbols: Size = system.default_decode_limit) -> Decoder {
  Decoder { max_symbols }
}

// Takes the stream's next bytes. Call `next` until it returns none before you write more, or they
// pile up.
pub fn Decoder.write(edit self, bytes: [u8]) {
  @input.remove_range(0, @used)
  @dropped += @used
  @used = 0
  @input.extend(bytes)
}

// Returns the symbols of the next few blocks, or none if no whole block is waiting. Every block
// before a damaged one is returned first, and from then on each call fails.
pub fn Decoder.next(edit self) -> List<u8>? fails DecodeError {
  if @header is none { @start() }
  header = try @header
  if @has_ended {
    if @used < @input.size { fail :trailing_bytes(@offset()) }
    return none
  }

  frames = @whole_frames(header)
  if frames.is_empty() { return none }

  var output = List<u8>()
  for i, block in parallel.map(frames, ((frame, size)) => decode(header, frame, size)) {
    checksum = crc.crc32(@checksum, block.symbols)
    if block.given_back != Stack.of_word(checksum) {
      if i > 0 { break }
      fail :bad_block(@offset())
    }

    output.extend(block.symbols)
    @checksum = checksum
    @symbols += block.symbols.size
    @used += block.frame_size
    @has_ended = block.symbols.size < header.block_size
  }

  output
}

// Call this when the input has ended and `next` has returned none. It fails unless that was the end
// of the stream.
pub fn Decoder.finish(self) fails DecodeError {
  if not @has_ended { fail :truncated }
  if @used < @input.size { fail :trailing_bytes(@offset()) }
}

fn Decoder.offset(self) -> Int { @dropped + @used }

// Reads the header, if all of it has arrived.
fn Decoder.start(edit self) fails DecodeError {
  match read_header(@input) {
    :invalid => fail :bad_header
    :incomplete => {}
    :whole(header, size) => {
      @header = header
      @checksum = crc.crc32(0, @input[..size])
      @used = size
    }
  }
}

// Returns the next batch of frames, each with its size. Only a problem with the first is a failure.
fn Decoder.whole_frames(self, header: Header) -> List<(Frame, Size)> fails DecodeError {
  var frames = List<(Frame, Size)>(), at = @used, symbols = @symbols
  while frames.size < batch_size {
    reading = read_frame(@input[at..], header.block_size)
    if reading is :invalid and frames.is_empty() { fail :bad_block(@offset()) }
    :whole(frame, size) = reading else break

    symbols += frame.count
    if symbols > @max_symbols {
      if frames.is_empty() { fail :too_many_symbols(@max_symbols) }
      break
    }

    frames.push((frame, size))
    at += size
    if frame.is_last { break }
  }

  frames
}

// `given_back` is what's left of the block's stack, or none if its payload isn't a stack.
data Block { symbols: List<u8>, given_back: Stack?, frame_size: Size }

fn decode(header: Header, frame: Frame, frame_size: Size) -> Block {
  var stack = Stack.from_bytes(frame.payload)
    else return Block { symbols: [], given_back: none, frame_size }

  symbols = match frame.method {
    :bits_back => bits_back.pop(edit stack, header.model, frame.count)
    :likeliest_path => likeliest.pop(edit stack, header.model, frame.count)
  }

  Block { symbols, given_back: stack, frame_size }
}

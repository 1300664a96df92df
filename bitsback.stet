// Compresses sequences that switch among hidden states, by bits-back coding.

pub module

import system
import ./core/bits_back
import ./core/decoder
import ./core/encoder
import ./core/fitting
import ./core/format
import ./core/likeliest
import ./core/model
import ./core/stack
import ./core/stream

pub type BlockSize = format.BlockSize
pub type Compressed = encoder.Compressed
pub type DecodeError = decoder.DecodeError
pub type Decoder = decoder.Decoder
pub type Encoder = encoder.Encoder
pub type Model = model.Model
pub type SampleSize = fitting.SampleSize
pub type Sizes = encoder.Sizes
pub type Stack = stack.Stack
pub type StateCount = model.StateCount
pub type StateWeights = model.StateWeights

// Returns a stream that has all that's needed to decode it. Unless you give a model, it fits one.
// With `adapt`, that's only the starting model, and the stream can change it when the symbols do.
// For more symbols than you can hold at once, use an Encoder.
pub fn compress(
  symbols: [u8],
  by: Model? = none,
  block_size: BlockSize = encoder.default_block_size,
  adapt: Bool = false,
) -> Compressed {
  claim stream.symbols_of(result.bytes, has_end: true) == some(symbols)
  claim result.sizes.kept == result.bytes.size
  claim result.sizes.kept <= min(result.sizes.bits_back, result.sizes.likeliest_path)
  claim if adapt {
    encoder.is_within_limits(
      result.bytes,
      symbols.size,
      symbols.size / block_size + 1,
      result.sizes.without_adapting,
    )
  } else {
    result.sizes.is_unadapted()
  }

  var writer = Encoder.new(by else fit(symbols), block_size, adapt)
  start = writer.write(symbols)
  rest = writer.finish()
  Compressed { bytes: start + rest.bytes, sizes: rest.sizes }
}

// Undoes `compress`. A byte can stand for over a thousand symbols, so give a limit for a stream
// that you don't trust.
pub fn decompress(bytes: [u8], max_symbols: Size = system.default_decode_limit) -> List<u8>
    fails DecodeError {
  claim stream.symbols_within(bytes, max_symbols, has_end: true)
    == if succeeds { some(result) } else { none }
  claim never panics
  claim terminates

  var reader = Decoder.new(max_symbols), symbols = List<u8>()
  reader.write(bytes)
  while reader.next() is some(more) {
    invariant stream.symbols_within(bytes, max_symbols, has_end: true)
      == stream.joined(symbols, reader.to_come([], has_end: true))
    decreases reader.pending()

    symbols.extend(more)
  }

  reader.finish()
  symbols
}

// Fits a model to some symbols, or to `sample_size` of them that are taken from all over. Unless
// you give `states`, it tries each number of them, and counts the model's own bytes against it.
pub fn fit(
  training: [u8],
  states: StateCount? = none,
  sample_size: SampleSize = fitting.default_sample_size,
) -> Model {
  fitting.fit(training, states, sample_size)
}

// Pushes one block of symbols by bits-back coding, and draws its path from the bits that are
// already on the stack. It needs 32 bytes of memory for each symbol.
pub fn push_symbols(edit onto: Stack, by: Model, symbols: [u8]) {
  claim never panics
  claim terminates

  bits_back.push(edit onto, by, symbols, :keyed)
}

// Undoes a `push_symbols` of `count` symbols with the same model, and gives back every borrowed
// bit.
// Nothing is checked: any stack pops as some symbols.
pub fn pop_symbols(edit from: Stack, by: Model, count: Size) -> List<u8> {
  claim never panics
  claim terminates

  bits_back.pop(edit from, by, count, :keyed)
}

// The older form of `push_symbols`, which can waste many times a block's information. It's only for
// formats that already use it.
pub fn push_block(edit onto: Stack, by: Model, symbols: [u8]) {
  claim never panics
  claim terminates

  bits_back.push(edit onto, by, symbols, :unkeyed)
}

// Undoes a `push_block`. It can't undo a `push_symbols`, and a stack doesn't say which it holds.
pub fn pop_block(edit from: Stack, by: Model, count: Size) -> List<u8> {
  claim never panics
  claim terminates

  bits_back.pop(edit from, by, count, :unkeyed)
}

// Returns the state that outputs each symbol, on the single likeliest path.
pub fn likeliest_states(by: Model, symbols: [u8]) -> List<u8> {
  copy likeliest.path(by, symbols)[1..]
}

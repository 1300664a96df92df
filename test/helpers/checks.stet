// Checks that the tests share with the programs in optimized/ and slow/, which can't use `expect`.

import bitsback { BlockSize, Compressed, Model, Sizes }

pub const default_block_size = 65_536

pub data WentWrong { what: Text }

// It fails and doesn't panic, since an optimized build leaves the values out of a panic's message.
pub fn check(is_right: Bool, what: Str) {
  if not is_right { fail WentWrong { what } }
}

pub fn check_size(bytes: Int, limit: Int, what: Str) {
  check(bytes <= limit, "{what} took {bytes} bytes, and the limit is {limit}")
}

// Compresses some symbols, and checks that they come back.
pub fn sizes_of(symbols: [u8], model: Model? = none, adapt: Bool = false) -> Sizes {
  packed = bitsback.compress(symbols, model, adapt: adapt)
  check(bitsback.decompress(packed.bytes) == symbols, "decoding")
  packed.sizes
}

// Compresses some symbols with adapting, and checks all that must hold of the stream.
pub fn adapted(symbols: [u8], model: Model, block_size: BlockSize) -> Compressed {
  packed = bitsback.compress(symbols, model, block_size, adapt: true)
  unadapted = bitsback.compress(symbols, model, block_size)
  check_adapted(packed, unadapted, symbols, model, blocks: symbols.size / block_size + 1)
  packed
}

// Checks all that must hold of an adapting stream, given the same one without adapting.
pub fn check_adapted(
  packed: Compressed,
  unadapted: Compressed,
  symbols: [u8],
  model: Model,
  blocks: Int,
) {
  (size, header_size) = (packed.bytes.size, 9 + model.to_bytes().size)
  check(bitsback.decompress(packed.bytes) == symbols, "decoding")
  check(packed.sizes.kept == size and packed.sizes.blocks == blocks, "the stream's sizes")
  check(packed.sizes.without_adapting == unadapted.bytes.size, "the size without adapting")
  check_size(size, unadapted.bytes.size + blocks, "adapting, at a byte for each block,")
  check_size(
    size,
    header_size + symbols.size + 12 * blocks,
    "adapting, at 12 bytes for each block,",
  )
}

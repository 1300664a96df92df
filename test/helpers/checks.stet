// Checks that the long runs share.

import bitsback { Model, Sizes }

pub fn check(is_right: Bool, what: Str) {
  if is_right { return }

  // An optimized build leaves the values out of a panic's message.
  Console.print("This went wrong: {what}")
  panic("a check failed")
}

pub fn check_size(bytes: Int, limit: Int, what: Str) {
  check(bytes <= limit, "{what} took {bytes} bytes, and the limit is {limit}")
}

// Compresses some symbols, and checks that they come back.
pub fn sizes_of(symbols: [u8], model: Model? = none, adapt: Bool = false) -> Sizes {
  packed = bitsback.compress(symbols, model, adapt: adapt)
  check(bitsback.decompress(packed.bytes) == symbols, "decoding")
  packed.sizes
}

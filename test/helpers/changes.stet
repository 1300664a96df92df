// What the checks on changing streams share.

import bitsback { Encoder, Model }
import random
import ./checks { check, check_size, default_block_size, sizes_of }

// Adapts to `before` and then `after`, and returns the bytes for the latter's whole blocks.
pub fn size_after(model: Model?, before: [u8], after: [u8]) -> Int {
  var encoder = Encoder.new(copy model, adapt: true)
  (start, middle) = (encoder.write(before), encoder.write(after))
  check(bitsback.decompress(start + middle + encoder.finish().bytes) == before + after, "decoding")
  middle.size
}

// The codes are shared out among the moods, and the mood is drawn afresh once in `length` symbols.
pub fn moods_with_own_codes(codes: [u8], count: Size, length: Size, blocks: Size) -> List<u8> {
  var rng = random.new(1), mood = 0
  share = codes.size / count
  List.filled_by(blocks * default_block_size, _ => {
    if rng.below(length) == 0 { mood = rng.below(count) }
    codes[share * mood + rng.below(share)]
  })
}

pub fn all_codes() -> List<u8> { List.filled_by(256, i => u8(i)) }

// Checks that a change is served as well as by its own fit, from its seventh block at the latest.
pub fn check_noticed(model: Model?, before: [u8], change: [u8], what: Str) {
  (early, late) =
    (change[..7 * default_block_size], change[7 * default_block_size..][..default_block_size])
  limit = sizes_of(late).kept * 103 / 100
  check_size(size_after(model, before + early, late), limit, what)
}

import bitsback { Decoder }

// Returns what a decoder gives before it stops, and whether it accepted the stream.
fn salvaged(bytes: [u8]) -> (List<u8>, Bool) {
  var decoder = Decoder.new(10_000), symbols = List<u8>()
  decoder.write(bytes)
  {
    while decoder.next() is some(more) { symbols += more }
    decoder.finish()
  } catch _ {
    return (symbols, false)
  }

  (symbols, true)
}

// Flips each bit of one part of a stream in turn. A decoder has to give at least the first `safe`
// of the stream's symbols, and never a wrong one.
pub fn expect_safe_flips(parts: [List<u8>], part: Size, symbols: [u8], safe: Size) {
  for offset in 0..parts[part].size {
    for bit in 0..8 {
      var damaged = copy parts
      damaged[part][offset] ^= u8(1) << bit
      (found, was_accepted) = salvaged(damaged.flatten())
      expect symbols.starts_with(found) and found.size >= safe
      expect not was_accepted or found == symbols
    }
  }
}

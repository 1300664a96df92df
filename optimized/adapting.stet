// Adapts to long streams, and checks their sizes against what the owner asked for. slow/ has the
// times.

import bitsback { BlockSize, Encoder, Model }
import random
import tasks
import ../demo/machine { Machine }
import ../test/helpers/checks { adapted, check, default_block_size }

fn main() {
  var machine = Machine.new(7)
  day = machine.run(86_400)
  model = bitsback.fit(day)
  (first, second) = (machine.run(500_000), machine.run(500_000))

  check_new_codes(model, first, second.map(new_code))
  check_no_model(model, day)
  check_todays_choices()
  check_noise(model, first, second)
  check_alarms()
}

fn new_code(symbol: u8) -> u8 { "WXYZ"[".o*!".find(symbol) else never] }

fn check_new_codes(model: Model, before: [u8], after: [u8]) {
  symbols = before + after
  (model_before, model_after) = (bitsback.fit(before), bitsback.fit(after))

  sizes = adapted(symbols, model, default_block_size).sizes
  apart = unadapted_size(before, model_before, default_block_size)
    + unadapted_size(after, model_after, default_block_size)
  check(sizes.kept * 100 <= apart * 105 and sizes.new_models >= 1, "new codes")
  check(sizes.without_adapting > 1_000_000, "new codes without adapting")

  bytes = adapted(symbols, model, 600).bytes
  small_apart = unadapted_size(before, model_before, 600) + unadapted_size(after, model_after, 600)
  check(bytes.size * 100 <= small_apart * 110, "new codes in small blocks")

  // An isolated task has only one core.
  alone = tasks.isolated(() => bitsback.compress(symbols, model, 600, adapt: true).bytes)
  check(alone == bytes, "one core")
  for piece in [1, 599, 601, 1_000_000] {
    check(
      in_pieces(Encoder.new(copy model, 600, adapt: true), symbols, piece) == bytes,
      "writes of {piece}",
    )
  }
}

fn check_no_model(fitted: Model, day: [u8]) {
  bytes = in_pieces(Encoder.new(none, 600, adapt: true), day, 600)
  check(bytes.size * 100 <= unadapted_size(day, fitted, 600) * 110, "a day with no model")
  check(bitsback.decompress(bytes) == day, "decoding a day with no model")
}

// These sizes aren't a promise about the format. They show when a change to the watcher or to
// fitting has changed what the encoder chooses.
fn check_todays_choices() {
  var machine = Machine.new(1)
  day = machine.run(86_400)
  for (block_size, bytes, stored) in [(600, 15_231, 0), (60, 23_440, 4)] {
    var encoder = Encoder.new(none, BlockSize(block_size), adapt: true)
    _ = encoder.write(day)
    sizes = encoder.finish().sizes
    check(
      (sizes.kept, sizes.new_models, sizes.stored_blocks) == (bytes, 2, stored),
      "the day in blocks of {block_size}",
    )
  }
}

fn check_noise(model: Model, first: [u8], second: [u8]) {
  var rng = random.new(7)
  noise = rng.bytes(300_000)
  header_size = 9 + model.to_bytes().size
  check(adapted(noise, model, default_block_size).bytes.size <= header_size + 300_060, "noise")

  sizes = adapted(first + noise + second, model, default_block_size).sizes
  apart = bitsback.compress(first).bytes.size + bitsback.compress(second).bytes.size
  check(
    (sizes.kept - 300_000) * 100 <= apart * 102 and sizes.stored_blocks >= 3,
    "a burst of noise",
  )
}

fn check_alarms() {
  var rng = random.new(7), symbols = List.filled(4_000_000, u8('.'))
  for at in 100_000..symbols.size by 200_000 {
    for i in 0..500 { symbols[at + i] = "EFW"[rng.below(3)] }
  }

  for block_size in [default_block_size, 1 << 20] {
    bytes = bitsback.compress(symbols, block_size: block_size, adapt: true).bytes
    check(
      bytes.size <= 8000 and bitsback.decompress(bytes) == symbols,
      "alarms in blocks of {block_size}",
    )
  }
}

fn unadapted_size(symbols: [u8], model: Model, block_size: BlockSize) -> Int {
  bitsback.compress(symbols, model, block_size).bytes.size
}

fn in_pieces(take encoder: Encoder, symbols: [u8], piece_size: Size) -> List<u8> {
  var bytes = List<u8>()
  for piece in symbols.chunks(piece_size) { bytes += encoder.write(piece) }
  bytes + encoder.finish().bytes
}

// Checks that an adapting stream notices lasting changes.

import bitsback
import random
import ../demo/machine { Machine }
import ../test/helpers/changes { all_codes, check_noticed, moods_with_own_codes, size_after }
import ../test/helpers/checks { check, check_size, default_block_size, sizes_of }

fn main() {
  check_moods()
  check_cycle()
  check_any_moods()
  check_any_cycle()
}

fn check_moods() {
  var machine = Machine.new(1)
  model = bitsback.fit(machine.run(86_400))
  quiet = machine.run(300 * default_block_size)
  for count in [4, 2] {
    symbols = moods_with_own_codes(all_codes(), count, 100, blocks: 100)
    limit = sizes_of(symbols).kept * 105 / 100
    check_size(sizes_of(symbols, bitsback.fit([]), adapt: true).kept, limit, "{count} moods")
    check_size(sizes_of(symbols, model, adapt: true).kept, limit, "{count} moods from a model")
    check_size(size_after(model, quiet, symbols), limit, "{count} moods in an old stream")
  }
}

fn check_cycle() {
  var rng = random.new(1)
  model = bitsback.fit(List.filled_by(default_block_size, _ => "ab"[rng.below(2)]))
  sizes = sizes_of("aaababbb".repeat(1_000_000), model, adapt: true)
  check_size(sizes.kept, 80_000, "a cycle of eight")
  check(sizes.new_models >= 1, "a model for a cycle of eight")
}

// Every number of moods, with codes that are scattered, in stays that are short or long.
fn check_any_moods() {
  var rng = random.new(1)
  for count in 2..=8 {
    var codes = all_codes()
    rng.shuffle(edit codes)
    length = [300, 4, 30][count % 3]
    check_noticed(
      none,
      [],
      moods_with_own_codes(codes, count, length, blocks: 8),
      "{count} moods of {length}",
    )
  }

  (two, four) = (
    moods_with_own_codes(all_codes(), 2, 100, blocks: 3),
    moods_with_own_codes(all_codes(), 4, 100, blocks: 8),
  )
  check_noticed(none, two, four, "two moods that become four")
}

// Every cycle of 5 to 8 symbols with two codes, which takes in those of up to 4. Each has a stray
// now and then, and comes after the same symbols in no order.
fn check_any_cycle() {
  var rng = random.new(1)
  for length in 5..=8 {
    for pattern in 1..1 << length {
      if not is_first_of_its_kind(pattern, length) { continue }
      codes = rng.bytes(2)
      symbols = List.filled_by(8 * default_block_size, i => {
        codes[if rng.below(100) == 0 { rng.below(2) } else { (pattern >> (i % length)) & 1 }]
      })

      var shuffled = copy symbols[..default_block_size]
      rng.shuffle(edit shuffled)
      name = "the cycle {pattern.to_radix(2, length)}"
      check_noticed(bitsback.fit(shuffled, states: 1), [], symbols, name)
    }
  }
}

// Whether no smaller pattern is the same cycle from another start, or with its codes swapped.
fn is_first_of_its_kind(pattern: Int, length: Size) -> Bool {
  all = (1 << length) - 1
  for start in 0..length {
    turned = ((pattern >> start) | (pattern << (length - start))) & all
    if min(turned, all - turned) < pattern { return false }
  }

  true
}

// Checks that bits-back coding costs about the symbols' information.

import bitsback { Model, Stack }
import random
import ../core/chances { Chances }
import ../core/estimates
import ../demo/machine { Machine }
import ../test/helpers/checks { check, check_size, default_block_size, sizes_of }

fn main() {
  five = List.filled_by(1_000_000, i => u8(i / 3000 % 5))
  check_size(size_on("a note", bitsback.fit(five), five), 2000, "five phases on a note")
  check_size(sizes_of(five).bits_back, 2100, "five phases by bits-back coding")
  check_first_block(five)
  check_first_block(List.filled_by(1_000_000, i => u8(248 + i / 3600 % 8)))
  check_quiet_codes()
  check_both_pairs_of_calls()
}

// Returns the bytes of a stack that holds `lent` and then a block, and checks that both come back.
fn size_on(lent: [u8], model: Model, symbols: [u8]) -> Int {
  var stack = Stack.new()
  stack.push_bytes(lent)
  before = stack
  bitsback.push_symbols(edit stack, model, symbols)
  size = stack.to_bytes().size
  check(bitsback.pop_symbols(edit stack, model, symbols.size) == symbols, "popping")
  check(stack == before, "giving the bits back")
  size
}

fn check_first_block(symbols: [u8]) {
  (model, block) = (bitsback.fit(symbols), symbols[..default_block_size])
  information = (estimates.information(Chances.of(model), block) / 8.0).to_int() else never
  var rng = random.new(1)
  for _ in 0..1000 {
    check_size(size_on(rng.bytes(16), model, block) - 16, information + 100, "a block of phases")
  }
}

fn check_quiet_codes() {
  (low, high) = (sizes_of(shifts(0)), sizes_of(shifts(48)))
  check_size(low.bits_back, low.likeliest_path - 1, "bits-back coding with low codes")
  check((low.bits_back - high.bits_back).abs() * 100 <= 2 * high.bits_back, "changing the codes")
}

// Ten minutes of work, and then an hour of each of three quiet codes.
fn shifts(first_code: u8) -> List<u8> {
  var machine = Machine.new(1)
  day = machine.run(86_400)
  List.filled_by(1_000_000, i => {
    at = i % 11_400
    if at < 600 { day[i % 86_400] } else { first_code + u8((at - 600) / 3600) }
  })
}

// One stack can hold blocks from the older calls and the newer, but doesn't say which is which.
fn check_both_pairs_of_calls() {
  var machine = Machine.new(1), stack = Stack.new()
  day = machine.run(86_400)
  (model, first, second) = (bitsback.fit(day), day[..1000], day[1000..2000])
  stack.push_bytes("a note")
  bitsback.push_block(edit stack, model, first)
  bitsback.push_symbols(edit stack, model, second)

  var misread = copy stack
  others = bitsback.pop_block(edit misread, model, 1000)
  check(others.size == 1000 and others != second, "popping by the wrong call")

  check(bitsback.pop_symbols(edit stack, model, 1000) == second, "popping by the newer call")
  check(bitsback.pop_block(edit stack, model, 1000) == first, "popping by the older call")
  check(stack.pop_bytes(6) == "a note".bytes and stack == Stack.new(), "the note under both")
}

// Checks that bits-back coding costs about the symbols' information.

import bitsback { Model, Stack }
import random
import ../core/chances { Chances }
import ../core/estimates
import ../demo/machine { Machine }
import ./limits { check, check_size, sizes_of }

const block_size = 65_536

pub fn check_all() {
  five = List.filled_by(1_000_000, i => u8(i / 3000 % 5))
  check_size(size_on("a note", bitsback.fit(five), five), 2000, "five phases on a note")
  check_size(sizes_of(five).bits_back, 2100, "five phases by bits-back coding")
  check_first_block(five)
  check_first_block(List.filled_by(1_000_000, i => u8(248 + i / 3600 % 8)))
  check_quiet_codes()
}

// Returns the bytes of a stack that holds `lent` and then a block, and checks that both come back.
fn size_on(lent: [u8], model: Model, symbols: [u8]) -> Int {
  var stack = Stack.new()
  stack.push_bytes(lent)
  before = stack
  bitsback.push_symbols(edit stack, model, symbols)
  size = stack.to_bytes().size
  check(bitsback.pop_symbols(edit stack, model, symbols.size) == symbols, "popping")
  check(stack == before, "giving the bits back")
  size
}

fn check_first_block(symbols: [u8]) {
  (model, block) = (bitsback.fit(symbols), symbols[..block_size])
  information = (estimates.information(Chances.of(model), block) / 8.0).to_int() else never
  var rng = random.new(1)
  for _ in 0..1000 {
    check_size(size_on(rng.bytes(16), model, block) - 16, information + 100, "a block of phases")
  }
}

fn check_quiet_codes() {
  (low, high) = (sizes_of(shifts(0)), sizes_of(shifts(48)))
  check_size(low.bits_back, low.likeliest_path - 1, "bits-back coding with low codes")
  check((low.bits_back - high.bits_back).abs() * 100 <= 2 * high.bits_back, "changing the codes")
}

// Ten minutes of work, and then an hour of each of three quiet codes.
fn shifts(first_code: u8) -> List<u8> {
  var machine = Machine.new(1)
  day = machine.run(86_400)
  List.filled_by(1_000_000, i => {
    at = i % 11_400
    if at < 600 { day[i % 86_400] } else { first_code + u8((at - 600) / 3600) }
  })
}

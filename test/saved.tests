// What earlier versions wrote. Never write these files again: if a test fails, then so would
// someone's saved data.

import bitsback { Model, Stack }
import ../demo/machine { Machine }

const saved = embed "../stored/"

fn bytes_of(name: Str) -> List<u8> {
  (_, bytes) = saved.first_where(file => file.0 == name) else never
  copy bytes
}

test "saved streams still decode, with blocks that bits-back coding won" {
  var machine = Machine.new(1)
  day = machine.run(6000)
  expect bitsback.decompress(bytes_of("day_plain.bb"), 6000) == day[..3000]
  expect bitsback.decompress(bytes_of("day_flushed.bb"), 6000) == day[..3000]
  expect bitsback.decompress(bytes_of("day_adapting.bb"), 6000)
    == day[..2000] + day[2000..].map(symbol => symbol ^ 64)
}

test "a flipped bit can't pass one version off as another" {
  var bytes = bytes_of(each("day_plain.bb", "day_adapting.bb", "states_1.bb", "states_1.3.bb"))
  bytes[2] ^= u8(1) << each(0..8)
  expect bitsback.decompress(bytes, 6000) fails _
}

test "a saved stack still pops by the same calls, and is still pushed the same way" {
  model = Model.from_bytes(bytes_of("phases.model")) else never
  symbols = List.filled_by(1_000_000, i => u8(i / 3000 % 5))
  var stack = Stack.from_bytes(bytes_of("phases.stack")) else never
  expect bitsback.pop_block(edit stack, model, symbols.size) == symbols
  expect stack.pop_bytes(6) == "a note".bytes and stack == Stack.new()

  stack.push_bytes("a note")
  bitsback.push_block(edit stack, model, symbols)
  expect stack.to_bytes() == bytes_of("phases.stack")
}

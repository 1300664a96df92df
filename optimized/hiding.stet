// Checks that a burst doesn't hide a lasting change. test/hiding.sh builds and runs this.

import bitsback
import ../demo/machine { Machine }
import ./changes { block_size, size_after }
import ./limits { check_size }

fn main() { check_text() }

fn repeated(text: Str, count: Size) -> List<u8> { List.filled_by(count, i => text[i % text.size]) }

const status_line = "temp=41 fan=on door=shut\n"

fn sorted(symbols: [u8]) -> List<u8> {
  symbols.chunks(200).list().flat_map(piece => piece.sorted())
}

fn doubled(symbols: [u8]) -> List<u8> { List.filled_by(2 * symbols.size, i => symbols[i / 2]) }

fn check_text() {
  var machine = Machine.new(1)
  model = bitsback.fit(machine.run(86_400))
  text = repeated(status_line, 3 * block_size)

  var young = copy machine
  before = young.run(20 * block_size) + text + young.run(3 * block_size)
  after = sorted(young.run(300 * block_size))
  check_size(size_after(model, before, after), 380_000, "sorted pieces after text")

  earlier = machine.run(300 * block_size) + text + machine.run(3 * block_size)
  later = doubled(machine.run(150 * block_size))
  check_size(size_after(model, earlier, later), 2_460_000, "doubled symbols after text")
}

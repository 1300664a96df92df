// Checks that a burst doesn't hide a lasting change. test/hiding.sh builds and runs this.

import bitsback
import random
import ../demo/machine { Machine }
import ./changes { all_codes, block_size, check_noticed, moods, size_after }
import ./limits { check_size }

fn main() {
  check_text()
  check_any_burst()
}

fn repeated(text: Str, count: Size) -> List<u8> { List.filled_by(count, i => text[i % text.size]) }

const status_line = "temp=41 fan=on door=shut\n"

fn sorted(symbols: [u8]) -> List<u8> {
  symbols.chunks(200).list().flat_map(piece => piece.sorted())
}

fn doubled(symbols: [u8]) -> List<u8> { List.filled_by(2 * symbols.size, i => symbols[i / 2]) }

fn check_text() {
  var machine = Machine.new(1)
  model = bitsback.fit(machine.run(86_400))
  text = repeated(status_line, 3 * block_size)

  var young = copy machine
  before = young.run(20 * block_size) + text + young.run(3 * block_size)
  after = sorted(young.run(300 * block_size))
  check_size(size_after(model, before, after), 380_000, "sorted pieces after text")

  earlier = machine.run(300 * block_size) + text + machine.run(3 * block_size)
  later = doubled(machine.run(150 * block_size))
  check_size(size_after(model, earlier, later), 2_460_000, "doubled symbols after text")
}

// No model can follow any of these. The last has only the machine's own codes.
type Burst = line | alphabet | counter | long_cycle

fn Burst.symbols(self, count: Size) -> List<u8> {
  match self {
    :line => repeated(status_line, count)
    :alphabet => repeated("abcdefghijklmnopqrstuvwxyz", count)
    :counter => List.filled_by(count, i => u8.wrap(i))
    :long_cycle => repeated("...o..*..!.oo.o*.o!.*o.**.*!.!o.!*", count)
  }
}

type Change = sorted_pieces | doubled_symbols | four_moods

fn Change.symbols(self, edit machine: Machine) -> List<u8> {
  match self {
    :sorted_pieces => sorted(machine.run(8 * block_size))
    :doubled_symbols => doubled(machine.run(4 * block_size))
    :four_moods => moods(all_codes(), 4, 100, blocks: 8)
  }
}

// Each burst comes before each change, at once or after a gap, and needn't fill its blocks.
fn check_any_burst() {
  var machine = Machine.new(1), rng = random.new(1)
  model = bitsback.fit(machine.run(86_400))
  for burst in Burst.all {
    for change in Change.all {
      start = machine.run(rng.below(3 * block_size))
      length = rng.below(3 * block_size)
      gap = (-start.size - length).floor_mod(block_size) + rng.below(2) * block_size
      before = start + burst.symbols(length) + machine.run(gap)
      check_noticed(model, before, change.symbols(edit machine), "{change} after {burst}")
    }
  }
}

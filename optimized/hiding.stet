// Checks that a burst doesn't hide a lasting change.

import bitsback { Encoder, Model }
import random
import ../demo/machine { Machine }
import ../test/helpers/changes { all_codes, check_noticed, moods_with_own_codes, size_after }
import ../test/helpers/checks { check, check_size, default_block_size }

fn main() {
  check_text()
  check_any_burst()
  check_alarms()
  check_any_flushes()
}

fn repeated(text: Str, count: Size) -> List<u8> { List.filled_by(count, i => text[i % text.size]) }

const status_line = "temp=41 fan=on door=shut\n"

fn sorted(symbols: [u8]) -> List<u8> {
  symbols.chunks(200).list().flat_map(piece => piece.sorted())
}

fn doubled(symbols: [u8]) -> List<u8> { List.filled_by(2 * symbols.size, i => symbols[i / 2]) }

fn check_text() {
  var machine = Machine.new(1)
  model = bitsback.fit(machine.run(86_400))
  text = repeated(status_line, 3 * default_block_size)

  var young = copy machine
  before = young.run(20 * default_block_size) + text + young.run(3 * default_block_size)
  after = sorted(young.run(300 * default_block_size))
  check_size(size_after(model, before, after), 380_000, "sorted pieces after text")

  earlier = machine.run(300 * default_block_size) + text + machine.run(3 * default_block_size)
  later = doubled(machine.run(150 * default_block_size))
  check_size(size_after(model, earlier, later), 2_460_000, "doubled symbols after text")
}

// No model can follow any of these. The last has only the machine's own codes.
type Burst = line | alphabet | counter | long_cycle

fn Burst.symbols(self, count: Size) -> List<u8> {
  match self {
    :line => repeated(status_line, count)
    :alphabet => repeated("abcdefghijklmnopqrstuvwxyz", count)
    :counter => List.filled_by(count, i => u8.wrap(i))
    :long_cycle => repeated("...o..*..!.oo.o*.o!.*o.**.*!.!o.!*", count)
  }
}

type Change = sorted_pieces | doubled_symbols | four_moods | swapped_codes

fn Change.symbols(self, edit machine: Machine) -> List<u8> {
  match self {
    :sorted_pieces => sorted(machine.run(8 * default_block_size))
    :doubled_symbols => doubled(machine.run(4 * default_block_size))
    :swapped_codes => swapped(machine.run(8 * default_block_size))
    :four_moods => moods_with_own_codes(all_codes(), 4, 100, blocks: 8)
  }
}

// Each burst comes before each change, at once or after a gap, and needn't fill its blocks.
fn check_any_burst() {
  var machine = Machine.new(1), rng = random.new(1)
  model = bitsback.fit(machine.run(86_400))
  for burst in Burst.all {
    for change in Change.all {
      start = machine.run(rng.below(3 * default_block_size))
      length = rng.below(3 * default_block_size)
      gap = (-start.size - length).floor_mod(default_block_size) + rng.below(2) * default_block_size
      before = start + burst.symbols(length) + machine.run(gap)
      check_noticed(model, before, change.symbols(edit machine), "{change} after {burst}")
    }
  }
}

const hour = 3600

// What was written for all the blocks, and for the rest of each hour after its burst.
type Flushed { frames: Int, rests: List<Int>, new_models: Int }

// Flushes after each of an hour's first `count` pieces, and at its end.
fn with_bursts(model: Model, symbols: [u8], count: Size, piece: Size = 1) -> Flushed {
  var encoder = Encoder.new(copy model, adapt: true), rests = List<Int>()
  header = encoder.flush()
  var frames = List<u8>()
  for whole in symbols.chunks(hour) {
    for part in whole[..count * piece].chunks(piece) {
      frames += encoder.write(part) + encoder.flush()
    }

    rest = encoder.write(whole[count * piece..]) + encoder.flush()
    frames += rest
    rests.push(rest.size)
  }

  end = encoder.finish()
  check(bitsback.decompress(header + frames + end.bytes) == symbols, "decoding bursts of flushes")
  Flushed { frames: frames.size, rests, new_models: end.sizes.new_models }
}

fn swapped(symbols: [u8]) -> List<u8> {
  symbols.map(symbol => "o.*!"[".o*!".find(symbol) else never])
}

fn check_alarms() {
  var machine = Machine.new(1)
  model = bitsback.fit(machine.run(86_400))
  cycle = with_bursts(model, repeated("..o.*o", 240 * hour), 600)
  check_size(cycle.frames, 1_041_000, "a cycle with 600 flushes an hour")
  codes = with_bursts(model, swapped(machine.run(240 * hour)), 60)
  check_size(codes.frames, 247_500, "swapped codes with 60 flushes an hour")
  check(cycle.new_models >= 1 and codes.new_models >= 1, "sending a model among flushes")
}

// After seven windows, the long blocks have to be as small as in a stream that has nothing else,
// however many flushes a burst has, and whatever is in it.
fn check_any_flushes() {
  var machine = Machine.new(1), rng = random.new(1)
  model = bitsback.fit(machine.run(86_400))
  for change in Change.all {
    for (count, piece, alarm) in [(1800, 1, ""), (100, 10, ""), (600, 1, "!"), (300, 2, "ALARM")] {
      var symbols = change.symbols(edit machine)
      symbols.truncate(140 * hour)
      burst = count * piece
      if not alarm.is_empty() {
        for at in 0..symbols.size by hour {
          for i in 0..burst { symbols[at + i] = rng.choice(alarm.bytes) else never }
        }
      }

      var alone = Encoder.new(copy model, adapt: true)
      wanted = symbols.chunks(hour).map(whole => (alone.write(whole[burst..]) + alone.flush()).size)
      found = with_bursts(model, symbols, count, piece).rests
      what = "{change} among {count} flushes"
      check_size(found.last_items(12).sum(), wanted.last_items(12).sum() * 103 / 100, what)
    }
  }
}

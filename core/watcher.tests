import random
import ../demo/machine { Machine }
import ./samples { blurry }

const window_size = 4000

// After which symbols a watcher fitted, and the models that it left.
type Outcome { fits: List<Int>, context: Context }

// Stands in for an encoder that starts with the blurry model, and can afford every offer or none.
fn watched(
  symbols: [u8],
  block_size: format.BlockSize,
  can_afford: Bool = true,
  window: WindowSize = window_size,
) -> Outcome {
  var watcher = Watcher.new(window), fits = List<Int>()
  var context =
    Context.of(format.Header { model: samples.blurry_model(), block_size, adapts: true })
  for i, block in symbols.chunks(block_size).list() {
    models = context.models.map(model => Chances.of(model))
    estimate = estimates.of_block(models, block, estimates.information(models[0], block))
    ending: Ending = if block.size == block_size { :full } else { :last }
    if watcher.watch(context, block, estimate, ending) { fits.push((i + 1) * block_size) }
    if can_afford and watcher.offered() is some(:new(slot, model)) {
      saved = (estimate.bits - estimates.information(Chances.of(model), block)) / 8.0
      watcher.offer_was_sent((saved.to_int() else never) - format.new_model_size(model))
      context.learn(:new(slot, model))
    }
  }

  Outcome { fits, context }
}

fn new_codes(count: Size) -> List<u8> {
  var machine = Machine.new(1)
  machine.run(count)
}

test "symbols that the model suits are never fitted, and nor is noise" {
  var rng = random.new(1)
  symbols = blurry(20 * window_size) + rng.bytes(20 * window_size) + blurry(window_size)
  expect watched(symbols, each(10, 400, window_size)).fits.is_empty()
}

test "a change is fitted again as symbols arrive, up to a window, and keeps just one slot" {
  outcome = watched(new_codes(10 * window_size), 300)
  expect outcome.fits == [300, 1200, 4200]
  expect outcome.context.models.size == 2 and outcome.context.models[1].states() > 1
}

test "an offer that waits isn't fitted over and over" {
  outcome = watched(new_codes(10 * window_size), 300, can_afford: false)
  expect outcome.fits == [300, 4200]
}

test "a change in the order of the symbols is fitted, though it leaves their tally as it was" {
  sorted = blurry(4 * window_size).chunks(500).list().flat_map(piece => piece.sorted())
  outcome = watched(blurry(4 * window_size) + sorted, each(400, window_size))
  expect outcome.fits == [5 * window_size] and outcome.context.models.size == 2
}

fn sorted_blurry(count: Size) -> List<u8> {
  blurry(count).chunks(250).list().flat_map(piece => piece.sorted())
}

// Expects a fit within seven windows of 1,000, for a change that comes after this many symbols.
fn expect_noticed_after(start: Size, block_size: format.BlockSize) {
  fits = watched(blurry(start) + sorted_blurry(9000), block_size, window: 1000).fits
  expect start < (fits.first() else 0) <= start + 7000
}

test "a change in order is noticed within seven windows, after 75 quiet ones" {
  expect_noticed_after(75_000, block_size: 1000)
}

test "so is one at any point of a stream, with blocks that fill a window or overshoot it" {
  set_time_limit(120s)

  // Eight ages in a row meet each point in the round of looks.
  (block_size, window) = each((1000, 1000), (900, 1800))
  expect_noticed_after(window * each(100..108) + each(0, window - 20), block_size)
}

test "symbols that no model can follow are fitted less and less often" {
  // Each symbol gives the next away, but only to a model of 26 states.
  outcome = watched("abcdefghijklmnopqrstuvwxyz".repeat(200 * window_size / 26), window_size)
  expect outcome.fits.map(at => at / window_size) == [1, 2, 18]
}

test "nor are they fitted again when they return, in turn with others" {
  letters = "abcdefghijklmnopqrstuvwxyz".repeat(window_size).bytes[..2 * window_size]
  round = letters + letters.upper_ascii() + blurry(window_size)
  expect watched(round.repeat(3), window_size).fits.all(at => at <= round.size)
}

test "symbols that cost almost nothing aren't fitted again, once they have a model" {
  outcome = watched("?".repeat(40 * window_size), window_size)
  expect outcome.fits.map(at => at / window_size) == [1, 2]
}

test "a large block's training has its rare alarm, wherever that is" {
  var watcher = Watcher.new(8192), block = blurry(100_000)
  at = each(3000, 41_500, 77_000)
  block[at..][..50].fill('!')
  watcher.window.add(block, bits: 100_000.0)
  context = Context.of(format.Header { model: samples.blurry_model(), block_size: 100_000 })
  training = watcher.training(context, watcher.window.groups())
  expect training.size == 8192 and training.count(symbol => symbol == '!') >= 50
}

test "changes that are over too soon to pay are fitted ever less often, but one that lasts is seen" {
  set_time_limit(120s)
  var rng = random.new(1), symbols = List<u8>()
  while symbols.size < 16 * window_size {
    codes = rng.bytes(4)
    for _ in 0..50 { symbols.push(codes[rng.below(4)]) }
  }

  fits = watched(symbols + new_codes(2 * window_size), 50).fits
  expect fits.count(at => 4 * window_size < at <= 16 * window_size) <= 2
  expect fits.any(at => at > 16 * window_size)
}

// Decides when an adapting stream fits a new model. It only makes offers, which the encoder checks
// against real sizes, so no guess here can spoil a stream or break its limits.
//
// Fitting takes as long as coding a few hundred blocks, so it waits for a cheap sign that the
// symbols have changed: a model of one state would have paid for itself on the latest of them.

import ./chances { Chances }
import ./context { Context }
import ./estimates { Estimate, Tally, mark_bits }
import ./fitting
import ./format { LaterSlot, Source, max_models }
import ./model { Model }

// The recent symbols are forgotten once there are enough of them for a whole sample.
const window_size = fitting.default_sample_size

// Small blocks are judged together, in stretches that have taken at least this much.
const min_stretch_bits = 2048.0

// A model has to save its own bytes, and this share of the rest.
const min_saving = 0.015

pub type Watcher {
  recent: List<u8> = [],  // Whole blocks, since the last change or the last full window.
  stretch: Stretch = Stretch {},
  offered: Model? = none,  // It waits until the stream has saved enough bytes to send it.

  // The slot that has gone unused for longest comes first.
  slots: List<LaterSlot> = List.filled_by(max_models - 1, i => i + 1),
}

// The end of the recent symbols, which will be judged when its bits reach `due`.
type Stretch { start: Size = 0, bits: F64 = 0.0, due: F64 = min_stretch_bits }

pub fn Watcher.new() -> Watcher { Watcher {} }

// Looks at the next block, before it's written.
pub fn Watcher.watch(edit self, context: Context, block: [u8], estimate: Estimate) {
  // However long the stream is, only a few of its symbols are kept.
  claim @recent.size < 65_536

  if LaterSlot.of(estimate.slot) is some(slot) { @touch(slot) }

  // A model that comes with the last block has no others to pay for it.
  is_last = block.size < context.block_size
  if is_last { @forget() }
  @recent.extend(block)
  @stretch.bits += estimate.bits

  is_full = is_last or @recent.size >= window_size
  if is_full { @drop_stale_offer(context) }
  if is_full or @stretch.bits >= @stretch.due { @judge_stretch(context) }
  if is_last or @recent.size >= window_size { @forget() }
}

// Returns a model that's worth sending, and the slot for it.
pub fn Watcher.offer(self) -> Source? {
  claim result is none | some(:new(_, _))

  :new(@slots[0], try @offered)
}

pub fn Watcher.offer_was_sent(edit self) {
  @offered = none
  @touch(@slots[0])
}

fn Watcher.touch(edit self, slot: LaterSlot) {
  @slots.retain(other => other != slot)
  @slots.push(slot)
}

fn Watcher.forget(edit self) {
  @recent.clear()
  @stretch = Stretch {}
}

fn Watcher.drop_stale_offer(edit self, context: Context) {
  if @offered.take() is some(model) and @profit(context, model, @recent) > 0.0 { @offered = model }
}

fn Watcher.judge_stretch(edit self, context: Context) {
  symbols = @recent[@stretch.start..]
  tally = Tally.of(symbols)
  marks = mark_bits * F64(symbols.size.ceil_div(context.block_size))
  saving = @stretch.bits * (1.0 - min_saving) - tally.bits() - marks

  if saving > tally.model_bits() {
    simple = fitting.fit(symbols, states: 1, sample_size: max(symbols.size, 1))
    if @profit(context, simple, symbols) > 0.0 {
      @recent.remove_range(0, @stretch.start)
      @offered = simple
      @refit(context)
      @stretch = Stretch { start: @recent.size }
      return
    }
  }

  // A saving that's too small for a model may grow with the stretch.
  if saving > 0.0 {
    @stretch.due = 2.0 * @stretch.bits
  } else {
    @stretch = Stretch { start: @recent.size }
  }
}

// Fits the recent symbols, and offers that model if it does better than the present offer.
fn Watcher.refit(edit self, context: Context) {
  model = fitting.fit(@recent, none, window_size)
  rival = @offered.take()
  to_beat = rival.map(other => @profit(context, other, @recent)) else 0.0
  @offered = if @profit(context, model, @recent) > max(to_beat, 0.0) { model } else { rival }
}

// Returns how many bits one more model would have saved on some blocks, beyond what it has to.
fn Watcher.profit(self, context: Context, model: Model, symbols: [u8]) -> F64 {
  var models = @at_hand(context)
  before = estimates.of_blocks(models, symbols, context.block_size)
  models.push(Chances.of(model))
  after = estimates.of_blocks(models, symbols, context.block_size)
  before * (1.0 - min_saving) - after - 8.0 * F64(format.new_model_size(model))
}

// The offer counts too, so that its symbols aren't fitted again while it waits.
fn Watcher.at_hand(self, context: Context) -> List<Chances> {
  var models = context.models.map(model => Chances.of(model))
  if @offered is some(model) { models.push(Chances.of(model)) }
  models
}

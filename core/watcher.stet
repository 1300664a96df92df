// Decides when an adapting stream fits a new model. It only makes offers, which the encoder checks
// against real sizes, so no guess here can spoil a stream or break its limits.
//
// Fitting takes as long as coding a few hundred blocks, so it waits for one of two cheap signs:
//
// - A model of one state would have paid for itself on the latest stretch of symbols. The first fit
//   may have little to go on, so it's repeated as more of them arrive, up to a full window.
// - Over a window, the models lag further behind a predictor that sees the order of the symbols
//   than is usual for such symbols. Some lag is usual in text, for example, and no fit would remove
//   it.
//
// Both signs are hindsight, so it pauses for longer and longer while its models don't really pay.

import parallel
import ./chances { Chances }
import ./context { Context }
import ./estimates { Estimate, Tally, mark_bits }
import ./fitting
import ./format { LaterSlot, Source, max_models }
import ./model { Model }

// The recent symbols are forgotten once they fill a window. Only tests use a smaller one.
type WindowSize = Int where 1 <= it <= fitting.default_sample_size

// Small blocks are judged together, in stretches that have taken at least this much.
const min_stretch_bits = 2048.0

// How many times more symbols each fit after a change has than the one before.
const growth = 4

// A model has to save its own bytes, and this share of the rest.
const min_saving = 0.015

// A window on which it would save this share is fitted even during a pause.
const urgent_saving = 0.5

// A lag is a sign once it's this many times the usual one, and this much more.
const lag_factor = 1.5
const min_lag = 0.03

// Symbols that take more bits than this each have so many codes that only their pairs show order.
const many_codes_bits = 6.0

// Neither sign counts until it has passed about what the smallest useful model takes.
const min_model_bits = 160.0

// A change has to be noticed within seven windows, and may begin too late in one to show there.
const max_windows_per_look = 6

pub type Watcher {
  window_size: WindowSize = fitting.default_sample_size,
  recent: List<u8> = [],  // Whole blocks, since the last change or the last full window.
  blocks: Int = 0,        // How many those are.
  bits: F64 = 0.0,        // And what they took.
  stretch: Stretch = Stretch {},
  offered: Model? = none,  // It waits until the stream has saved enough bytes to send it.

  // What the last change's models have really saved, less their cost.
  earned: F64 = 0.0,
  newest: LaterSlot? = none,

  // The bits that have to pass after a change, before the next is looked for. This grows while
  // changes are over too soon for their models to pay.
  pause: F64 = 0.0,
  pause_left: F64 = 0.0,

  // How many recent symbols the next fit needs, if one is still owed to the last change.
  refit_at: Size? = none,

  // The slot of a model that was fitted to fewer of the recent symbols, which a better one
  // replaces.
  draft: LaterSlot? = none,

  // What the last few fits of a window left, newest first. They could hide a small change for ever,
  // so they're forgotten after 16 quiet windows, then 256, 4,096 and so on.
  usual_lags: List<UsualLag> = [],
  forget_lag_at: Int = 16,
  windows: Int = 0,  // How many have been quiet since a model was sent.
  unseen: Int = 0,   // How many have passed since the last look.

  // The slot that has gone unused for longest comes first.
  slots: List<LaterSlot> = List.filled_by(max_models - 1, i => i + 1),
}

// The end of the recent symbols, which will be judged when its bits reach `due`.
type Stretch { start: Size = 0, blocks: Int = 0, bits: F64 = 0.0, due: F64 = min_stretch_bits }

// A lag that a fit couldn't remove. It says nothing about symbols that are unlike its sample.
type UsualLag { lag: F64, sample: List<u8> }

pub fn Watcher.new() -> Watcher { Watcher {} }

// Looks at the next block, before it's written. Returns whether it took the time for a fit.
pub fn Watcher.watch(
  edit self,
  context: Context,
  block: [u8],
  estimate: Estimate,
  is_flushed: Bool = false,
) -> Bool {
  // However long the stream is, only a few of its symbols are kept.
  claim @recent.size < 65_536

  if LaterSlot.of(estimate.slot) is some(slot) { @touch(slot) }
  if estimate.slot == @newest { @earned += estimate.lead }

  // A model that comes with the last block has no others to pay for it.
  is_last = block.size < context.block_size and not is_flushed
  if is_last {
    @forget()
    @refit_at = none
  }

  if @recent.is_empty() { @draft = none }
  @recent.extend(block)
  @blocks += 1
  @bits += estimate.bits
  @stretch.blocks += 1
  @stretch.bits += estimate.bits
  @pause_left -= estimate.bits

  is_full = is_last or @recent.size >= @window_size
  if is_full { @drop_stale_offer(context) }
  reason = @reason_to_fit(context, is_full)
  if reason is some(why) {
    if why != :more_symbols { @start_change() }
    @refit(context)

    // A window in which the tally changed still has some of the old symbols.
    is_done = is_full and why != :tally
    if is_done {
      @usual_lags.insert(0, UsualLag { lag: @lag(context), sample: @sample() })
      @usual_lags.truncate(max_models)
    }

    @refit_at = if is_done { none } else { min(growth * @recent.size, @window_size) }
  }

  if is_last or @recent.size >= @window_size { @forget() }
  reason is not none
}

type Reason = tally | more_symbols | lag

fn Watcher.reason_to_fit(edit self, context: Context, is_full: Bool) -> Reason? {
  is_paused = @pause_left > 0.0
  is_due = is_full or (not is_paused and @stretch.bits >= @stretch.due)
  if is_due and @judge_stretch(context, if is_paused { urgent_saving } else { min_saving }) {
    return :tally
  }

  if @refit_at is some(size) and @recent.size >= size and @earned > 0.0 { return :more_symbols }
  if is_full and not is_paused and @lags_more_than_usual(context) { :lag } else { none }
}

// Returns a model that's worth sending, and the slot for it.
pub fn Watcher.offer(self) -> Source? {
  claim result is none | some(:new(_, _))

  :new(@free_slot(), try @offered)
}

// `saved` is how many bytes that saved on its own block, which is negative if it cost more.
pub fn Watcher.offer_was_sent(edit self, saved: Int) {
  @earned += 8.0 * F64(saved)
  @offered = none
  slot = @free_slot()
  @touch(slot)
  @draft = slot
  @newest = slot
  @windows = 0
}

fn Watcher.free_slot(self) -> LaterSlot { @draft else @slots[0] }

fn Watcher.touch(edit self, slot: LaterSlot) {
  @slots.retain(other => other != slot)
  @slots.push(slot)
}

fn Watcher.forget(edit self) {
  @recent.clear()
  @blocks = 0
  @bits = 0.0
  @stretch = Stretch {}
}

// Flushes make blocks shorter than the stream's block size, so estimates go by the recent average.
fn Watcher.block_size(self) -> Size { max(@recent.size / @blocks, 1) }

fn Watcher.drop_stale_offer(edit self, context: Context) {
  if @offered.take() is some(model) and @profit(context, model, @recent) > 0.0 { @offered = model }
}

// Returns whether a model of one state would have paid, and saved this share of the stretch. If so,
// it offers that model, and forgets the older symbols.
fn Watcher.judge_stretch(edit self, context: Context, share: F64) -> Bool {
  symbols = @recent[@stretch.start..]
  tally = Tally.of(symbols)
  marks = mark_bits * F64(@stretch.blocks)
  saving = @stretch.bits * (1.0 - share) - tally.bits() - marks

  if saving > max(tally.model_bits(), min_model_bits) {
    simple = fitting.fit(symbols, states: 1, sample_size: max(symbols.size, 1))
    if @profit(context, simple, symbols) > 0.0 {
      @offered = simple
      @recent.remove_range(0, @stretch.start)
      @blocks = @stretch.blocks
      @bits = @stretch.bits
      @stretch = Stretch { start: @recent.size }
      return true
    }
  }

  // A saving that's too small for a model may grow with the stretch. But even noise seems to save
  // about a bit for each kind of symbol, and a long stretch is slow to show a change.
  if saving > tally.model_bits() / 8.0 {
    @stretch.due = 2.0 * @stretch.bits
  } else {
    @stretch = Stretch { start: @recent.size }
  }

  false
}

fn Watcher.start_change(edit self) {
  @pause = if @earned < 0.0 { 2.0 * max(@pause, min_stretch_bits) } else { @pause / 2.0 }
  @pause_left = @pause

  // The fit itself is a cost, even if nothing gets sent.
  @earned = -min_model_bits
  @newest = none
  @draft = none
}

fn Watcher.lags_more_than_usual(edit self, context: Context) -> Bool {
  @windows += 1
  if @windows == @forget_lag_at {
    @usual_lags.clear()
    @forget_lag_at *= 16
  }

  // A look takes a third as long as coding the window, so they get rarer while nothing changes.
  // Whole blocks can make a window up to twice as long, and fewer of those may then pass.
  @unseen += 1
  length = @recent.size.clamp(@window_size, 2 * @window_size)
  if @unseen < min(@windows.ceil_div(16), max_windows_per_look * @window_size / length) {
    return false
  }

  @unseen = 0

  lag = @lag(context)
  lag > min_lag and not @usual_lags.any(usual => {
    lag <= lag_factor * usual.lag + min_lag and estimates.are_alike(usual.sample, @sample())
  })
}

fn Watcher.sample(self) -> List<u8> {
  concat(fitting.sample(@recent, estimates.max_piece_size / 2))
}

// Returns how much more the recent symbols take than they would if the predictor took over each
// piece that it's better at, as a share of the latter.
fn Watcher.lag(self, context: Context) -> F64 {
  models = @at_hand(context)
  block_size = @block_size()
  most = estimates.max_piece_size
  pieces = @recent.chunks(if block_size < most { most - most % block_size } else { most }).list()
  (now, predicted) = parallel.both_complete(
    () => parallel.map(pieces, piece => estimates.of_blocks(models, piece, block_size)),
    () => if @bits > many_codes_bits * F64(@recent.size) {
      estimates.by_pairs(@recent, pieces)
    } else {
      parallel.map(pieces, piece => estimates.by_recent_symbols(piece))
    },
  )

  var best = 0.0
  for i, piece in pieces {
    best += min(now[i], predicted[i] + mark_bits * F64(piece.size.ceil_div(block_size)))
  }

  max(now.sum() / (best + min_model_bits) - 1.0, 0.0)
}

// Fits the recent symbols, and offers that model if it does better than the present offer.
fn Watcher.refit(edit self, context: Context) {
  model = fitting.fit(@training(context), none, @window_size)
  rival = @offered.take()
  to_beat = rival.map(other => @profit(context, other, @recent)) else 0.0
  @offered = if @profit(context, model, @recent) > max(to_beat, 0.0) { model } else { rival }
}

// Returns the recent symbols, or a window's worth of them. A fair sample of a large block could
// miss its rare alarms, so an eighth of this one is the pieces that cost the most.
fn Watcher.training(self, context: Context) -> List<u8> {
  if @recent.size <= @window_size { return @recent }

  models = context.models.map(model => Chances.of(model))
  pieces = @recent.chunks(fitting.max_piece_size).list()
  bits = parallel.map(pieces, piece => estimates.of_blocks(models, piece, @block_size()))
  dearest = List
    .filled_by(pieces.size, i => i)
    .sorted_by(i => -bits[i])
    .first_items(@window_size / 8 / fitting.max_piece_size)
    .flat_map(i => copy pieces[i])
  concat(fitting.sample(@recent, @window_size - dearest.size)) + dearest
}

// Returns how many bits one more model would have saved on some blocks, beyond what it has to.
fn Watcher.profit(self, context: Context, model: Model, symbols: [u8]) -> F64 {
  var models = @at_hand(context)
  before = estimates.of_blocks(models, symbols, @block_size())
  models.push(Chances.of(model))
  after = estimates.of_blocks(models, symbols, @block_size())
  before * (1.0 - min_saving) - after - 8.0 * F64(format.new_model_size(model))
}

// The offer counts too, so that its symbols aren't fitted again while it waits.
fn Watcher.at_hand(self, context: Context) -> List<Chances> {
  var models = context.models.map(model => Chances.of(model))
  if @offered is some(model) { models.push(Chances.of(model)) }
  models
}

// Decides when an adapting stream fits a new model. It only makes offers, which the encoder checks
// against real sizes, so no guess here can spoil a stream or break its limits.
//
// Fitting takes as long as coding a few hundred blocks, so it waits for one of two cheap signs:
//
// - A model of one state would have paid for itself on the latest stretch of symbols. The first fit
//   may have little to go on, so it's repeated as more of them arrive, up to a full window.
// - Over a window, the models lag further behind a predictor that sees the order of the symbols
//   than is usual for such symbols. Some lag is usual in text, for example, and no fit would remove
//   it.
//
// Both signs are hindsight, so it pauses for longer and longer while its models don't really pay.

import parallel
import ./chances { Chances }
import ./context { Context }
import ./estimates { Estimate, Tally, mark_bits }
import ./fitting
import ./format { LaterSlot, Source, max_models }
import ./watcher/groups { Group, is_short, min_model_bits }
import ./model { Model }
import ./watcher/pause { Pause }
import ./watcher/slots { Slots }
import ./watcher/window { Window, WindowSize, default_window_size }

// How many times more symbols each fit after a change has than the one before.
const growth = 4

// A model has to save its own bytes, and this share of what the long blocks take.
const min_saving = 0.015

// A window on which it would save this share is fitted even during a pause.
const urgent_saving = 0.5

// A lag is a sign once it's this many times the usual one, and this much more.
const lag_factor = 1.5
const min_lag = 0.03

// A change has to be noticed within seven windows, and may begin too late in one to show there.
const max_windows_per_look = 6

pub type Watcher {
  window: Window,
  offered: Model? = none,  // It waits until the stream has saved enough bytes to send it.

  // An offer that's made during a burst waits for a block of about this size, or the window's end.
  // Until then, the burst mustn't bring another in its place.
  awaited: Size? = none,

  pause: Pause = Pause.new(),

  // How many recent symbols the next fit needs, if one is still owed to the last change.
  refit_at: Size? = none,

  // What the last few fits of a window left, newest first. They could hide a small change for ever,
  // so they're forgotten after 16 quiet windows, then 256, 4,096 and so on.
  usual_lags: List<UsualLag> = [],
  forget_lag_at: Int = 16,
  windows: Int = 0,  // How many have been quiet since a model was sent.
  unseen: Int = 0,   // How many have passed since the last look.

  slots: Slots = Slots.new(),
}

// A lag that a fit couldn't remove. It says nothing about symbols that are unlike its sample.
type UsualLag { lag: F64, sample: List<u8> }

pub fn Watcher.new(window_size: WindowSize = default_window_size) -> Watcher {
  Watcher { window: Window.new(window_size) }
}

// Looks at the next block, before it's written. Returns whether it took the time for a fit.
pub fn Watcher.watch(
  edit self,
  context: Context,
  block: [u8],
  estimate: Estimate,
  is_flushed: Bool = false,
) -> Bool {
  // However long the stream is, only a few of its symbols are kept.
  claim @window.symbols.size < 65_536

  if LaterSlot.of(estimate.slot) is some(slot) { @slots.mark_used(slot) }
  @pause.count_block(estimate)

  // A model that comes with the last block has no others to pay for it, so that block is a whole
  // window by itself.
  is_last = block.size < context.block_size and not is_flushed
  if is_last {
    @window.clear()
    @refit_at = none
  }

  if @window.symbols.is_empty() { @slots.keep_draft() }
  @window.add(block, estimate.bits)
  did_fit = @review(context, ends_window: is_last or @window.is_full())
  if @awaited is some(size) and not is_short(block.size, size) { @awaited = none }

  // A window that began again at a change may have room left.
  if @window.is_full() { @window.clear() }
  did_fit
}

// Fits a model if there's a sign of a change, or if the last change is owed another fit. Returns
// whether it did.
fn Watcher.review(edit self, context: Context, ends_window: Bool) -> Bool {
  if ends_window { @drop_stale_offer(context) }

  if (ends_window or @is_stretch_due()) and @judge_stretch(context) is some(simple) {
    // The symbols before the stretch are from before the change. So may its first ones be, which
    // is why this fit is never final.
    @window.cut_to_stretch()
    @start_change()
    @offered = simple
    @fit(context, is_final: false)
  } else if @is_refit_due() {
    @fit(context, is_final: ends_window)
  } else if ends_window and @pause.is_over() and @lags_more_than_usual(context) {
    @start_change()
    @fit(context, is_final: true)
  } else {
    return false
  }

  true
}

fn Watcher.is_stretch_due(self) -> Bool {
  @window.is_stretch_due() and @pause.is_over() and @awaited is none
}

fn Watcher.is_refit_due(self) -> Bool {
  @refit_at is some(size) and @window.symbols.size >= size and @pause.has_change_paid()
}

fn Watcher.start_change(edit self) {
  @pause.start()
  @slots.keep_draft()
}

// Fits a model to the window. The lag that a change's final fit leaves is usual for such symbols.
fn Watcher.fit(edit self, context: Context, is_final: Bool) {
  fitted = @groups_to_fit(context)
  @refit(context, fitted)
  @awaited = @offered.map(_ => fitted[0].block_size())

  if is_final {
    for group in fitted { @take_as_usual(context, group) }
    @refit_at = none
  } else {
    @refit_at = min(growth * @window.symbols.size, @window.capacity)
  }
}

// Returns a model that's worth sending, and the slot for it.
pub fn Watcher.offer(self) -> Source? {
  claim result is none | some(:new(_, _))

  :new(@slots.next(), try @offered)
}

// `saved` is how many bytes that saved on its own block, which is negative if it cost more.
pub fn Watcher.offer_was_sent(edit self, saved: Int) {
  @pause.count_model(@slots.fill(), saved)
  @offered = none
  @awaited = none
  @windows = 0
}

fn Watcher.drop_stale_offer(edit self, context: Context) {
  @awaited = none
  if @offered.take() is some(model) and @profit(context, model, @window.groups()) > 0.0 {
    @offered = model
  }
}

// Returns a model of one state, if that would have paid on the stretch. If not, the stretch either
// ends or is given longer.
fn Watcher.judge_stretch(edit self, context: Context) -> Model? {
  share = if @pause.is_over() { min_saving } else { urgent_saving }
  judged = @window.stretch_groups()
  var may_grow = false
  for group in judged {
    tally = Tally.of(group.symbols)
    marks = mark_bits * F64(group.blocks)
    saving = group.bits - share * (group.bits + group.long_bits) - tally.bits() - marks

    if saving > max(tally.model_bits(), min_model_bits) {
      simple = fitting.fit(group.symbols, states: 1, sample_size: max(group.symbols.size, 1))
      if @profit(context, simple, judged) > 0.0 { return simple }
    }

    // A saving that's too small for a model may grow with the stretch. But even noise seems to save
    // about a bit for each kind of symbol, and a long stretch is slow to show a change.
    if saving > tally.model_bits() / 8.0 { may_grow = true }
  }

  if may_grow { @window.extend_stretch() } else { @window.start_stretch() }
  none
}

fn Watcher.lags_more_than_usual(edit self, context: Context) -> Bool {
  @windows += 1
  if @windows == @forget_lag_at {
    @usual_lags.clear()
    @forget_lag_at *= 16
  }

  // A look takes a third as long as coding the window, so they get rarer while nothing changes.
  // Whole blocks can make a window up to twice as long, and fewer of those may then pass.
  @unseen += 1
  length = @window.symbols.size.clamp(@window.capacity, 2 * @window.capacity)
  if @unseen < min(@windows.ceil_div(16), max_windows_per_look * @window.capacity / length) {
    return false
  }

  @unseen = 0
  @window.groups().any(group => @is_unusual(context, group))
}

fn Watcher.is_unusual(self, context: Context, group: Group) -> Bool {
  lag = group.lag(@at_hand(context))
  lag > min_lag and not @usual_lags.any(usual => {
    lag <= lag_factor * usual.lag + min_lag and estimates.are_alike(usual.sample, group.sample())
  })
}

fn Watcher.take_as_usual(edit self, context: Context, group: Group) {
  @usual_lags.insert(0, UsualLag { lag: group.lag(@at_hand(context)), sample: group.sample() })
  @usual_lags.truncate(max_models)
}

// If the long blocks need a model, it's for them alone. They may need all of its states, and it
// mustn't lose to a rival that saves each short block less than a whole byte, and is never sent.
fn Watcher.groups_to_fit(self, context: Context) -> List<Group> {
  var both = @window.groups()
  if both.size > 1 and @is_unusual(context, both[0]) { both.truncate(1) }
  both
}

// Fits some groups, and offers that model if it does better than the present offer.
fn Watcher.refit(edit self, context: Context, fitted: [Group]) {
  model = fitting.fit(@training(context, fitted), none, @window.capacity)
  rival = @offered.take()
  to_beat = rival.map(other => @profit(context, other, fitted)) else 0.0
  @offered = if @profit(context, model, fitted) > max(to_beat, 0.0) { model } else { rival }
}

// Returns the symbols of some groups, or a window's worth of them. A fair sample of a large block
// could miss its rare alarms, so an eighth of this one is the pieces that cost the most.
fn Watcher.training(self, context: Context, fitted: [Group]) -> List<u8> {
  symbols = fitted.flat_map(group => copy group.symbols)
  if symbols.size <= @window.capacity { return symbols }

  models = context.models.map(model => Chances.of(model))
  pieces = symbols.chunks(fitting.max_piece_size).list()
  bits = parallel.map(pieces, piece => estimates.of_blocks(models, piece, fitted[0].block_size()))
  dearest = List
    .filled_by(pieces.size, i => i)
    .sorted_by(i => -bits[i])
    .first_items(@window.capacity / 8 / fitting.max_piece_size)
    .flat_map(i => copy pieces[i])
  concat(fitting.sample(symbols, @window.capacity - dearest.size)) + dearest
}

// Returns how many bits one more model would have saved on some blocks, beyond what it has to.
fn Watcher.profit(self, context: Context, model: Model, judged: [Group]) -> F64 {
  var models = @at_hand(context)
  before = judged.map(group => group.bits_by(models))
  models.push(Chances.of(model))
  after = judged.sum(group => group.bits_by(models))
  before.sum() - before[0] * min_saving - after - 8.0 * F64(format.new_model_size(model))
}

// The offer counts too, so that its symbols aren't fitted again while it waits.
fn Watcher.at_hand(self, context: Context) -> List<Chances> {
  var models = context.models.map(model => Chances.of(model))
  if @offered is some(model) { models.push(Chances.of(model)) }
  models
}

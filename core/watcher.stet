// Decides when an adapting stream fits a new model. It only makes offers, which the encoder checks
// against real sizes, so no guess here can spoil a stream or break its limits.
//
// Fitting takes as long as coding a few hundred blocks, so it waits for one of two cheap signs:
//
// - A model of one state would have paid for itself on the latest stretch of symbols. The first fit
//   may have little to go on, so it's repeated as more of them arrive, up to a full window.
// - Over a window, the models lag further behind a predictor that sees the order of the symbols
//   than is usual for such symbols.
//
// This file acts on those signs. Each thing that it has to remember is a module in watcher/.

import parallel
import ./chances { Chances }
import ./context { Context }
import ./estimates { Estimate, Tally, mark_bits }
import ./fitting
import ./format { Ending, LaterSlot, Source }
import ./model { Model }
import ./watcher/groups { Group, min_model_bits }
import ./watcher/lags { Lags }
import ./watcher/offer { Offer, min_saving }
import ./watcher/pause { Pause }
import ./watcher/slots { Slots }
import ./watcher/window { Window, WindowSize, default_window_size }

// How many times more symbols each fit after a change has than the one before.
const growth = 4

// A window on which a model would save this share is fitted even during a pause.
const urgent_saving = 0.5

pub type Watcher {
  window: Window,
  offer: Offer = Offer.new(),
  pause: Pause = Pause.new(),
  lags: Lags = Lags.new(),
  slots: Slots = Slots.new(),

  // How many recent symbols the next fit needs, if one is still owed to the last change.
  refit_at: Size? = none,
}

pub fn Watcher.new(window_size: WindowSize = default_window_size) -> Watcher {
  Watcher { window: Window.new(window_size) }
}

// Looks at the next block, before it's written. Returns whether it took the time for a fit.
pub fn Watcher.watch(
  edit self,
  context: Context,
  block: [u8],
  estimate: Estimate,
  ending: Ending,
) -> Bool {
  // However long the stream is, only a few of its symbols are kept.
  claim @window.symbols.size < 65_536

  if LaterSlot.of(estimate.slot) is some(slot) { @slots.mark_used(slot) }
  @pause.count_block(estimate)

  // A model that comes with the last block has no others to pay for it, so that block is a whole
  // window by itself.
  if ending is :last {
    @window.clear()
    @refit_at = none
  }

  if @window.symbols.is_empty() { @slots.keep_draft() }
  @window.add(block, estimate.bits)
  did_fit = @review(context, ends_window: ending is :last or @window.is_full())
  @offer.see_block(block.size)
  @window.make_room()
  did_fit
}

// Returns a model that's worth sending, and the slot for it.
pub fn Watcher.offered(self) -> Source? {
  claim result is none | some(:new(_, _))

  :new(@slots.next(), try @offer.model)
}

// `saved` is how many bytes that saved on its own block, which is negative if it cost more.
pub fn Watcher.offer_was_sent(edit self, saved: Int) {
  @pause.count_model(@slots.fill(), saved)
  @offer = Offer.new()
  @lags.end_quiet()
}

// Fits a model if there's a sign of a change, or if the last change is owed another fit. Returns
// whether it did. A change in the tally also cuts the window back to where that began.
fn Watcher.review(edit self, context: Context, ends_window: Bool) -> Bool {
  if ends_window { @offer.drop_if_stale(context, @window) }

  if (ends_window or @is_stretch_due()) and @judge_stretch(context) is some(simple) {
    // The stretch may still have some of the old symbols, so this fit is never final.
    @window.cut_to_stretch()
    @start_change()
    @offer = Offer.new(simple)
    @fit(context, is_final: false)
  } else if @is_refit_due() {
    @fit(context, is_final: ends_window)
  } else if ends_window and @pause.is_over() and @lags_more_than_usual(context) {
    @start_change()
    @fit(context, is_final: true)
  } else {
    return false
  }

  true
}

fn Watcher.is_stretch_due(self) -> Bool {
  @window.is_stretch_due() and @pause.is_over() and not @offer.awaits_block()
}

// Returns a model of one state, if that would have paid on the stretch. If not, the stretch either
// ends or is given longer.
fn Watcher.judge_stretch(edit self, context: Context) -> Model? {
  share = if @pause.is_over() { min_saving } else { urgent_saving }
  judged = @window.stretch_groups()
  var may_grow = false
  for group in judged {
    tally = Tally.of(group.symbols)
    marks = mark_bits * F64(group.blocks)
    saving = group.bits - share * (group.bits + group.long_bits) - tally.bits() - marks

    if saving > max(tally.model_bits(), min_model_bits) {
      simple = fitting.fit(group.symbols, states: 1, sample_size: max(group.symbols.size, 1))
      if @offer.profit(context, simple, judged) > 0.0 { return simple }
    }

    // A saving that's too small for a model may grow with the stretch. But even noise seems to save
    // about a bit for each kind of symbol, and a long stretch is slow to show a change.
    if saving > tally.model_bits() / 8.0 { may_grow = true }
  }

  if may_grow { @window.extend_stretch() } else { @window.start_stretch() }
  none
}

fn Watcher.is_refit_due(self) -> Bool {
  @refit_at is some(size) and @window.symbols.size >= size and @pause.has_change_paid()
}

fn Watcher.lags_more_than_usual(edit self, context: Context) -> Bool {
  is_look_due = @lags.count_quiet_window(@window)
  is_look_due and @window.groups().any(group => @lags.is_unusual(group, @offer.at_hand(context)))
}

fn Watcher.start_change(edit self) {
  @pause.start()
  @slots.keep_draft()
}

// Fits a model to the window. The lag that a change's final fit leaves is usual for such symbols.
fn Watcher.fit(edit self, context: Context, is_final: Bool) {
  fitted = @groups_to_fit(context)
  model = fitting.fit(@training(context, fitted), none, @window.capacity)
  @offer.consider(context, model, fitted)

  if is_final {
    for group in fitted { @lags.take_as_usual(group, @offer.at_hand(context)) }
    @refit_at = none
  } else {
    @refit_at = min(growth * @window.symbols.size, @window.capacity)
  }
}

// If the long blocks need a model, it's for them alone. They may need all of its states, and it
// mustn't lose to a rival that saves each short block less than a whole byte, and is never sent.
fn Watcher.groups_to_fit(self, context: Context) -> List<Group> {
  var both = @window.groups()
  if both.size > 1 and @lags.is_unusual(both[0], @offer.at_hand(context)) { both.truncate(1) }
  both
}

// Returns the symbols of some groups, or a window's worth of them. A fair sample of a large block
// could miss its rare alarms, so an eighth of this one is the pieces that cost the most.
fn Watcher.training(self, context: Context, fitted: [Group]) -> List<u8> {
  symbols = fitted.flat_map(group => copy group.symbols)
  if symbols.size <= @window.capacity { return symbols }

  models = context.models.map(model => Chances.of(model))
  pieces = symbols.chunks(fitting.max_sampled_piece_size).list()
  bits = parallel.map(pieces, piece => estimates.of_blocks(models, piece, fitted[0].block_size()))
  dearest = List
    .filled_by(pieces.size, i => i)
    .sorted_by(i => -bits[i])
    .first_items(@window.capacity / 8 / fitting.max_sampled_piece_size)
    .flat_map(i => copy pieces[i])
  concat(fitting.sample(symbols, @window.capacity - dearest.size)) + dearest
}

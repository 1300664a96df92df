// Holds the best new model so far, until the stream has saved enough bytes to send it.

import ../chances { Chances }
import ../context { Context }
import ../format
import ../model { Model }
import ./groups { Group, is_dwarfed }
import ./window { Window }

// A model has to save its own bytes, and this share of what the long blocks take.
pub const min_saving = 0.015

pub type Offer {
  pub readonly model: Model? = none,

  // The size of the blocks that the model was fitted to, until another such block comes or the
  // window ends. Meanwhile, a burst of shorter ones mustn't bring another model in its place.
  awaited_size: Size? = none,
}

pub fn Offer.new(take model: Model? = none) -> Offer { Offer { model } }

pub fn Offer.awaits_block(self) -> Bool { @awaited_size is not none }

pub fn Offer.see_block(edit self, size: Size) {
  if @awaited_size is some(awaited) and not is_dwarfed(size, awaited) { @awaited_size = none }
}

// Takes a model that was fitted to some groups, if it pays and does better than the present one.
pub fn Offer.consider(edit self, context: Context, take model: Model, fitted: [Group]) {
  rival = @model.take()
  to_beat = rival.map(other => @profit(context, other, fitted)) else 0.0
  @model = if @profit(context, model, fitted) > max(to_beat, 0.0) { model } else { rival }
  @awaited_size = @model.map(_ => fitted[0].block_size())
}

// At the end of a window, the model stays only if it would have paid there.
pub fn Offer.drop_if_stale(edit self, context: Context, window: Window) {
  @awaited_size = none
  if @model.take() is some(model) and @profit(context, model, window.groups()) > 0.0 {
    @model = model
  }
}

// Returns how many bits one more model would have saved on some blocks, beyond what it has to.
pub fn Offer.profit(self, context: Context, model: Model, judged: [Group]) -> F64 {
  var models = @at_hand(context)
  before = judged.map(group => group.bits_by(models))
  models.push(Chances.of(model))
  after = judged.sum(group => group.bits_by(models))
  before.sum() - before[0] * min_saving - after - 8.0 * F64(format.new_model_size(model))
}

// Returns the stream's models and the offered one, so that its symbols aren't fitted again while it
// waits.
pub fn Offer.at_hand(self, context: Context) -> List<Chances> {
  var models = context.models.map(model => Chances.of(model))
  if @model is some(model) { models.push(Chances.of(model)) }
  models
}

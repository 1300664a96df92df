// Holds back the search for the next change. A sign of one is only hindsight, so the pause grows
// while changes are over too soon for their models to pay, and shrinks when they do pay.

import ../estimates { Estimate }
import ../format { LaterSlot }
import ./groups { min_model_bits }

// The first change that doesn't pay is followed by a pause of this many bits.
const first_length = 4096.0

pub type Pause {
  length: F64 = 0.0,  // The bits that have to pass after a change, before the next is looked for.
  left: F64 = 0.0,

  // The bits that the last change's models have really saved, less their cost.
  earned: F64 = 0.0,
  newest: LaterSlot? = none,  // The slot of the last of those models.
}

pub fn Pause.new() -> Pause { Pause {} }

pub fn Pause.is_over(self) -> Bool { @left <= 0.0 }

pub fn Pause.has_change_paid(self) -> Bool { @earned > 0.0 }

pub fn Pause.count_block(edit self, estimate: Estimate) {
  if estimate.slot == @newest { @earned += estimate.lead }
  @left -= estimate.bits
}

// `saved` is how many bytes the model saved on its own block, which is negative if it cost more.
pub fn Pause.count_model(edit self, slot: LaterSlot, saved: Int) {
  @earned += 8.0 * F64(saved)
  @newest = slot
}

// Begins the pause after a new change. Its length depends on whether the last one paid.
pub fn Pause.start(edit self) {
  @length = if @earned < 0.0 { max(2.0 * @length, first_length) } else { @length / 2.0 }
  @left = @length

  // The fit itself is a cost, even if nothing gets sent.
  @earned = -min_model_bits
  @newest = none
}

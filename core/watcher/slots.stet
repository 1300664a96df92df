// Chooses the slot for the next new model.

import ../format { LaterSlot, max_models }

pub type Slots {
  // The slot that has gone unused for longest comes first.
  order: List<LaterSlot> = List.filled_by(max_models - 1, i => i + 1),

  // The slot of a model that was fitted to fewer of the recent symbols, which a better one
  // replaces.
  draft: LaterSlot? = none,
}

pub fn Slots.new() -> Slots { Slots {} }

pub fn Slots.next(self) -> LaterSlot { @draft else @order[0] }

pub fn Slots.mark_used(edit self, slot: LaterSlot) {
  @order.retain(other => other != slot)
  @order.push(slot)
}

// Gives the next slot to a new model, which counts as a draft until `keep_draft` is called.
pub fn Slots.fill(edit self) -> LaterSlot {
  slot = @next()
  @mark_used(slot)
  @draft = slot
  slot
}

// The next model will be for other symbols than the last was, so it needs a slot of its own.
pub fn Slots.keep_draft(edit self) { @draft = none }

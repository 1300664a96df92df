// What both ends of a stream have to know to code its next block.

must not panic

import ./bits_back { Draw }
import ./format { BlockSize, Header, Source, max_models }
import ./model { Model }

pub type Context {
  pub readonly block_size: BlockSize,
  pub readonly adapts: Bool,
  pub readonly draw: Draw,
  pub readonly models: List<Model>,  // By slot, with the starting model first.
}
  // The README gives this number, so it mustn't come from the code's own constant.
  claim 1 <= @models.size <= 8

Context is Equal

pub fn Context.of(take header: Header) -> Context {
  Context {
    block_size: header.block_size,
    adapts: header.adapts,
    draw: header.draw,
    models: [header.model],
  }
}

// Returns none for a stored block, or for a slot that has never been filled.
pub fn Context.model_for(self, source: Source) -> read Model? {
  match source {
    :known(slot) => @models.get(slot)
    :new(_, model) => model
    :stored => none
  }
}

// Keeps a frame's new model, if it has one. A slot that's empty stands for the first such slot.
pub fn Context.learn(edit self, source: Source) {
  claim self == (old self).after(source)

  :new(slot, model) = source else return
  if slot < @models.size { @models[slot] = model } else { @models.push(model) }
}

pub spec fn Context.after(self, source: Source) -> Context {
  // The starting model always stays available.
  claim result.models[0] == @models[0]
  claim result.block_size == @block_size and result.adapts == @adapts

  :new(slot, model) = source else return self
  Context {
    ..self,
    models: @models[..min(slot, @models.size)] + [model] + @models[min(slot + 1, @models.size)..],
  }
}

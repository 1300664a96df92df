// The recent symbols that a model can be fitted to: whole blocks, since the last change or the last
// full window. The latest of them, which have yet to be judged by their tally, are the *stretch*.

import ./groups { Block, Group }

// Only tests use a smaller window.
pub const default_window_size = 65_536

pub type WindowSize = Int where 1 <= it <= default_window_size

// Small blocks are judged together, in stretches that have taken at least this much.
const min_stretch_bits = 2048.0

pub type Window {
  pub readonly capacity: WindowSize,  // The block that fills a window may run over this.
  pub readonly symbols: List<u8> = [],
  blocks: List<Block> = [],
  stretch: Stretch = Stretch {},
}

// It will be judged when its bits reach `due`.
type Stretch { blocks: Size = 0, bits: F64 = 0.0, due: F64 = min_stretch_bits }

pub fn Window.new(capacity: WindowSize) -> Window { Window { capacity } }

pub fn Window.add(edit self, block: [u8], bits: F64) {
  @symbols.extend(block)
  @blocks.push(Block { size: u32(block.size), bits: F32(bits) })
  @stretch.blocks += 1
  @stretch.bits += bits
}

pub fn Window.is_full(self) -> Bool { @symbols.size >= @capacity }

pub fn Window.clear(edit self) {
  claim @symbols.is_empty()

  @symbols.clear()
  @blocks.clear()
  @start_stretch()
}

// Call this once a block has been dealt with. A full window starts afresh, but one that has since
// been cut to its stretch may have room again, and then goes on.
pub fn Window.make_room(edit self) {
  claim @symbols.size < @capacity

  if @is_full() { @clear() }
}

pub fn Window.groups(self) -> List<Group> { groups.of(@symbols, @blocks) }

pub fn Window.stretch_groups(self) -> List<Group> { groups.of(@symbols, @stretch_blocks()) }

fn Window.stretch_blocks(self) -> [Block] { @blocks.last_items(@stretch.blocks) }

pub fn Window.is_stretch_due(self) -> Bool { @stretch.bits >= @stretch.due }

pub fn Window.start_stretch(edit self) { @stretch = Stretch {} }

// Lets the stretch go on until it has twice the bits.
pub fn Window.extend_stretch(edit self) { @stretch.due = 2.0 * @stretch.bits }

// Forgets the blocks before the stretch, and starts another.
pub fn Window.cut_to_stretch(edit self) {
  kept = @stretch_blocks().sum(block => Int(block.size))
  @symbols.remove_range(0, @symbols.size - kept)
  @blocks.remove_range(0, @blocks.size - @stretch.blocks)
  @start_stretch()
}

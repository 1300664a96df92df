// Works out about how many bits some symbols would take, much faster than coding them. Estimates
// only steer an adapting encoder. What it keeps is decided by real sizes.

import ./chances { Chances, boost_bits }
import ./model { alphabet_size }
import ./training { bits_per_frequency }

// What it costs a block to be stored, or to name any model but the starting one.
pub const mark_bits = 8.0

// The best model for a block, and the block's bits by that model or stored, whichever is less.
pub data Estimate { slot: Size = 0, bits: F64 = 0.0 }

// The starting model comes first.
pub fn of_block(models: [Chances], block: [u8]) -> Estimate {
  claim result.slot == 0 or result.slot < models.size

  var slot = 0, least = F64.infinity()
  for i, chances in models {
    bits = information(chances, block) + if i > 0 { mark_bits } else { 0.0 }
    if bits < least {
      slot = i
      least = bits
    }
  }

  Estimate { slot, bits: min(least, 8.0 * F64(block.size) + mark_bits) }
}

pub fn of_blocks(models: [Chances], symbols: [u8], block_size: Size) -> F64 {
  require block_size >= 1

  symbols.chunks(block_size).list().sum(block => of_block(models, block).bits)
}

// Returns -log2 P(symbols), which is what bits-back coding takes.
simd fn information(chances: Chances, symbols: [u8]) -> F64 {
  var belief = copy chances.first, boosts = 0
  for symbol in symbols { boosts += Int(chances.advance(edit belief, symbol)) }
  F64(boost_bits) * F64(boosts) - F64(belief.sum()).log2()
}

// How often each symbol occurs, which is all that a model with one state can know.
pub type Tally { counts: [Int; alphabet_size], total: Size }

pub fn Tally.of(symbols: [u8]) -> Tally {
  var counts = [0; alphabet_size]
  for symbol in symbols { counts[symbol] += 1 }
  Tally { counts, total: symbols.size }
}

// Returns what the symbols take by the best such model, which still has a slot for every other.
pub fn Tally.bits(self) -> F64 {
  entropy = @counts.sum(n => if n == 0 { 0.0 } else { F64(n) * (F64(@total) / F64(n)).log2() })
  entropy + F64(@total) * unused_slot_bits
}

pub fn Tally.model_bits(self) -> F64 { bits_per_frequency * F64(@counts.count(n => n > 0)) }

// log2(65,536 / 65,281)
const unused_slot_bits = 0.0056

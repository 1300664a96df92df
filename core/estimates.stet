// Works out about how many bits some symbols would take, much faster than coding them. Estimates
// only steer an adapting encoder. What it keeps is decided by real sizes.

import ./chances { Chances, boost_bits }
import ./model { alphabet_size }
import ./training { bits_per_frequency }

// What it costs a block to be stored, or to name any model but the starting one.
pub const mark_bits = 8.0

pub data Estimate {
  slot: Size = 0,   // The best model for a block.
  bits: F64 = 0.0,  // The block's bits by that model, or stored if that's less.
  lead: F64 = 0.0,  // How many more it would take without that model, if it's not the starting one.
}

// The starting model comes first. An encoder knows its bits already, so the caller gives them.
pub fn of_block(models: [Chances], block: [u8], by_starting: F64) -> Estimate {
  claim result.slot == 0 or result.slot < models.size

  var best = Estimate { bits: min(by_starting, 8.0 * F64(block.size) + mark_bits) }
  for slot in 1..models.size {
    bits = information(models[slot], block) + mark_bits
    if bits < best.bits {
      best = Estimate { slot, bits, lead: best.bits - bits }
    } else {
      best.lead = min(best.lead, bits - best.bits)
    }
  }

  best
}

pub fn of_blocks(models: [Chances], symbols: [u8], block_size: Size) -> F64 {
  require models.size >= 1, block_size >= 1

  symbols.chunks(block_size)
    .list()
    .sum(block => of_block(models, block, information(models[0], block)).bits)
}

// Returns -log2 P(symbols), which is what bits-back coding takes.
pub simd fn information(chances: Chances, symbols: [u8]) -> F64 {
  var belief = copy chances.first, boosts = 0
  for symbol in symbols { boosts += Int(chances.advance(edit belief, symbol)) }
  F64(boost_bits) * F64(boosts) - F64(belief.sum()).log2()
}

// How often each symbol occurs, which is all that a model with one state can know.
pub type Tally { counts: [Int; alphabet_size], total: Size }

pub fn Tally.of(symbols: [u8]) -> Tally {
  var counts = [0; alphabet_size]
  for symbol in symbols { counts[symbol] += 1 }
  Tally { counts, total: symbols.size }
}

// Returns what the symbols take by the best such model, which still has a slot for every other.
pub fn Tally.bits(self) -> F64 {
  entropy = @counts.sum(n => if n == 0 { 0.0 } else { F64(n) * (F64(@total) / F64(n)).log2() })
  entropy + F64(@total) * unused_slot_bits
}

pub fn Tally.model_bits(self) -> F64 { bits_per_frequency * F64(@counts.count(n => n > 0)) }

// Returns about what a predictor that learns as it goes would take, if it looked at the last one or
// two symbols. That notices order, which a tally can't, but a model may not be able to match it.
pub fn by_recent_symbols(piece: [u8]) -> F64 {
  require piece.size <= max_piece_size

  tally = Tally.of(piece)
  bits = min(learned(piece, tally, 0), learned(piece, tally, 101))
  bits + F64(piece.size) * unused_slot_bits + tally.model_bits() / 2.0
}

pub const max_piece_size = 8192

// How many symbols a tally's word is worth, against what has followed the same symbols before.
const tally_weight = 8.0

// The symbol before last is multiplied by `mix`, and added to the last.
fn learned(piece: [u8], tally: Tally, mix: u8) -> F64 {
  var guesses = [0.0; alphabet_size]
  for symbol, n in tally.counts { guesses[symbol] = tally_weight * F64(n) / F64(tally.total) }

  var seen = List.filled(alphabet_size, [u16(0); alphabet_size]), totals = [u16(0); alphabet_size]
  var bits = 0.0, last = u8(0), key = u8(0)

  // A logarithm is slow, and the product of this many chances can't underflow.
  for run in piece.chunks(32) {
    var chance = 1.0
    for symbol in run {
      chance *= (F64(seen[key][symbol]) + guesses[symbol]) / (F64(totals[key]) + tally_weight)
      seen[key][symbol] += 1
      totals[key] += 1
      key = symbol +% (last *% mix)
      last = symbol
    }

    bits -= chance.log2()
  }

  bits
}

// log2(65,536 / 65,281)
const unused_slot_bits = 0.0056

// Works out about how many bits some symbols would take, much faster than coding them. Estimates
// only steer an adapting encoder. What it keeps is decided by real sizes.

import ./chances { Chances, boost_bits }
import ./model { alphabet_size, max_states }
import ./training { bits_per_frequency }

// What it costs a block to be stored, or to name any model but the starting one.
pub const mark_bits = 8.0

pub data Estimate {
  slot: Size = 0,   // The best model for a block.
  bits: F64 = 0.0,  // The block's bits by that model, or stored if that's less.
  lead: F64 = 0.0,  // How many more it would take without that model, if it's not the starting one.
}

// The starting model comes first. An encoder knows its bits already, so the caller gives them.
pub fn of_block(models: [Chances], block: [u8], by_starting: F64) -> Estimate {
  claim result.slot == 0 or result.slot < models.size

  var best = Estimate { bits: min(by_starting, 8.0 * F64(block.size) + mark_bits) }
  for slot in 1..models.size {
    bits = information(models[slot], block) + mark_bits
    if bits < best.bits {
      best = Estimate { slot, bits, lead: best.bits - bits }
    } else {
      best.lead = min(best.lead, bits - best.bits)
    }
  }

  best
}

pub fn of_blocks(models: [Chances], symbols: [u8], block_size: Size) -> F64 {
  require models.size >= 1, block_size >= 1

  symbols.chunks(block_size)
    .list()
    .sum(block => of_block(models, block, information(models[0], block)).bits)
}

// Returns -log2 P(symbols), which is what bits-back coding takes.
pub simd fn information(chances: Chances, symbols: [u8]) -> F64 {
  var belief = copy chances.first, boosts = 0
  for symbol in symbols { boosts += Int(chances.advance(edit belief, symbol)) }
  F64(boost_bits) * F64(boosts) - F64(belief.sum()).log2()
}

// How often each symbol occurs, which is all that a model with one state can know.
pub type Tally { counts: [Int; alphabet_size], total: Size }

pub fn Tally.of(symbols: [u8]) -> Tally {
  var counts = [0; alphabet_size]
  for symbol in symbols { counts[symbol] += 1 }
  Tally { counts, total: symbols.size }
}

// Returns what the symbols take by the best such model, which still has a slot for every other.
pub fn Tally.bits(self) -> F64 {
  entropy = @counts.sum(n => if n == 0 { 0.0 } else { F64(n) * (F64(@total) / F64(n)).log2() })
  entropy + F64(@total) * unused_slot_bits
}

pub fn Tally.model_bits(self) -> F64 { bits_per_frequency * F64(@counts.count(n => n > 0)) }

// Returns about what it costs to learn the frequencies as the symbols go by, in place of being sent
// them. Learning one from n symbols takes about log2(n) / 2 bits. That's at most 8 for 65,536
// symbols, which is half of the 16 that it takes in a model.
fn Tally.learning_bits(self) -> F64 { @model_bits() / 2.0 }

// Returns about what the symbols take if their frequencies aren't known beforehand.
pub fn Tally.bits_if_learned(self) -> F64 { @bits() + @learning_bits() }

// The most symbols that a predictor learns from, before it starts afresh.
pub const max_predicted_size = 8192

// Returns about what a predictor that learns as it goes would take, if it looked at the last one or
// two symbols, or the one that was a cycle ago. That notices order, which a tally can't, but a
// model may not be able to match it.
pub fn by_recent_symbols(piece: [u8]) -> F64 {
  require piece.size <= max_predicted_size

  tally = Tally.of(piece)
  distance = cycle_length(piece) else 1
  by_one = learned(piece, tally, distance, mix: 0)
  by_two = learned(piece, tally, 1, mix: pair_mix)
  min(by_one, by_two) + F64(piece.size) * unused_slot_bits + tally.learning_bits()
}

// Hashes the last two symbols into one byte, so that the predictor needs 256 rows and not 65,536.
// It's odd, so a change in either symbol changes the byte. And its first multiples lie far apart,
// so no two pairs from seven neighboring codes share a row.
const pair_mix = 101

// Returns whether two samples follow about the same rules, in that learning them together costs
// little more than learning them apart.
pub fn are_alike(a: [u8], b: [u8]) -> Bool {
  require a.size + b.size <= max_predicted_size

  // Two parts of one text differ a little in each pair of the codes that they share.
  (first, second) = (Tally.of(a).counts, Tally.of(b).counts)
  in_both = List.filled_by(alphabet_size, i => min(first[i], second[i])).count(n => n > 0)
  codes = min(in_both, max_shared_codes)
  leeway = F64(codes * codes) / 2.0
  to_learn(a + b) < to_learn(a) + to_learn(b) + leeway
}

// With many codes, looking at the last symbols does worse than a tally.
fn to_learn(sample: [u8]) -> F64 {
  min(by_recent_symbols(sample), Tally.of(sample).bits_if_learned())
}

// With more leeway than this many give, any two samples that use every code would be alike.
const max_shared_codes = 64

// How many symbols back a predictor looks. A model can't follow a longer cycle than this.
type Distance = Int where 1 <= it <= max_states

// A cycle is looked for in this many symbols.
const cycle_search_size = 1024

// Returns the distance at which the piece's start repeats itself, if the last two symbols are a
// much worse guide.
fn cycle_length(piece: [u8]) -> Distance? {
  start = piece.first_items(cycle_search_size)
  repeats = List.filled_by(max_states, i => repeats_at(start, i + 1))
  best = repeats.find_max_by(count => count) else never
  if repeats[best] > max(repeats[0], repeats[1]) + start.size / 16 { best + 1 } else { none }
}

fn repeats_at(symbols: [u8], distance: Distance) -> Int {
  var count = 0
  for i in distance..symbols.size { count += Int(symbols[i] == symbols[i - distance]) }
  count
}

// How many symbols a tally's word is worth, against what has followed the same symbols before.
const tally_weight = 8.0

// It goes by the symbol at that distance, plus the one before last multiplied by `mix`. `history`
// holds the last eight symbols, with the latest in its lowest byte.
fn learned(piece: [u8], tally: Tally, distance: Distance, mix: u8) -> F64 {
  guesses = tally.shares(tally_weight)
  var seen = List.filled(alphabet_size, [u16(0); alphabet_size]), totals = [u16(0); alphabet_size]
  var bits = 0.0, history = u64(0)
  for run in piece.chunks(run_size) {
    var chance = 1.0
    for symbol in run {
      key = u8.wrap(history >> (8 * (distance - 1))) +% (u8.wrap(history >> 8) *% mix)
      chance *= (F64(seen[key][symbol]) + guesses[symbol]) / (F64(totals[key]) + tally_weight)
      seen[key][symbol] += 1
      totals[key] += 1
      history = (history <<% 8) | u64(symbol)
    }

    bits -= chance.log2()
  }

  bits
}

// A logarithm is slow, and the product of this many chances can't underflow.
const run_size = 32

// Shares a weight among the symbols, by how often each occurs.
fn Tally.shares(self, weight: F64) -> [F64; alphabet_size] {
  var shares = [0.0; alphabet_size]
  for symbol, n in @counts { shares[symbol] = weight * F64(n) / F64(@total) }
  shares
}

// The same as `tally_weight`, for so many codes that chance decides which of their pairs are seen.
const pairs_tally_weight = 100.0

// One run stands for this many symbols. It's a prime, so that few rhythms fall in step with it.
const pairs_step = 127

// With many codes, few pairs of them come twice in one piece, so a predictor that learns as it goes
// sees no order. This one returns what each piece of a window takes, if a symbol is predicted by
// all the window's other pairs. With its own pair, even noise would seem to have order.
//
// A pair counts in either order, which doubles the evidence for a mood. A burst of flushes can
// leave the long blocks only a part of a window.
pub fn by_pairs(window: [u8], piece_size: Size) -> List<F64> {
  require piece_size >= 1

  var pairs = List.filled(alphabet_size, [u32(0); alphabet_size])
  for i in 1..window.size {
    (a, b) = (window[i - 1], window[i])
    pairs[min(a, b)][max(a, b)] += 1
  }

  tally = Tally.of(window)
  guesses = tally.shares(pairs_tally_weight)
  window.chunks(piece_size).map(piece => {
    var bits = 0.0
    for part in piece.chunks(pairs_step) {
      run = part.first_items(run_size)
      var chance = 1.0 / F64(alphabet_size)
      for i in 1..run.size {
        (a, b) = (run[i - 1], run[i])
        others = pairs[min(a, b)][max(a, b)] - 1

        // This is the share of b among the two neighbors of each a. In a pair of equal symbols,
        // each is the other's neighbor, so the shift counts that pair twice.
        seen = others << Int(a == b)
        chance *= (F64(seen) + guesses[b]) / (2.0 * F64(tally.counts[a]) + pairs_tally_weight)
      }

      bits -= chance.log2() * F64(part.size) / F64(run.size)
    }

    bits + F64(piece.size) * unused_slot_bits
  })
}

// log2(65,536 / 65,281)
const unused_slot_bits = 0.0056

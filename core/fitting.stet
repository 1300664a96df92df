// Finds a model for a sequence. Training only climbs to the nearest peak, so this grows the model
// one state at a time, and tries several ways to add each.

import parallel
import random
import ./chances { Chances }
import ./estimates { Tally }
import ./frequencies { Table }
import ./model { Model, StateCount, alphabet_size, max_states }
import ./training { Trained, model_of, prune, train }

pub type SampleSize = Int where it >= 1

pub const default_sample_size = 65_536

// A sample is made of pieces, and a few long ones could miss a common mood by chance.
pub const max_sampled_piece_size = 1024
const min_pieces = 64

// Every way to add a state gets a short trial, and only the best is trained to the end.
const trial_rounds = 10
const final_rounds = 100

// A round that saves fewer bits than this ends the training.
const min_gain = 0.5

// A model is tried on the start of each piece of its input. Their size is a prime, so that few
// rhythms fall in step with them.
const probed_piece_size = 1021
const probe_size = 128

// The pieces that a model serves badly are worth a second fit if they waste this share of the
// whole, and about what another state takes. But if they're common, the first fit did its best for
// them.
const min_waste_share = 0.02
const min_waste_bits = 512.0
const max_missed_share = 0.1

// Two models are compared on all the symbols in blocks of this size, so that cores can share the
// work.
const judged_block_size = 65_536

// Unless `states` is given, it tries each number of them, and returns the model for which the
// sample and the model's own bytes are smallest together. The same input gives the same model, on
// any number of cores. If the sample has missed something, it fits again with that.
pub fn fit(symbols: [u8], states: StateCount?, sample_size: SampleSize) -> Model {
  fair = sample(symbols, sample_size)
  first = fit_pieces(fair, states)

  // A caller who asks for a small sample wants speed, and not a look at the rest.
  if symbols.size <= sample_size or sample_size < default_sample_size { return first }
  var missed = missed_pieces(first, symbols)
  if missed.is_empty() { return first }

  // Training would overlook a few pieces, so they're repeated up to a quarter of a sample. That's
  // far more than their share, so all the symbols have to decide between the two models.
  var rng = random.new(0)
  rng.shuffle(edit missed)
  extra = List.filled_by(sample_size / 4 / probed_piece_size, i => missed[i % missed.size])
  second = fit_pieces(fair + extra, states)
  smaller(judged(first, symbols), judged(second, symbols)).model
}

// A fair sample can skip a few busy hours that hold most of a quiet month's bits. This returns the
// pieces that its model serves badly, if they're worth a second fit.
fn missed_pieces(model: Model, symbols: [u8]) -> List<[u8]> {
  chances = Chances.of(model)
  pieces = symbols.chunks(probed_piece_size).list()
  probes = parallel.map(pieces, piece => Probe.of(chances, piece.first_items(probe_size)))
  missed =
    List.filled_by(pieces.size, i => i).filter(i => probes[i].waste > 0.0).map(i => pieces[i])

  scale = F64(probed_piece_size) / F64(probe_size)
  (bits, waste) =
    (scale * probes.sum(probe => probe.bits), scale * probes.sum(probe => probe.waste))
  is_rare = F64(missed.size) <= max_missed_share * F64(pieces.size)
  if is_rare and waste > min_waste_share * bits + min_waste_bits { missed } else { [] }
}

// What some symbols take by a model, and how much of that even their own tally would save, or
// leaving them as they are.
data Probe { bits: F64, waste: F64 }

fn Probe.of(chances: Chances, symbols: [u8]) -> Probe {
  bits = estimates.information(chances, symbols)
  simple = min(Tally.of(symbols).bits_if_learned(), 8.0 * F64(symbols.size))
  Probe { bits, waste: max(bits - simple, 0.0) }
}

fn judged(take model: Model, symbols: [u8]) -> Trained {
  chances = Chances.of(model)
  blocks = symbols.chunks(judged_block_size).list()
  bits = parallel.map(blocks, block => estimates.information(chances, block)).sum()
  Trained { model, bits }
}

fn fit_pieces(pieces: [[u8]], states: StateCount?) -> Model {
  flat = flat_model()

  // Noise is best left to the flat model, which is the smallest there is.
  var best = train(flat, pieces, 0, min_gain)
  var latest = train(flat, pieces, 1, min_gain)

  // States that don't help are no reason to stop, since a cycle only pays once its length is right.
  for count in 1..=max_states {
    if count > 1 { latest = add_state(latest.model, pieces) }
    candidate = smaller(latest, prune(latest.model, pieces))
    if count == states { return candidate.model }
    best = smaller(best, candidate)
  }

  best.model
}

// Returns the model in which all symbols are equally likely.
pub fn flat_model() -> Model { model_of([[1.0]], [List.filled(alphabet_size, 1.0)]) }

fn smaller(a: Trained, b: Trained) -> Trained {
  if total_bits(b) < total_bits(a) { b } else { a }
}

fn total_bits(trained: Trained) -> F64 { trained.bits + 8.0 * F64(trained.model.to_bytes().size) }

// Returns all the symbols, or pieces of them that make up `size` and run from the start to the end.
pub fn sample(symbols: [u8], size: SampleSize) -> List<[u8]> {
  if symbols.size <= size { return symbols.chunks(max_sampled_piece_size).list() }

  count = max(size.ceil_div(max_sampled_piece_size), min(size, min_pieces))
  left_out = symbols.size - size
  gap = left_out / max(count - 1, 1)
  var rng = random.new(0), pieces = List<[u8]>(), taken = 0
  for i in 0..count {
    skipped = if i == 0 {
      0
    } else if i == count - 1 {
      left_out
    } else {
      // Evenly spaced pieces could fall in step with a daily rhythm, and see only its nights.
      i * gap - gap / 2 + rng.below(gap + 1)
    }

    length = (size - taken) / (count - i)
    pieces.push(symbols[taken + skipped..][..length])
    taken += length
  }

  pieces
}

// How the two halves of a split state take turns, as the chance that each follows itself.
table Split   | stays: F64 {
  lasting     | 0.95
  alternating | 0.2
}

fn add_state(model: Model, pieces: [[u8]]) -> Trained {
  var rng = random.new(model.states()), guesses = List<Model>()
  for state in 0..model.states() {
    for how in Split.all { guesses.push(split(model, state, how, edit rng)) }
  }

  for _ in 0..2 { guesses.push(ring(model, edit rng)) }

  trials = parallel.map(guesses, guess => train(guess, pieces, trial_rounds, min_gain))
  winner = trials.min_by(trial => trial.bits) else panic("a model has a state to split")
  train(winner.model, pieces, final_rounds, min_gain)
}

// Returns the model with a twin of one state. The twins lean in opposite directions on each
// output, since training could never tell equal ones apart.
fn split(model: Model, state: Size, how: Split, edit rng: random.Rng) -> Model {
  twin = model.states()
  var transitions = model.transitions.map(weights_of), outputs = model.outputs.map(weights_of)
  transitions.push(transitions[state])
  outputs.push(outputs[state])

  for from, edit row in transitions {
    kept = if from == state { how.stays } else if from == twin { 1.0 - how.stays } else { 0.5 }
    row.push(row[state] * (1.0 - kept))
    row[state] *= kept
  }

  for symbol in 0..alphabet_size {
    amount = lean(edit rng)
    outputs[state][symbol] *= 1.0 + amount
    outputs[twin][symbol] *= 1.0 - amount
  }

  model_of(transitions, outputs)
}

// Returns a new model with one more state, whose states mostly follow each other in a ring.
// Splitting seldom finds a cycle, since it only helps once its length is right.
fn ring(model: Model, edit rng: random.Rng) -> Model {
  count = model.states() + 1
  tables = model.outputs.map(weights_of)
  model_of(
    List.filled_by(count, from => {
      List.filled_by(count, to => if to == (from + 1) % count { 100.0 } else { 1.0 })
    }),
    List.filled_by(count, _ => {
      List.filled_by(
        alphabet_size,
        symbol => tables.sum(row => row[symbol]) * (1.0 + lean(edit rng)),
      )
    }),
  )
}

fn lean(edit rng: random.Rng) -> F64 { 1.6 * (rng.float() - 0.5) }

// Leaves out the slot that rounding gives to everything.
fn weights_of(table: Table) -> List<F64> { table.spans.map(span => F64(span.size - 1)) }

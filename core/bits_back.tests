import random
import ./model { StateWeights }
import ./textbook
import ./samples

fn stack_holding(bytes: [u8]) -> Stack {
  var stack = Stack.new()
  stack.push_bytes(bytes)
  stack
}

test "popping restores the symbols and every borrowed bit" (
  states: StateCount,
  seed: u32,
  lent: List<u8>,
  first: List<u8>,
  count: u8,
  draw: Draw,
) {
  model = samples.random_model(states, seed)
  second = samples.outputs_of(model, count, seed)
  var stack = stack_holding(lent)
  push(edit stack, model, first, draw)
  push(edit stack, model, second, draw)

  expect pop(edit stack, model, second.size, draw) == second
  expect pop(edit stack, model, first.size, draw) == first
  expect stack == stack_holding(lent)
}

test "any stack pops as symbols that push back to it" (
  states: StateCount,
  seed: u32,
  bytes: List<u8>,
  count: u8,
  draw: Draw,
) {
  model = samples.random_model(states, seed)
  var stack = stack_holding(bytes)
  symbols = pop(edit stack, model, count, draw)
  push(edit stack, model, symbols, draw)
  expect stack == stack_holding(bytes)
}

// Returns how many more bits a sample of the model's outputs takes than its information.
fn waste(model: Model, draw: Draw, start: u32 = 0x9e37_79b9) -> F64 {
  symbols = samples.outputs_of(model, 8000, 1)
  var stack = Stack.of_word(start)
  push(edit stack, model, symbols, draw)
  F64(8 * stack.to_bytes().size - 32) - textbook.information(model, symbols)
}

test "a block costs its information, and nothing for its path" {
  // Rounding up to a whole byte takes up to 8 bits.
  expect -1.0 < waste(samples.blurry_model(), each(Draw.all)) < 9.0
}

test "states that are nearly impossible waste little" {
  // A state with a chance of 2^-48 still has a slot, so about once in 8,000 symbols one is drawn,
  // and wastes up to 32 bits. The other draws each gain a little from the 7 slots that they lost,
  // which comes to 1.24 bits.
  states = each(1..=8)
  model = samples.random_model(states, u32(states))
  expect -1.25 < waste(model, :unkeyed) < 9.0 + 32.0

  // Some stacks draw several by chance, so that's an average.
  wastes = List.filled_by(20, i => waste(model, :keyed, 0x9e37_79b9 + u32(i)))
  expect wastes.all(bits => bits > -1.25) and wastes.sum() / 20.0 < 9.0 + 32.0
}

// Each state outputs one code, and stays for about `length` symbols. Fitting gives such a model for
// a machine that goes through phases, and nearly every path is then nearly impossible.
fn sharp_model(codes: [u8], length: u32) -> Model {
  count = codes.size
  Model.of_weights(List.filled_by(count, state => StateWeights {
    transitions: List.filled_by(count, to => {
      if to == state { length } else { u32(to == (state + 1) % count) }
    }),
    outputs: [(codes[state], 1)],
  })) else never
}

test "a block wastes little, whatever its codes and whatever the stack holds" (
  states: StateCount,
  first_code: u8,
  step: u8,
  length: u16,
  lent: List<u8>,
  seed: u32,
) {
  set_time_limit(120s)
  codes = List.filled_by(states, i => first_code +% (u8(i) *% (step | 1)))
  model = sharp_model(codes, u32(length) + 1)
  symbols = List.filled_by(20_000, i => codes[i / (Int(length) + 1) % states])
  information = textbook.information(model, symbols) / 8.0

  var rng = random.new(seed)
  for held in [lent, rng.bytes(16), List.filled(16, u8(0)), List.filled(16, u8(255))] {
    var stack = stack_holding(held)
    before = stack.to_bytes().size
    push(edit stack, model, symbols, :keyed)
    expect F64(stack.to_bytes().size - before) <= information + 60.0
  }
}

test "a long run of symbols that the model never saw doesn't wear the belief away" {
  model = samples.random_model(each(1, 2, 8), 5)
  symbols = List.filled(3000, u8(7)) + samples.outputs_of(model, 3000, 5)
  draw = each(Draw.all)
  var stack = Stack.new()
  push(edit stack, model, symbols, draw)
  expect pop(edit stack, model, symbols.size, draw) == symbols and stack == Stack.new()
}

// Reads the path that the encoder drew, as the decoder does.
fn drawn_path(take stack: Stack, model: Model, count: Size, draw: Draw) -> List<u8> {
  var path: List<u8> = [model.first.pop(edit stack)], seen = List<u8>()
  for i in 0..count {
    previous = path.last() else never
    state = model.transitions[previous].pop(edit stack)
    symbol = model.outputs[state].pop(edit stack)
    stack.push(slow_span(model, seen, state, previous))
    stack.stir(draw.key(u16(count - i)))
    path.push(state)
    seen.push(symbol)
  }

  path
}

test "each path is drawn as often as it explains the symbols" {
  (model, draw) = (samples.blurry_model(), each(Draw.all))
  var rng = random.new(1), drawn = Map<List<u8>, Int>()
  for _ in 0..4000 {
    var stack = stack_holding(rng.bytes(8))
    push(edit stack, model, "abab", draw)
    drawn.increment(drawn_path(stack, model, 4, draw))
  }

  for path in textbook.all_paths(model, 4) {
    bits = textbook.path_information(model, path, "abab") - textbook.information(model, "abab")
    expected = 4000.0 * 2.0.pow(-bits)
    expect (F64(drawn.get(path) else 0) - expected).abs() <= 4.0 * expected.sqrt() + 1.0
  }
}

// The rest is a slow version of the encoder, with no vectors and no guessing. It filters from the
// start for each symbol, and keeps its belief in range by doubling it.

fn tree_sum(terms: [F32]) -> F32 {
  t = List.filled_by(8, i => terms.get(i) else 0.0)
  ((t[0] + t[1]) + (t[2] + t[3])) + ((t[4] + t[5]) + (t[6] + t[7]))
}

fn moving_to(model: Model, belief: [F32], to: Size) -> List<F32> {
  List.filled_by(belief.size, from => belief[from] * F32(textbook.transition(model, from, to)))
}

// Returns the slots for being in `state` after `seen`, given the state that comes next.
fn slow_span(model: Model, seen: [u8], next: Size?, state: Size) -> Span {
  states = model.states()
  var belief = model.first.frequencies().map(frequency => F32(frequency))
  for symbol in seen {
    belief = List.filled_by(states, to => {
      tree_sum(moving_to(model, belief, to)) * F32(textbook.output(model, to, symbol))
    })

    while belief.all(chance => chance < 1.0) { belief = belief.map(chance => chance * 2.0) }
  }

  weights = if next is some(to) { moving_to(model, belief, to) } else { belief }
  scale = F32(65_536 - states) / tree_sum(weights)
  edges = List.filled_by(states + 1, i => {
    u32(((tree_sum(weights[..i]) * scale).round_half_even().to_int() else never) + i)
  })

  Span { start: edges[state], size: edges[state + 1] - edges[state] }
}

fn slow_borrow(edit stack: Stack, model: Model, seen: [u8], next: Size?, key: Int) -> Size {
  stack.stir(u16(key % 65_536))
  spans = List.filled_by(model.states(), state => slow_span(model, seen, next, state))
  drawn = spans.find_where(span => span.has(stack.slot())) else never
  stack.pop(spans[drawn])
  drawn
}

test "the encoder writes what a slow one does" (states: StateCount, seed: u32, draw: Draw) {
  model = samples.random_model(states, seed)
  symbols = samples.outputs_of(model, 8, seed) + "?!" + samples.outputs_of(model, 4, ~seed)

  factor = if draw is :keyed { 40_503 } else { 0 }
  var expected = Stack.of_word(seed)
  var state = slow_borrow(edit expected, model, symbols, none, 0)
  for i, symbol in reverse symbols {
    previous = slow_borrow(edit expected, model, symbols[..i], state, factor * (symbols.size - i))
    expected.push(model.outputs[state].spans[symbol])
    expected.push(model.transitions[previous].spans[state])
    state = previous
  }

  expected.push(model.first.spans[state])

  var stack = Stack.of_word(seed)
  push(edit stack, model, symbols, draw)
  expect stack == expected
}

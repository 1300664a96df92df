// Tables of integer frequencies, in which no entry is ever zero.

must not panic

import ./stack { Bits, Span, Stack, slot_count }

// A table's guide has an entry for each run of this many slots.
const slots_per_guide = 64

// Divides the slots among up to 256 symbols, in order, with no gap and no overlap.
pub type Table { pub readonly spans: List<Span>, guide: List<u8>, reciprocals: List<u64> }
  claim 1 <= @spans.size <= 256
  claim @spans[0].start == 0 and @spans[@spans.size - 1].end() == slot_count
  claim every i in 1..@spans.size { @spans[i].start == @spans[i - 1].end() }
  claim @reciprocals.size == @spans.size
  claim every i, span in @spans { @reciprocals[i] == span.reciprocal() }
  claim @guide.size == slot_count / slots_per_guide
  claim every i, symbol in @guide {
    symbol < @spans.size and @spans[symbol].start <= i * slots_per_guide < @spans[symbol].end()
  }

Table is Equal

// A span starts after each earlier one has ended, and those between them have a slot each.
proof fn spans_are_in_order(table: Table, i: Int, j: Int) {
  require 0 <= i < j < table.spans.size
  decreases j
  claim table.spans[i].end() + (j - i - 1) <= table.spans[j].start

  if i + 1 < j { spans_are_in_order(table, i, j - 1) }
}

pub proof fn leaves_a_slot_each(table: Table, symbol: Int) {
  require 0 <= symbol < table.spans.size
  claim table.spans[symbol].size <= slot_count - (table.spans.size - 1)

  if symbol > 0 { spans_are_in_order(table, 0, symbol) }
  if symbol < table.spans.size - 1 { spans_are_in_order(table, symbol, table.spans.size - 1) }
}

// So a table's frequencies are all that has to be saved.
pub proof fn frequencies_decide_a_table(a: Table, b: Table) {
  require a.spans.size == b.spans.size, every i, span in a.spans { span.size == b.spans[i].size }
  claim a == b

  prove every i in 0..a.spans.size { a.spans[i].start == b.spans[i].start }
  prove every i in 0..a.guide.size { a.guide[i] == b.guide[i] } by {
    a_slot_has_one_owner(a, u16(i * slots_per_guide), b.guide[i])
  }
}

pub proof fn frequencies_give_the_table_back(table: Table, frequencies: [u32]) {
  require frequencies.size == table.spans.size,
    every i, span in table.spans { frequencies[i] == span.size }
  claim Table.of_frequencies(frequencies) == table

  prove every i in 0..frequencies.size { frequencies[..i + 1].sum() == table.spans[i].end() }

  if Table.of_frequencies(frequencies) is some(built) { frequencies_decide_a_table(built, table) }
}

// Returns none unless the frequencies are all positive, and add up to `slot_count`.
pub fn Table.of_frequencies(frequencies: [u32]) -> Table? {
  require frequencies.size <= 256
  claim (result is not none) == (frequencies.all(f => f >= 1) and frequencies.sum() == slot_count)
  claim if result is some(table) {
    table.spans.size == frequencies.size
      and every i, frequency in frequencies { table.spans[i].size == frequency }
  }

  var spans = List<Span>(), guide = List<u8>(), start = u32(0)
  for symbol, size in frequencies {
    invariant spans.size == symbol and start == frequencies[..symbol].sum() and start <= slot_count
    invariant symbol == 0 or (spans[0].start == 0 and spans[symbol - 1].end() == start)
    invariant guide.size == Int(start).ceil_div(slots_per_guide)

    if size == 0 or size > slot_count - start { return none }
    spans.push(Span { start, size })
    start += size
    guide.grow_to(Int(start).ceil_div(slots_per_guide), u8(symbol))
  }

  if start != slot_count { return none }
  Table { reciprocals: spans.map(span => span.reciprocal()), spans, guide }
}

// Returns a table whose frequencies are about in proportion to the weights.
pub fn Table.of_weights(weights: [u32]) -> Table {
  require 1 <= weights.size <= 256
  claim result.spans.size == weights.size

  Table.of_frequencies(round(weights)) else never
}

// Gives each symbol one slot, and shares out the rest by weight. If every weight is zero, the
// symbols count as equal.
fn round(weights: [u32]) -> List<u32> {
  require 1 <= weights.size <= 256
  claim result.size == weights.size
  claim result.all(frequency => frequency >= 1) and result.sum() == slot_count

  // Each share is taken from what's left, so the last one uses up whatever rounding left over.
  var frequencies = List<u32>()
  var slots_left = slot_count - weights.size, weight_left = weights.sum(weight => Int(weight))
  for i, weight in weights {
    invariant weight_left == weights[i..].sum() and 0 <= slots_left < slot_count
    invariant frequencies.sum() + slots_left + weights.size - i == slot_count

    share = if weight_left == 0 {
      share_of(slots_left, 1, weights.size - i)
    } else {
      share_of(slots_left, weight, weight_left)
    }

    frequencies.push(u32(1 + share))
    slots_left -= share
    weight_left -= weight
  }

  frequencies
}

// Returns `slots * part / whole`, rounded to the nearest.
fn share_of(slots: Int, part: u32, whole: Int) -> Int {
  require 0 <= slots < slot_count, part <= whole, 1 <= whole <= 1 << 40
  claim 0 <= result <= slots
  claim if part == whole { result == slots }

  (slots * part + whole / 2) / whole
}

pub fn Table.frequencies(self) -> List<u32> { @spans.map(span => span.size) }

// Returns the symbol that owns a slot.
pub inline fn Table.symbol_at(self, slot: u16) -> u8 {
  claim result < @spans.size and @spans[result].has(slot)
  claim terminates

  var symbol = @guide[slot / slots_per_guide]
  while slot >= @spans[symbol].end() { symbol += 1 }
  symbol
}

proof fn a_slot_has_one_owner(table: Table, slot: u16, symbol: Int) {
  require 0 <= symbol < table.spans.size, table.spans[symbol].has(slot)
  claim table.symbol_at(slot) == symbol

  found = table.symbol_at(slot)
  if found < symbol { spans_are_in_order(table, found, symbol) }
  if symbol < found { spans_are_in_order(table, symbol, found) }
}

// The symbol that's on top of a stack, and what's under it.
internal spec fn Table.top(self, bits: Bits) -> u8 {
  opaque

  claim result < @spans.size

  @symbol_at(bits.slot())
}

internal spec fn Table.under(self, bits: Bits) -> Bits {
  opaque

  bits.popped(@spans[@top(bits)])
}

internal inline fn Table.push(self, edit onto: Stack, symbol: Size) {
  require symbol < @spans.size
  claim @top(onto.bits()) == symbol and @under(onto.bits()) == (old onto).bits()
  claim onto.bits().byte_count() <= (old onto).bits().byte_count() + 2

  proof stack.pop_undoes_push(onto, @spans[symbol])
  proof stack.a_push_adds_at_most_two_bytes(onto.bits(), @spans[symbol])
  onto.push_by_reciprocal(@spans[symbol], @reciprocals[symbol])
  proof a_slot_has_one_owner(self, onto.slot(), symbol)
}

// Pops the symbol that's on top of the stack.
internal inline fn Table.pop(self, edit from: Stack) -> u8 {
  claim result < @spans.size
  claim result == @top((old from).bits()) and from.bits() == @under((old from).bits())

  symbol = @symbol_at(from.slot())
  from.pop(@spans[symbol])
  symbol
}

// The same as `pop`, but faster when the guess is usually right, since the processor can go on to
// the next step before it knows.
internal inline fn Table.pop_guessing(self, edit from: Stack, guess: u8) -> u8 {
  require guess < @spans.size
  claim result < @spans.size
  claim result == @top((old from).bits()) and from.bits() == @under((old from).bits())

  if not @spans[guess].has(from.slot()) { return @pop(edit from) }
  proof a_slot_has_one_owner(self, from.slot(), guess)
  from.pop(@spans[guess])
  guess
}

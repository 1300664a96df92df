// A stack of bits that's written and read by a range asymmetric numeral system (rANS).
//
// Each symbol owns a span of 65,536 slots. Pushing it adds about log2(65,536 / span.size) bits, and
// popping it takes them off again. Pushing also undoes popping, whatever bits were there, and
// that's what lets a bits-back coder borrow them.

must not panic

const precision = 16

// The frequencies of a table add up to this.
pub const slot_count = 1 << precision

// The head takes a word from the list whenever it falls below this.
const head_floor: u64 = 1 << 32

// The slots that one symbol owns. Its size is the symbol's frequency.
pub data Span { start: u32, size: u32 } where size >= 1 and Int(start) + size <= slot_count

pub fn Span.end(self) -> u32 { @start + @size }

pub fn Span.reciprocal(self) -> u64 { u64.max_value() / @size }

pub fn Span.has(self, slot: u16) -> Bool { @start <= slot < @end() }

// The stack is one large number, with `head` as its highest digits. It can't run dry, since the
// number just shrinks toward zero.
pub type Stack { head: u64, words: List<u32> }
  claim @words.is_empty() or @head >= head_floor

Stack is Equal

// A stack as proofs see it, with no limit on its size. Its steps are the textbook ones.
internal spec data Bits { head: u64, words: List<u32> }

internal spec fn Stack.bits(self) -> Bits { Bits { head: @head, words: @words } }

internal spec fn Bits.slot(self) -> u16 { u16.wrap(@head) }

internal spec fn Bits.pushed(self, span: Span) -> Bits {
  opaque

  is_full = (@head >> (64 - precision)) >= span.size
  head = if is_full { @head >> 32 } else { @head }
  Bits {
    head: head / span.size * slot_count + head % span.size + span.start,
    words: if is_full { @words + [u32.wrap(@head)] } else { @words },
  }
}

internal spec fn Bits.popped(self, span: Span) -> Bits {
  opaque

  if not span.has(@slot()) { return self }
  head = (@head >> precision) * span.size + (@slot() - span.start)
  if head >= head_floor or @words.size == 0 { return Bits { head, words: @words } }
  Bits { head: head * head_floor + @words[@words.size - 1], words: @words[..@words.size - 1] }
}

internal spec fn Bits.stirred(self, key: u16) -> Bits {
  opaque

  Bits { head: stirred(@head, key), words: @words }
}

// Some symbols that were popped, and the stack that they left.
internal spec data Popped { symbols: List<u8>, rest: Bits }

internal spec fn Popped.after(self, earlier: [u8]) -> Popped {
  Popped { symbols: earlier + @symbols, rest: @rest }
}

pub fn Stack.new() -> Stack { Stack.of_word(0) }

pub fn Stack.of_word(word: u32) -> Stack { Stack { head: word, words: [] } }

internal fn Stack.of_head(head: u64) -> Stack { Stack { head, words: [] } }

// Returns the slot that decides which symbol is popped next.
internal inline fn Stack.slot(self) -> u16 { u16.wrap(@head) }

internal inline fn Stack.push(edit self, span: Span) {
  claim @bits() == (old self).bits().pushed(span)

  make_room(edit @head, edit @words, span)
  @head = @head / span.size * slot_count + @head % span.size + span.start
}

// The same as `push`, but it multiplies in place of dividing, which is about twice as fast.
internal inline fn Stack.push_by_reciprocal(edit self, span: Span, reciprocal: u64) {
  proved require reciprocal == span.reciprocal()
  claim @bits() == (old self).bits().pushed(span)

  make_room(edit @head, edit @words, span)
  @head += quotient(@head, span.size, reciprocal) * (slot_count - span.size) + span.start
}

inline fn quotient(n: u64, by: u32, reciprocal: u64) -> u64 {
  proved require by >= 1 and reciprocal == u64.max_value() / by
  claim result == n / by

  var estimate = n.mul_high(reciprocal)
  prove n * reciprocal * by <= n * (1 << 64)
  prove estimate * (1 << 64) * by <= n * reciprocal * by

  // The estimate is right, or seldom one too small. An `if` would compile to a conditional move,
  // which the next push would have to wait for.
  while n - estimate * by >= by { estimate += 1 }

  estimate
}

// Moves a word out of the head if pushing the span would overflow it.
inline fn make_room(edit head: u64, edit words: List<u32>, span: Span) {
  if (head >> (64 - precision)) >= span.size {
    words.push(u32.wrap(head))
    head >>= 32
  }
}

internal inline fn Stack.pop(edit self, span: Span) {
  require span.has(@slot())
  claim @bits() == (old self).bits().popped(span)

  @head = (@head >> precision) * span.size + (@slot() - span.start)
  if @head < head_floor and @words.pop() is some(word) { @head = @head * head_floor + word }
}

// Mixes a key and higher bits into the slot, or takes them out again. Just after a push, the slot
// is always in the span that was pushed, so without this it would make a poor random draw.
internal inline fn Stack.stir(edit self, key: u16) {
  claim @bits() == (old self).bits().stirred(key)

  @head = stirred(@head, key)
}

inline fn stirred(head: u64, key: u16) -> u64 {
  claim (result >= head_floor) == (head >= head_floor) by bits

  // So stirring never changes how many bytes a stack takes.
  claim result >> 16 == head >> 16 and (head >= 1 << 16 or result == head) by bits

  if head < slot_count { head } else { head ^ u64(u16.wrap(head >> precision) ^ key) }
}

// Pushes bytes at eight bits each, such as data of your own for a coder to borrow.
pub fn Stack.push_bytes(edit self, bytes: [u8]) {
  claim @bits().popped_bytes(bytes.size) == Popped { symbols: bytes, rest: (old self).bits() }

  for byte in reverse bytes {
    proof pop_undoes_push(self, byte_span(byte))
    @push(byte_span(byte))
  }
}

// Undoes `push_bytes`. A stack doesn't know how much was pushed, so popping more gives zeros.
pub fn Stack.pop_bytes(edit self, count: Size) -> List<u8> {
  claim (old self).bits().popped_bytes(count) == Popped { symbols: result, rest: @bits() }

  var bytes = List<u8>()
  for i in 0..count {
    invariant (old self).bits().popped_bytes(count) == @bits().popped_bytes(count - i).after(bytes)

    byte = u8(@slot() / 256)
    @pop(byte_span(byte))
    bytes.push(byte)
  }

  bytes
}

spec fn Bits.popped_bytes(self, count: Int) -> Popped {
  decreases count

  if count <= 0 { return Popped { symbols: [], rest: self } }
  byte = u8(@slot() / 256)
  @popped(byte_span(byte)).popped_bytes(count - 1).after([byte])
}

fn byte_span(byte: u8) -> Span { Span { start: u32(byte) * 256, size: 256 } }

// Returns the stack's number, lowest byte first, in as few bytes as it takes.
pub fn Stack.to_bytes(self) -> List<u8> {
  claim Stack.from_bytes(result) == self
  claim result.size == @bits().byte_count()

  var bytes = List<u8>()
  for i, word in @words {
    invariant bytes.size == 4 * i and every k in 0..i { bytes.load_le32(4 * k) == @words[k] }

    bytes.put_le32(word)
  }

  bytes.extend(head_bytes(@head))
  prove bytes[4 * @words.size..] == head_bytes(@head)
  bytes
}

// Leaves off the highest bytes if they're zero.
fn head_bytes(head: u64) -> List<u8> {
  claim result.size == bytes_in(head) and result.last() != 0 and result.load_le64_padded() == head

  copy head.le_bytes()[..(head.bit_width() + 7) / 8]
}

internal spec fn Bits.byte_count(self) -> Int { 4 * @words.size + bytes_in(@head) }

spec fn bytes_in(n: u64) -> Int {
  claim 0 <= result <= 8

  Int(n >= 1)
    + Int(n >= 1 << 8)
    + Int(n >= 1 << 16)
    + Int(n >= 1 << 24)
    + Int(n >= 1 << 32)
    + Int(n >= 1 << 40)
    + Int(n >= 1 << 48)
    + Int(n >= 1 << 56)
}

// Undoes `to_bytes`. It returns none if the last byte is zero, since that byte would be lost.
pub fn Stack.from_bytes(bytes: [u8]) -> Stack? {
  claim (result is none) == (bytes.last() == 0)

  if bytes.last() == 0 { return none }

  // A head that has words under it takes five to eight bytes.
  head_start = max(bytes.size - 5, 0) / 4 * 4
  head = bytes[head_start..].load_le64_padded()
  Stack { head, words: bytes[..head_start].load_le32s(word => word) }
}

internal proof fn pop_undoes_push(stack: Stack, span: Span) {
  claim span.has(stack.bits().pushed(span).slot())
  claim stack.bits().pushed(span).popped(span) == stack.bits()
}

internal proof fn push_undoes_pop(stack: Stack, span: Span) {
  require span.has(stack.bits().slot())
  claim stack.bits().popped(span).pushed(span) == stack.bits()

  unfold stack.bits().popped(span)
}

internal proof fn stirring_undoes_itself(stack: Stack, key: u16) {
  claim stack.bits().stirred(key).stirred(key) == stack.bits()

  prove stirred(stirred(stack.head, key), key) == stack.head by bits
}

// No frequency is below 1 in 65,536.
internal proof fn a_push_adds_at_most_two_bytes(bits: Bits, span: Span) {
  claim bits.pushed(span).byte_count() <= bits.byte_count() + 2
}

internal proof fn a_pop_adds_no_bytes(stack: Stack, span: Span) {
  claim stack.bits().popped(span).byte_count() <= stack.bits().byte_count()
}

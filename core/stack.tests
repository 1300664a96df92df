test "a push, worked by hand" {
  // 1000 is 333 * 3 + 1, so it goes to the span's second slot, in round 333.
  var stack = Stack.of_word(1000)
  stack.push(Span { start: 20, size: 3 })
  expect stack.head == 333 * 65_536 + 21
  expect stack.to_bytes() == [21, 0, 0x4d, 1]
}

test "spans come off in the opposite order" (word: u32, spans: List<Span>) {
  var stack = Stack.of_word(word)
  for span in spans { stack.push(span) }
  expect Stack.from_bytes(stack.to_bytes()) == stack

  for span in reverse spans {
    expect span.has(stack.slot())
    stack.pop(span)
  }

  expect stack == Stack.of_word(word)
}

test "a symbol costs its information" {
  // Each of these takes log2(4 / 3) bits, which comes to 415.04 bytes. The start adds four.
  var stack = Stack.of_word(0x8000_0000)
  for _ in 0..8000 { stack.push(Span { start: 100, size: 49_152 }) }
  expect stack.to_bytes().size == 419
}

test "bytes come back as they were pushed" (bytes: List<u8>) {
  var stack = Stack.new()
  stack.push_bytes(bytes)
  expect stack.pop_bytes(bytes.size) == bytes
  expect stack == Stack.new()
  expect stack.pop_bytes(2) == [0, 0]
}

test "any bytes that don't end in zero are a stack" (bytes: List<u8>) {
  expect Stack.from_bytes(bytes + [0]) is none
  expect Stack.from_bytes(bytes + [1])?.to_bytes() == bytes + [1]
}

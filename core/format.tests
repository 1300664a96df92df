import ./samples

test "a header reads back, and any less of it is incomplete" (
  block_size: BlockSize,
  adapts: Bool,
  draw: Draw,
) {
  header = Header { model: samples.blurry_model(), block_size, adapts, draw }
  bytes = header.to_bytes()
  expect read_header(bytes + [9]) == :whole(header, bytes.size)
  for size in 0..bytes.size { expect read_header(bytes[..size]) is :incomplete }
}

test "impossible headers are invalid" {
  flat: List<u8> = [7, 0, 1, 0xfe, 0xff, 7, 0xff, 3, 255]
  expect read_header(concat([magic, [3], [0, 0, 0, 1], flat])) is :whole(_, 16)
  expect read_header(concat([magic, [3], [1, 0, 0, 1], flat])) is :invalid
  expect read_header(concat([magic, [3], [0, 0, 0, 0], flat])) is :invalid
  expect read_header(concat([magic, [3], [1, 0, 0, 0], [1, 0, 1]])) is :invalid
  expect read_header("x") is :invalid and read_header(['B', 'B', each(0, 5)]) is :invalid
}

test "frames, worked by hand" {
  full = Frame { method: :bits_back, count: 500, ending: :full, payload: "xy" }
  last = Frame { method: :likeliest_path, count: 200, ending: none, payload: "z" }
  expect full.to_bytes() == [9, 'x', 'y'] and last.to_bytes() == [6, 0xc8, 1, 'z']

  frame = each(full, last)
  bytes = frame.to_bytes()
  expect read_frame(bytes + [9], 500) == :whole(frame, bytes.size)
  for size in 0..bytes.size { expect read_frame(bytes[..size], 500) is :incomplete }
}

test "impossible frames are invalid" {
  // A block of 2 symbols has at most 14 bytes.
  expect read_frame([4 * 14], 2) is :incomplete and read_frame([4 * 15], 2) is :invalid

  // A short one may have a byte more than its symbols need, for the bit of a flush.
  expect read_frame([4 * 11 + 2, 1], 2) is :incomplete
    and read_frame([4 * 12 + 2, 1], 2) is :invalid
  expect read_frame([2, 1], 2) is :whole(_, 2) and read_frame([2, 2], 2) is :invalid
  expect read_frame(List.filled(10, u8(0xff)), 2) is :invalid
}

fn expect_marked(frame: Frame, bytes: [u8]) {
  expect frame.to_bytes(adapts: true) == bytes
  expect read_frame(bytes + [9], 2, adapts: true) == :whole(frame, bytes.size)
  for size in 0..bytes.size {
    expect read_frame(bytes[..size], 2, adapts: true) is :incomplete
  }
}

test "the starting model needs a mark only if its payload is short" {
  expect_marked(Frame { count: 2, ending: :full, payload: "wxyz" }, concat([[16], "wxyz"]))
  expect_marked(Frame { method: :bits_back, count: 1, ending: none, payload: "xyz" }, concat([
    [0, 15, 1],
    "xyz",
  ]))
}

test "stored frames, worked by hand" {
  full = Frame { source: :stored, count: 2, ending: :full, payload: "wxyzab" }
  last = Frame { source: :stored, count: 1, ending: :last, payload: "wxyza" }
  expect_marked(full, concat([[8], "wxyzab"]))
  expect_marked(last, concat([[9, 1, 0, 0, 0], "wxyza"]))
  expect_marked(Frame { ..last, ending: :flushed }, concat([[11, 1], "wxyza"]))
}

test "impossible marks are invalid" {
  expect read_frame([9, 2, 0, 0, 0], 2, adapts: true) is :invalid
  expect read_frame([11, 2], 2, adapts: true) is :invalid
  expect read_frame([11] + List.filled(10, u8(0xff)), 2, adapts: true) is :invalid
  expect read_frame([15], 2, adapts: true) is :invalid
}

test "frames with an earlier model and a new one, worked by hand" {
  flat: List<u8> = [1, 0xfe, 0xff, 7, 0xff, 3, 255]
  earlier = Frame { source: :known(7), count: 2, ending: :full, payload: "wxyz" }
  new = Frame { ..earlier, source: :new(3, Model.from_bytes(flat) else never) }
  expect_marked(earlier, concat([[7, 16], "wxyz"]))
  expect_marked(new, concat([[10, 3, 7, 0], flat, [16], "wxyz"]))

  // Neither the starting model's slot, nor a ninth, nor half of a model.
  expect read_frame([10, each(0, 8), 7, 0], 2, adapts: true) is :invalid
  expect read_frame([10, 3, 1, 0, 1, 0], 2, adapts: true) is :invalid
}

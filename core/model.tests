import ./samples

test "weights are rounded to frequencies, and a missing symbol gets one slot" {
  model = samples.blurry_model()
  expect model.states() == 2
  expect model.transition_frequency(0, 0) == 58_982 and model.transition_frequency(0, 1) == 6554
  expect model.output_frequency(0, 'a') == 52_225 and model.output_frequency(0, 'b') == 13_057
  expect model.output_frequency(0, 'c') == 1 and model.output_frequency(1, 255) == 1
}

test "if a symbol is listed twice, its last weight counts" {
  state = StateWeights { transitions: [1], outputs: [('a', 9), ('b', 1), ('a', 1)] }
  model = Model.of_weights([state]) else never
  expect "abc".bytes.map(symbol => model.output_frequency(0, symbol)) == [32_641, 32_641, 1]
}

test "a model needs 1 to 8 states, with a transition between each pair" (count: u8) {
  state = StateWeights { transitions: List.filled(count, u32(0)), outputs: [] }
  expect (Model.of_weights(List.filled(count, state)) is not none) == (1 <= count <= 8)
  expect Model.of_weights(List.filled(Int(count) + 1, state)) is none
}

test "the format, worked by hand" {
  model = Model.of_weights([StateWeights { transitions: [1], outputs: [(2, 1)] }]) else never

  // The one transition has all 65,536 slots. The outputs are 1, 1, 65,281 and then 253 more ones.
  expect model.to_bytes() == [1, 0xfe, 0xff, 7, 1, 1, 0x80, 0xfc, 7, 1, 252]
}

test "a model reads back, and only if it's whole" (states: StateCount, seed: u32) {
  model = samples.random_model(states, seed)
  bytes = model.to_bytes()
  expect Model.from_bytes(bytes) == model
  expect Model.from_bytes(bytes + [0]) is none
  expect Model.from_bytes(bytes[..Int(seed) % bytes.size]) is none
}

test "impossible models are refused" {
  // In the first, every output has 256 slots. Each of the others spoils it in one way.
  expect Model.from_bytes([1, 0xfe, 0xff, 7, 0xff, 3, 255]) is not none
  expect Model.from_bytes([0]) is none
  expect Model.from_bytes([9, 0xfe, 0xff, 7, 0xff, 3, 255]) is none
  expect Model.from_bytes([1, 0xfe, 0xff, 7, 0xfd, 3, 255]) is none
  expect Model.from_bytes([1, 0xff, 0xff, 3, 1, 0xff, 3, 255]) is none
  expect Model.from_bytes([1, 0xfe, 0xff, 0xff, 0xff, 0x7f, 0xff, 3, 255]) is none
}

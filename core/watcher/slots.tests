test "a new model replaces its draft, or else the model that has gone unused for longest" {
  var slots = Slots.new()
  expect slots.fill() == 1 and slots.fill() == 1
  for slot in 2..=7 {
    slots.keep_draft()
    expect slots.fill() == slot
  }

  slots.keep_draft()
  slots.mark_used(1)
  expect slots.next() == 2
}

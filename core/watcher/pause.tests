test "a pause doubles after a change that didn't pay, and halves after one that did" {
  var pause = Pause.new()
  for length in [0.0, 4096.0, 8192.0] {
    pause.start()
    expect pause.length == length and not pause.has_change_paid()
  }

  pause.count_model(1, saved: -10)
  pause.count_block(Estimate { slot: 1, bits: 8000.0, lead: 500.0 })
  expect pause.has_change_paid() and not pause.is_over()
  pause.count_block(Estimate { bits: 192.0 })
  expect pause.is_over()
  pause.start()
  expect pause.length == 4096.0
}

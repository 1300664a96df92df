test "a full window has room again once it's cut to its stretch" {
  var window = Window.new(6)
  window.add("old", 3000.0)
  expect window.is_stretch_due()
  window.start_stretch()
  window.add("ne", 1000.0)
  window.add("w", 1000.0)
  expect window.is_full() and not window.is_stretch_due()

  window.cut_to_stretch()
  window.make_room()
  expect window.groups() == [Group { symbols: "new".bytes, blocks: 2, bits: 2000.0 }]

  window.add("est", 1000.0)
  window.make_room()
  expect window.symbols.is_empty()
}

import ./town

test "the first step is taken at once, and a held key adds only one more" {
  var app = App.new(1)
  start = app.shift.worker
  for _ in 0..20 { app.give(:walk(:left)) }
  expect app.shift.worker == start - 1
  for _ in 0..20 { app.tick() }
  expect app.shift.worker == start - 2
}

test "quick taps are carried out in order" {
  var app = App.new(1)
  for order in [Order.walk(:right), :walk(:right), :pile, :rake] { app.give(order) }
  for _ in 0..4 { app.tick() }
  expect app.shift.worker == town.tile_at(12, 2) and app.last_outcome == :raked(1)
}

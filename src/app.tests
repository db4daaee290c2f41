import ./network { Network }
import ./town

// The same moment of a game, over other pipes.
pub fn app_over(app: App, network: Network) -> App {
  App { ..app, shift: shift.shift_over(app.shift, network) }
}

// Storm 1 under way, with the worker somewhere else.
pub fn app_at(tile: town.Tile) -> App { App { phase: :working, shift: shift.shift_at(tile) } }

test "the first step is taken at once, and a held key adds only one more" {
  var app = App.new(1)
  start = app.shift.worker
  for _ in 0..20 { app.give(:walk(:left)) }
  expect app.shift.worker == start - 1
  for _ in 0..20 { app.tick() }
  expect app.shift.worker == start - 2
}

test "a worker who has listened with Space held down walks off at once" {
  var app = App.new(1)
  app.give(:walk(:left))
  for _ in 0..12 {
    for _ in 0..5 { app.give(:rake) }
    app.tick()
  }

  expect app.shift.listening_at == 0
  app.give(:walk(:right))
  expect app.shift.worker == town.tile_at(10, 2)
}

test "quick taps are carried out in order" {
  var app = App.new(1)
  for order in [Order.walk(:right), :walk(:right), :pile, :rake] { app.give(order) }
  for _ in 0..4 { app.tick() }
  expect app.shift.worker == town.tile_at(12, 2) and app.last_outcome == :raked(1)
}

test "three orders wait while the worker is busy, and a fourth is dropped" {
  var app = App.new(1)
  for order in [Order.sandbag, :walk(:right), :walk(:left), :walk(:right), :walk(:left)] {
    app.give(order)
  }

  for _ in 0..20 { app.tick() }
  expect app.shift.worker == town.tile_at(11, 2)
}

test "b lifts a sandbag that's a step away, and lays another from two steps" {
  var app = App.new(1)
  (steps, laid) = each((1, 0), (2, 2))
  for order in [Order.sandbag] + List.filled(steps, Order.walk(:right)) + [Order.sandbag] {
    app.give(order)
    for _ in 0..3 { app.tick() }
  }

  expect app.shift.sandbags.size == laid
}

test "the report comes on the storm's last beat, and not before" {
  var app = App.new(43)
  app.resume()
  for _ in 1..shift.shift_beats + 1461 { app.tick() }
  app.pause()
  app.resume()
  expect app.phase == :working
  app.tick()
  expect app.phase is :over(_)
}

test "the sweep drops the orders that are waiting, and the worker takes no more" {
  var app = App.new(1)
  start = app.shift.worker
  for _ in 1..shift.shift_beats { app.tick() }

  // The step takes just the shift's last beat, so the next order would be due at the sweep.
  for order in [Order.walk(:left), :walk(:right), :sandbag] { app.give(order) }
  expect app.waiting.size == 2
  app.tick()
  app.give(:walk(:right))
  expect app.waiting.is_empty()
  for _ in 0..10 { app.tick() }
  expect app.shift.worker == start - 1 and app.shift.barrow == 4
}

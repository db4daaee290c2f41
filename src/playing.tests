// The ways in which the tests play a storm without a screen.
import ./shift { Order, Outcome, Seed, Shift }

// Gives an order, and waits until it's done or the sweep has come.
pub fn carry_out(edit shift: Shift, order: Order) -> Outcome {
  outcome = shift.obey(order)
  while not shift.is_ready() and not shift.is_swept() { shift.advance() }
  outcome
}

pub fn carry_out_all(edit shift: Shift, orders: [Order]) {
  for order in orders { _ = carry_out(edit shift, order) }
}

// Lets a beat pass, and then gives one of these orders if the worker is free. That's how a test
// plays a whole storm from a generated list.
pub fn play_beat(edit shift: Shift, orders: [Order]) {
  shift.advance()
  if shift.is_ready() and not orders.is_empty() { _ = shift.obey(orders[shift.beat % orders.size]) }
}

// These give no orders, so whatever the worker has set up stays as it is.
pub fn run_to(edit shift: Shift, beat: Size) {
  for _ in shift.beat..beat { shift.advance() }
  expect shift.beat == beat
}

pub fn run_to_end(edit shift: Shift) {
  while not shift.is_over() { shift.advance() }
}

// A storm with nobody at work.
pub fn idle_until(seed: Seed, beat: Size) -> Shift {
  var shift = Shift.new(seed)
  run_to(edit shift, beat)
  shift
}

pub fn idle_to_end(seed: Seed) -> Shift {
  var shift = Shift.new(seed)
  run_to_end(edit shift)
  shift
}

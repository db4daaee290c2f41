fn verdict_for(damage: Units, idle_damage: Units) -> Verdict {
  Report { dry_cellars: 0, damage, idle_dry_cellars: 0, idle_damage }.verdict()
}

test "more water in the cellars never earns more stars" (one: u16, other: u16, idle: u16) {
  expect verdict_for(max(one, other), idle).stars <= verdict_for(min(one, other), idle).stars
}

test "only dry cellars are perfect" {
  expect verdict_for(0, 5000) == :perfect and verdict_for(1, 5000) == :excellent
  expect verdict_for(1, 0) == :useless
}

test "doing nothing comes out just the same as staying in bed" {
  var idle = Shift.new(7)
  while not idle.is_over() { idle.advance() }
  report = Report.new(idle)
  expect report.damage == report.idle_damage and report.verdict() == :useless
}

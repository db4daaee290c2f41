import ./playing { carry_out_all, idle_to_end, idle_until, run_to, run_to_end }

fn verdict_for(damage: Units, idle_damage: Units) -> Verdict {
  Report {
    dry_cellars: 0,
    damage,
    late_damage: 0,
    pumped: 0,
    idle_dry_cellars: 0,
    idle_damage,
    idle_late_damage: 0,
  }.verdict()
}

test "more water in the cellars never earns more stars" (one: u16, other: u16, idle: u16) {
  expect verdict_for(max(one, other), idle).stars <= verdict_for(min(one, other), idle).stars
}

test "only dry cellars are perfect" {
  expect verdict_for(0, 5000) == :perfect and verdict_for(1, 5000) == :excellent
  expect verdict_for(1, 0) == :useless
}

test "doing nothing comes out just the same as staying in bed" {
  report = Report.new(idle_to_end(7))
  expect report.damage == report.idle_damage and report.verdict() == :useless
}

test "the figures for nobody at work don't depend on the worker" {
  var worked = Shift.new(2), idle = idle_until(2, 1700)

  // This sandbag is on a doorstep in Ridge Road's dip.
  carry_out_all(edit worked, [:walk(:right), :walk(:right), :sandbag])
  run_to(edit worked, 1700)
  (at_sweep, idle_at_sweep) = (worked.flood.cellars.sum(), idle.flood.cellars.sum())
  run_to_end(edit worked)
  run_to_end(edit idle)
  report = Report.new(worked)
  expect report.idle_damage == idle.flood.cellars.sum() and report.idle_damage != report.damage
  expect report.idle_dry_cellars == idle.flood.dry_cellars()
  expect report.idle_dry_cellars != report.dry_cellars
  expect report.late_damage == report.damage - at_sweep
  expect report.idle_late_damage == report.idle_damage - idle_at_sweep
  expect report.idle_late_damage != report.late_damage
}

test "a star is lost at the first drop, and at 10, 30, 65 and 100 percent of the idle storm's water" {
  (damage, stars) = each((1, 4), (500, 3), (1500, 2), (3250, 1), (5000, 0))
  expect verdict_for(damage, 5000).stars == stars
  expect verdict_for(damage - 1, 5000).stars == stars + 1
}

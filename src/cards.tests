import ./playing { idle_to_end }

fn card_has(report: Report, line: Str) -> Bool {
  draw_report(report).text().lines().any(row => row.words().list().join(" ") == "│ {line} │")
}

test "the report's card shows the stars earned, and each figure in its own column" {
  report = Report {
    dry_cellars: 14,
    damage: 1200,
    late_damage: 1100,
    pumped: 21_345,
    idle_dry_cellars: 3,
    idle_damage: 6500,
    idle_late_damage: 182,
  }

  expect card_has(report, "★ ★ ★ ☆ ☆")
  expect card_has(report, "with you without")
  expect card_has(report, "Dry cellars 14 of 17 3 of 17")
  expect card_has(report, "Water in cellars 1,200 6,500")
  expect card_has(report, "after the sweep 1,100 182")
  expect card_has(report, "Pumped 21,345 0")
}

test "every verdict fits on the card" {
  damage = each(0, 1, 500, 1500, 3250, 5000)
  report = Report {
    dry_cellars: 0,
    damage,
    late_damage: 0,
    pumped: 0,
    idle_dry_cellars: 0,
    idle_damage: 5000,
    idle_late_damage: 0,
  }

  expect card_has(report, report.verdict().headline)
}

test "with no orders, both columns have the storm's final figures, and there are no stars" {
  (seed, dry, damage, late) = each((u32(43), 2, "6,896", 179), (5, 5, "6,000", 0))
  report = Report.new(idle_to_end(seed))
  expect card_has(report, "☆ ☆ ☆ ☆ ☆")
  expect card_has(report, "Dry cellars {dry} of 17 {dry} of 17")
  expect card_has(report, "Water in cellars {damage} {damage}")
  expect card_has(report, "after the sweep {late} {late}")
}

test "no line of the briefing is cut off or written over" {
  var frame = palette.blank_frame(80, 24)
  draw_briefing(edit frame)
  text = frame.text()
  expect story.all(line => text.contains(line))
  expect keys.all(((key, action)) => text.contains("{key}  {action}"))
  expect legend().all(((mark, _, meaning)) => text.contains("{mark} {meaning}"))
}

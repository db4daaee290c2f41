fn card_has(report: Report, line: Str) -> Bool {
  draw_report(report).text().lines().any(row => row.words().list().join(" ") == "│ {line} │")
}

test "the report's card shows the stars earned, and each figure in its own column" {
  report = Report { dry_cellars: 14, damage: 1200, idle_dry_cellars: 3, idle_damage: 6500 }
  expect card_has(report, "★ ★ ★ ☆ ☆")
  expect card_has(report, "with you without")
  expect card_has(report, "Dry cellars 14 of 17 3 of 17")
  expect card_has(report, "Water in cellars 1,200 6,500")
}

test "every verdict fits on the card" {
  damage = each(0, 1, 500, 1500, 3250, 5000)
  report = Report { dry_cellars: 0, damage, idle_dry_cellars: 0, idle_damage: 5000 }
  expect card_has(report, report.verdict().headline)
}

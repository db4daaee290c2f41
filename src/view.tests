fn screen_of(edit session: ui.Session, edit shift: Shift) -> Text {
  session.render((edit provider) => with ui.View = edit provider { show(edit shift) }).text()
}

test "the town is drawn with its streets, grates and covers" {
  var session = ui.Session.new((80, 24)), shift = Shift.new(1)
  text = screen_of(edit session, edit shift)
  expect text.contains("Ridge Road") and text.contains("#p") and text.contains("●9")
}

test "the storm moves on by itself, and deep water shows" {
  var session = ui.Session.new((80, 24)), shift = Shift.new(1)
  expect not screen_of(edit session, edit shift).contains("≈")
  for _ in 0..1150 { shift.advance() }
  session.advance(weather.beat_time)
  expect screen_of(edit session, edit shift).contains("≈") and shift.beat == 1151
}

test "the town is drawn with its streets, grates and covers" {
  var session = ui.Session.new((80, 24))
  text = session.render((edit provider) => with ui.View = edit provider { show() }).text()
  expect text.contains("Ridge Road") and text.contains("#p") and text.contains("●9")
}

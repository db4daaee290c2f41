// When the storm runs and when it waits, the help that's shown, and how to quit.
import ./player { Player }

test "the storm moves on by itself, and deep water shows" {
  var player = Player.new()
  expect not player.screen().contains("≈")
  for _ in 0..1150 { player.app.tick() }
  player.wait(1)
  expect player.screen().contains("≈") and player.app.shift.beat == 1151
}

test "f lets time fly" {
  var player = Player.new()
  player.session.send_keys("ff")
  player.wait(0)
  expect player.app.shift.beat == 10
}

test "the storm waits during the briefing and a pause, and no order gets through" {
  var player = Player.new()
  (key, shown) = each(("?", "EVERY GRATE YOU CLEAR"), ("p", "PAUSED"), ("q", "PAUSED"))
  player.press(key)
  player.press("dbf1")
  expect player.screen().contains(shown) and not player.session.has_quit()
  expect player.app.shift.beat == 0 and player.app.shift.sandbags.is_empty()
  player.press("\r")
  expect player.app.shift.beat == 2 and player.app.shift.pump is none
}

test "the storm waits while the window is too small, and is centered in a large one" {
  var player = Player.new()
  player.wait(1)
  player.session.resize(each((79, 24), (80, 23)))
  player.wait(5)
  expect player.screen().contains("at least 80 by 24") and player.app.shift.beat == 1
  player.session.resize((100, 30))
  player.wait(1)
  expect player.screen().lines()[3].starts_with("          ♣") and player.app.shift.beat == 2
}

test "storm 5 ends the same, whether it's watched, hurried or paused" {
  set_time_limit(120s)
  var player = Player.new(5)
  keys = each("", "fffffff", "pfpf")
  while not player.app.shift.is_over() {
    player.session.send_keys(keys)
    player.wait(1)
  }

  expect player.app.shift.beat == 1700 + 1391
  expect player.app.phase is :over(report) and report.damage == 6_000
  expect player.app.shift.flood == Player.at_report(5).app.shift.flood
}

test "the briefing explains the sweep, the culvert and the pump, and all of it fits" {
  var player = Player.at_briefing()
  text = player.screen()
  for part in [
    "At 0:00 comes the sweep: the day crew",
    "clears every grate and lifts every sandbag and the pump.",
    "hides an old culvert, which carries 30",
    "any manhole within 12 tiles, however full that pipe is.",
    "the pump, with its hose in manhole 1",
    "1 to 9  pump into that manhole",
    "pause, help, quit",
    "judged once all the water has stopped.",
    "too deep for doors",
    "Press Enter to go out.",
  ] {
    expect text.contains(part)
  }
}

test "the key line fits, with f and q all through a storm, and the pump until the sweep" {
  var player = Player.new()
  expect player.screen().lines()[23].ends_with("0-9:pump m:map f:fast p:pause ?:help q:quit")
  player.skip_to(1700)
  expect player.screen().lines()[23] == " f let time fly  m map  p pause  ? help  q quit"
}

test "a second q quits" {
  var player = Player.new()
  player.press("qq")
  expect player.session.has_quit()
}

test "one q doesn't end a storm from the help page, or from a window that's too small" {
  var player = Player.new()
  player.wait(5)
  if each(true, false) { player.press("?") } else { player.session.resize((79, 24)) }
  player.press("q")
  expect not player.session.has_quit() and player.screen().contains("PAUSED")
  player.press("q")
  expect player.session.has_quit()
}

test "one q is enough before a storm has begun, and after it has ended" {
  var player = Player.at_briefing()
  if each(false, true) { player = Player.at_report(1) }
  player.press(each("", "?"))
  player.session.resize(each((80, 24), (79, 24)))
  player.press("q")
  expect player.session.has_quit()
}

// The dry spell, the sweep, and the water running off after it.
import ../town
import ./player { Player }

test "the lines under the town say to let the water down, and then what the crew did" {
  var player = Player.new(41)
  player.press("a ")

  for (beat, is_dry, is_swept) in [
    (1299, false, false),
    (1300, true, false),
    (1699, true, false),
    (1700, false, true),
  ] {
    player.skip_to(beat)
    text = player.screen()
    expect text.contains("Let the water down before the sweep.") == is_dry
    expect text.contains("crew has cleared every grate and lifted every sandbag.") == is_swept
    expect text.contains("Space") == not is_swept
    expect text.contains("Noted: ")
  }
}

test "the sweep takes up the sandbags and ends the listening, and the worker's keys then do nothing" {
  var player = Player.new()
  player.press("ddbaabaaabaab")
  expect player.app.shift.barrow == 0 and player.app.shift.sandbags.has(town.doorsteps[1])
  player.press("ddd ")
  player.skip_to(1699)
  expect player.screen().contains("You listen") and player.screen().count("()") == 4
  player.wait(1)
  text = player.screen()
  expect text.contains("Sandbags       ()()()()") and text.count("()") == 4
  expect player.app.shift.listening_at is none and not text.contains("You listen")

  for key in [
    " ", "l", "b", "0", "1", "3", "w", "a", "s", "d", "\x1b[A", "\x1b[B", "\x1b[C", "\x1b[D",
  ] {
    player.session.send_keys(key)
    expect player.screen() == text
  }

  player.wait(2)
  expect player.app.shift.worker == town.covers[0] and player.app.shift.barrow == 4
}

test "a pump that's left out runs until the sweep, and the report has all that it moved" {
  var player = Player.new()
  player.press("dd")
  player.skip_to(1690)
  player.session.send_keys("1")
  player.wait(0)

  // The hose is moved in the shift's last 6 beats, so the order to lift the pump is left waiting.
  var moved = 0
  while not player.app.shift.is_over() {
    if player.app.shift.beat == 1696 {
      player.session.send_keys("20")
      expect player.screen().contains("@2")
    }

    player.app.tick()
    expect player.app.shift.flood.pumped == if player.app.shift.beat <= 1700 { 30 } else { 0 }
    moved += player.app.shift.flood.pumped
    if player.app.shift.beat == 1700 {
      text = player.screen()
      expect not text.contains("@2") and not text.contains("Pumping")
      player.session.send_keys("0123456789")
      expect player.screen() == text and player.app.shift.pump is none
    }
  }

  expect moved == 300 and player.screen().contains("Pumped                       300")
  expect player.screen().contains("●1  38  culvert")
  network = player.app.shift.flood.network
  player.session.send_keys("r")
  expect not player.screen().contains("culvert") and player.app.shift.flood.network == network
  expect player.app.shift.pump is none and player.app.shift.total_pumped == 0
}

test "after the sweep the water runs ten times as fast, and f hurries it further" {
  var player = Player.new()
  player.skip_to(1697)
  player.wait(3)
  expect player.app.shift.beat == 1700
  player.wait(3)
  expect player.app.shift.beat == 1730
  player.session.send_keys("ff")
  player.wait(0)
  expect player.app.shift.beat == 1740
}

test "while the water runs after the sweep, the storm is still under way" {
  var player = Player.new()
  player.skip_to(1720)
  running = copy player.app.shift.flood
  match each("q", "p", "?", "small") {
    "small" => player.session.resize((79, 24))
    key => player.session.send_keys(key)
  }

  player.press("rn")
  expect player.app.shift.flood == running and player.app.shift.beat == 1720
  expect not player.session.has_quit()
  if player.app.phase != :paused { player.press("q") }
  expect player.screen().contains("PAUSED") and not player.session.has_quit()
  player.press("q")
  expect player.session.has_quit()
}

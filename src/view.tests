import ./app { app_at, app_over }
import ./palette { invisible_marks }
import ./screen/player { Player }
import ./scene { cells_of, has_red_roof, is_flash_beat, mark_on }

test "the town is drawn with its streets, grates, covers and worker" {
  var player = Player.new()
  text = player.screen()
  expect ["Ridge Road", "▒p", "●9", "@"].all(part => text.contains(part))
}

test "the lines under the town say to let the water down, and then what the crew did" {
  var player = Player.new(41)
  player.press("a ")

  for (beat, is_dry, is_swept) in [
    (1299, false, false),
    (1300, true, false),
    (1699, true, false),
    (1700, false, true),
  ] {
    player.skip_to(beat)
    text = player.screen()
    expect text.contains("Let the water down before the sweep.") == is_dry
    expect text.contains("crew has cleared every grate and lifted every sandbag.") == is_swept
    expect text.contains("Space") == not is_swept
    expect text.contains("Noted: ")
  }
}

test "after the sweep the water runs ten times as fast, and f hurries it further" {
  var player = Player.new()
  player.skip_to(1697)
  player.wait(3)
  expect player.app.shift.beat == 1700
  player.wait(3)
  expect player.app.shift.beat == 1730
  player.session.send_keys("ff")
  player.wait(0)
  expect player.app.shift.beat == 1740
}

test "while the water runs after the sweep, the storm is still under way" {
  var player = Player.new()
  player.skip_to(1720)
  running = copy player.app.shift.flood
  match each("q", "p", "?", "small") {
    "small" => player.session.resize((79, 24))
    key => player.session.send_keys(key)
  }

  player.press("rn")
  expect player.app.shift.flood == running and player.app.shift.beat == 1720
  expect not player.session.has_quit()
  if player.app.phase != :paused { player.press("q") }
  expect player.screen().contains("PAUSED") and not player.session.has_quit()
  player.press("q")
  expect player.session.has_quit()
}

test "the sweep takes up the sandbags and ends the listening, and the worker's keys then do nothing" {
  var player = Player.new()
  player.press("ddbaabaaabaab")
  expect player.app.shift.barrow == 0 and player.app.shift.sandbags.has(town.doorsteps[1])
  player.press("ddd ")
  player.skip_to(1699)
  expect player.screen().contains("You listen") and player.screen().count("()") == 4
  player.wait(1)
  text = player.screen()
  expect text.contains("Sandbags       ()()()()") and text.count("()") == 4
  expect player.app.shift.listening_at is none and not text.contains("You listen")

  for key in [
    " ", "l", "b", "0", "1", "3", "w", "a", "s", "d", "\x1b[A", "\x1b[B", "\x1b[C", "\x1b[D",
  ] {
    player.session.send_keys(key)
    expect player.screen() == text
  }

  player.wait(2)
  expect player.app.shift.worker == town.covers[0] and player.app.shift.barrow == 4
}

test "a pump that's left out runs until the sweep, and the report has all that it moved" {
  var player = Player.new()
  player.press("dd")
  player.skip_to(1690)
  player.session.send_keys("1")
  player.wait(0)

  // The hose is moved in the shift's last 6 beats, so the order to lift the pump is left waiting.
  var moved = 0
  while not player.app.shift.is_over() {
    if player.app.shift.beat == 1696 {
      player.session.send_keys("20")
      expect player.screen().contains("@2")
    }

    player.app.tick()
    expect player.app.shift.flood.pumped == if player.app.shift.beat <= 1700 { 30 } else { 0 }
    moved += player.app.shift.flood.pumped
    if player.app.shift.beat == 1700 {
      text = player.screen()
      expect not text.contains("@2") and not text.contains("Pumping")
      player.session.send_keys("0123456789")
      expect player.screen() == text and player.app.shift.pump is none
    }
  }

  expect moved == 300 and player.screen().contains("Pumped                       300")
  expect player.screen().contains("●1  38  culvert")
  network = player.app.shift.flood.network
  player.session.send_keys("r")
  expect not player.screen().contains("culvert") and player.app.shift.flood.network == network
  expect player.app.shift.pump is none and player.app.shift.total_pumped == 0
}

test "the storm ends with a report, and m then shows the whole network" {
  var player = Player.at_report(1)
  player.press(" ?\r")
  expect player.screen().contains("You might as well have stayed in bed.")
  player.press("m")
  expect player.sees_pipes() and not player.screen().contains("?")
}

test "no route is drawn behind the report, though the worker is at a grate" {
  var player = Player.new()
  player.press("dd")
  player.skip_to_report()
  expect player.app.shift.grate_in_reach() is not none
  expect player.screen().contains("The storm has passed") and not player.sees_pipes()
}

test "r plays the same storm again, and n the next one" {
  (seed, key, next) = each((u32(1), "r", u32(1)), (1, "n", 2), (u32.max_value(), "n", 0))
  var player = Player.at_report(seed)
  player.press(key)
  expect player.app.shift.seed == next and player.app.shift.beat == 2
  expect player.app.shift.flood.network == App.new(u32(next)).shift.flood.network
  expect player.screen().contains("●1   ?  ?")
}

test "r and n do nothing during a storm, even in a pause or on the help page" {
  var player = Player.new()
  player.press("b")
  player.press(each("", "p", "?"))
  player.press("rn")
  expect player.app.shift.seed == 1 and player.app.shift.sandbags.size == 1
}

test "in storm 84, the last house on Chapel Street has its warnings while its cellar fills" {
  house = 7
  doorstep = town.doorsteps[house]
  var player = Player.at_beat(84, 1182)
  expect doorstep == town.tile_at(26, 7) and player.app.shift.flood.streets[doorstep] == 199
  for beat in 1182..=1310 {
    player.skip_to(beat)
    cells = cells_of(player.frame())
    expect mark_on(cells, doorstep) == if beat == 1182 { "~~" } else { "≈≈" }
    expect has_red_roof(cells, doorstep) == (beat > 1182 and is_flash_beat(beat))
  }

  expect player.app.shift.flood.cellars[house] == 124
}

test "every mark can be seen, from the briefing to the report, whatever keys are pressed" (
  seed: u32,
  choices: List<u8>,
) {
  set_time_limit(120s)
  var player = Player.at_briefing(seed)
  expect invisible_marks(player.frame()) == []
  player.session.send_keys("\r")
  keys = "wasdwasd  lbm0123p?"
  var turn = 0
  while not player.app.shift.is_over() {
    if not choices.is_empty() {
      player.session.send_keys("{Char(keys[choices[turn % choices.size] % keys.size])}")
    }

    expect invisible_marks(player.frame()) == []
    player.app.resume()
    for _ in 0..5 { player.app.hurry() }
    turn += 1
  }

  expect invisible_marks(player.frame()) == []
  player.press("m")
  expect invisible_marks(player.frame()) == []
}

import ./app { app_at, app_over }
import ./network { network_of }
import ./palette { invisible_marks }
import ./screen/player { Player }
import ./shift { Order, Outcome }
import ./scene { cells_of, has_red_roof, is_flash_beat, mark_on }

test "the town is drawn with its streets, grates, covers and worker" {
  var player = Player.new()
  text = player.screen()
  expect ["Ridge Road", "▒p", "●9", "@"].all(part => text.contains(part))
}

test "Space at a cover listens, and a grate then shows where it drains" {
  var player = Player.new(41)
  player.press("dd   ")
  expect player.screen().contains("clear. Up to 40 a beat go to ?")
  player.press("aaa ")
  player.wait(30)
  expect player.screen().contains("You listen. The pipe is 0% full, and runs 1 → 3 → ?")
  expect player.screen().contains("Noted: grate b feeds manhole 1.")
  player.press("ddd")
  expect player.screen().contains("Up to 40 a beat go to 1 → 3 → ?")
}

test "the news announces the culvert for long enough to read, and the notebook marks it" {
  var player = Player.new()
  player.press("a")
  player.wait(30)
  expect not player.screen().contains("culvert")
  player.press(" ")
  for _ in 0..28 {
    player.wait(1)
    expect player.screen().contains("Found: the old culvert, at manhole 1!")
  }

  expect player.screen().contains("●1  38  culvert b") and player.screen().count("culvert") == 3
}

test "known pipes are drawn while m is on, or from the grate that the worker is at" {
  var player = Player.new()
  player.press("m")
  expect not player.sees_pipes()
  player.press("a ")
  player.wait(40)
  expect player.sees_pipes()
  player.press("m")
  expect not player.sees_pipes()
  player.press("ddd")
  expect player.sees_pipes()
}

// Storms also differ in their number and their leaves, so this leaves those out. It also joins the
// panel's totals for the pipes and the river, since water gets out sooner by some routes.
fn opening_screen(seed: u32) -> Text {
  var player = Player.new(seed)
  player.press("m")
  flood = player.app.shift.flood
  var text = player.screen().replace("Storm {seed}", "Storm")
  for (name, units) in [("in pipes    ", flood.pipes.sum()), ("to the river", flood.river)] {
    text = text.replace(name + "{units}".pad_start(9), "{flood.pipes.sum() + flood.river}")
  }

  for leaves in ["░", "▒", "▓"] { text = text.replace(leaves, "#") }
  text
}

test "before anything is found, the screen is the same whatever lies under the town" {
  expect opening_screen(u32(each(2..10))) == opening_screen(1)
}

// Keeps what the notebook has, and each pipe's capacity so that the same covers rattle. The rest
// comes from another storm.
fn rewired(shift: Shift, seed: u32) -> Network {
  other = Shift.new(seed).flood.network
  var feeds = copy other.feeds, pipes = copy other.pipes
  for grate, found in shift.notebook.feeds { feeds[grate] = found else feeds[grate] }
  for cover, edit pipe in pipes {
    pipe.outlet = shift.notebook.outlets[cover] else pipe.outlet
    pipe.flow = shift.notebook.flows[cover] else pipe.flow
    pipe.capacity = shift.flood.network.pipes[cover].capacity
  }

  network_of(pipes, feeds)
}

test "all through a storm, the screen is the same whatever hasn't been found" {
  set_time_limit(120s)
  seed = u32(each(1..4))
  var player = Player.new(seed)
  player.press("a")

  // The worker listens at cover 1, rakes grate b, pumps, and turns the map on or off, over and
  // over.
  keys = " ddd 2aa0am"
  var notebook = player.app.shift.notebook
  for turn in 0..1000 {
    for _ in 0..2 { player.app.hurry() }
    player.press("{Char(keys[turn % keys.size])}")
    if player.app.shift.is_over() { break }
    other = rewired(player.app.shift, u32(100 + turn))
    expect other != player.app.shift.flood.network
    var twin = Player.of(app_over(player.app, other))
    expect twin.screen() == player.screen()
    notebook = player.app.shift.notebook
  }

  expect player.app.phase is :over(_)
  expect notebook.outlets[0] is not none and notebook.feeds.any(feed => feed is not none)
}

test "the lines under the town say to let the water down, and then what the crew did" {
  var player = Player.new(41)
  player.press("a ")

  for (beat, is_dry, is_swept) in [
    (1299, false, false),
    (1300, true, false),
    (1699, true, false),
    (1700, false, true),
  ] {
    player.skip_to(beat)
    text = player.screen()
    expect text.contains("Let the water down before the sweep.") == is_dry
    expect text.contains("crew has cleared every grate and lifted every sandbag.") == is_swept
    expect text.contains("Space") == not is_swept
    expect text.contains("Noted: ")
  }
}

test "after the sweep the water runs ten times as fast, and f hurries it further" {
  var player = Player.new()
  player.skip_to(1697)
  player.wait(3)
  expect player.app.shift.beat == 1700
  player.wait(3)
  expect player.app.shift.beat == 1730
  player.session.send_keys("ff")
  player.wait(0)
  expect player.app.shift.beat == 1740
}

test "while the water runs after the sweep, the storm is still under way" {
  var player = Player.new()
  player.skip_to(1720)
  running = copy player.app.shift.flood
  match each("q", "p", "?", "small") {
    "small" => player.session.resize((79, 24))
    key => player.session.send_keys(key)
  }

  player.press("rn")
  expect player.app.shift.flood == running and player.app.shift.beat == 1720
  expect not player.session.has_quit()
  if player.app.phase != :paused { player.press("q") }
  expect player.screen().contains("PAUSED") and not player.session.has_quit()
  player.press("q")
  expect player.session.has_quit()
}

test "while the water runs after the sweep, m shows only the pipes that have been found" {
  var player = Player.new()
  player.skip_to(1720)
  player.press("qm")
  notebook = player.app.shift.notebook
  expect notebook.outlets.has(none) and notebook.flows.all(flow => flow is none)
  expect player.sees_pipes() == (player.app.shift.latest_finding is not none)
  other = app_over(player.app, rewired(player.app.shift, 2))
  var twin = Player.of(other)
  expect twin.screen() == player.screen()
}

test "the sweep takes up the sandbags and ends the listening, and the worker's keys then do nothing" {
  var player = Player.new()
  player.press("ddbaabaaabaab")
  expect player.app.shift.barrow == 0 and player.app.shift.sandbags.has(town.doorsteps[1])
  player.press("ddd ")
  player.skip_to(1699)
  expect player.screen().contains("You listen") and player.screen().count("()") == 4
  player.wait(1)
  text = player.screen()
  expect text.contains("Sandbags       ()()()()") and text.count("()") == 4
  expect player.app.shift.listening_at is none and not text.contains("You listen")

  for key in [
    " ", "l", "b", "0", "1", "3", "w", "a", "s", "d", "\x1b[A", "\x1b[B", "\x1b[C", "\x1b[D",
  ] {
    player.session.send_keys(key)
    expect player.screen() == text
  }

  player.wait(2)
  expect player.app.shift.worker == town.covers[0] and player.app.shift.barrow == 4
}

test "a pump that's left out runs until the sweep, and the report has all that it moved" {
  var player = Player.new()
  player.press("dd")
  player.skip_to(1690)
  player.session.send_keys("1")
  player.wait(0)

  // The hose is moved in the shift's last 6 beats, so the order to lift the pump is left waiting.
  var moved = 0
  while not player.app.shift.is_over() {
    if player.app.shift.beat == 1696 {
      player.session.send_keys("20")
      expect player.screen().contains("@2")
    }

    player.app.tick()
    expect player.app.shift.flood.pumped == if player.app.shift.beat <= 1700 { 30 } else { 0 }
    moved += player.app.shift.flood.pumped
    if player.app.shift.beat == 1700 {
      text = player.screen()
      expect not text.contains("@2") and not text.contains("Pumping")
      player.session.send_keys("0123456789")
      expect player.screen() == text and player.app.shift.pump is none
    }
  }

  expect moved == 300 and player.screen().contains("Pumped                       300")
  expect player.screen().contains("●1  38  culvert")
  network = player.app.shift.flood.network
  player.session.send_keys("r")
  expect not player.screen().contains("culvert") and player.app.shift.flood.network == network
  expect player.app.shift.pump is none and player.app.shift.total_pumped == 0
}

test "the storm ends with a report, and m then shows the whole network" {
  var player = Player.at_report(1)
  player.press(" ?\r")
  expect player.screen().contains("You might as well have stayed in bed.")
  player.press("m")
  expect player.sees_pipes() and not player.screen().contains("?")
}

test "no route is drawn behind the report, though the worker is at a grate" {
  var player = Player.new()
  player.press("dd")
  player.skip_to_report()
  expect player.app.shift.grate_in_reach() is not none
  expect player.screen().contains("The storm has passed") and not player.sees_pipes()
}

test "r plays the same storm again, and n the next one" {
  (seed, key, next) = each((u32(1), "r", u32(1)), (1, "n", 2), (u32.max_value(), "n", 0))
  var player = Player.at_report(seed)
  player.press(key)
  expect player.app.shift.seed == next and player.app.shift.beat == 2
  expect player.app.shift.flood.network == App.new(u32(next)).shift.flood.network
  expect player.screen().contains("●1   ?  ?")
}

test "r and n do nothing during a storm, even in a pause or on the help page" {
  var player = Player.new()
  player.press("b")
  player.press(each("", "p", "?"))
  player.press("rn")
  expect player.app.shift.seed == 1 and player.app.shift.sandbags.size == 1
}

// From the starting tile to the one above grate d, in Orchard Park.
const to_orchard_drain = "aaaasaaaass"

test "the news tells of a burst for as long as it lasts, and then goes back to the last finding" {
  var player = Player.new(2)
  expect player.line_after(:news, 317) == "Noted: grate g feeds manhole 3."
  expect player.line_after(:news, 318) == "Manhole 3 burst! Fed by at least d e g."
  expect player.line_after(:news, 419) == "Noted: grate g feeds manhole 3."
}

test "a grate that's been choked is no longer blamed" {
  var player = Player.at_beat(2, 320)
  player.hasten(to_orchard_drain + "lll")
  expect player.app.shift.worker == town.grates[3].tile - town.width
  expect player.line_after(:news, 337) == "Manhole 3 burst! Fed by at least e g."
}

test "the pump is blamed only if it moves water, and that goes through the burst pipe" {
  (keys, beat, line) = each(
    (to_orchard_drain + "3", 332, "Manhole 3 burst! Fed by at least d e g and the pump."),
    (to_orchard_drain + "1", 332, "Manhole 3 burst! Fed by at least d e g."),
    ("3", 326, "Manhole 3 burst! Fed by at least d e g."),
  )

  var player = Player.at_beat(2, 320)
  player.hasten(keys)
  expect player.line_after(:news, beat) == line
  expect player.app.shift.pump is not none and (player.app.shift.flood.pumped > 0) == (keys != "3")
}

test "moving the hose or lifting the pump shifts the blame only once a beat has passed" {
  (keys, was_blamed) = each(("13", false), ("31", true), ("30", true))
  var player = Player.at_beat(2, 320)
  player.hasten(to_orchard_drain + keys)
  expect player.app.shift.beat == 337
  for (beat, is_blamed) in [(337, was_blamed), (338, not was_blamed)] {
    ending = if is_blamed { " and the pump." } else { "." }
    expect player.line_after(:news, beat) == "Manhole 3 burst! Fed by at least d e g{ending}"
  }
}

test "a grate is blamed by way of the pipes above, and the nearer of two bursts is told of" {
  var player = Player.new(10)
  expect player.line_after(:news, 720) == "Manhole 3 burst! Fed by at least b f."
  expect player.line_after(:news, 750) == "Manhole 2 burst! Fed by at least b."
  expect player.app.shift.flood.strain(2) == :bursting
}

test "of two bursts that are as near, the news tells of the lower number" {
  var player = Player.at_beat(12, 750)
  player.hasten("aaaass")
  expect player.line_after(:news, 756) == "Manhole 1 burst! Fed by at least b."
  for cover in [0, 2] {
    expect player.app.shift.flood.strain(cover) == :bursting
    expect town.distance(player.app.shift.worker, town.covers[cover]) == 4
  }

  player.hasten("s")
  expect player.line_after(:news, 757) == "Manhole 3 burst! Fed by at least a d."
}

test "the news of the culvert outranks a burst for its 30 beats" {
  var player = Player.at_beat(2, 320)
  player.hasten("dddddddd ")
  for beat in 329..=358 {
    expect player.line_after(:news, beat) == "Found: the old culvert, at manhole 2!"
    expect player.app.shift.flood.strain(2) == :bursting
  }

  expect player.line_after(:news, 359) == "Manhole 3 burst! Fed by at least d e g."
}

test "a burst takes the whole line in the dry spell, and after the sweep" {
  var player = Player.at_beat(2, 320)
  player.hasten("aaaassbwaaaasslll")
  expect player.app.shift.sandbags == [town.tile_at(6, 4)]
  expect player.line_after(:news, 1400)
    == "Let the water down before the sweep.  Noted: grate g feeds manhole 3."

  var waiting = Player.of(player.app)
  player.hasten("   ")
  expect player.line_after(:news, 1430) == "Manhole 3 burst! Fed by at least d."

  // Left alone, d is cleared by the sweep, and so is g, which the wind had choked.
  expect waiting.app.shift.leaves[6] == 3
  expect waiting.line_after(:news, 1730) == "Manhole 3 burst! Fed by at least d g."
}

test "in storm 84, the last house on Chapel Street has its warnings while its cellar fills" {
  house = 7
  doorstep = town.doorsteps[house]
  var player = Player.at_beat(84, 1182)
  expect doorstep == town.tile_at(26, 7) and player.app.shift.flood.streets[doorstep] == 199
  for beat in 1182..=1310 {
    player.skip_to(beat)
    cells = cells_of(player.frame())
    expect mark_on(cells, doorstep) == if beat == 1182 { "~~" } else { "≈≈" }
    expect has_red_roof(cells, doorstep) == (beat > 1182 and is_flash_beat(beat))
  }

  expect player.app.shift.flood.cellars[house] == 124
}

test "every mark can be seen, from the briefing to the report, whatever keys are pressed" (
  seed: u32,
  choices: List<u8>,
) {
  set_time_limit(120s)
  var player = Player.at_briefing(seed)
  expect invisible_marks(player.frame()) == []
  player.session.send_keys("\r")
  keys = "wasdwasd  lbm0123p?"
  var turn = 0
  while not player.app.shift.is_over() {
    if not choices.is_empty() {
      player.session.send_keys("{Char(keys[choices[turn % choices.size] % keys.size])}")
    }

    expect invisible_marks(player.frame()) == []
    player.app.resume()
    for _ in 0..5 { player.app.hurry() }
    turn += 1
  }

  expect invisible_marks(player.frame()) == []
  player.press("m")
  expect invisible_marks(player.frame()) == []
}

test "the news says 'at least', whether or not it leaves a grate out" {
  (seed, beat, line) = each(
    (u32(64), 305, "Manhole 3 burst! Fed by at least d e."),
    (2, 320, "Manhole 3 burst! Fed by at least d e g."),
    (37, 1300, "Manhole 5 burst!"),
  )

  var player = Player.new(seed)
  expect player.line_after(:news, beat) == line
}

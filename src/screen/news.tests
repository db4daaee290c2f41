// What the news says of the culvert and of a burst, and when.
import ../town
import ./player { Player }

// From the starting tile to the one above grate d, in Orchard Park.
const to_orchard_drain = "aaaasaaaass"

test "the news announces the culvert for long enough to read, and the notebook marks it" {
  var player = Player.new()
  player.press("a")
  player.wait(30)
  expect not player.screen().contains("culvert")
  player.press(" ")
  for _ in 0..28 {
    player.wait(1)
    expect player.screen().contains("Found: the old culvert, at manhole 1!")
  }

  expect player.screen().contains("●1  38  culvert b") and player.screen().count("culvert") == 3
}

test "the news tells of a burst for as long as it lasts, and then goes back to the last finding" {
  var player = Player.new(2)
  expect player.line_after(:news, 317) == "Noted: grate g feeds manhole 3."
  expect player.line_after(:news, 318) == "Manhole 3 burst! Fed by at least d e g."
  expect player.line_after(:news, 419) == "Noted: grate g feeds manhole 3."
}

test "the news says 'at least', whether or not it leaves a grate out" {
  (seed, beat, line) = each(
    (u32(64), 305, "Manhole 3 burst! Fed by at least d e."),
    (2, 320, "Manhole 3 burst! Fed by at least d e g."),
    (37, 1300, "Manhole 5 burst!"),
  )

  var player = Player.new(seed)
  expect player.line_after(:news, beat) == line
}

test "a grate that's been choked is no longer blamed" {
  var player = Player.at_beat(2, 320)
  player.hasten(to_orchard_drain + "lll")
  expect player.app.shift.worker == town.grates[3].tile - town.width
  expect player.line_after(:news, 337) == "Manhole 3 burst! Fed by at least e g."
}

test "the pump is blamed only if it moves water, and that goes through the burst pipe" {
  (keys, beat, line) = each(
    (to_orchard_drain + "3", 332, "Manhole 3 burst! Fed by at least d e g and the pump."),
    (to_orchard_drain + "1", 332, "Manhole 3 burst! Fed by at least d e g."),
    ("3", 326, "Manhole 3 burst! Fed by at least d e g."),
  )

  var player = Player.at_beat(2, 320)
  player.hasten(keys)
  expect player.line_after(:news, beat) == line
  expect player.app.shift.pump is not none and (player.app.shift.flood.pumped > 0) == (keys != "3")
}

test "moving the hose or lifting the pump shifts the blame only once a beat has passed" {
  (keys, was_blamed) = each(("13", false), ("31", true), ("30", true))
  var player = Player.at_beat(2, 320)
  player.hasten(to_orchard_drain + keys)
  expect player.app.shift.beat == 337
  for (beat, is_blamed) in [(337, was_blamed), (338, not was_blamed)] {
    ending = if is_blamed { " and the pump." } else { "." }
    expect player.line_after(:news, beat) == "Manhole 3 burst! Fed by at least d e g{ending}"
  }
}

test "a grate is blamed by way of the pipes above, and the nearer of two bursts is told of" {
  var player = Player.new(10)
  expect player.line_after(:news, 720) == "Manhole 3 burst! Fed by at least b f."
  expect player.line_after(:news, 750) == "Manhole 2 burst! Fed by at least b."
  expect player.app.shift.flood.strain(2) == :bursting
}

test "of two bursts that are as near, the news tells of the lower number" {
  var player = Player.at_beat(12, 750)
  player.hasten("aaaass")
  expect player.line_after(:news, 756) == "Manhole 1 burst! Fed by at least b."
  for cover in [0, 2] {
    expect player.app.shift.flood.strain(cover) == :bursting
    expect town.distance(player.app.shift.worker, town.covers[cover]) == 4
  }

  player.hasten("s")
  expect player.line_after(:news, 757) == "Manhole 3 burst! Fed by at least a d."
}

test "the news of the culvert outranks a burst for its 30 beats" {
  var player = Player.at_beat(2, 320)
  player.hasten("dddddddd ")
  for beat in 329..=358 {
    expect player.line_after(:news, beat) == "Found: the old culvert, at manhole 2!"
    expect player.app.shift.flood.strain(2) == :bursting
  }

  expect player.line_after(:news, 359) == "Manhole 3 burst! Fed by at least d e g."
}

test "a burst takes the whole line in the dry spell, and after the sweep" {
  var player = Player.at_beat(2, 320)
  player.hasten("aaaassbwaaaasslll")
  expect player.app.shift.sandbags == [town.tile_at(6, 4)]
  expect player.line_after(:news, 1400)
    == "Let the water down before the sweep.  Noted: grate g feeds manhole 3."

  var waiting = Player.of(player.app)
  player.hasten("   ")
  expect player.line_after(:news, 1430) == "Manhole 3 burst! Fed by at least d."

  // Left alone, d is cleared by the sweep, and so is g, which the wind had choked.
  expect waiting.app.shift.leaves[6] == 3
  expect waiting.line_after(:news, 1730) == "Manhole 3 burst! Fed by at least d g."
}

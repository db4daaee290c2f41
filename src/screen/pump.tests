// The pump's keys, its mark in the town and its line on the river.
import ../app { app_at }
import ../scene { cells_of, mark_on }
import ../town
import ./player { Player }

test "each number puts the hose in its own manhole, and 0 lifts the pump" {
  cover = each(0..town.cover_count)
  var player = Player.of(app_at(town.covers[cover] + 1))
  player.press("{cover + 1}")
  expect player.app.shift.pump?.hose == cover
  expect player.screen().contains("You set the pump down, with its hose in manhole {cover + 1}.")

  // This waits its turn.
  player.press("0")
  expect player.app.shift.pump is not none
  player.wait(2)
  expect player.app.shift.pump is none and player.screen().contains("pump back onto your barrow")
}

test "another number moves the hose" {
  var player = Player.new(2)
  player.hasten("12")
  expect player.line(:worker) == "You move the hose to manhole 2."
}

test "the town shows the pump and its hose, on a sandbag too, and what it moves from anywhere" {
  (keys, mark) = each(("1", "P1"), ("2", "P2"), ("b1", "℗1"))
  var player = Player.new()
  player.press("dd")
  expect not player.screen().contains("Pumping")
  player.press(keys + "d")
  player.wait(9)
  expect player.screen().lines()[2].contains("{mark}@")

  player.press("a".repeat(13))
  var figures = Set<Int>()
  for _ in 0..100 {
    player.app.hurry()
    moved = player.app.shift.flood.pumped
    _ = figures.add(moved)
    expect player.screen().contains("{moved} a beat into manhole {keys.last_bytes(1)}")
  }

  // A sandbag raises its tile, so water hardly gets to a pump that stands on one.
  expect (figures.size > 1) == not keys.contains("b")
}

test "just after the hose is moved, the river names the manhole that got the water" {
  var player = Player.new(2)
  for (beat, key) in [(320, "d"), (325, "d"), (330, "1")] {
    player.skip_to(beat)
    player.session.send_keys(key)
  }

  expect player.line_after(:river, 330) == "Pumping  0 a beat into manhole 1"
  player.skip_to(340)
  player.session.send_keys("2")
  expect player.line_after(:river, 340) == "Pumping  3 a beat into manhole 1"
  expect mark_on(cells_of(player.frame()), player.app.shift.worker) == "@2"
  expect player.line_after(:river, 345) == "Pumping  3 a beat into manhole 2"
}

// The example in README.md runs as it's shown there.
import ./player { Player }

test "in storm 1, a few keys find the culvert and pump into it, at any time in the drizzle" {
  var player = Player.at_beat(1, each(0, 30, 100, 200))
  player.press("a")
  expect player.line(:worker) == "Manhole 1 is quiet. Press Space to listen."
  player.press(" ")
  expect player.line(:worker) == "You listen. The pipe is 0% full, and runs 1 → culvert"
  expect player.line(:news) == "Found: the old culvert, at manhole 1!"
  player.press("1")
  expect player.line(:worker)
    == "You set the pump down, with its hose in manhole 1. Press 0 to lift it."
}

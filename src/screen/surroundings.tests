// What the line about the worker says of where they're standing.
import ./player { Player }

test "the line says what a lane is for, and then a park's gate" {
  var player = Player.new(2)
  player.hasten("aaaas")
  expect player.line(:worker) == "A steep lane. A sandbag below a gate turns the water in at it."
  player.hasten("a")
  expect player.line(:worker)
    == "Water can stand here without harm, if you pile leaves on the drain."
}

test "beside a cover, the line keeps up with its rattling and its bursting" {
  var player = Player.new(12)
  player.hasten("a")
  expect player.line_after(:worker, 720) == "Manhole 1 is rattling. Press Space to listen."
  expect player.line_after(:worker, 755) == "Manhole 1 is bursting. Press Space to listen."
}

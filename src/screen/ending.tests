// The report, and playing again.
import ../app { App }
import ./player { Player }

test "the storm ends with a report, and m then shows the whole network" {
  var player = Player.at_report(1)
  player.press(" ?\r")
  expect player.screen().contains("You might as well have stayed in bed.")
  player.press("m")
  expect player.sees_pipes() and not player.screen().contains("?")
}

test "the report comes up though the map was left on" {
  var player = Player.new(5)
  player.hasten("m")
  expect player.app.shows_pipes
  player.skip_to_report()
  expect player.screen().contains("Water in cellars           6,000       6,000")
  expect player.line(:keys)
    == "m see where the pipes ran   r this storm again   n the next storm   q quit"
}

test "no route is drawn behind the report, though the worker is at a grate" {
  var player = Player.new()
  player.press("dd")
  player.skip_to_report()
  expect player.app.shift.grate_in_reach() is not none
  expect player.screen().contains("The storm has passed") and not player.sees_pipes()
}

test "r plays the same storm again, and n the next one" {
  (seed, key, next) = each((u32(1), "r", u32(1)), (1, "n", 2), (u32.max_value(), "n", 0))
  var player = Player.at_report(seed)
  player.press(key)
  expect player.app.shift.seed == next and player.app.shift.beat == 2
  expect player.app.shift.flood.network == App.new(u32(next)).shift.flood.network
  expect player.screen().contains("●1   ?  ?")
}

test "r and n do nothing during a storm, even in a pause or on the help page" {
  var player = Player.new()
  player.press("b")
  player.press(each("", "p", "?"))
  player.press("rn")
  expect player.app.shift.seed == 1 and player.app.shift.sandbags.size == 1
}

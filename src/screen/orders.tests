// What the worker's keys do.
import ../town
import ./player { Player }

test "arrows and letters both walk" {
  var player = Player.new()
  player.session.send_keys(each("\x1b[D", "a"))
  player.wait(1)
  expect player.app.shift.worker == town.tile_at(9, 2)
}

test "l piles leaves on a grate, and Space rakes them off" {
  var player = Player.new()
  player.press("ddllld")
  expect player.screen().contains("Grate b, Ridge Road dip: choked.")
  player.press("d   ")
  expect player.screen().contains("#b")
}

test "b lays a sandbag, and lifts it again" {
  var player = Player.new()
  player.press("bd")
  expect player.screen().contains("()@")
  player.press("b")
  expect not player.screen().contains("()@") and player.screen().contains("Sandbags       ()()()()")
}

test "two sandbags can lie side by side across a park's wall" {
  var player = Player.new(2)
  player.hasten("aaaaabdsab")
  (on_road, on_gate) = (town.tile_at(5, 2), town.tile_at(5, 3))
  expect town.terrain[on_road] == :street and town.terrain[on_gate] == :gate
  expect player.app.shift.sandbags == [on_road, on_gate] and player.app.shift.barrow == 2
}

test "any keys can be pressed at any point in a storm" (
  seed: u32,
  hurries: u16,
  choices: List<u8>,
) {
  set_time_limit(120s)
  var player = Player.new(seed)
  player.wait(0)
  for _ in 0..hurries % 720 { player.app.hurry() }
  keys = "wasdwasd  lbmfp?\rrn0123"
  for choice in choices.first_items(40) { player.press("{Char(keys[choice % keys.size])}") }
  expect not player.session.has_quit()
}

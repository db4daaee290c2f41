// The screen shows the pipes that have been found, and no others.
import ../app { app_over }
import ../network { Network, network_for, network_of }
import ../shift { Shift }
import ./player { Player }

// Storms also differ in their number and their leaves, so this leaves those out. It also joins the
// panel's totals for the pipes and the river, since water gets out sooner by some routes.
fn opening_screen(seed: u32) -> Text {
  var player = Player.new(seed)
  player.press("m")
  flood = player.app.shift.flood
  var text = player.screen().replace("Storm {seed}", "Storm")
  for (name, units) in [("in pipes    ", flood.pipes.sum()), ("to the river", flood.river)] {
    text = text.replace(name + "{units}".pad_start(9), "{flood.pipes.sum() + flood.river}")
  }

  for leaves in ["░", "▒", "▓"] { text = text.replace(leaves, "#") }
  text
}

// Keeps what the notebook has, and each pipe's capacity so that the same covers rattle. The rest
// comes from another storm.
fn rewired(shift: Shift, seed: u32) -> Network {
  other = network_for(seed)
  var feeds = copy other.feeds, pipes = copy other.pipes
  for grate, found in shift.notebook.feeds { feeds[grate] = found else feeds[grate] }
  for cover, edit pipe in pipes {
    pipe.outlet = shift.notebook.outlets[cover] else pipe.outlet
    pipe.flow = shift.notebook.flows[cover] else pipe.flow
    pipe.capacity = shift.flood.network.pipes[cover].capacity
  }

  network_of(pipes, feeds)
}

test "Space at a cover listens, and a grate then shows where it drains" {
  var player = Player.new(41)
  player.press("dd   ")
  expect player.screen().contains("clear. Up to 40 a beat go to ?")
  player.press("aaa ")
  player.wait(30)
  expect player.screen().contains("You listen. The pipe is 0% full, and runs 1 → 3 → ?")
  expect player.screen().contains("Noted: grate b feeds manhole 1.")
  player.press("ddd")
  expect player.screen().contains("Up to 40 a beat go to 1 → 3 → ?")
}

test "known pipes are drawn while m is on, or from the grate that the worker is at" {
  var player = Player.new()
  player.press("m")
  expect not player.sees_pipes()
  player.press("a ")
  player.wait(40)
  expect player.sees_pipes()
  player.press("m")
  expect not player.sees_pipes()
  player.press("ddd")
  expect player.sees_pipes()
}

test "before anything is found, the screen is the same whatever lies under the town" {
  expect opening_screen(u32(each(2..10))) == opening_screen(1)
}

test "all through a storm, the screen is the same whatever hasn't been found" {
  set_time_limit(120s)
  seed = u32(each(1..4))
  var player = Player.new(seed)
  player.press("a")

  // The worker listens at cover 1, rakes grate b, pumps, and turns the map on or off, over and
  // over.
  keys = " ddd 2aa0am"
  var notebook = player.app.shift.notebook
  for turn in 0..1000 {
    for _ in 0..2 { player.app.hurry() }
    player.press("{Char(keys[turn % keys.size])}")
    if player.app.shift.is_over() { break }
    other = rewired(player.app.shift, u32(100 + turn))
    expect other != player.app.shift.flood.network
    var twin = Player.of(app_over(player.app, other))
    expect twin.screen() == player.screen()
    notebook = player.app.shift.notebook
  }

  expect player.app.phase is :over(_)
  expect notebook.outlets[0] is not none and notebook.feeds.any(feed => feed is not none)
}

test "while the water runs after the sweep, m shows only the pipes that have been found" {
  var player = Player.new()
  player.skip_to(1720)
  player.press("qm")
  notebook = player.app.shift.notebook
  expect notebook.outlets.has(none) and notebook.flows.all(flow => flow is none)
  expect player.sees_pipes() == (player.app.shift.news.latest is not none)
  other = app_over(player.app, rewired(player.app.shift, 2))
  var twin = Player.of(other)
  expect twin.screen() == player.screen()
}

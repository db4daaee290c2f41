// The town's marks, a house's warnings, and the colors.
import ../palette { invisible_marks }
import ../scene { cells_of, has_red_roof, is_flash_beat, mark_on }
import ../town
import ./player { Player }

test "the town is drawn with its streets, grates, covers and worker" {
  var player = Player.new()
  text = player.screen()
  expect ["Ridge Road", "▒p", "●9", "@"].all(part => text.contains(part))
}

test "in storm 84, the last house on Chapel Street has its warnings while its cellar fills" {
  house = 7
  doorstep = town.doorsteps[house]
  var player = Player.at_beat(84, 1182)
  expect doorstep == town.tile_at(26, 7) and player.app.shift.flood.streets[doorstep] == 199
  for beat in 1182..=1310 {
    player.skip_to(beat)
    cells = cells_of(player.frame())
    expect mark_on(cells, doorstep) == if beat == 1182 { "~~" } else { "≈≈" }
    expect has_red_roof(cells, doorstep) == (beat > 1182 and is_flash_beat(beat))
  }

  expect player.app.shift.flood.cellars[house] == 124
}

test "200 units show as deep water on a doorstep, but not on the street beside it" {
  var player = Player.at_beat(84, 495)
  (doorstep, street) = (town.tile_at(26, 17), town.tile_at(27, 17))
  expect town.doorsteps.has(doorstep) and not town.doorsteps.has(street)
  expect [doorstep, street].all(tile => player.app.shift.flood.streets[tile] == 200)
  cells = cells_of(player.frame())
  expect mark_on(cells, doorstep) == "≈≈" and mark_on(cells, street) == "~~"
}

test "every mark can be seen, from the briefing to the report, whatever keys are pressed" (
  seed: u32,
  choices: List<u8>,
) {
  set_time_limit(120s)
  var player = Player.at_briefing(seed)
  expect invisible_marks(player.frame()) == []
  player.session.send_keys("\r")
  keys = "wasdwasd  lbm0123p?"
  var turn = 0
  while not player.app.shift.is_over() {
    if not choices.is_empty() {
      player.session.send_keys("{Char(keys[choices[turn % choices.size] % keys.size])}")
    }

    expect invisible_marks(player.frame()) == []
    player.app.resume()
    for _ in 0..5 { player.app.hurry() }
    turn += 1
  }

  expect invisible_marks(player.frame()) == []
  player.press("m")
  expect invisible_marks(player.frame()) == []
}

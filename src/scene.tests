import ./shift { shift_knowing_all, shift_soaked }

fn text_at(frame: Frame, column: Int, row: Int, size: Size) -> Text {
  frame.text().lines()[row].char_list()[column..column + size].map(char => "{char}").join("")
}

test "the pipe map leaves every house and street name as it was" {
  shift = shift_knowing_all(Shift.new(u32(each(0..20))))
  mapped = draw(shift, shift.flood.signs(), :all_pipes)
  for name in town.street_names { expect mapped.text().contains(name) }
  for doorstep in town.doorsteps {
    (column, row) = (2 * town.column_of(doorstep), town.row_of(doorstep))
    expect text_at(mapped, column, row - 2, 4) == "▟██▙"
    expect text_at(mapped, column, row - 1, 4) == "▐∩□▌"
  }
}

test "every wet cellar's level can be read with the map on, and with every cover burst" {
  shift = shift_soaked(shift_knowing_all(Shift.new(u32(each(0..20)))), 250)
  signs = flood.Signs { ..shift.flood.signs(), strains: [:bursting; town.cover_count] }
  mapped = draw(shift, signs, :all_pipes)
  for doorstep in town.doorsteps {
    expect text_at(mapped, 2 * town.column_of(doorstep) + 1, town.row_of(doorstep) - 1, 2) == "▄▄"
  }
}

test "a cover is drawn quiet, rattling or burst on its own tile" {
  cover = each(0..town.cover_count)
  (strain, mark) = each((flood.Strain.quiet, '●'), (:rattling, '◐'), (:bursting, '○'))
  shift = Shift.new(1)
  var signs = shift.flood.signs()
  signs.strains[cover] = strain
  tile = town.covers[cover]
  row = draw(shift, signs, :route).text().lines()[town.row_of(tile)].char_list()
  expect row[2 * town.column_of(tile)] == mark
}

test "every gate shows all through a storm, however deep the water on it" {
  gates = town.open_tiles.filter(tile => town.terrain[tile] == :gate)
  var shift = Shift.new(1), deepest = 0
  while not shift.is_swept() {
    for _ in 0..50 { shift.advance() }
    frame = draw(shift, shift.flood.signs(), :route)
    for tile in gates {
      expect text_at(frame, 2 * town.column_of(tile), town.row_of(tile), 2) == "=="
      deepest = max(deepest, shift.flood.streets[tile])
    }
  }

  expect deepest > pond_depth
}

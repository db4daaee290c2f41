import ./palette { invisible_marks }
import ./playing { carry_out_all, play_beat, run_to }
import ./shift { Order, shift_deepened, shift_knowing_all, shift_soaked }

fn text_at(frame: Frame, column: Int, row: Int, size: Size) -> Text {
  frame.text().lines()[row].char_list()[column..column + size].map(char => "{char}").join("")
}

// Each row's characters, with their styles.
pub type Cells = List<List<(Char, Style)>>

pub fn cells_of(frame: Frame) -> Cells {
  frame.runs().map(row => row.flat_map(run => run.text.char_list().map(char => (char, run.style))))
}

pub fn mark_on(cells: Cells, tile: Tile) -> Text {
  (column, row) = (2 * town.column_of(tile), cells[town.row_of(tile)])
  "{row[column].0}{row[column + 1].0}"
}

// A roof that's flashing is red for two beats in every four.
pub fn is_flash_beat(beat: Size) -> Bool { beat % 4 < 2 }

pub fn has_red_roof(cells: Cells, doorstep: Tile) -> Bool {
  (column, row) = (2 * town.column_of(doorstep), cells[town.row_of(doorstep) - 2])
  row[column..column + 4].all(((_, style)) => style.color == palette.alarm)
}

test "the pipe map leaves every house and street name as it was" {
  shift = shift_knowing_all(Shift.new(u32(each(0..20))))
  mapped = draw(shift, shift.flood.signs(), :all_pipes)
  for name in town.street_names { expect mapped.text().contains(name) }
  for doorstep in town.doorsteps {
    (column, row) = (2 * town.column_of(doorstep), town.row_of(doorstep))
    expect text_at(mapped, column, row - 2, 4) == "▟██▙"
    expect text_at(mapped, column, row - 1, 4) == "▐∩□▌"
  }
}

test "every wet cellar's level can be read with the map on, and with every cover burst" {
  shift = shift_soaked(shift_knowing_all(Shift.new(u32(each(0..20)))), 250)
  signs = flood.Signs { ..shift.flood.signs(), strains: [:bursting; town.cover_count] }
  mapped = draw(shift, signs, :all_pipes)
  for doorstep in town.doorsteps {
    expect text_at(mapped, 2 * town.column_of(doorstep) + 1, town.row_of(doorstep) - 1, 2) == "▄▄"
  }
}

test "a cover is drawn quiet, rattling or burst on its own tile" {
  cover = each(0..town.cover_count)
  (strain, mark) = each((flood.Strain.quiet, '●'), (:rattling, '◐'), (:bursting, '○'))
  shift = Shift.new(1)
  var signs = shift.flood.signs()
  signs.strains[cover] = strain
  tile = town.covers[cover]
  row = draw(shift, signs, :route).text().lines()[town.row_of(tile)].char_list()
  expect row[2 * town.column_of(tile)] == mark
}

test "every gate shows all through a storm, however deep the water on it" {
  gates = town.open_tiles.filter(tile => town.terrain[tile] == :gate)
  var shift = Shift.new(1), deepest = 0
  while not shift.is_swept() {
    for _ in 0..50 { shift.advance() }
    frame = draw(shift, shift.flood.signs(), :route)
    for tile in gates {
      expect text_at(frame, 2 * town.column_of(tile), town.row_of(tile), 2) == "=="
      deepest = max(deepest, shift.flood.streets[tile])
    }
  }

  expect deepest > pond_depth
}

fn is_stood_on(shift: Shift, tile: Tile) -> Bool {
  shift.worker == tile or shift.sandbags.has(tile) or shift.pump?.tile == tile
}

test "however a storm is played, a house has its warnings in each beat that its cellar gains" (
  seed: u32,
  orders: List<Order>,
) {
  set_time_limit(120s)
  var shift = shift_knowing_all(Shift.new(seed))
  while not shift.is_over() {
    before = copy shift.flood.cellars
    play_beat(edit shift, orders)
    if shift.flood.cellars == before { continue }
    cells = cells_of(draw(shift, shift.flood.signs(), Overlay.all[shift.beat % 3]))
    for house, doorstep in town.doorsteps {
      if shift.flood.cellars[house] == before[house] { continue }
      expect mark_on(cells, doorstep) == "≈≈" or is_stood_on(shift, doorstep)
      expect has_red_roof(cells, doorstep) == is_flash_beat(shift.beat)
    }
  }
}

test "a house has both warnings from 200 units up, whatever its cellar holds or is drawn nearby" {
  (depth, in_cellars) = (each(0, 199, 200, 201, 5000), each(0, 500))
  for seed in 0..10 {
    shift = shift_deepened(shift_soaked(shift_knowing_all(Shift.new(u32(seed))), in_cellars), depth)
    signs = flood.Signs { ..shift.flood.signs(), strains: [:bursting; town.cover_count] }
    for overlay in Overlay.all {
      cells = cells_of(draw(shift, signs, overlay))
      for doorstep in town.doorsteps {
        expect mark_on(cells, doorstep).count("≈") == if depth >= 200 { 2 } else { 0 }
        expect has_red_roof(cells, doorstep) == (depth >= 200)
      }
    }
  }
}

test "every mark in the town can be seen, at every depth of water and under the pipe map" {
  for depth in 0..=nearly_full_basin + 1 {
    shift = shift_deepened(shift_knowing_all(Shift.new(u32(depth))), depth)
    for overlay in [Overlay.no_pipes, :all_pipes] {
      expect invisible_marks(draw(shift, shift.flood.signs(), overlay)) == []
    }
  }
}

test "a roof's flash can be seen with 16 colors" {
  expect palette.is_visible(ink(palette.alarm, palette.roof))
}

test "after any three pump orders, the river tells of the last beat, and the pump of its hose" {
  var shift = Shift.new(2)
  carry_out_all(edit shift, [:walk(:right), :walk(:right)])

  // The pump stands in a puddle, or on a sandbag that keeps it dry.
  if each(false, true) { _ = shift.obey(:sandbag) }
  run_to(edit shift, 330)

  var last_hose: town.CoverId? = none, last_moved = 0
  for _ in 0..3 {
    _ = shift.obey(each(Order.hose(0), :hose(1), :hose(2), :lift_pump))
    for _ in 0..6 {
      frame = draw(shift, shift.flood.signs(), :no_pipes)
      river = frame.text().lines()[rows - 1].words().list().join(" ")
      if shift.pump is some(pump) {
        expect river.starts_with(
          "Pumping {last_moved} a beat into manhole {(last_hose else pump.hose) + 1}"
        )
        expect mark_on(cells_of(frame), pump.tile) == "@{pump.hose + 1}"
      } else {
        expect not river.contains("Pumping")
      }

      last_hose = shift.pump?.hose
      total_before = shift.total_pumped
      shift.advance()
      last_moved = shift.total_pumped - total_before
    }
  }
}

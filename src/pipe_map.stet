// Draws the pipes that the worker knows over the town, as dotted lines.
import extra/tui { Color, Frame }
import ./notebook { Notebook }
import ./palette { ink }
import ./town { CoverId, GrateId, Tile }

// The lines are made of braille characters, each of which has 2 dots across and 4 down.
const dot_bits: [[u32; 2]; 4] = [[0x01, 0x08], [0x02, 0x10], [0x04, 0x20], [0x40, 0x80]]
const blank_braille: u32 = 0x2800
const dots_per_tile = 4

data Cell { dots: u32, color: Color }
type Sketch = Map<(Int, Int), Cell>

pub fn draw_all(edit frame: Frame, notebook: Notebook) {
  var sketch = Sketch()
  for grate in 0..town.grate_count { add_feed(edit sketch, notebook, grate) }
  for cover in 0..town.cover_count { add_pipe(edit sketch, notebook, cover) }
  paint(edit frame, sketch)
}

// Where this grate's water goes, as far as the worker knows.
pub fn draw_route(edit frame: Frame, notebook: Notebook, grate: GrateId) {
  first = notebook.feeds[grate] else return
  var sketch = Sketch()
  add_feed(edit sketch, notebook, grate)
  for cover in notebook.route_from(first) { add_pipe(edit sketch, notebook, cover) }
  paint(edit frame, sketch)
}

fn add_feed(edit sketch: Sketch, notebook: Notebook, grate: GrateId) {
  cover = notebook.feeds[grate] else return
  add_line(edit sketch, town.grates[grate].tile, town.covers[cover], palette.chalk)
}

fn add_pipe(edit sketch: Sketch, notebook: Notebook, cover: CoverId) {
  start = town.covers[cover]
  end = match notebook.outlets[cover] {
    none => return
    some(:river) => town.tile_at(town.column_of(start), town.height - 1)
    some(:cover(next)) => town.covers[next]
  }

  add_line(edit sketch, start, end, palette.pipe)
}

fn center_dot(tile: Tile) -> (Int, Int) {
  (town.column_of(tile) * dots_per_tile + 1, town.row_of(tile) * dots_per_tile + 2)
}

fn add_line(edit sketch: Sketch, from: Tile, to: Tile, color: Color) {
  (from_x, from_y) = center_dot(from)
  (to_x, to_y) = center_dot(to)
  steps = max((to_x - from_x).abs(), (to_y - from_y).abs())
  for step in 0..steps {
    x = from_x + (to_x - from_x) * step / steps
    y = from_y + (to_y - from_y) * step / steps
    edit cell = sketch.get_or_insert((x / 2, y / 4), Cell { dots: 0, color })
    cell = Cell { dots: cell.dots | dot_bits[y % 4][x % 2], color }
  }
}

fn paint(edit frame: Frame, sketch: Sketch) {
  under = frame.runs()
  for (column, row), cell in sketch {
    char = Char.of(blank_braille + cell.dots) else panic("every set of dots is a character")
    frame.put(column, row, "{char}", ink(cell.color, background_at(under[row], column), bold: true))
  }
}

// The lines keep the color that's behind them, so that they don't hide standing water.
fn background_at(row: [tui.Run], column: Int) -> Color {
  var end = 0
  for run in row {
    end += run.text.char_count()
    if column < end { return run.style.background }
  }

  panic("the town fills every cell of its frame")
}

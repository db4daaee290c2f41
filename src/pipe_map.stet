// Draws the pipes that the worker knows over the town, as dotted lines with arrows on them.
import extra/tui { Color, Frame }
import ./palette { ink }
import ./scene
import ./shift { Shift }
import ./town { CoverId, GrateId, Tile }

// The lines are made of braille characters, each of which has 2 dots across and 4 down.
const dot_bits: [[u32; 2]; 4] = [[0x01, 0x08], [0x02, 0x10], [0x04, 0x20], [0x40, 0x80]]
const blank_braille: u32 = 0x2800
const dots_per_tile = 4

const dots_per_arrow = 3 * dots_per_tile

// An arrow is shown in place of the cell's dots.
data Cell { dots: u32 = 0, arrow: Char? = none, color: Color }
type Sketch = Map<(Int, Int), Cell>

pub fn draw_all(edit frame: Frame, shift: Shift) {
  var sketch = Sketch()
  for grate in 0..town.grate_count { add_feed(edit sketch, shift, grate) }
  for cover in 0..town.cover_count { add_pipe(edit sketch, shift, cover) }
  paint(edit frame, sketch)
}

// Where this grate's water goes, as far as the worker knows.
pub fn draw_route(edit frame: Frame, shift: Shift, grate: GrateId) {
  first = shift.notebook.feeds[grate] else return
  var sketch = Sketch()
  add_feed(edit sketch, shift, grate)
  for cover in shift.notebook.route_from(first) { add_pipe(edit sketch, shift, cover) }
  paint(edit frame, sketch)
}

fn add_feed(edit sketch: Sketch, shift: Shift, grate: GrateId) {
  cover = shift.notebook.feeds[grate] else return
  add_line(edit sketch, shift, town.grates[grate].tile, town.covers[cover], palette.chalk)
}

fn add_pipe(edit sketch: Sketch, shift: Shift, cover: CoverId) {
  start = town.covers[cover]
  end = match shift.notebook.outlets[cover] {
    none => return
    some(:river) => town.tile_at(town.column_of(start), town.height - 1)
    some(:cover(next)) => town.covers[next]
  }

  add_line(edit sketch, shift, start, end, palette.pipe)
}

fn center_dot(tile: Tile) -> (Int, Int) {
  (town.column_of(tile) * dots_per_tile + 1, town.row_of(tile) * dots_per_tile + 2)
}

fn add_line(edit sketch: Sketch, shift: Shift, from: Tile, to: Tile, color: Color) {
  (from_x, from_y) = center_dot(from)
  (to_x, to_y) = center_dot(to)
  steps = max((to_x - from_x).abs(), (to_y - from_y).abs())

  // An arrow that's due waits for a cell where it will be seen.
  var arrow_due = 0
  for step in 0..steps {
    x = from_x + (to_x - from_x) * step / steps
    y = from_y + (to_y - from_y) * step / steps
    edit cell = sketch.get_or_insert((x / 2, y / 4), Cell { color })
    cell.dots |= dot_bits[y % 4][x % 2]
    if cell.arrow is not none { continue }
    cell.color = color
    if step >= arrow_due and not scene.hides_pipes(shift, x / 2, y / 4) {
      cell.arrow = arrow_along(to_x - from_x, to_y - from_y)
      arrow_due = step + dots_per_arrow
    }
  }
}

// No pipe runs uphill.
fn arrow_along(across: Int, down: Int) -> Char {
  if down > 2 * across.abs() { return '↓' }
  if across.abs() > 2 * down {
    return if across < 0 { '←' } else { '→' }
  }

  if across < 0 { '↙' } else { '↘' }
}

fn paint(edit frame: Frame, sketch: Sketch) {
  under = frame.runs()
  for (column, row), cell in sketch {
    dots = Char.of(blank_braille + cell.dots) else panic("every set of dots is a character")
    char = cell.arrow else dots
    frame.put(column, row, "{char}", ink(cell.color, background_at(under[row], column), bold: true))
  }
}

// The lines keep the color that's behind them, so that they don't hide standing water.
fn background_at(row: [tui.Run], column: Int) -> Color {
  var end = 0
  for run in row {
    end += run.text.char_count()
    if column < end { return run.style.background }
  }

  panic("the town fills every cell of its frame")
}

// Draws the pipes that the worker knows over the town, as dotted lines with arrows on them.
import extra/tui { Color, Frame }
import ./notebook { Notebook }
import ./palette { ink }
import ./town { CoverId, GrateId, Tile }

// The lines are made of braille characters, each of which has 2 dots across and 4 down.
const dot_bits: [[u32; 2]; 4] = [[0x01, 0x08], [0x02, 0x10], [0x04, 0x20], [0x40, 0x80]]
const blank_braille: u32 = 0x2800
const dots_per_tile = 4

const dots_per_arrow = 3 * dots_per_tile

// An arrow is shown in place of the cell's dots.
data Cell { dots: u32 = 0, arrow: Char? = none, color: Color }
type Sketch = Map<(Int, Int), Cell>

// A grate's feed, or a pipe.
pub type Line { from: Tile, to: Tile, color: Color }

pub fn all_lines(notebook: Notebook) -> List<Line> {
  var lines = List<Line>()
  for grate in 0..town.grate_count { add_feed(edit lines, notebook, grate) }
  for cover in 0..town.cover_count { add_pipe(edit lines, notebook, cover) }
  lines
}

// Where this grate's water goes, as far as the worker knows.
pub fn route_lines(notebook: Notebook, grate: GrateId) -> List<Line> {
  first = notebook.feeds[grate] else return []
  var lines = List<Line>()
  add_feed(edit lines, notebook, grate)
  for cover in notebook.route_from(first) { add_pipe(edit lines, notebook, cover) }
  lines
}

fn add_feed(edit lines: List<Line>, notebook: Notebook, grate: GrateId) {
  cover = notebook.feeds[grate] else return
  lines.push(Line { from: town.grates[grate].tile, to: town.covers[cover], color: palette.chalk })
}

fn add_pipe(edit lines: List<Line>, notebook: Notebook, cover: CoverId) {
  from = town.covers[cover]
  to = match notebook.outlets[cover] {
    none => return
    some(:river) => town.tile_at(town.column_of(from), town.height - 1)
    some(:cover(next)) => town.covers[next]
  }

  lines.push(Line { from, to, color: palette.pipe })
}

// `is_hidden` says whether something will be drawn over the cell at a column and a row.
pub fn draw(edit frame: Frame, lines: [Line], is_hidden: fn(Int, Int) -> Bool) {
  if lines.is_empty() { return }
  var sketch = Sketch()
  for line in lines { sketch_line(edit sketch, line, is_hidden) }
  paint(edit frame, sketch)
}

fn center_dot(tile: Tile) -> (Int, Int) {
  (town.column_of(tile) * dots_per_tile + 1, town.row_of(tile) * dots_per_tile + 2)
}

fn sketch_line(edit sketch: Sketch, line: Line, is_hidden: fn(Int, Int) -> Bool) {
  (from_x, from_y) = center_dot(line.from)
  (to_x, to_y) = center_dot(line.to)
  steps = max((to_x - from_x).abs(), (to_y - from_y).abs())

  // An arrow that's due waits for a cell where it will be seen.
  var arrow_due = 0
  for step in 0..steps {
    x = from_x + (to_x - from_x) * step / steps
    y = from_y + (to_y - from_y) * step / steps
    edit cell = sketch.get_or_insert((x / 2, y / 4), Cell { color: line.color })
    cell.dots |= dot_bits[y % 4][x % 2]
    if cell.arrow is not none { continue }
    cell.color = line.color
    if step >= arrow_due and not is_hidden(x / 2, y / 4) {
      cell.arrow = arrow_along(to_x - from_x, to_y - from_y)
      arrow_due = step + dots_per_arrow
    }
  }
}

// No pipe runs uphill.
fn arrow_along(across: Int, down: Int) -> Char {
  if down > 2 * across.abs() { return '↓' }
  if across.abs() > 2 * down {
    return if across < 0 { '←' } else { '→' }
  }

  if across < 0 { '↙' } else { '↘' }
}

fn paint(edit frame: Frame, sketch: Sketch) {
  under = frame.runs()
  for (column, row), cell in sketch {
    dots = Char.of(blank_braille + cell.dots) else panic("every set of dots is a character")
    char = cell.arrow else dots
    frame.put(column, row, "{char}", ink(cell.color, background_at(under[row], column), bold: true))
  }
}

// The lines keep the color that's behind them, so that they don't hide standing water.
fn background_at(row: [tui.Run], column: Int) -> Color {
  var end = 0
  for run in row {
    end += run.text.char_count()
    if column < end { return run.style.background }
  }

  panic("the town fills every cell of its frame")
}

// Draws the panel beside the town: the forecast, where the rain has gone, and the notebook.
import extra/tui { Frame }
import ./flood { Signs, Strain, Units }
import ./palette { ink }
import ./scene
import ./shift { Shift, shift_beats }
import ./town { CoverId }
import ./weather
import ./words

pub const columns = 23

pub fn draw(shift: Shift, signs: Signs) -> Frame {
  var frame = palette.blank_frame(columns, scene.rows)
  time_left = words.clock(if shift.is_swept() { 0 } else { shift_beats - shift.beat })
  put_pair(edit frame, 0, "Storm {shift.seed}", time_left, ink(palette.white, bold: true))
  draw_forecast(edit frame, 1, shift.beat)
  draw_account(edit frame, 3, shift, signs.in_pipes)

  dry = shift.flood.dry_cellars()
  put_pair(edit frame, 9, "Dry cellars", "{dry} of {town.house_count}", ink(palette.plaster))
  put_pair(edit frame, 10, "Sandbags", scene.sandbag.repeat(shift.barrow), ink(palette.sand))

  frame.put(0, 11, "─ flow  to ─── grates ─", ink(palette.faint))
  for cover, strain in signs.strains { draw_note(edit frame, 12 + cover, shift, cover, strain) }
  frame
}

fn put_pair(edit frame: Frame, row: Int, name: Str, value: Str, style: tui.Style) {
  frame.put(0, row, name, style)
  frame.put(columns - value.char_count(), row, value, style)
}

// The whole shift's rain, dry spell and all, two rows tall, with the present picked out.
fn draw_forecast(edit frame: Frame, row: Int, beat: Size) {
  half = weather.heaviest_rain.ceil_div(2)
  now = beat * columns / shift_beats
  for column in 0..columns {
    rain = weather.rainfall((2 * column + 1) * shift_beats / (2 * columns))
    style = if column == now {
      ink(palette.white, palette.asphalt)
    } else {
      ink(if column < now { palette.asphalt } else { palette.stream })
    }

    frame.put(column, row, palette.bar(max(rain - half, 0), half), style)
    frame.put(column, row + 1, palette.bar(min(rain, half), half), style)
  }
}

fn draw_account(edit frame: Frame, first_row: Int, shift: Shift, in_pipes: Units) {
  flood = shift.flood
  lines = [
    ("Rain so far", flood.fallen, palette.chalk),
    ("  on streets", flood.streets.sum(), palette.stream),
    ("    of it stored", flood.stored(), palette.faint),
    ("  in pipes", in_pipes, palette.stream),
    ("  in cellars", flood.cellars.sum(), palette.alarm),
    ("  to the river", flood.river, palette.stream),
  ]

  for index, (name, units, color) in lines {
    put_pair(edit frame, first_row + index, name, units.with_commas(), ink(color))
  }
}

fn draw_note(edit frame: Frame, row: Int, shift: Shift, cover: CoverId, strain: Strain) {
  notebook = shift.notebook
  mark = "{scene.cover_mark(strain, shift.beat)}{town.cover_label(cover)}"
  frame.put(0, row, mark, scene.cover_style(strain))
  flow = notebook.flows[cover].map(units => "{units}") else "?"
  frame.put(3, row, flow.pad_start(3), ink(palette.chalk))
  frame.put(8, row, words.outlet_label(notebook, cover), ink(palette.chalk))

  var column = 16
  for grate in 0..town.grate_count {
    if notebook.feeds[grate] == cover {
      frame.put(column, row, town.grate_label(grate), scene.grate_look(shift.leaves[grate]).1)
      column += 1
    }
  }
}

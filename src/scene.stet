// Draws the town. A tile is two columns wide, which makes it about square.
import extra/tui { Frame, Style }
import ./flood
import ./palette { ink }
import ./pipe_map
import ./shift { Leaves, Shift }
import ./weather
import ./town { Direction, Tile }

pub const columns = town.width * 2
pub const rows = town.height

// The briefing's legend shows these too.
pub const worker = "@"
pub const worker_style = ink(palette.night, palette.vest, bold: true)
pub const gate = "=="
pub const gate_style = ink(palette.chalk, palette.concrete)
pub const sandbag = "()"
pub const sandbag_style = ink(palette.mulch, palette.sand)
pub const deep_water = "≈≈"
pub const deep_water_style = ink(palette.foam, palette.deep)
pub const pump_style = ink(palette.night, palette.foam, bold: true)

// Which of the known pipes are drawn. The route is that of the grate that the worker is at.
pub type Overlay = no_pipes | route | all_pipes

// The layers go from the bottom up, so each covers those before it.
pub fn draw(shift: Shift, signs: flood.Signs, overlay: Overlay) -> Frame {
  var frame = Frame.new((columns, rows))
  for tile in 0..town.tile_count { draw_tile(edit frame, shift, tile) }

  landmarks = landmarks_of(shift, signs)
  draw_pipes(edit frame, shift, overlay, landmarks)
  for mark in landmarks { frame.put(mark.column, mark.row, mark.text, mark.style) }

  for cover, strain in signs.strains {
    if strain == :bursting { draw_spray(edit frame, shift, cover) }
  }

  for house in 0..town.house_count { draw_cellar(edit frame, shift, house) }
  for tile in shift.sandbags { put(edit frame, tile, sandbag, sandbag_style) }
  if shift.pump is some(pump) { draw_pump(edit frame, shift, pump) }
  put(edit frame, shift.worker, worker, worker_style)
  frame
}

fn put(edit frame: Frame, tile: Tile, text: Str, style: Style) {
  frame.put(town.column_of(tile) * 2, town.row_of(tile), text, style)
}

// A number that's fixed for each tile and looks random, for scattering details.
fn speckle(tile: Tile) -> Int { tile * tile * 31 % 97 }

// Water this deep is drawn as a stream, and then as a pond.
const stream_depth = 4
const pond_depth = 50

// A dammed basin spills over its sandbag at four steps deep.
const nearly_full_basin = 3 * town.step_height

fn draw_tile(edit frame: Frame, shift: Shift, tile: Tile) {
  depth = shift.flood.streets[tile]
  (text, style) = if depth >= pond_depth {
    pond_look(shift, tile)
  } else if depth >= stream_depth and slopes[tile] is some(direction) {
    stream_look(shift, tile, direction)
  } else {
    dry_look(shift, tile)
  }

  put(edit frame, tile, fence_mark(tile) else text, style)
}

// A street's water looks deep once it has to be waded. A doorstep also has its house's warning.
fn pond_look(shift: Shift, tile: Tile) -> (Str, Style) {
  depth = shift.flood.streets[tile]
  ripples = (speckle(tile) + shift.beat / 3) % 2 == 0
  too_deep = if town.terrain[tile].is_basin() { nearly_full_basin } else { flood.sill_height }
  if depth > too_deep { return (deep_water, deep_water_style) }
  if depth > too_deep / 2 { return ("~~", ink(palette.foam, palette.pond)) }
  (if ripples { "~ " } else { " ~" }, ink(palette.stream, palette.shallow))
}

// A bright crest travels down the stream, so that it's seen to run.
fn stream_look(shift: Shift, tile: Tile, direction: Direction) -> (Str, Style) {
  along = town.column_of(tile) * direction.columns + town.row_of(tile) * direction.rows
  color = if (along - shift.beat).floor_mod(4) == 0 { palette.foam } else { palette.stream }
  is_torrent = shift.flood.streets[tile] >= 4 * stream_depth
  (arrow(direction), ink(color, if is_torrent { palette.shallow } else { palette.asphalt }))
}

fn dry_look(shift: Shift, tile: Tile) -> (Str, Style) {
  match town.terrain[tile] {
    :street | :lane => (slopes[tile].map(arrow) else "  ", ink(palette.road_paint, palette.asphalt))
    :park => (if speckle(tile) % 3 == 0 { "\" " } else { " ." }, ink(palette.sprout, palette.grass))
    :lot => ("╷ ", ink(palette.faint, palette.concrete))
    :gate => (gate, gate_style)
    :tree => ("♣ ", ink(palette.foliage[speckle(tile) % 3], palette.garden))
    :garden | :roof | :door | :window =>
      (raindrop(shift, tile), ink(palette.shallow, palette.garden))
    :wall => ("┴┬", ink(palette.asphalt, palette.garden))
    :river => {
      has_wave = speckle((tile + shift.beat / 4) % town.tile_count) % 4 == 0
      (if has_wave { "~ " } else { "  " }, ink(palette.stream, palette.deep))
    }
  }
}

// Drops fall a row each beat, and more thickly the harder it rains.
fn raindrop(shift: Shift, tile: Tile) -> Str {
  origin = (tile - shift.beat * town.width).floor_mod(town.tile_count)
  if speckle(origin) * 6 < weather.rainfall(shift.beat) { " ╎" } else { "  " }
}

// The gate of a park or a lot, and the low wall along its top and bottom. No water hides these.
fn fence_mark(tile: Tile) -> Str? {
  if town.terrain[tile] == :gate { return gate }
  if not town.terrain[tile] is :park | :lot { return none }
  if town.terrain[tile - town.width] == :street { return "▔▔" }
  if town.terrain[tile + town.width] == :street { "▁▁" } else { none }
}

// Which way is downhill from each tile, or none on level ground.
const slopes: List<Direction?> = List.filled_by(town.tile_count, tile => slope(tile))

fn slope(tile: Tile) -> Direction? {
  if not town.terrain[tile] is :street | :lane { return none }
  Direction.all.first_where(direction => {
    town.neighbor(tile, direction) is some(next) and town.ground[next] < town.ground[tile]
  })
}

table arrow(direction: Direction) -> Str {
  :up    => "^ "
  :down  => "v "
  :left  => "‹ "
  :right => " ›"
}

// Something that the pipes pass under, and that their arrows keep clear of.
data Landmark { column: Int, row: Int, text: Text, style: Style }

fn landmark_on(tile: Tile, take text: Text, style: Style) -> Landmark {
  Landmark { column: town.column_of(tile) * 2, row: town.row_of(tile), text, style }
}

fn Landmark.covers(self, column: Int, row: Int) -> Bool {
  row == @row and @column <= column < @column + @text.char_count()
}

// Each name goes just below its street, where no lane or basin is in the way.
const name_places = [(15, 3), (14, 8), (17, 13), (30, 18)]

// The streets' names, the houses with their warnings, the grates and the covers.
fn landmarks_of(shift: Shift, signs: flood.Signs) -> List<Landmark> {
  var landmarks = List<Landmark>()
  for terrace, (column, row) in name_places {
    text = town.street_names[terrace]
    landmarks.push(Landmark { column, row, text, style: ink(palette.faint, palette.garden) })
  }

  for doorstep in town.doorsteps { add_house(edit landmarks, shift, doorstep) }
  for grate in 0..town.grate_count { landmarks.push(grate_landmark(shift, grate)) }
  for cover, strain in signs.strains { landmarks.push(cover_landmark(shift, cover, strain)) }
  landmarks
}

fn draw_pipes(edit frame: Frame, shift: Shift, overlay: Overlay, landmarks: [Landmark]) {
  lines = match overlay {
    :no_pipes => return
    :route => pipe_map.route_lines(shift.notebook, shift.grate_in_reach() else return)
    :all_pipes => pipe_map.all_lines(shift.notebook)
  }

  pipe_map.draw(edit frame, lines, (column, row) => landmarks.any(mark => mark.covers(column, row)))
}

// A house that's in danger has two warnings: deep water on its doorstep, and a flashing roof.
// The first is meant to start one unit sooner than `pond_look`'s deep water, since a cellar that's
// filling holds its doorstep level with the sill. It's a landmark so that no pipe hides it.
fn add_house(edit landmarks: List<Landmark>, shift: Shift, doorstep: Tile) {
  is_in_danger = shift.flood.endangers(doorstep)
  if is_in_danger {
    landmarks.push(landmark_on(doorstep, deep_water, deep_water_style))
  }

  roof = if is_in_danger and shift.beat % 4 < 2 { palette.alarm } else { palette.roof }
  landmarks.push(landmark_on(doorstep - 2 * town.width, "▟██▙", ink(roof, palette.garden)))
  landmarks.push(landmark_on(doorstep - town.width, "▐∩□▌", ink(palette.plaster, palette.garden)))
}

// A wet cellar shows as a gauge in place of the door.
fn draw_cellar(edit frame: Frame, shift: Shift, house: Size) {
  doorstep = town.doorsteps[house]
  cellar = shift.flood.cellars[house]
  if cellar > 0 {
    gauge = palette.bar(cellar, flood.cellar_capacity).repeat(2)
    column = town.column_of(doorstep) * 2 + 1
    frame.put(column, town.row_of(doorstep) - 1, gauge, ink(palette.stream, palette.garden))
  }
}

fn grate_landmark(shift: Shift, grate: town.GrateId) -> Landmark {
  (mark, style) = grate_look(shift.leaves[grate])
  landmark_on(town.grates[grate].tile, "{mark}{town.grate_label(grate)}", style)
}

pub table grate_look(leaves: Leaves) -> (Str, Style) {
  0 => ("#", ink(palette.white, bold: true))
  1 => ("░", ink(palette.plaster, bold: true))
  2 => ("▒", ink(palette.leaf, bold: true))
  3 => ("▓", ink(palette.leaf, palette.mulch, bold: true))
}

fn cover_landmark(shift: Shift, cover: town.CoverId, strain: flood.Strain) -> Landmark {
  text = "{cover_mark(strain, shift.beat)}{town.cover_label(cover)}"
  landmark_on(town.covers[cover], text, cover_style(strain))
}

fn draw_spray(edit frame: Frame, shift: Shift, cover: town.CoverId) {
  tile = town.covers[cover]
  spray = if shift.beat % 2 == 0 { "°║°" } else { "\\║/" }
  style = ink(palette.foam, palette.garden, bold: true)
  frame.put(town.column_of(tile) * 2 - 1, town.row_of(tile) - 1, spray, style)
}

// The pump bears the number of its hose's manhole, and is ringed if it stands on a sandbag. What it
// moves is written on the river, where there's room.
fn draw_pump(edit frame: Frame, shift: Shift, pump: flood.Pump) {
  mark = if shift.sandbags.has(pump.tile) { "℗" } else { "P" }
  put(edit frame, pump.tile, "{mark}{town.cover_label(pump.hose)}", pump_style)

  moved = "{shift.flood.pumped}".pad_start(2)
  manhole = town.cover_label(credited_manhole(shift, pump))
  frame.put(0, rows - 1, " Pumping {moved} a beat into manhole {manhole} ", pump_style)
}

// Where the hose was in the last beat, or where it is if the pump has only just been set down.
fn credited_manhole(shift: Shift, pump: flood.Pump) -> town.CoverId {
  // No water is credited to a manhole that didn't get it.
  claim shift.flood.pumped == 0 or shift.flood.pumped_into == result

  shift.flood.pumped_into else pump.hose
}

pub fn cover_mark(strain: flood.Strain, beat: Size) -> Str {
  match strain {
    :quiet => "●"
    :rattling => if beat % 2 == 0 { "◐" } else { "◑" }
    :bursting => "○"
  }
}

pub table cover_style(strain: flood.Strain) -> Style {
  :quiet    => ink(palette.chalk, palette.asphalt, bold: true)
  :rattling => ink(palette.night, palette.warning, bold: true)
  :bursting => ink(palette.night, palette.alarm, bold: true)
}

// Draws the town. A tile is two columns wide, which makes it about square.
import extra/tui { Color, Frame, Style }
import ./palette { ink }
import ./town { Direction, Tile }

pub const columns = town.width * 2
pub const rows = town.height

pub fn draw() -> Frame {
  var frame = Frame.new((columns, rows))
  for tile in 0..town.tile_count { draw_terrain(edit frame, tile) }
  draw_street_names(edit frame)
  for doorstep in town.doorsteps { draw_house(edit frame, doorstep) }
  for grate in 0..town.grate_count { draw_grate(edit frame, grate) }
  for cover in 0..town.cover_count { draw_cover(edit frame, cover) }
  frame
}

fn put(edit frame: Frame, tile: Tile, text: Str, style: Style) {
  frame.put(town.column_of(tile) * 2, town.row_of(tile), text, style)
}

// A number that's fixed for each tile and looks random, for scattering details.
fn speckle(tile: Tile) -> Int { tile * tile * 31 % 97 }

fn draw_terrain(edit frame: Frame, tile: Tile) {
  (text, style) = match town.terrain[tile] {
    :street | :lane => (slope_mark(tile), ink(palette.faint, palette.asphalt))
    :park => (if speckle(tile) % 3 == 0 { "\" " } else { " ." }, ink(palette.sprout, palette.grass))
    :lot => ("╷ ", ink(palette.faint, palette.concrete))
    :gate => ("==", ink(palette.chalk, palette.concrete))
    :tree => ("♣ ", ink(palette.foliage[speckle(tile) % 3], palette.garden))
    :garden | :roof | :door | :window => ("  ", ink(palette.faint, palette.garden))
    :wall => ("┴┬", ink(palette.asphalt, palette.garden))
    :river => (if speckle(tile) % 4 == 0 { "~ " } else { "  " }, ink(palette.stream, palette.deep))
  }

  put(edit frame, tile, fence_mark(tile) else text, style)
}

// The low wall along the top and the bottom of a park or a lot.
fn fence_mark(tile: Tile) -> Str? {
  if not town.terrain[tile] is :park | :lot { return none }
  if town.terrain[tile - town.width] == :street { return "▔▔" }
  if town.terrain[tile + town.width] == :street { "▁▁" } else { none }
}

// An arrow that points downhill, or nothing on level ground.
fn slope_mark(tile: Tile) -> Str {
  for direction in Direction.all {
    if town.neighbor(tile, direction) is some(next) and town.ground[next] < town.ground[tile] {
      return arrow(direction)
    }
  }

  "  "
}

table arrow(direction: Direction) -> Str {
  :up    => "^ "
  :down  => "v "
  :left  => "‹ "
  :right => " ›"
}

// Each name goes just below its street, where no lane or basin is in the way.
const name_places = [(15, 3), (14, 8), (17, 13), (30, 18)]

fn draw_street_names(edit frame: Frame) {
  for terrace, (column, row) in name_places {
    frame.put(column, row, town.street_names[terrace], ink(palette.faint, palette.garden))
  }
}

fn draw_house(edit frame: Frame, doorstep: Tile) {
  put(edit frame, doorstep - 2 * town.width, "▟██▙", ink(palette.roof, palette.garden))
  put(edit frame, doorstep - town.width, "▐∩□▌", Style { ..ink(palette.plaster, palette.garden) })
}

fn draw_grate(edit frame: Frame, grate: town.GrateId) {
  style = ink(palette.white, palette.night, bold: true)
  put(edit frame, town.grates[grate].tile, "#{town.grate_label(grate)}", style)
}

fn draw_cover(edit frame: Frame, cover: town.CoverId) {
  style = ink(palette.chalk, palette.asphalt, bold: true)
  put(edit frame, town.covers[cover], "●{town.cover_label(cover)}", style)
}

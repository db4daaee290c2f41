// The town above ground, which is the same in every storm: four streets terraced down a hillside,
// the lanes between them, and the houses, grates and manhole covers along them.

pub const width = 28
pub const height = 21
pub const tile_count = width * height

// A tile's position, counted along each row from the top left.
pub type Tile = Int where 0 <= it < tile_count

// . street   : lane   , park   _ parking lot   = gate   ^ roof   H h house   T tree   w wall
const plan = [
  "T ^^ T  T T ^^^^ T T  T  ^^T",
  " THh   T    HhHh    T  T Hh ",
  "............................",
  ",,,,,=: T  T  ______=: T  T ",
  ",,,,, :T  T  T______ :T  T  ",
  ",,,,,T: ^^^^  ______ :  ^^^^",
  ",,,,, : HhHh T______T: THhHh",
  "............................",
  "T : T  T  T  T T:=______ T T",
  "  :T  T  T  T   : ______T   ",
  " T: ^^ T  ^^^^ T: ______ ^^T",
  "T : Hh  T HhHh  :T______ Hh ",
  "............................",
  ",,,,,=:T  T  T ,,,,,,=: T  T",
  ",,,,, : T  T  T,,,,,, :T  T ",
  ",,,,,T: ^^^^^^ ,,,,,,T: ^^^^",
  ",,,,, : HhHhHh ,,,,,, : HhHh",
  "............................",
  "wwwwwwwwwwwwwwwwwwwwwwwwwwww",
  "~~~~~~~~~~~~~~~~~~~~~~~~~~~~",
  "~~~~~~~~~~~~~~~~~~~~~~~~~~~~",
]

// The height of each open tile above the foot of its terrace, in steps, as a hex digit. A gate is
// one step above its lane, so water runs past it unless something dams the lane.
const relief = [
  "                            ",
  "                            ",
  "edcba989aba988889aba989abcde",
  "7777787       77777787      ",
  "77777 6       777777 6      ",
  "77777 5       777777 5      ",
  "77677 4       776777 4      ",
  "ba9aba98777789a989abcdecbbbb",
  "  7             78777777    ",
  "  6             6 777777    ",
  "  5             5 777777    ",
  "  4             4 777677    ",
  "edcba989a8777789abcba989abcd",
  "7777787        77777787     ",
  "77777 6        777777 6     ",
  "77777 5        777777 5     ",
  "77677 4        776777 4     ",
  "aa99887766666677899887766666",
]

// Heights are in the same units as water: one unit of water on a tile is one unit deep.
pub const step_height = 100
const steps_per_terrace = 16

pub table Terrain | symbol: u8 | is_open: Bool {
  street          | '.'        | true
  lane            | ':'        | true
  park            | ','        | true
  lot             | '_'        | true
  gate            | '='        | true
  garden          | ' '        | false
  tree            | 'T'        | false
  roof            | '^'        | false
  door            | 'H'        | false
  window          | 'h'        | false
  wall            | 'w'        | false
  river           | '~'        | false
}

pub table Direction | columns: Int | rows: Int {
  up                | 0            | -1
  down              | 0            | 1
  left              | -1           | 0
  right             | 1            | 0
}

pub fn tile_at(column: Int, row: Int) -> Tile {
  require 0 <= column < width and 0 <= row < height

  row * width + column
}

pub fn column_of(tile: Tile) -> Int { tile % width }
pub fn row_of(tile: Tile) -> Int { tile / width }

pub fn distance(from: Tile, to: Tile) -> Int {
  (column_of(from) - column_of(to)).abs() + (row_of(from) - row_of(to)).abs()
}

pub const terrain: List<Terrain> = List.filled_by(tile_count, tile => read_terrain(tile))

fn read_terrain(tile: Tile) -> Terrain {
  symbol = plan[row_of(tile)][column_of(tile)]
  Terrain.all.first_where(kind => kind.symbol == symbol) else panic("the plan has a stray symbol")
}

// The next tile in this direction, if a person or water can get there.
pub fn neighbor(tile: Tile, direction: Direction) -> Tile? {
  column = column_of(tile) + direction.columns
  row = row_of(tile) + direction.rows
  if not (0 <= column < width and 0 <= row < height) { return none }
  next = tile_at(column, row)
  if terrain[next].is_open and not is_fenced(terrain[tile], terrain[next]) { next } else { none }
}

// A low wall parts each park and lot from the streets, so the only way in is from a lane.
fn is_fenced(one: Terrain, other: Terrain) -> Bool {
  (one == :street and other.is_basin()) or (other == :street and one.is_basin())
}

pub fn Terrain.is_basin(self) -> Bool { self is :park | :lot | :gate }

pub const street_names = ["Ridge Road", "Chapel Street", "Market Street", "Water Street"]

// A terrace is a street and the lanes, parks and lots just below it. The top one is 0.
pub fn terrace_of(tile: Tile) -> Int { (row_of(tile) - 2) / 5 }

// The height of each open tile. Water never reaches the others, so theirs is never read.
pub const ground: List<Int> = List.filled_by(tile_count, tile => read_ground(tile))

fn read_ground(tile: Tile) -> Int {
  if not terrain[tile].is_open { return 0 }
  digit = relief[row_of(tile)][column_of(tile)]
  steps = digit.to_digit(16) else panic("an open tile has no height")
  terraces_below = street_names.size - 1 - terrace_of(tile)
  (terraces_below * steps_per_terrace + Int(steps)) * step_height
}

pub const open_tiles: List<Tile> = tiles_where(kind => kind.is_open)

pub const house_count = 17

// The street tile in front of each house's door, from which water gets into its cellar.
pub const doorsteps: List<Tile> = tiles_where(kind => kind == :door).map(door => Tile(door + width))

fn tiles_where(matches: fn(Terrain) -> Bool) -> List<Tile> {
  var tiles = List<Tile>()
  for tile in 0..tile_count {
    if matches(terrain[tile]) { tiles.push(tile) }
  }

  tiles
}

// What happens to the water when a grate is choked. On a slope it runs on by, in a dip it rises
// toward the doors, and in a basin (a park or a parking lot) it's stored.
pub type Site = slope | dip | basin

// `catchment` is about how many tiles of street and lane run to the grate, which is what the pipes
// were sized for. It leaves no room for draining a basin.
pub data Grate { tile: Tile, site: Site, catchment: Size, name: Text }

pub const grate_count = 16
pub type GrateId = Int where 0 <= it < grate_count

pub const grates: [Grate; grate_count] = [
  Grate { tile: tile_at(4, 2), site: :slope, catchment: 10, name: "Ridge Road west" },
  Grate { tile: tile_at(13, 2), site: :dip, catchment: 9, name: "Ridge Road dip" },
  Grate { tile: tile_at(23, 2), site: :slope, catchment: 10, name: "Ridge Road east" },
  Grate { tile: tile_at(2, 6), site: :basin, catchment: 0, name: "Orchard Park" },
  Grate { tile: tile_at(16, 6), site: :basin, catchment: 0, name: "Chapel parking lot" },
  Grate { tile: tile_at(9, 7), site: :dip, catchment: 14, name: "Chapel Street dip" },
  Grate { tile: tile_at(17, 7), site: :slope, catchment: 12, name: "Chapel Street hill" },
  Grate { tile: tile_at(25, 7), site: :dip, catchment: 5, name: "Chapel Street end" },
  Grate { tile: tile_at(21, 11), site: :basin, catchment: 0, name: "Market parking lot" },
  Grate { tile: tile_at(5, 12), site: :slope, catchment: 13, name: "Market Street west" },
  Grate { tile: tile_at(11, 12), site: :dip, catchment: 14, name: "Market Street dip" },
  Grate { tile: tile_at(23, 12), site: :slope, catchment: 9, name: "Market Street east" },
  Grate { tile: tile_at(2, 16), site: :basin, catchment: 0, name: "Bowling Green" },
  Grate { tile: tile_at(17, 16), site: :basin, catchment: 0, name: "Ferry Park" },
  Grate { tile: tile_at(11, 17), site: :dip, catchment: 22, name: "Water Street west" },
  Grate { tile: tile_at(25, 17), site: :dip, catchment: 14, name: "Water Street east" },
]

pub const cover_count = 9
pub type CoverId = Int where 0 <= it < cover_count

// The manhole covers, from the top of the hill down.
pub const covers: [Tile; cover_count] = [
  tile_at(8, 2),
  tile_at(19, 2),
  tile_at(5, 7),
  tile_at(20, 7),
  tile_at(1, 12),
  tile_at(15, 12),
  tile_at(26, 12),
  tile_at(7, 17),
  tile_at(21, 17),
]

pub fn is_ironwork(tile: Tile) -> Bool {
  covers.has(tile) or grates.any(grate => grate.tile == tile)
}

// The player knows grates by letter and covers by number.
pub fn grate_label(grate: GrateId) -> Text { "{Char(u8('a' + grate))}" }
pub fn cover_label(cover: CoverId) -> Text { "{cover + 1}" }

// Where all the rain is, and how it moves in one beat. No other module can add or move a unit.
import ./town { Tile }

pub type Units = Size

// Water gets into a cellar once it's deeper than this at the door.
pub const sill_height = 2 * town.step_height
pub const cellar_capacity = 500
const max_seep = 3

// `streets` has the water on each tile, which includes the parks and the parking lots.
pub type Flood {
  pub readonly fallen: Units = 0,
  pub readonly streets: [Units; town.tile_count] = [0; town.tile_count],
  pub readonly cellars: [Units; town.house_count] = [0; town.house_count],
}
  // No rain goes missing, and none appears.
  claim @fallen == @streets.sum() + @cellars.sum()

pub fn Flood.new() -> Flood { Flood {} }

pub fn Flood.advance(edit self, rain: Units) {
  claim @fallen == old @fallen + rain

  rain_on(edit @streets, @fallen, rain)
  @fallen += rain

  // Twice, so that a lane can carry a cloudburst without backing up.
  run_downhill(edit @streets)
  run_downhill(edit @streets)
  seep(edit @streets, edit @cellars)
}

// The tiles that take turns to get a unit of rain. A street is listed more often than a basin,
// because the roofs and gardens beside it shed their rain onto it.
const catchment: List<Tile> = town.open_tiles + shedding_tiles + shedding_tiles
const shedding_tiles: List<Tile> = town.open_tiles.filter(tile => not town.terrain[tile].is_basin())

fn rain_on(edit streets: [Units; town.tile_count], fallen_before: Units, rain: Units) {
  claim streets.sum() == (old streets).sum() + rain

  for unit in 0..rain {
    streets[catchment[(fallen_before + unit) % catchment.size]] += 1
  }
}

// Each pair of tiles that water can cross between, listed once.
const crossings: List<(Tile, Tile)> = town.open_tiles.flat_map(tile => {
  [town.Direction.right, :down].filter_map(direction => (tile, try town.neighbor(tile, direction)))
})

// Every amount is worked out from the depths at the start, so that water is no faster in the
// direction in which the crossings are listed.
fn run_downhill(edit streets: [Units; town.tile_count]) {
  claim streets.sum() == (old streets).sum()

  depths = copy streets
  for (one, other) in crossings {
    one_is_higher = town.ground[one] + depths[one] > town.ground[other] + depths[other]
    (from, to) = if one_is_higher { (one, other) } else { (other, one) }
    wanted = outflow(town.ground[from], depths[from], town.ground[to], depths[to])
    amount = min(wanted, streets[from])
    streets[from] -= amount
    streets[to] += amount
  }
}

// How much water runs from a tile to a neighbor. It's at most a quarter of the difference in their
// levels, because a tile has four neighbors, and a pond would slosh if they gave it more.
fn outflow(ground: Int, depth: Units, next_ground: Int, next_depth: Units) -> Units {
  // Water never runs uphill, or leaves its neighbor with the higher level.
  claim result == 0 or ground + depth - result >= next_ground + next_depth + result

  drop = ground + depth - (next_ground + next_depth)
  if drop <= 0 { 0 } else { min(drop / 4, depth.ceil_div(2)) }
}

fn seep(edit streets: [Units; town.tile_count], edit cellars: [Units; town.house_count]) {
  claim streets.sum() + cellars.sum() == (old streets).sum() + (old cellars).sum()

  for house in 0..town.house_count {
    doorstep = town.doorsteps[house]
    over_sill = streets[doorstep] - sill_height
    amount = min(min(over_sill, max_seep), cellar_capacity - cellars[house])
    if amount > 0 {
      streets[doorstep] -= amount
      cellars[house] += amount
    }
  }
}

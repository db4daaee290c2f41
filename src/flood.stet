// Where all the rain is, and how it moves in one beat. No other module can add or move a unit.
import ./network { Network }
import ./town { CoverId, Tile }

pub type Units = Size

// Water gets into a cellar once it's deeper than this at the door.
pub const sill_height = 2 * town.step_height
pub const cellar_capacity = 500
const max_seep = 3

// A sandbag raises its tile by this much, which is enough to turn a lane in at a gate.
const sandbag_height = 5 * town.step_height

// The pump stands on `tile`, with its hose in the manhole `hose`.
pub data Pump { tile: Tile, hose: CoverId }
const pump_flow = 30

pub type ByTile = [Units; town.tile_count]
pub type ByGrate = [Units; town.grate_count]
pub type ByCover = [Units; town.cover_count]
pub type ByHouse = [Units; town.house_count]

pub type Flood {
  pub readonly network: Network,
  pub readonly fallen: Units = 0,

  // The four places where rain can be. The streets include the parks and the parking lots.
  pub readonly streets: ByTile = [0; town.tile_count],
  pub readonly pipes: ByCover = [0; town.cover_count],
  pub readonly cellars: ByHouse = [0; town.house_count],
  pub readonly river: Units = 0,

  // What went down each grate and the hose in the last beat, and what burst from each manhole.
  pub readonly swallowed: ByGrate = [0; town.grate_count],
  pub readonly pumped: Units = 0,
  pub readonly pumped_into: CoverId? = none,  // where the hose was then, though it may have moved
  pub readonly spouts: ByCover = [0; town.cover_count],
}
  // No rain goes missing, and none appears.
  claim @fallen == @streets.sum() + @pipes.sum() + @cellars.sum() + @river

  // A pipe never keeps more than it can hold, and one that has just burst is still brim full.
  claim every cover in 0..town.cover_count {
    @pipes[cover] <= @network.pipes[cover].capacity
      and (@spouts[cover] == 0 or @pipes[cover] == @network.pipes[cover].capacity)
  }

  // Whatever was pumped went into some manhole.
  claim @pumped == 0 or @pumped_into is not none

  // A cellar holds 500 units at most, and never drains.
  claim every units in @cellars { units <= 500 }
  claim every method { none_drained(old @cellars, @cellars) }

  // Water never gets into a cellar without leaving that house in danger, which the screen warns of.
  claim every method {
    every house in 0..town.house_count {
      if @cellars[house] > (old @cellars)[house] { @endangers(town.doorsteps[house]) }
    }
  }

  claim every method { @network == old @network }

pub spec fn none_drained(earlier: ByHouse, later: ByHouse) -> Bool {
  every house in 0..town.house_count { later[house] >= earlier[house] }
}

pub fn Flood.new(network: Network) -> Flood { Flood { network } }

// `intakes` is the most that each grate can swallow in this beat.
pub fn Flood.advance(
  edit self,
  rain: Units,
  intakes: ByGrate,
  sandbags: [Tile],
  pump: Pump? = none,
) {
  claim @fallen == old @fallen + rain

  // The spouts are the only water that comes back up.
  claim @pipes.sum() + @river
    == (old @pipes).sum() + old @river + @swallowed.sum() + @pumped - @spouts.sum()
  claim @river >= old @river
  claim every grate in 0..town.grate_count { @swallowed[grate] <= intakes[grate] }

  // The pump moves the water that the grates have left on its tile, up to 30 units.
  claim @pumped
    == if pump is some(running) {
      runoff = after_runoff(old @streets, old @fallen, rain, sandbags)
      min(runoff[running.tile] - at_grate(@swallowed, running.tile), 30)
    } else {
      0
    }

  claim @pumped_into == pump?.hose

  // A pipe's load is what it held, plus what its grates, the hose and the pipes above gave it, less
  // what it passed on. Its manhole spouts exactly the part of that load that it can't hold.
  claim every cover in 0..town.cover_count {
    load = load_on(@network, old @pipes, @swallowed, pump, @pumped, cover)
    @spouts[cover] == max(load - @network.pipes[cover].capacity, 0)
      and @pipes[cover] == load - @spouts[cover]
  }

  // Once the rain has run off, a tile gains only its own cover's spout, and loses only what its own
  // grate, its own cellar and a pump that stands on it took.
  claim every tile in 0..town.tile_count {
    @streets[tile]
      == after_runoff(old @streets, old @fallen, rain, sandbags)[tile]
        + at_cover(@spouts, tile)
        - at_grate(@swallowed, tile)
        - at_pump(pump, @pumped, tile)
        - (at_door(@cellars, tile) - at_door(old @cellars, tile))
  }

  @streets = after_runoff(@streets, @fallen, rain, sandbags)
  @fallen += rain
  @swallowed = swallow(@network, intakes, edit @streets, edit @pipes)
  @pumped = run_pump(pump, edit @streets, edit @pipes)
  @pumped_into = pump?.hose
  @river += carry(@network, edit @pipes)
  @spouts = burst(@network, edit @pipes, edit @streets)
  seep(edit @streets, edit @cellars)
}

// Lets a beat pass with no rain, and returns whether that left all the water as it found it.
pub fn Flood.settle(edit self, intakes: ByGrate, sandbags: [Tile]) -> Bool {
  claim result == is_same_water(old self, self)
  claim if result { @is_at_rest(intakes, sandbags) }

  found = (@streets, @pipes, @cellars, @river)
  @advance(0, intakes, sandbags)
  found == (@streets, @pipes, @cellars, @river)
}

// Every tile, pipe and cellar, and the river, has the same in both.
pub spec fn is_same_water(one: Flood, other: Flood) -> Bool {
  one.streets == other.streets
    and one.pipes == other.pipes
    and one.cellars == other.cellars
    and one.river == other.river
}

// A beat with no rain would leave all the water where it is.
pub spec fn Flood.is_at_rest(self, intakes: ByGrate, sandbags: [Tile]) -> Bool {
  is_same_water(self, @after_dry_beat(intakes, sandbags))
}

// Water that's at rest stays so, however long anyone waits. Nothing calls this, since it's only
// here to be proved.
pub fn stays_at_rest(
  flood: Flood,
  intakes: ByGrate,
  sandbags: [Tile],
  beats: Size,
) -> ProofOnly<Bool> {
  proved require flood.is_at_rest(intakes, sandbags)
  claim result

  var later = copy flood
  for _ in 0..beats {
    // Each beat starts from the same water, pipes and rain, so it does what the first did.
    invariant is_same_water(flood, later)
      and later.network == flood.network
      and later.fallen == flood.fallen

    later.advance(0, intakes, sandbags)
  }

  proof_only(is_same_water(flood, later))
}

fn Flood.after_dry_beat(self, intakes: ByGrate, sandbags: [Tile]) -> Flood {
  var later = copy self
  later.advance(0, intakes, sandbags)
  later
}

// What a pipe is left to hold at the end of a beat that began with `held` in the pipes.
spec fn load_on(
  network: Network,
  held: ByCover,
  swallowed: ByGrate,
  pump: Pump?,
  pumped: Int,
  cover: CoverId,
) -> Int {
  fed = range_list(0, town.cover_count)
    .map(pipe => held[pipe] + fed_to(network, swallowed, pipe) + hosed_to(pump, pumped, pipe))
  fed[cover] + passed_to(network, fed, cover, 0) - passed_on(network, fed, cover)
}

// What a pipe gets from its own grates.
spec fn fed_to(network: Network, swallowed: ByGrate, cover: Int) -> Int {
  range_list(0, town.grate_count)
    .sum(grate => if network.feeds[grate] == cover { swallowed[grate] } else { 0 })
}

spec fn hosed_to(pump: Pump?, pumped: Int, cover: Int) -> Int {
  if pump is some(running) and running.hose == cover { pumped } else { 0 }
}

spec fn passed_on(network: Network, pipes: [Int], cover: CoverId) -> Int {
  min(pipes.get(cover) else 0, network.pipes[cover].flow)
}

// What a pipe gets from those that run into it, counting the pipes from `first` on.
spec fn passed_to(network: Network, pipes: [Int], cover: CoverId, first: Size) -> Int {
  range_list(first, town.cover_count).sum(above => {
    if network.pipes[above].outlet == :cover(cover) { passed_on(network, pipes, above) } else { 0 }
  })
}

// Each of these picks out the amount that belongs to one tile, which is 0 for most.
spec fn at_cover(amounts: ByCover, tile: Int) -> Int {
  range_list(0, town.cover_count)
    .sum(cover => if town.covers[cover] == tile { amounts[cover] } else { 0 })
}

spec fn at_grate(amounts: ByGrate, tile: Int) -> Int {
  range_list(0, town.grate_count)
    .sum(grate => if town.grates[grate].tile == tile { amounts[grate] } else { 0 })
}

spec fn at_pump(pump: Pump?, pumped: Int, tile: Int) -> Int {
  if pump is some(running) and running.tile == tile { pumped } else { 0 }
}

spec fn at_door(amounts: ByHouse, tile: Int) -> Int {
  range_list(0, town.house_count)
    .sum(house => if town.doorsteps[house] == tile { amounts[house] } else { 0 })
}

// The part of the water on the streets that's in the parks and the parking lots, gates included.
pub fn Flood.stored(self) -> Units {
  town.open_tiles.sum(tile => if town.terrain[tile].is_basin() { @streets[tile] } else { 0 })
}

pub fn Flood.dry_cellars(self) -> Size { @cellars.count(units => units == 0) }

// Whether this tile is a doorstep whose water may be getting into the cellar. Level with the sill
// counts, because that's where a cellar leaves the water when it takes all that's over.
pub fn Flood.endangers(self, tile: Tile) -> Bool {
  @streets[tile] >= sill_height and town.doorsteps.has(tile)
}

// How hard a pipe is working, as its cover shows.
pub type Strain = quiet | rattling | bursting

// A cover rattles once its pipe is over half full.
pub fn Flood.strain(self, cover: CoverId) -> Strain {
  claim (result == :bursting) == (@spouts[cover] > 0)

  if @spouts[cover] > 0 { return :bursting }
  if 2 * @pipes[cover] > @network.pipes[cover].capacity { :rattling } else { :quiet }
}

// All that can be told of the pipes without listening. The drawing takes this in place of reading
// them, which is how it's proved to give nothing else away.
pub data Signs {
  strains: [Strain; town.cover_count],
  running: [Bool; town.grate_count],  // the grates that took water in the last beat
  in_pipes: Units,
}

pub fn Flood.signs(self) -> Signs {
  claim every cover in 0..town.cover_count { result.strains[cover] == @strain(cover) }
  claim every grate in 0..town.grate_count { result.running[grate] == (@swallowed[grate] > 0) }
  claim result.in_pipes == @pipes.sum()

  var strains = [Strain.quiet; town.cover_count]
  for cover in 0..town.cover_count { strains[cover] = @strain(cover) }
  var running = [false; town.grate_count]
  for grate, units in @swallowed { running[grate] = units > 0 }
  Signs { strains, running, in_pipes: @pipes.sum() }
}

// The streets once a beat's rain has fallen on them and run downhill.
fn after_runoff(
  take streets: ByTile,
  fallen_before: Units,
  rain: Units,
  sandbags: [Tile],
) -> ByTile {
  claim result.sum() == (old streets).sum() + rain

  rain_on(edit streets, fallen_before, rain)

  var ground = copy town.ground
  for tile in sandbags { ground[tile] += sandbag_height }

  // Twice, so that a lane can carry a cloudburst without backing up.
  run_downhill(ground, edit streets)
  run_downhill(ground, edit streets)
  streets
}

// The tiles that take turns to get a unit of rain. A street is listed more often than a basin,
// because the roofs and gardens beside it shed their rain onto it.
const catchment: List<Tile> = town.open_tiles + shedding_tiles + shedding_tiles
const shedding_tiles: List<Tile> = town.open_tiles.filter(tile => not town.terrain[tile].is_basin())

fn rain_on(edit streets: ByTile, fallen_before: Units, rain: Units) {
  claim streets.sum() == (old streets).sum() + rain

  for unit in 0..rain {
    streets[catchment[(fallen_before + unit) % catchment.size]] += 1
  }
}

// Each pair of tiles that water can cross between, listed once.
const crossings: List<(Tile, Tile)> = town.open_tiles.flat_map(tile => {
  [town.Direction.right, :down].filter_map(direction => (tile, try town.neighbor(tile, direction)))
})

// Every amount is worked out from the depths at the start, so that water is no faster in the
// direction in which the crossings are listed.
fn run_downhill(ground: [Int], edit streets: ByTile) {
  claim streets.sum() == (old streets).sum()

  depths = copy streets
  for (one, other) in crossings {
    one_is_higher = ground[one] + depths[one] > ground[other] + depths[other]
    (from, to) = if one_is_higher { (one, other) } else { (other, one) }
    wanted = outflow(ground[from], depths[from], ground[to], depths[to])
    amount = min(wanted, streets[from])
    streets[from] -= amount
    streets[to] += amount
  }
}

// How much water runs from a tile to a neighbor. It's at most a quarter of the difference in their
// levels, because a tile has four neighbors, and a pond would slosh if they gave it more.
fn outflow(ground: Int, depth: Units, next_ground: Int, next_depth: Units) -> Units {
  // Water never runs uphill, or leaves its neighbor with the higher level.
  claim result == 0 or ground + depth - result >= next_ground + next_depth + result

  drop = ground + depth - (next_ground + next_depth)
  if drop <= 0 { 0 } else { min(drop / 4, depth.ceil_div(2)) }
}

// Returns what each grate took. A grate doesn't care how full its pipe is, which is the trouble.
fn swallow(
  network: Network,
  intakes: ByGrate,
  edit streets: ByTile,
  edit pipes: ByCover,
) -> ByGrate {
  claim streets.sum() == (old streets).sum() - result.sum()
  claim pipes.sum() == (old pipes).sum() + result.sum()
  claim every grate in 0..town.grate_count { result[grate] <= intakes[grate] }
  claim every cover in 0..town.cover_count {
    pipes[cover] == (old pipes)[cover] + fed_to(network, result, cover)
  }

  claim every tile in 0..town.tile_count {
    streets[tile] == (old streets)[tile] - at_grate(result, tile)
  }

  var swallowed: ByGrate = [0; town.grate_count]
  for grate in 0..town.grate_count {
    tile = town.grates[grate].tile
    amount = min(intakes[grate], streets[tile])
    streets[tile] -= amount
    pipes[network.feeds[grate]] += amount
    swallowed[grate] += amount
  }

  swallowed
}

// Returns what the pump moved. Like a grate, it doesn't care how full the pipe is.
fn run_pump(pump: Pump?, edit streets: ByTile, edit pipes: ByCover) -> Units {
  Pump { tile, hose } = pump else return 0
  amount = min(pump_flow, streets[tile])
  streets[tile] -= amount
  pipes[hose] += amount
  amount
}

// Returns what reached the river. The lowest pipes go first, so water passes through one in a beat.
fn carry(network: Network, edit pipes: ByCover) -> Units {
  claim pipes.sum() == (old pipes).sum() - result
  claim every cover in 0..town.cover_count {
    pipes[cover]
      == (old pipes)[cover]
        + passed_to(network, old pipes, cover, 0)
        - passed_on(network, old pipes, cover)
  }

  var to_river: Units = 0
  for cover in reverse 0..town.cover_count {
    invariant every above in 0..cover { pipes[above] == (old pipes)[above] }
    invariant every pipe in 0..town.cover_count {
      pipes[pipe]
        == (old pipes)[pipe]
          + passed_to(network, old pipes, pipe, cover)
          - if pipe >= cover { passed_on(network, old pipes, pipe) } else { 0 }
    }

    amount = min(pipes[cover], network.pipes[cover].flow)
    pipes[cover] -= amount
    match network.pipes[cover].outlet {
      :river => to_river += amount
      :cover(next) => pipes[next] += amount
    }
  }

  to_river
}

// Returns what came out of each manhole.
fn burst(network: Network, edit pipes: ByCover, edit streets: ByTile) -> ByCover {
  // A manhole bursts exactly when its pipe is overloaded, and only the excess comes out.
  claim every cover in 0..town.cover_count {
    result[cover] == max((old pipes)[cover] - network.pipes[cover].capacity, 0)
      and pipes[cover] == (old pipes)[cover] - result[cover]
  }

  claim pipes.sum() == (old pipes).sum() - result.sum()
  claim streets.sum() == (old streets).sum() + result.sum()
  claim every tile in 0..town.tile_count {
    streets[tile] == (old streets)[tile] + at_cover(result, tile)
  }

  var spouts: ByCover = [0; town.cover_count]
  for cover in 0..town.cover_count {
    excess = pipes[cover] - network.pipes[cover].capacity
    if excess > 0 {
      pipes[cover] -= excess
      streets[town.covers[cover]] += excess
      spouts[cover] += excess
    }
  }

  spouts
}

fn seep(edit streets: ByTile, edit cellars: ByHouse) {
  claim streets.sum() + cellars.sum() == (old streets).sum() + (old cellars).sum()
  claim every tile in 0..town.tile_count {
    streets[tile] + at_door(cellars, tile) == (old streets)[tile] + at_door(old cellars, tile)
  }

  claim none_drained(old cellars, cellars)
  claim every house in 0..town.house_count {
    cellars[house] <= max((old cellars)[house], cellar_capacity)
  }

  claim every house in 0..town.house_count {
    if cellars[house] > (old cellars)[house] { streets[town.doorsteps[house]] >= sill_height }
  }

  for house in 0..town.house_count {
    doorstep = town.doorsteps[house]
    over_sill = streets[doorstep] - sill_height
    amount = min(min(over_sill, max_seep), cellar_capacity - cellars[house])
    if amount > 0 {
      streets[doorstep] -= amount
      spec before = cellars
      cellars[house] += amount
      prove every tile in 0..town.tile_count {
        at_door(cellars, tile) == at_door(before, tile) + if tile == doorstep { amount } else { 0 }
      }
    }
  }
}

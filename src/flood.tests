import ./network { Pipe, culvert_of, network_for, network_of }

fn streets_with(tile: Tile, depth: Units) -> ByTile {
  var streets: ByTile = [0; town.tile_count]
  streets[tile] = depth
  streets
}

fn in_basins(streets: [Units]) -> Int {
  town.open_tiles.sum(tile => if town.terrain[tile].is_basin() { streets[tile] } else { 0 })
}

fn flood_for(seed: u32) -> Flood { Flood.new(network_for(seed)) }

// The same water in other pipes, which have to hold as much.
pub fn flood_over(flood: Flood, network: Network) -> Flood { Flood { ..flood, network } }

// The same water, with this much more in every cellar.
pub fn flood_soaked(flood: Flood, units: Units) -> Flood {
  var cellars = copy flood.cellars
  for edit held in cellars { held += units }
  Flood { ..flood, cellars, fallen: flood.fallen + units * town.house_count }
}

// The same water, with this much more on every open tile.
pub fn flood_deepened(flood: Flood, units: Units) -> Flood {
  var streets = copy flood.streets
  for tile in town.open_tiles { streets[tile] += units }
  Flood { ..flood, streets, fallen: flood.fallen + units * town.open_tiles.size }
}

const all_clear: ByGrate = [40; town.grate_count]
const all_choked: ByGrate = [0; town.grate_count]

data Shower { rain: u16, intakes: [u8; town.grate_count], sandbags: List<Tile>, pump: Pump? }

test "all the rain is somewhere, and only on open ground" (seed: u32, showers: List<Shower>) {
  var flood = flood_for(seed)
  for shower in showers {
    var intakes = all_choked
    for grate, intake in shower.intakes { intakes[grate] = intake }
    flood.advance(shower.rain, intakes, shower.sandbags, shower.pump)
  }

  on_streets = town.open_tiles.sum(tile => flood.streets[tile])
  elsewhere = flood.pipes.sum() + flood.cellars.sum() + flood.river
  expect on_streets + elsewhere == showers.sum(shower => Int(shower.rain))
}

test "choked grates keep the pipes empty" {
  var flood = flood_for(1)
  for _ in 0..300 { flood.advance(200, all_choked, []) }
  expect flood.pipes.sum() == 0 and flood.river == 0 and flood.cellars.sum() > 0
}

test "a drizzle goes to the river without a rattle" {
  var flood = flood_for(u32(each(0..10)))
  for _ in 0..300 {
    flood.advance(20, all_clear, [])
    for cover in 0..town.cover_count { expect flood.strain(cover) == :quiet }
  }

  expect flood.river > flood.fallen / 2 and flood.cellars.sum() == 0
}

test "clearing a ponded street's grate makes a manhole rattle, and then burst" {
  var flood = flood_for(1), intakes = all_choked
  for _ in 0..300 { flood.advance(200, intakes, []) }
  chapel_end = 7  // In this network it feeds a small pipe under Market Street.
  intakes[chapel_end] = 40
  var strains = List<Strain>()
  for _ in 0..60 {
    flood.advance(0, intakes, [])
    strains.push_unique(flood.strain(flood.network.feeds[chapel_end]))
  }

  expect strains == [:quiet, :rattling, :bursting]
}

test "a full pipe holds, and one more unit comes out at its own cover" {
  network = network_for(1)
  cover = each(0..town.cover_count)
  extra = each(0, 1)
  var pipes: ByCover = [0; town.cover_count], streets = streets_with(0, 0)
  for id, pipe in network.pipes { pipes[id] = pipe.capacity }
  pipes[cover] += extra
  expect burst(network, edit pipes, edit streets).sum() == extra
  expect streets == streets_with(town.covers[cover], extra)
}

test "in a whole beat, a pipe that's fed to the brim holds, and any more lands on its own cover" {
  var flood = flood_for(1), intakes = all_choked
  grate = each(0..town.grate_count)
  extra = each(0, 1, 150)
  cover = flood.network.feeds[grate]
  pipe = flood.network.pipes[cover]
  flood = Flood { ..flood, streets: streets_with(town.grates[grate].tile, 90_000), fallen: 90_000 }
  var choked = copy flood
  choked.advance(0, all_choked, [])

  intakes[grate] = pipe.capacity + pipe.flow + extra
  flood.advance(0, intakes, [])
  expect flood.pipes[cover] == pipe.capacity
  expect flood.spouts[cover] == extra and flood.spouts.sum() == extra
  expect flood.streets[town.covers[cover]] == choked.streets[town.covers[cover]] + extra
  expect flood.strain(cover) == if extra > 0 { :bursting } else { :rattling }
}

test "a pipe passes its flow to its own outlet" {
  network = network_for(1)
  cover = each(0..town.cover_count)
  pipe = network.pipes[cover]
  var pipes: ByCover = [0; town.cover_count]
  pipes[cover] = pipe.capacity
  to_river = carry(network, edit pipes)
  expect pipes[cover] == pipe.capacity - pipe.flow
  expect (if pipe.outlet is :cover(next) { pipes[next] } else { to_river }) == pipe.flow
}

test "water from the top of Ridge Road runs past the park, and ends in the dip on Chapel Street" {
  var streets = streets_with(town.tile_at(0, 2), 200)
  for _ in 0..200 { run_downhill(town.ground, edit streets) }
  expect streets[town.tile_at(8, 7)..=town.tile_at(11, 7)].sum() == 200
  expect in_basins(streets) == 0
}

test "a pond comes to rest, nearly level" {
  var streets = streets_with(town.tile_at(2, 4), 1000)
  for _ in 0..500 { run_downhill(town.ground, edit streets) }
  rested = copy streets
  run_downhill(town.ground, edit streets)
  expect streets == rested
  expect (streets[town.tile_at(0, 3)] - streets[town.tile_at(4, 6)]).abs() <= 21
}

test "a cellar takes only what's over the sill, until it's full" {
  doorstep = town.doorsteps[0]
  var streets = streets_with(doorstep, sill_height + 4), cellars = flood_for(0).cellars
  for _ in 0..5 { seep(edit streets, edit cellars) }
  expect streets[doorstep] == sill_height and cellars[0] == 4 and cellars.sum() == 4

  streets[doorstep] = 5000
  for _ in 0..500 { seep(edit streets, edit cellars) }
  expect cellars[0] == cellar_capacity
}

test "a sandbag below any gate turns its lane's water into the basin" {
  gate = each(town.open_tiles.filter(tile => town.terrain[tile] == :gate))
  lane = if town.terrain[gate + 1] == :lane { gate + 1 } else { gate - 1 }
  var open = flood_for(1), dammed = flood_for(1)
  for _ in 0..200 {
    open.advance(150, all_choked, [])
    dammed.advance(150, all_choked, [lane + town.width])
  }

  expect in_basins(dammed.streets) > in_basins(open.streets) + 1000
}

test "a sandbag on a doorstep keeps that cellar dry while its neighbor floods" {
  var flood = flood_for(1)
  for _ in 0..200 { flood.advance(150, all_choked, [town.tile_at(12, 2)]) }
  expect town.doorsteps[1..=2] == [town.tile_at(12, 2), town.tile_at(14, 2)]
  expect flood.cellars[1] == 0 and flood.cellars[2] > 0
}

const in_chapel_lot = town.tile_at(16, 5)

// The Chapel parking lot is ponded up to the sill of its gate, and all else is dry.
fn ponded(network: Network) -> Flood {
  var streets = streets_with(0, 0)
  for column in 14..20 {
    for row in 3..7 { streets[town.tile_at(column, row)] = town.step_height }
  }

  Flood { network, streets, fallen: streets.sum() }
}

test "the pump fills a small pipe, which rattles after 10 beats and bursts in the 20th" {
  laid = network_for(1)
  var pipes = copy laid.pipes
  pipes[3] = Pipe { ..pipes[3], flow: 10, capacity: 380 }
  var flood = ponded(network_of(pipes, laid.feeds))
  for beat in 1..=20 {
    flood.advance(0, all_choked, [], Pump { tile: in_chapel_lot, hose: 3 })
    expect flood.pumped == 30 and flood.pipes[3] == min(20 * beat, 380)
    expect flood.spouts[3] == if beat == 20 { 20 } else { 0 }
    expect flood.strain(3) == match beat {
      1..=9 => :quiet
      10..=19 => :rattling
      else => :bursting
    }
  }
}

test "what's pumped into the culvert reaches the river in the same beat" {
  var flood = ponded(network_for(u32(each(0..10))))
  pump = Pump { tile: in_chapel_lot, hose: culvert_of(flood.network) }
  stored = flood.stored()
  for beat in 1..=20 {
    flood.advance(0, all_choked, [], pump)
    expect flood.stored() == stored - 30 * beat and flood.river == 30 * beat
    expect flood.pipes.sum() == 0
  }
}

test "on a dry doorstep the pump moves nothing, and the wet cellar keeps its water" {
  var cellars: ByHouse = [0; town.house_count]
  cellars[0] = 100
  var flood = Flood { ..flood_for(1), cellars, fallen: 100 }
  flood.advance(0, all_choked, [], Pump { tile: town.doorsteps[0], hose: 0 })
  expect flood.pumped == 0 and flood.cellars == cellars and flood.river == 0
}

test "the pump takes a puddle whole, and no more than 30 of a pond" {
  (depth, moved) = each((1, 1), (29, 29), (30, 30), (31, 30))
  var streets = streets_with(in_chapel_lot, depth), pipes: ByCover = [0; town.cover_count]
  expect run_pump(Pump { tile: in_chapel_lot, hose: 3 }, edit streets, edit pipes) == moved
  expect streets == streets_with(in_chapel_lot, depth - moved) and pipes[3] == moved
}

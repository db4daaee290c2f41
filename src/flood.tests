fn streets_with(tile: Tile, depth: Units) -> [Units; town.tile_count] {
  var streets: [Units; town.tile_count] = [0; town.tile_count]
  streets[tile] = depth
  streets
}

fn in_basins(streets: [Units]) -> Int {
  town.open_tiles.sum(tile => if town.terrain[tile].is_basin() { streets[tile] } else { 0 })
}

test "all the rain is somewhere, and only on open ground" (showers: List<u8>) {
  var flood = Flood.new()
  for rain in showers { flood.advance(rain) }
  on_streets = town.open_tiles.sum(tile => flood.streets[tile])
  expect on_streets + flood.cellars.sum() == showers.sum(rain => Int(rain))
}

test "water from the top of Ridge Road runs past the park, and ends in the dip on Chapel Street" {
  var streets = streets_with(town.tile_at(0, 2), 200)
  for _ in 0..200 { run_downhill(edit streets) }
  expect streets[town.tile_at(8, 7)..=town.tile_at(11, 7)].sum() == 200
  expect in_basins(streets) == 0
}

test "a pond comes to rest, nearly level" {
  var streets = streets_with(town.tile_at(2, 4), 1000)
  for _ in 0..500 { run_downhill(edit streets) }
  rested = copy streets
  run_downhill(edit streets)
  expect streets == rested
  expect (streets[town.tile_at(0, 3)] - streets[town.tile_at(4, 6)]).abs() <= 21
}

test "a cellar takes only what's over the sill, until it's full" {
  doorstep = town.doorsteps[0]
  var streets = streets_with(doorstep, sill_height + 4), cellars = Flood.new().cellars
  for _ in 0..5 { seep(edit streets, edit cellars) }
  expect streets[doorstep] == sill_height and cellars[0] == 4 and cellars.sum() == 4

  streets[doorstep] = 5000
  for _ in 0..500 { seep(edit streets, edit cellars) }
  expect cellars[0] == cellar_capacity
}

test "the plan and the relief line up" {
  expect plan.size == height and plan.all(row => row.size == width)
  for row, line in relief {
    expect line.size == width
    for column in 0..width {
      expect (line[column] != ' ') == terrain[tile_at(column, row)].is_open
    }
  }
}

test "every open tile can be reached on foot" {
  var reached = Set.of([open_tiles[0]]), frontier: List<Tile> = [open_tiles[0]]
  while frontier.pop() is some(tile) {
    for direction in Direction.all {
      if neighbor(tile, direction) is some(next) and reached.add(next) { frontier.push(next) }
    }
  }

  expect reached == Set.of(open_tiles)
}

test "doors and covers are on streets, and each grate is on the kind of site that it names" {
  expect doorsteps.size == house_count and doorsteps.all(tile => terrain[tile] == :street)
  expect covers.all(tile => terrain[tile] == :street)
  for grate in grates {
    has_way_down = Direction.all.any(direction => {
      neighbor(grate.tile, direction) is some(next) and ground[next] < ground[grate.tile]
    })

    expect has_way_down == (grate.site == :slope)
    expect (terrain[grate.tile] is :park | :lot) == (grate.site == :basin)
  }
}

// The flood's claims rely on this to say whose water a tile gains or loses.
test "a cover has its tile to itself, and no two grates or two doors share one" {
  (drains, doors) = (Set.of(grates.map(grate => grate.tile)), Set.of(doorsteps))
  expect Set.of(covers).size == cover_count
  expect drains.size == grate_count and doors.size == house_count
  expect covers.all(tile => not drains.has(tile) and not doors.has(tile))
}

// The claims about what can be seen and heard measure with this too.
test "distance counts the steps across and down, and doesn't wrap" {
  expect distance(tile_at(8, 2), tile_at(5, 7)) == 8 and distance(tile_at(5, 7), tile_at(8, 2)) == 8
  expect distance(tile_at(27, 2), tile_at(0, 3)) == 28 and distance(covers[0], covers[0]) == 0
}

test "the edge of the map doesn't wrap" {
  expect neighbor(tile_at(0, 2), :left) is none and neighbor(tile_at(27, 2), :right) is none
  expect neighbor(tile_at(6, 2), :down) == tile_at(6, 3)
}

test "a park is entered by its gate, and not from the street" {
  expect neighbor(tile_at(6, 3), :left) == tile_at(5, 3)
  expect neighbor(tile_at(5, 2), :down) is none and neighbor(tile_at(2, 6), :down) is none
}

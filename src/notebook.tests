import ./network { network_for }

// In this network, cover 1 takes grate b and runs to cover 3, and so does cover 2 with grate c.
fn flood_after(beats: Size, rain: Size, intake: Size) -> Flood {
  var flood = Flood.new(network_for(41))
  for _ in 0..beats { flood.advance(rain, [intake; town.grate_count], []) }
  flood
}

test "listening gives the outlet, then each running grate, and nothing about other covers" {
  flood = flood_after(50, 150, 40)
  var notebook = Notebook.new()
  expect notebook.listen(flood, 0) == :outlet(0, :cover(2))
  expect notebook.listen(flood, 0) == :feed(1, 0)
  expect notebook.listen(flood, 0) is none
  expect notebook.flows[0] == 6 and notebook.route_from(0) == [0, 2]
  expect notebook.outlets.count(outlet => outlet is not none) == 1
}

test "a choked grate can't be heard" {
  flood = flood_after(50, 150, 0)
  var notebook = Notebook.new()
  for _ in 0..5 { _ = notebook.listen(flood, 0) }
  expect notebook.feeds.all(feed => feed is none)
}

test "a rattle gives one clue at a time, to someone who's near enough" {
  flood = flood_after(300, 230, 40)
  expect flood.strain(2) != :quiet
  var near = Notebook.new(), far = Notebook.new(), clues = List<(Int, Finding)>()
  for beat in 1..=2 * beats_per_clue {
    if near.watch(flood, town.tile_at(2, 11)) is some(clue) and clue is :outlet(_, :cover(2)) {
      clues.push((beat, clue))
    }

    _ = far.watch(flood, town.tile_at(18, 7))
  }

  expect clues == [(6, :outlet(0, :cover(2))), (12, :outlet(1, :cover(2)))]
  expect far.outlets[0] is none and far.outlets[1] is none
}

test "a quiet cover gives nothing away" {
  flood = flood_after(100, 20, 40)
  var notebook = Notebook.new()
  for _ in 0..50 { expect notebook.watch(flood, town.covers[2]) is none }
}

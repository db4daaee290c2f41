fn network_for(seed: u32) -> Network {
  var rng = random.new(seed)
  Network.new(edit rng)
}

// For tests that need a network that no seed lays.
pub fn network_of(pipes: [Pipe; town.cover_count], feeds: [CoverId; town.grate_count]) -> Network {
  Network { pipes, feeds }
}

test "water from every grate goes downhill, and reaches the river from Water Street" (seed: u32) {
  network = network_for(seed)
  for id, grate in town.grates {
    var cover = network.feeds[id]
    expect town.terrace_of(town.covers[cover]) >= town.terrace_of(grate.tile)
    while network.pipes[cover].outlet is :cover(next) {
      expect town.ground[town.covers[next]] < town.ground[town.covers[cover]]
      cover = next
    }

    expect town.street_names[town.terrace_of(town.covers[cover])] == "Water Street"
  }
}

test "every pipe carries something" (seed: u32) {
  expect network_for(seed).pipes.all(pipe => 0 < pipe.flow < pipe.capacity)
}

test "a seed always gives the same network, and other seeds give others" {
  expect network_for(1) == network_for(1)
  for seed in 2..50 { expect network_for(u32(seed)) != network_for(1) }
}

// The pipes that are laid for the storm with this number.
pub fn network_for(seed: u32) -> Network {
  var rng = random.new(seed)
  Network.new(edit rng)
}

// For tests that need a network that no seed lays.
pub fn network_of(pipes: [Pipe; town.cover_count], feeds: [CoverId; town.grate_count]) -> Network {
  Network { pipes, feeds }
}

pub fn culvert_of(network: Network) -> CoverId {
  network.pipes[..7].find_where(pipe => pipe.outlet == :river) else panic("there's no culvert")
}

test "water from every grate goes downhill, to Water Street or the culvert" (seed: u32) {
  network = network_for(seed)
  for id, grate in town.grates {
    var cover = network.feeds[id]
    expect town.terrace_of(town.covers[cover]) >= town.terrace_of(grate.tile)
    while network.pipes[cover].outlet is :cover(next) {
      expect town.ground[town.covers[next]] < town.ground[town.covers[cover]]
      cover = next
    }

    street = town.street_names[town.terrace_of(town.covers[cover])]
    expect street == "Water Street" or cover == culvert_of(network)
  }
}

test "every pipe carries something" (seed: u32) {
  expect network_for(seed).pipes.all(pipe => 0 < pipe.flow < pipe.capacity)
}

test "a seed always gives the same network, and other seeds give others" {
  expect network_for(1) == network_for(1)
  for seed in 2..50 { expect network_for(u32(seed)) != network_for(1) }
}

test "three pipes run to the river, and each of manholes 1 to 7 often has the culvert" {
  var storms = [0; 7]
  for seed in 0..1000 {
    network = network_for(u32(seed))
    culvert = culvert_of(network)
    storms[culvert] += 1
    for cover, pipe in network.pipes {
      expect (pipe.outlet == :river) == [culvert, 7, 8].has(cover)
      expect is_culvert(cover, pipe.outlet) == (cover == culvert)
    }
  }

  expect storms.all(count => count >= 100)
}

// Follows each grate's water down, where the code adds up pipe by pipe.
fn tiles_draining_through(network: Network, wanted: CoverId) -> Int {
  var tiles = 0
  for id, grate in town.grates {
    var cover = network.feeds[id]
    while cover != wanted and network.pipes[cover].outlet is :cover(next) { cover = next }
    if cover == wanted { tiles += grate.catchment }
  }

  tiles
}

test "each pipe is sized for the streets that drain through it, and the culvert for 30 more" (
  seed: u32,
) {
  network = network_for(seed)
  for cover, pipe in network.pipes {
    tiles = tiles_draining_through(network, cover)
    flows = [65, 85, 110].map(per_hundred => (per_hundred * tiles).ceil_div(100))
    if pipe.outlet == :river {
      expect pipe.flow == flows[1] + if cover == culvert_of(network) { 30 } else { 0 }
    } else {
      expect flows.has(pipe.flow)
    }

    expect pipe.capacity == 300 + 8 * pipe.flow
  }
}

test "a culvert with 24 tiles of streets above it carries 51 units a beat, and holds 708" {
  var sizes = Set<(Int, Int)>()
  for seed in 0..1000 {
    network = network_for(u32(seed))
    culvert = culvert_of(network)
    if tiles_draining_through(network, culvert) == 24 {
      _ = sizes.add((network.pipes[culvert].flow, network.pipes[culvert].capacity))
    }
  }

  expect sizes.keys() == [(51, 708)]
}

// The pipes under the town, which are laid anew for each storm. Each cover sits on one pipe and
// shares its number, and each grate feeds one pipe.
import random { Rng }
import ./town { CoverId, GrateId, Tile }

pub type Outlet = river | cover(CoverId)

// How well a pipe suits the streets above it: the units that it carries in a beat for each hundred
// tiles of them. The worst cloudburst drops about 130 on those, which no pipe can keep up with.
table Bore | flow_per_hundred_tiles: Size {
  narrow   | 65
  fair     | 85
  wide     | 110
}

// A pipe passes on at most `flow` units in a beat, and is overloaded by more than `capacity`.
pub data Pipe { outlet: Outlet, flow: Size, capacity: Size }

pub type Network {
  pub readonly pipes: [Pipe; town.cover_count],
  pub readonly feeds: [CoverId; town.grate_count],
}
  // Every pipe leads to the river or to a later pipe, so there's no loop and no dead end.
  claim every cover in 0..town.cover_count { runs_on(cover, @pipes[cover].outlet) }

spec fn runs_on(cover: Int, outlet: Outlet) -> Bool {
  match outlet {
    :river => true
    :cover(next) => next > cover
  }
}

// Water in the pipe `from` goes through the pipe `to`, which is that one or one below it.
pub spec fn Network.leads(self, from: CoverId, to: CoverId) -> Bool {
  decreases town.cover_count - from

  from == to or (@pipes[from].outlet is :cover(next) and @leads(next, to))
}

// A pipe holds this many beats of its flow, plus what its shaft holds. That sets how much warning a
// rattle gives.
const beats_held = 8
const shaft_capacity = 300

// The old culvert is under one of the covers above Water Street. It runs straight to the river, and
// carries this much more in a beat than a fair pipe would.
const upper_covers = 7
const culvert_extra_flow = 30

pub fn is_culvert(cover: CoverId, outlet: Outlet) -> Bool {
  cover < upper_covers and outlet == :river
}

// A grate feeds a cover that's at most this many tiles away.
const longest_feed = 12

pub fn Network.new(edit rng: Rng) -> Network {
  feeds = choose_feeds(edit rng)
  culvert = rng.below(upper_covers)
  var pipes = [Pipe { outlet: :river, flow: 0, capacity: 0 }; town.cover_count]

  var tiles_above: [Size; town.cover_count] = [0; town.cover_count]
  for grate, cover in feeds { tiles_above[cover] += town.grates[grate].catchment }

  for cover in 0..town.cover_count {
    outlet = if cover == culvert { Outlet.river } else { choose_outlet(edit rng, cover) }
    if outlet is :cover(next) { tiles_above[next] += tiles_above[cover] }
    bore = choose_bore(edit rng, outlet)
    extra = if cover == culvert { culvert_extra_flow } else { 0 }
    flow = (bore.flow_per_hundred_tiles * tiles_above[cover]).ceil_div(100) + extra
    pipes[cover] = Pipe { outlet, flow, capacity: shaft_capacity + beats_held * flow }
  }

  Network { pipes, feeds }
}

// Draws again until every cover has a street grate of its own, so that no pipe is idle.
fn choose_feeds(edit rng: Rng) -> [CoverId; town.grate_count] {
  var feeds: [CoverId; town.grate_count] = [0; town.grate_count]
  loop {
    var fed = Set<CoverId>()
    for id, grate in town.grates {
      choices = covers_where(tile => can_feed(grate, tile))
      feeds[id] = rng.choice(choices) else panic("a grate has no cover near it")
      if grate.site != :basin { _ = fed.add(feeds[id]) }
    }

    if fed.size == town.cover_count { return feeds }
  }
}

// A basin lies below its terrace's street, so it can only drain to the next one.
fn can_feed(grate: town.Grate, cover: Tile) -> Bool {
  terraces_down = town.terrace_of(cover) - town.terrace_of(grate.tile)
  is_downhill = terraces_down == 1 or (terraces_down == 0 and grate.site != :basin)
  is_downhill and town.distance(grate.tile, cover) <= longest_feed
}

// Any cover on the next street down, or the river from the lowest street.
fn choose_outlet(edit rng: Rng, cover: CoverId) -> Outlet {
  claim runs_on(cover, result)

  terrace = town.terrace_of(town.covers[cover])
  below = covers_where(tile => town.terrace_of(tile) == terrace + 1).filter(next => next > cover)
  if below.is_empty() { :river } else { :cover(below[rng.below(below.size)]) }
}

// The outfalls are always fair, so that every storm asks about as much storing as any other.
fn choose_bore(edit rng: Rng, outlet: Outlet) -> Bore {
  if outlet == :river { :fair } else { Bore.all[rng.below(Bore.all.size)] }
}

fn covers_where(matches: fn(Tile) -> Bool) -> List<CoverId> {
  var found = List<CoverId>()
  for cover in 0..town.cover_count {
    if matches(town.covers[cover]) { found.push(cover) }
  }

  found
}

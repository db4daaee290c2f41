// What the worker has found out about the pipes. The screen takes where they run and what they
// carry from here. It reads the pipes themselves only for their `Signs`, which anyone can see, and
// in `words.describe_sound`, for how full the one is that the worker is listening to.
import ./flood { Flood }
import ./network { Network, Outlet }
import ./town { CoverId, GrateId, Tile }

// A rattle can be studied from this many tiles away, and gives a clue once in so many beats.
pub const sight = 12
pub const beats_per_clue = 6

pub type Finding = feed(GrateId, CoverId) | outlet(CoverId, Outlet)

pub fn Finding.is_culvert(self) -> Bool {
  self is :outlet(cover, outlet) and network.is_culvert(cover, outlet)
}

pub type Notebook {
  pub readonly feeds: [CoverId?; town.grate_count] = [none; town.grate_count],
  pub readonly outlets: [Outlet?; town.cover_count] = [none; town.cover_count],
  pub readonly flows: [Size?; town.cover_count] = [none; town.cover_count],
  beats_watched: [Size; town.cover_count] = [0; town.cover_count],
}

pub spec fn Notebook.is_true_of(self, network: Network) -> Bool {
  (every grate in 0..town.grate_count {
    @feeds[grate] is none or @feeds[grate] == network.feeds[grate]
  })
    and every cover in 0..town.cover_count {
      (@outlets[cover] is none or @outlets[cover] == network.pipes[cover].outlet)
        and (@flows[cover] is none or @flows[cover] == network.pipes[cover].flow)
    }
}

pub spec fn Notebook.is_blank(self) -> Bool {
  (every feed in @feeds { feed is none })
    and every cover in 0..town.cover_count { @outlets[cover] is none and @flows[cover] is none }
}

pub spec fn Notebook.has(self, finding: Finding) -> Bool {
  match finding {
    :feed(grate, cover) => @feeds[grate] == cover
    :outlet(cover, outlet) => @outlets[cover] == outlet
  }
}

// Nothing in `earlier` has been rubbed out or changed.
pub spec fn Notebook.keeps(self, earlier: Notebook) -> Bool {
  (every grate, feed in earlier.feeds { feed is none or @feeds[grate] == feed })
    and (every cover, outlet in earlier.outlets { outlet is none or @outlets[cover] == outlet })
    and every cover, flow in earlier.flows { flow is none or @flows[cover] == flow }
}

// Each note that `earlier` lacks could be heard with an ear to the cover `ear`, or is of something
// that runs into a cover that can be seen rattling from the tile `eye`.
pub spec fn Notebook.is_earned_since(
  self,
  earlier: Notebook,
  flood: Flood,
  ear: CoverId?,
  eye: Tile?,
) -> Bool {
  (every grate in 0..town.grate_count {
    cover = flood.network.feeds[grate]
    @feeds[grate] == earlier.feeds[grate]
      or (flood.swallowed[grate] > 0 and (ear == cover or is_seen_rattling(flood, eye, cover)))
  })
    and (every cover in 0..town.cover_count {
      @outlets[cover] == earlier.outlets[cover]
        or ear == cover
        or (flood.network.pipes[cover].outlet is :cover(next)
          and is_seen_rattling(flood, eye, next))
    })
    and every cover in 0..town.cover_count { @flows[cover] == earlier.flows[cover] or ear == cover }
}

spec fn is_seen_rattling(flood: Flood, eye: Tile?, cover: CoverId) -> Bool {
  eye is some(tile)
    and town.distance(tile, town.covers[cover]) <= 12
    and (flood.spouts[cover] > 0 or 2 * flood.pipes[cover] > flood.network.pipes[cover].capacity)
}

pub fn Notebook.new() -> Notebook { Notebook {} }

// The whole network, which is shown once the storm is over.
pub fn Notebook.complete(network: Network) -> Notebook {
  claim result.is_true_of(network)
  claim every feed in result.feeds { feed is not none }
  claim every cover in 0..town.cover_count {
    result.outlets[cover] is not none and result.flows[cover] is not none
  }

  var notebook = Notebook {}
  for grate, cover in network.feeds { notebook.feeds[grate] = cover }
  for cover, pipe in network.pipes {
    notebook.outlets[cover] = pipe.outlet
    notebook.flows[cover] = pipe.flow
  }

  notebook
}

// One beat of watching from the tile `eye`, and of listening if there's an ear to a cover. It
// returns the newer of what those found.
pub fn Notebook.gather_clues(edit self, flood: Flood, eye: Tile, ear: CoverId?) -> Finding? {
  seen = @watch(flood, eye)
  cover = ear else return seen
  @listen(flood, cover) else seen
}

// One beat with an ear to a cover. It gives the pipe's flow and outlet first, and then the grates
// that are running into it, one at a time.
fn Notebook.listen(edit self, flood: Flood, cover: CoverId) -> Finding? {
  claim if (old self).is_true_of(flood.network) { @is_true_of(flood.network) and @keeps(old self) }
  claim @is_earned_since(old self, flood, cover, none)
  claim @flows[cover] is not none and @outlets[cover] is not none
  claim if result is some(finding) { @has(finding) }

  pipe = flood.network.pipes[cover]
  @flows[cover] = pipe.flow
  if @outlets[cover] is not none { return @hear_grate(flood, cover) }
  @outlets[cover] = pipe.outlet
  :outlet(cover, pipe.outlet)
}

// One beat of watching the covers in sight. A rattle gives away what's running into its pipe.
fn Notebook.watch(edit self, flood: Flood, worker: Tile) -> Finding? {
  claim if (old self).is_true_of(flood.network) { @is_true_of(flood.network) }
  claim @keeps(old self) and @is_earned_since(old self, flood, none, worker)
  claim if result is some(clue) { @has(clue) }

  for cover in 0..town.cover_count {
    if flood.strain(cover) == :quiet or town.distance(worker, town.covers[cover]) > sight {
      continue
    }

    @beats_watched[cover] += 1
    if @beats_watched[cover] < beats_per_clue { continue }
    @beats_watched[cover] = 0
    finding = @trace_pipe_into(flood.network, cover) else @hear_grate(flood, cover)
    if finding is not none { return finding }
  }

  none
}

// A grate that's choked or dry makes no sound.
fn Notebook.hear_grate(edit self, flood: Flood, cover: CoverId) -> Finding? {
  claim if (old self).is_true_of(flood.network) { @is_true_of(flood.network) }
  claim @keeps(old self) and @is_earned_since(old self, flood, cover, none)
  claim if result is some(finding) { @has(finding) }

  for grate in 0..town.grate_count {
    if @feeds[grate] is none
        and flood.network.feeds[grate] == cover
        and flood.swallowed[grate] > 0 {
      @feeds[grate] = cover
      return :feed(grate, cover)
    }
  }

  none
}

fn Notebook.trace_pipe_into(edit self, network: Network, cover: CoverId) -> Finding? {
  claim if (old self).is_true_of(network) { @is_true_of(network) }

  for above in 0..town.cover_count {
    if @outlets[above] is none and network.pipes[above].outlet == :cover(cover) {
      @outlets[above] = :cover(cover)
      return :outlet(above, :cover(cover))
    }
  }

  none
}

// The covers that water passes from this one on, as far as the worker knows.
pub fn Notebook.route_from(self, first: CoverId) -> List<CoverId> {
  claim every network: Network {
    if @is_true_of(network) {
      every cover in result { network.leads(first, cover) }
    }
  }

  var route: List<CoverId> = [first], cover = first
  while @outlets[cover] is some(:cover(next)) {
    invariant every network: Network {
      if @is_true_of(network) {
        (every passed in route { network.leads(first, passed) })
          and every below in 0..town.cover_count {
            if network.leads(cover, below) { network.leads(first, below) }
          }
      }
    }

    route.push(next)
    cover = next
  }

  route
}

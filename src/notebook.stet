// What the worker has found out about the pipes. The screen takes all that it says about them from
// here, and not from the network.
import ./flood { Flood }
import ./network { Bore, Network, Outlet }
import ./town { CoverId, GrateId, Tile }

// A rattle can be studied from this many tiles away, and gives a clue once in so many beats.
pub const sight = 12
pub const beats_per_clue = 6

pub type Finding = feed(GrateId, CoverId) | outlet(CoverId, Outlet)

pub type Notebook {
  pub readonly feeds: [CoverId?; town.grate_count] = [none; town.grate_count],
  pub readonly outlets: [Outlet?; town.cover_count] = [none; town.cover_count],
  pub readonly bores: [Bore?; town.cover_count] = [none; town.cover_count],
  beats_watched: [Size; town.cover_count] = [0; town.cover_count],
}

pub spec fn Notebook.is_true_of(self, network: Network) -> Bool {
  (every grate in 0..town.grate_count {
    @feeds[grate] is none or @feeds[grate] == network.feeds[grate]
  })
    and every cover in 0..town.cover_count {
      (@outlets[cover] is none or @outlets[cover] == network.pipes[cover].outlet)
        and (@bores[cover] is none or @bores[cover] == network.pipes[cover].bore)
    }
}

pub fn Notebook.new() -> Notebook { Notebook {} }

// The whole network, which is shown once the storm is over.
pub fn Notebook.complete(network: Network) -> Notebook {
  claim result.is_true_of(network)

  var notebook = Notebook {}
  for grate, cover in network.feeds { notebook.feeds[grate] = cover }
  for cover, pipe in network.pipes {
    notebook.outlets[cover] = pipe.outlet
    notebook.bores[cover] = pipe.bore
  }

  notebook
}

// One beat with an ear to a cover. It gives the pipe's bore and outlet first, and then the grates
// that are running into it, one at a time.
pub fn Notebook.listen(edit self, flood: Flood, cover: CoverId) -> Finding? {
  claim if (old self).is_true_of(flood.network) { @is_true_of(flood.network) }

  pipe = flood.network.pipes[cover]
  @bores[cover] = pipe.bore
  if @outlets[cover] is not none { return @hear_grate(flood, cover) }
  @outlets[cover] = pipe.outlet
  :outlet(cover, pipe.outlet)
}

// One beat of watching the covers in sight. A rattle gives away what's running into its pipe.
pub fn Notebook.watch(edit self, flood: Flood, worker: Tile) -> Finding? {
  claim if (old self).is_true_of(flood.network) { @is_true_of(flood.network) }

  for cover in 0..town.cover_count {
    if flood.strain(cover) == :quiet or town.distance(worker, town.covers[cover]) > sight {
      continue
    }

    @beats_watched[cover] += 1
    if @beats_watched[cover] < beats_per_clue { continue }
    @beats_watched[cover] = 0
    finding = @trace_pipe_into(flood.network, cover) else @hear_grate(flood, cover)
    if finding is not none { return finding }
  }

  none
}

// A grate that's choked or dry makes no sound.
fn Notebook.hear_grate(edit self, flood: Flood, cover: CoverId) -> Finding? {
  claim if (old self).is_true_of(flood.network) { @is_true_of(flood.network) }

  for grate in 0..town.grate_count {
    if @feeds[grate] is none
        and flood.network.feeds[grate] == cover
        and flood.swallowed[grate] > 0 {
      @feeds[grate] = cover
      return :feed(grate, cover)
    }
  }

  none
}

fn Notebook.trace_pipe_into(edit self, network: Network, cover: CoverId) -> Finding? {
  claim if (old self).is_true_of(network) { @is_true_of(network) }

  for above in 0..town.cover_count {
    if @outlets[above] is none and network.pipes[above].outlet == :cover(cover) {
      @outlets[above] = :cover(cover)
      return :outlet(above, :cover(cover))
    }
  }

  none
}

// The covers that water passes from this one on, as far as the worker knows.
pub fn Notebook.route_from(self, first: CoverId) -> List<CoverId> {
  var route: List<CoverId> = [first], cover = first
  while @outlets[cover] is some(:cover(next)) {
    route.push(next)
    cover = next
  }

  route
}

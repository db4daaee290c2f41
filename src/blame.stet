// Which burst the news tells of, and whose water the worker knows to be feeding it.
import ./flood { Signs }
import ./network { Network }
import ./shift { Shift }
import ./town { CoverId, GrateId, Tile }

// The manhole that has burst, the grates that feed it, and whether the pump does.
pub data Blame { cover: CoverId, grates: List<GrateId>, has_pump: Bool }

// This follows the pipes in the notebook, and not the real ones, which it would give away.
pub fn for_nearest_burst(shift: Shift, signs: Signs) -> Blame? {
  proved require signs == shift.flood.signs()

  // Every burst gets a line, which is about the nearest one, or the first of those that tie.
  claim (result is none) == every spout in shift.flood.spouts { spout == 0 }
  claim if result is some(blame) {
    shift.flood.spouts[blame.cover] > 0 and every other in 0..town.cover_count {
      (near, far) = (tiles_to(shift, blame.cover), tiles_to(shift, other))
      shift.flood.spouts[other] == 0 or near < far or (near == far and blame.cover <= other)
    }
  }

  // Whatever is blamed took water in the last beat, which the real pipes send through that manhole.
  claim if result is some(blame) {
    network = shift.flood.network
    (every grate in blame.grates {
      shift.flood.swallowed[grate] > 0 and network.leads(network.feeds[grate], blame.cover)
    })
      and if blame.has_pump {
        shift.flood.pumped > 0
          and shift.flood.pumped_into is some(hose)
          and network.leads(hose, blame.cover)
      }
  }

  // The notebook alone shows as much: it's so of any pipes that agree with the notebook.
  claim if result is some(blame) {
    every network: Network {
      if shift.notebook.is_true_of(network) {
        (every grate in blame.grates { network.leads(network.feeds[grate], blame.cover) })
          and if blame.has_pump {
            shift.flood.pumped_into is some(hose) and network.leads(hose, blame.cover)
          }
      }
    }
  }

  claim if result is some(blame) { blame.grates.size <= town.grate_count }

  cover = try nearest_burst(signs, shift.worker)
  var grates = List<GrateId>()
  for grate in 0..town.grate_count {
    if signs.running[grate]
        and shift.notebook.feeds[grate] is some(first)
        and shift.notebook.route_from(first).has(cover) {
      grates.push(grate)
    }
  }

  has_pump = shift.flood.pumped > 0
    and shift.flood.pumped_into is some(hose)
    and shift.notebook.route_from(hose).has(cover)
  Blame { cover, grates, has_pump }
}

spec fn tiles_to(shift: Shift, cover: CoverId) -> Int {
  town.distance(shift.worker, town.covers[cover])
}

// A tie goes to the lower number.
fn nearest_burst(signs: Signs, worker: Tile) -> CoverId? {
  var bursting = List<CoverId>()
  for cover, strain in signs.strains {
    if strain == :bursting { bursting.push(cover) }
  }

  bursting.min_by(cover => town.distance(worker, town.covers[cover]))
}

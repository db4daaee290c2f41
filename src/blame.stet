// Which burst the news tells of, and whose water the worker knows to be feeding it.
import ./flood { Signs }
import ./shift { Shift }
import ./town { CoverId, GrateId, Tile }

// The manhole that has burst, the grates that feed it, and whether the pump does.
pub data Blame { cover: CoverId, grates: List<GrateId>, has_pump: Bool }

// This follows the pipes in the notebook, and not the real ones, which it would give away.
pub fn for_nearest_burst(shift: Shift, signs: Signs) -> Blame? {
  cover = try nearest_burst(signs, shift.worker)
  var grates = List<GrateId>()
  for grate in 0..town.grate_count {
    if shift.flood.swallowed[grate] > 0
        and shift.notebook.feeds[grate] is some(first)
        and shift.notebook.route_from(first).has(cover) {
      grates.push(grate)
    }
  }

  has_pump = shift.flood.pumped > 0
    and shift.flood.pumped_into is some(hose)
    and shift.notebook.route_from(hose).has(cover)
  Blame { cover, grates, has_pump }
}

// A tie goes to the lower number.
fn nearest_burst(signs: Signs, worker: Tile) -> CoverId? {
  var bursting = List<CoverId>()
  for cover, strain in signs.strains {
    if strain == :bursting { bursting.push(cover) }
  }

  bursting.min_by(cover => town.distance(worker, town.covers[cover]))
}

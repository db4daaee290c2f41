import ./playing { carry_out_all, idle_until, play_beat, run_to }
import ./shift { Order, shift_knowing_all }

fn blame_in(shift: Shift) -> Blame? { for_nearest_burst(shift, shift.flood.signs()) }

// A slow model, which works up the real pipes from the manhole. `hose` is where the hose was during
// the last beat. It leaves out each pipe and grate that the notebook lacks.
fn model(shift: Shift, hose: CoverId?) -> Blame? {
  for tiles in 0..town.width + town.height {
    for cover in 0..town.cover_count {
      if shift.flood.spouts[cover] > 0
          and town.distance(shift.worker, town.covers[cover]) == tiles {
        return model_at(shift, hose, cover)
      }
    }
  }

  none
}

fn model_at(shift: Shift, hose: CoverId?, cover: CoverId) -> Blame {
  network = shift.flood.network
  var pipes: List<CoverId> = [cover], grates = List<GrateId>()
  for above in reverse 0..cover {
    if network.pipes[above].outlet is :cover(next)
        and pipes.has(next)
        and shift.notebook.outlets[above] is not none {
      pipes.push(above)
    }
  }

  for grate, pipe in network.feeds {
    if shift.flood.swallowed[grate] > 0
        and pipes.has(pipe)
        and shift.notebook.feeds[grate] is not none {
      grates.push(grate)
    }
  }

  Blame { cover, grates, has_pump: shift.flood.pumped > 0 and pipes.any(pipe => hose == pipe) }
}

test "the blame matches a model all through a storm, with what's been found or with every pipe" (
  seed: u32,
  orders: List<Order>,
) {
  set_time_limit(120s)
  var shift = Shift.new(seed)
  while not shift.is_over() {
    hose = shift.pump?.hose
    play_beat(edit shift, orders)
    expect blame_in(shift) == model(shift, hose)
    knowing = shift_knowing_all(shift)
    expect blame_in(knowing) == model(knowing, hose)
  }
}

test "a grate isn't blamed until its whole way to the manhole has been found" {
  // Grate b feeds manhole 2, which runs to manhole 3.
  shift = idle_until(10, 326)
  expect shift.notebook.feeds[1] is none or shift.notebook.outlets[1] is none
  expect blame_in(shift) == Blame { cover: 2, grates: [3, 5], has_pump: false }
  expect blame_in(shift_knowing_all(shift))?.grates == [1, 3, 5]
}

test "a burst that's too far off to give clues is told of, but nothing is blamed" {
  shift = idle_until(18, 349)
  expect town.distance(shift.worker, town.covers[8]) == 26
  expect blame_in(shift) == Blame { cover: 8, grates: [], has_pump: false }
  expect blame_in(shift_knowing_all(shift))?.grates == [8, 13, 14, 15]
}

test "the pump is blamed by way of the pipes above, but not until they've been found" {
  // Manhole 2 runs to manhole 3. The worker pumps into 2, and walks out of sight of 3.
  var shift = Shift.new(10)
  carry_out_all(edit shift, [:walk(:right), :walk(:right), :hose(1), :walk(:right), :walk(:right)])
  while shift.flood.spouts[2] == 0 { shift.advance() }
  expect shift.flood.pumped > 0 and shift.notebook.outlets[1] is none
  expect blame_in(shift) == Blame { cover: 2, grates: [], has_pump: false }
  expect blame_in(shift_knowing_all(shift)) is some(Blame { cover: 2, has_pump: true, .. })
}

test "the pump is blamed for the shift's last beat, though the sweep has lifted it" {
  var shift = shift_knowing_all(Shift.new(1))
  carry_out_all(edit shift, [:walk(:right), :walk(:right), :pile, :pile, :pile])
  run_to(edit shift, 1670)
  _ = shift.obey(:hose(1))
  run_to(edit shift, 1700)
  expect shift.pump is none and blame_in(shift) is some(Blame { cover: 1, has_pump: true, .. })
  shift.advance()
  expect blame_in(shift)?.has_pump != true
}

import ./network { Outlet }
import ./playing { carry_out, carry_out_all, idle_until, run_to, run_to_end }

const ridge_dip = 1

pub fn shift_at(tile: Tile) -> Shift { Shift { ..Shift.new(1), worker: tile } }

// The same moment of a storm, over other pipes.
pub fn shift_over(shift: Shift, network: Network) -> Shift {
  Shift { ..shift, flood: flood.flood_over(shift.flood, network) }
}

// The same moment of a storm, with other news.
pub fn shift_noting(shift: Shift, latest: Finding?) -> Shift {
  Shift { ..shift, news: News { ..shift.news, latest } }
}

// The same moment of a storm, with a full notebook.
pub fn shift_knowing_all(shift: Shift) -> Shift {
  Shift { ..shift, notebook: Notebook.complete(shift.flood.network) }
}

// The same moment of a storm, with as many leaves on every grate.
pub fn shift_under(shift: Shift, leaves: Leaves) -> Shift {
  Shift { ..shift, leaves: [leaves; town.grate_count] }
}

// The same moment of a storm, with this much more in every cellar.
pub fn shift_soaked(shift: Shift, units: flood.Units) -> Shift {
  Shift { ..shift, flood: flood.flood_soaked(shift.flood, units) }
}

// The same moment of a storm, with this much more on every open tile.
pub fn shift_deepened(shift: Shift, units: flood.Units) -> Shift {
  Shift { ..shift, flood: flood.flood_deepened(shift.flood, units) }
}

// Whether 1,000 more beats of the water's rules would each leave all of it where it is.
pub fn stays_put(shift: Shift) -> Bool {
  var later = copy shift.flood
  for _ in 0..1000 {
    later.advance(0, intakes(shift.leaves), shift.sandbags)
    if later.streets != shift.flood.streets
        or later.pipes != shift.flood.pipes
        or later.cellars != shift.flood.cellars
        or later.river != shift.flood.river {
      return false
    }
  }

  true
}

test "a step takes a beat, and walking into a garden takes none" {
  var shift = shift_at(town.tile_at(10, 2))
  expect carry_out(edit shift, :walk(:up)) == :blocked and shift.beat == 0
  expect carry_out(edit shift, :walk(:right)) == :walked and shift.beat == 1
  expect shift.worker == town.tile_at(11, 2)
}

test "a turn that's one tile out finds the lane, and one that's two out doesn't" {
  var near = shift_at(town.tile_at(each(5, 7), 2)), far = shift_at(town.tile_at(8, 2))
  for _ in 0..2 { expect carry_out(edit near, :walk(:down)) == :walked }
  expect near.worker == town.tile_at(6, 3)
  expect carry_out(edit far, :walk(:down)) == :blocked
}

test "wading takes twice as long" {
  var shift = shift_at(town.tile_at(13, 2))
  shift.leaves[ridge_dip] = max_leaves
  run_to(edit shift, 400)
  expect carry_out(edit shift, :walk(:right)) == :waded and shift.beat == 402
}

test "leaves come off a grate and go back an armful at a time" {
  var shift = shift_at(town.grates[ridge_dip].tile + each(-1, 0, 1))
  shift.leaves[ridge_dip] = 1
  expect carry_out(edit shift, :rake) == :raked(ridge_dip) and shift.leaves[ridge_dip] == 0
  expect carry_out(edit shift, :rake) == :already_clear(ridge_dip)
  for _ in 0..max_leaves { expect carry_out(edit shift, :pile) == :piled(ridge_dip) }
  expect carry_out(edit shift, :pile) == :already_choked(ridge_dip)
}

test "a rake doesn't reach two tiles, or over a park's wall" {
  var shift = shift_at(each(town.tile_at(11, 2), town.tile_at(2, 7)))
  expect shift.obey(each(Order.rake, :pile)) == :no_grate
}

test "raking a choked grate empties its street" {
  var shift = shift_at(town.grates[ridge_dip].tile)
  shift.leaves[ridge_dip] = max_leaves
  run_to(edit shift, 440)
  expect shift.flood.streets[shift.worker] > flood.sill_height
  while carry_out(edit shift, :rake) is :raked(_) {}
  for _ in 0..100 { shift.advance() }
  expect shift.flood.streets[shift.worker] < 10
}

test "left alone, the grates choke until the sweep, and nothing moves after the storm's end" {
  var shift = idle_until(1, shift_beats - 1)
  expect shift.leaves.count(leaves => leaves == max_leaves) > town.grate_count / 2
  expect shift.is_ready()
  while not shift.is_over() {
    shift.advance()
    expect shift.leaves.all(leaves => leaves == 0) and not shift.is_ready()
  }

  ended = copy shift
  shift.advance()
  expect shift.flood == ended.flood and shift.beat == ended.beat and not shift.is_ready()
}

test "leaves go on falling through the dry spell" {
  var shift = idle_until(1, 1600)
  shift.leaves = [0; town.grate_count]
  run_to(edit shift, shift_beats - 1)
  expect shift.leaves.any(leaves => leaves > 0)
}

fn Shift.account(self) -> [Int; 4] {
  [@flood.streets.sum(), @flood.pipes.sum(), @flood.cellars.sum(), @flood.river]
}

test "left alone, storm 43 is over 1,461 beats after the sweep" {
  var shift = idle_until(43, 1700)
  expect shift.account() == [81_657, 0, 6_717, 33_891] and shift.flood.dry_cellars() == 3
  expect shift.is_swept() and not shift.is_over()
  run_to_end(edit shift)
  expect shift.beat == 1700 + 1461
  expect shift.account() == [732, 0, 6_896, 114_637] and shift.flood.dry_cellars() == 2
}

test "the worker changes neither the pipes nor the weather" (seed: Seed, orders: List<Order>) {
  var worked = Shift.new(seed)
  for order in orders {
    if worked.is_ready() { _ = carry_out(edit worked, order) }
    expect town.terrain[worked.worker].is_open
  }

  var idle = idle_until(seed, worked.beat)
  expect worked.flood.network == Shift.new(seed).flood.network
  expect worked.flood.fallen == idle.flood.fallen and worked.wind.next() == idle.wind.next()
}

test "sandbags run out, and can be lifted and laid again" {
  var shift = Shift.new(1)
  for row in [2, 7, 12, 17] {
    shift.worker = town.tile_at(0, row)
    expect carry_out(edit shift, :sandbag) == :laid_sandbag
  }

  shift.worker = town.tile_at(2, 17)
  expect carry_out(edit shift, :sandbag) == :refused(:no_sandbag)
  _ = carry_out(edit shift, :walk(:left))
  expect carry_out(edit shift, :sandbag) == :lifted_sandbag and shift.barrow == 1
  expect carry_out(edit shift, :sandbag) == :laid_sandbag
  expect shift.sandbags.last() == town.tile_at(1, 17)
    and not shift.sandbags.has(town.tile_at(0, 17))
}

test "a sandbag can't go on a grate or a cover" {
  var shift = shift_at(each(town.covers[0], town.grates[0].tile))
  expect shift.obey(:sandbag) == :refused(:sandbag_on_ironwork) and shift.barrow == sandbag_count
}

test "every house can be sandbagged" {
  var shift = shift_at(each(town.doorsteps))
  expect shift.obey(:sandbag) == :laid_sandbag
}

test "the worker listens until the next order" {
  var shift = Shift { ..Shift.new(41), worker: town.covers[0] }
  shift.leaves[ridge_dip] = 0
  expect carry_out(edit shift, :listen) == :knelt(0) and shift.notebook.outlets[0] == :cover(2)
  for _ in 0..30 { shift.advance() }
  expect shift.news.latest == :feed(ridge_dip, 0)
  _ = carry_out(edit shift, :walk(:right))
  expect shift.listening_at is none
}

test "no other finding takes the culvert's place in the news for 30 beats" {
  var shift = shift_at(town.covers[0])
  _ = shift.obey(:listen)
  wait = each(1, 29, 30)
  for _ in 0..wait { shift.advance() }
  expect shift.news.latest == :outlet(0, :river)

  shift = Shift { ..shift, worker: town.covers[1], listening_at: 1 }
  shift.advance()
  expect shift.notebook.outlets[1] == :cover(3)
  expect shift.news.latest == if wait < 30 { :outlet(0, :river) } else { :outlet(1, :cover(3)) }
}

test "all storm long, a worker who only watches gets at most a clue for six beats of rattling" {
  var shift = Shift { ..Shift.new(u32(each(0..3))), worker: each(town.covers[0], town.covers[8]) }
  var beats_rattled = [0; town.cover_count]
  loop {
    earlier = copy shift
    shift.advance()
    if shift.is_over() {
      expect (earlier.news.latest is not none) == beats_rattled.any(beats => beats >= 6)
      expect earlier.notebook.flows.all(flow => flow is none)
      expect not earlier.notebook.outlets.has(Outlet.river)
      expect shift.notebook.flows.all(flow => flow is not none)
      return
    }

    for cover, tile in town.covers {
      if shift.flood.strain(cover) != :quiet and town.distance(shift.worker, tile) <= 12 {
        beats_rattled[cover] += 1
      }

      grates = shift.notebook.feeds.count(feed => feed == cover)
      pipes = shift.notebook.outlets.count(outlet => outlet == :cover(cover))
      expect grates + pipes <= beats_rattled[cover] / 6
    }
  }
}

// One key rakes and listens, so it must never be able to mean both.
test "no tile is within reach of both a grate and a cover" {
  var shift = Shift.new(1)
  for tile in town.open_tiles {
    shift.worker = tile
    expect shift.grate_in_reach() is none or shift.cover_in_reach() is none
  }
}

// Any order is given, at any place and time in the shift.
data Meddling { wait: u8, place: u8, order: Order }

test "however a storm is played, it ends, and no more water would move" (
  seed: Seed,
  meddlings: List<Meddling>,
) {
  set_time_limit(120s)
  var shift = Shift.new(seed)
  for meddling in meddlings {
    for _ in 0..Int(meddling.wait) { shift.advance() }
    if not shift.is_ready() { break }
    shift.listening_at = none
    shift.worker = town.open_tiles[meddling.place % town.open_tiles.size]
    _ = carry_out(edit shift, meddling.order)
  }

  for _ in 0..10_000 { shift.advance() }
  expect shift.is_over()
  expect stays_put(shift) and shift.flood.pipes.sum() == 0
}

const above_grate_e = town.tile_at(16, 5)

// Returns what came of the order, and the beats that it took.
fn Shift.timed(edit self, order: Order) -> (Outcome, Int) {
  start = @beat
  outcome = carry_out(edit self, order)
  (outcome, @beat - start)
}

test "the pump is set down, has its hose moved and is lifted, each only within reach" {
  var shift = shift_at(above_grate_e)
  site = above_grate_e - 1
  expect shift.timed(:hose(2)) == (:refused(:too_far(2, 13)), 0) and shift.pump is none
  _ = carry_out(edit shift, :walk(:left))
  expect shift.timed(:hose(2)) == (:set_pump(2), 6) and shift.pump == Pump { tile: site, hose: 2 }

  expect shift.timed(:hose(2)) == (:refused(:hose_already_in(2)), 0)
  expect shift.timed(:hose(6)) == (:refused(:too_far(6, 18)), 0)
  _ = carry_out(edit shift, :walk(:right))
  expect shift.timed(:hose(3)) == (:moved_hose(3), 6) and shift.pump == Pump { tile: site, hose: 3 }
  _ = carry_out(edit shift, :walk(:right))
  for order in [Order.hose(1), :lift_pump] {
    expect shift.timed(order) == (:refused(:out_of_reach), 0)
  }

  _ = carry_out(edit shift, :walk(:left))
  expect shift.timed(:lift_pump) == (:lifted_pump, 3) and shift.pump is none
  expect shift.timed(:lift_pump) == (:refused(:on_barrow), 0)
}

test "the hose is measured from the pump, and not from the worker" {
  (site, step, outcome) = each(
    (above_grate_e - 1, Direction.right, Outcome.moved_hose(2)),
    (above_grate_e, Direction.left, Outcome.refused(:too_far(2, 13))),
  )

  var shift = shift_at(site)
  carry_out_all(edit shift, [:hose(3), :walk(step)])
  expect shift.obey(:hose(2)) == outcome
}

test "the pump can't stand on a grate or a cover, but its hose can be moved from one" {
  (tile, cover) = each((town.grates[ridge_dip].tile, 1), (town.covers[0], 0))
  var shift = shift_at(tile)
  expect shift.timed(:hose(cover)) == (:refused(:pump_on_ironwork), 0) and shift.pump is none
  carry_out_all(edit shift, [:walk(:right), :hose(1 - cover), :walk(:left)])
  expect shift.obey(:hose(cover)) == :moved_hose(cover)
}

test "the pump can't be reached over a park's wall" {
  var shift = shift_at(town.tile_at(3, 6))
  expect carry_out(edit shift, :hose(2)) == :set_pump(2)
  shift.worker = town.tile_at(3, 7)
  expect shift.obey(each(Order.hose(0), :lift_pump)) == :refused(:out_of_reach)
}

test "the pump and a sandbag share a doorstep, and each is lifted by its own order alone" {
  var shift = shift_at(town.doorsteps[1])
  carry_out_all(edit shift, each([Order.sandbag, :hose(0)], [:hose(0), :sandbag]))
  expect shift.pump?.tile == shift.worker and shift.sandbags == [shift.worker]
  lift = each(Order.sandbag, :lift_pump)
  _ = carry_out(edit shift, lift)
  expect (shift.pump is none) == (lift == :lift_pump)
  expect shift.sandbags.is_empty() == (lift == :sandbag)
}

test "a pump order ends any listening, even if it's refused" {
  var shift = shift_at(town.covers[0] + 1)
  _ = carry_out(edit shift, :listen)
  _ = shift.obey(each(Order.hose(0), :hose(8), :lift_pump))
  expect shift.listening_at is none
}

test "a pump that's left alone drains its tile into its hose's pipe, and reveals nothing" {
  var pumping = shift_under(shift_at(town.doorsteps[1]), max_leaves)
  var idle = copy pumping
  _ = carry_out(edit pumping, :hose(0))
  expect carry_out(edit pumping, :walk(:left)) == :walked
    and carry_out(edit pumping, :walk(:right)) == :walked
  pumping.worker = town.covers[8]
  run_to(edit pumping, 500)
  run_to(edit idle, 500)

  // Manhole 1 has the culvert, and every grate is choked.
  expect pumping.total_pumped > 1000 and pumping.flood.river == pumping.total_pumped
  expect pumping.flood.cellars[1] == 0 and idle.flood.cellars[1] > 0
  expect pumping.notebook == Notebook.new()
}

test "the last beat's water stays with the pipe that it went into, wherever the hose goes next" {
  var shift = shift_under(shift_at(town.doorsteps[1]), max_leaves)
  _ = carry_out(edit shift, :hose(0))
  run_to(edit shift, 500)
  (order, next) = each((Order.hose(1), some(CoverId(1))), (:lift_pump, none))
  _ = shift.obey(order)
  expect shift.pump?.hose == next and shift.flood.pumped > 0 and shift.flood.pumped_into == 0
  shift.advance()
  expect shift.flood.pumped_into == next
}

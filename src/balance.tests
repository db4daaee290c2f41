// Plays whole storms in several ways, to check that the game rewards the play that it's about. The
// players give ordinary orders, and dawdle between jobs as a person would.
import random
import ./network
import ./playing { carry_out, run_to_end }
import ./shift { Leaves, Order, Shift, stays_put }
import ./town { CoverId, Direction, GrateId, Tile }
import ./weather

type Habit =
  | stay_in_bed
  | rake_everything
  | rake_dips        // Keeps clear only the grates in front of houses.
  | store            // Also turns the lanes into the basins, and chokes the other grates.
  | store_and_drain  // Also lets the basins down between cloudbursts.
  | trickle          // Stores, but lets the slopes trickle, and the basins between cloudbursts.
  | peek_at_flows    // Stores, and suits each grate's leaves to the hidden pipes below it.
  | hoard            // Stores, and lets the slopes trickle, but keeps the basins choked to the end.
  | let_down         // Trickles, and opens the basins further once the last cloudburst has passed.

// How the player picks a manhole for the pump's hose.
type Pumping = not_at_all | into(CoverId) | into_culvert

const beats_to_think = 5
const last_cloudburst_ends = 1210

// The columns and rows where a storing player lays the four sandbags. Each is in a lane just below
// a gate, and turns the water into that park or parking lot.
const dams = [(6, 4), (21, 4), (16, 9), (6, 14)]

// For each tile, the way to step to get to the goal soonest.
fn ways_to(goal: Tile) -> Map<Tile, Direction> {
  var ways = Map<Tile, Direction>(), frontier = Deque<Tile>()
  frontier.push_back(goal)
  while frontier.pop_front() is some(tile) {
    for (out, back) in [
      (Direction.up, Direction.down),
      (:down, :up),
      (:left, :right),
      (:right, :left),
    ] {
      if town.neighbor(tile, out) is some(next) and not ways.has(next) {
        ways[next] = back
        frontier.push_back(next)
      }
    }
  }

  ways
}

fn walk_to(edit shift: Shift, goal: Tile) {
  ways = ways_to(goal)
  while shift.worker != goal and not shift.is_swept() {
    _ = carry_out(edit shift, :walk(ways.get(shift.worker) else panic("there's no way")))
  }
}

fn is_lull(beat: Size) -> Bool {
  weather.rainfall(beat) < 100 and weather.rainfall(beat + 60) < 100
}

// A player would have to listen at each cover on the way to know this.
fn least_flow_below(shift: Shift, grate: GrateId) -> Int {
  network = shift.flood.network
  var cover = network.feeds[grate], least = network.pipes[cover].flow
  while network.pipes[cover].outlet is :cover(next) {
    cover = next
    least = min(least, network.pipes[cover].flow)
  }

  least
}

fn wanted_leaves(habit: Habit, shift: Shift, grate: GrateId) -> Leaves {
  site = town.grates[grate].site
  is_ponded = shift.flood.streets[town.grates[grate].tile] > 150
  match habit {
    :stay_in_bed => shift.leaves[grate]
    :rake_everything => 0
    :rake_dips => if site == :dip { 0 } else { shift.leaves[grate] }
    _ if site == :dip => 0
    :store_and_drain if site == :basin and is_ponded and is_lull(shift.beat) => 1
    :hoard if site == :slope => 2
    :let_down if site == :basin and is_ponded and shift.beat >= last_cloudburst_ends => 1
    :trickle | :let_down if site == :slope or (is_ponded and is_lull(shift.beat)) => 2
    :peek_at_flows if site == :basin and is_ponded and is_lull(shift.beat) => {
      if least_flow_below(shift, grate) >= 25 { 1 } else { 2 }
    }
    :peek_at_flows if site == :slope and least_flow_below(shift, grate) >= 25 => 2
    :store | :store_and_drain | :trickle | :peek_at_flows | :hoard | :let_down => 3
  }
}

// The nearest grate that isn't as wanted, though a dip that's choking comes first.
fn next_job(habit: Habit, shift: Shift) -> GrateId? {
  jobs = List
    .filled_by(town.grate_count, grate => GrateId(grate))
    .filter(grate => shift.leaves[grate] != wanted_leaves(habit, shift, grate))

  jobs.min_by(grate => {
    is_urgent = town.grates[grate].site == :dip and shift.leaves[grate] >= 2
    (not is_urgent, town.distance(shift.worker, town.grates[grate].tile))
  })
}

fn tend(edit shift: Shift, habit: Habit, grate: GrateId) {
  walk_to(edit shift, town.grates[grate].tile)
  wanted = wanted_leaves(habit, shift, grate)
  while shift.leaves[grate] != wanted and not shift.is_swept() {
    _ = carry_out(edit shift, if shift.leaves[grate] > wanted { :rake } else { :pile })
  }
}

// Listens at covers 5, 6, 7, 4, 2, 1 and 3, until the notebook has the culvert.
fn find_culvert(edit shift: Shift) -> CoverId {
  for cover in [4, 5, 6, 3, 1, 0, 2] {
    walk_to(edit shift, town.covers[cover])
    _ = carry_out(edit shift, :listen)
    if shift.notebook.outlets[cover] is some(outlet) and network.is_culvert(cover, outlet) {
      return cover
    }
  }

  panic("the culvert wasn't heard")
}

// The pump stands one tile above grate d, e, m or i.
table grate_to_pump_from(cover: CoverId) -> GrateId {
  0           => 3
  1 or 3 or 5 => 4
  2 or 4      => 12
  6           => 8
  else        => panic("the culvert is never there")
}

fn set_pump(edit shift: Shift, cover: CoverId) {
  walk_to(edit shift, town.grates[grate_to_pump_from(cover)].tile - town.width)
  _ = carry_out(edit shift, :hose(cover))
  expect shift.pump?.hose == cover
}

fn play(habit: Habit, seed: u32, pumping: Pumping = :not_at_all) -> Shift {
  var shift = Shift.new(seed)
  if habit is not :stay_in_bed | :rake_everything | :rake_dips {
    for (column, row) in dams {
      walk_to(edit shift, town.tile_at(column, row))
      _ = carry_out(edit shift, :sandbag)
    }
  }

  match pumping {
    :not_at_all => {}
    :into(cover) => set_pump(edit shift, cover)
    :into_culvert => {
      culvert = find_culvert(edit shift)
      set_pump(edit shift, culvert)
    }
  }

  while not shift.is_swept() {
    for _ in 0..beats_to_think { shift.advance() }
    if next_job(habit, shift) is some(grate) { tend(edit shift, habit, grate) }
  }

  run_to_end(edit shift)
  shift
}

fn damage(habit: Habit, seed: Int) -> Int { play(habit, u32(seed)).flood.cellars.sum() }

fn mean_damage(habit: Habit, storms: Size) -> Int {
  List.filled_by(storms, seed => damage(habit, seed)).sum() / storms
}

// What each player was measured to let into the cellars, on average over storms 0 to 99. The last
// two also let down.
table Measured      | units: Int {
  raking            | 2960
  hoarding          | 2630
  letting_down      | 1420
  guessing_the_hose | 1230
  using_the_culvert | 730
}

// The figures are rough, since they depend on the order of the jobs.
fn is_about(mean: Int, measured: Measured) -> Bool { (mean - measured.units).abs() <= 50 }

test "over many storms, each better habit lets less into the cellars" {
  set_time_limit(120s)
  means = Habit.all.map(habit => mean_damage(habit, 16))
  for (better, worse) in [
    (Habit.rake_everything, Habit.stay_in_bed),
    (:rake_dips, :rake_everything),
    (:store, :stay_in_bed),
    (:store_and_drain, :store),
    (:store_and_drain, :rake_dips),
    (:peek_at_flows, :rake_dips),
    (:trickle, :rake_dips),
    (:trickle, :hoard),
    (:let_down, :store_and_drain),
    (:let_down, :peek_at_flows),
    (:let_down, :trickle),
  ] {
    expect means[Int(better)] < means[Int(worse)]
  }

  expect 4 * means[Int(Habit.let_down)] < means[Int(Habit.stay_in_bed)]
}

test "on average, letting down lets in at most half as much as raking, and two thirds of hoarding" {
  set_time_limit(120s)
  let_down = mean_damage(:let_down, 100)
  hoarded = mean_damage(:hoard, 100)
  raked = mean_damage(:rake_everything, 100)
  expect 2 * let_down <= raked and 3 * let_down <= 2 * hoarded
  expect is_about(let_down, :letting_down)
  expect is_about(hoarded, :hoarding) and is_about(raked, :raking)
}

test "on average, finding the culvert lets in at most 3/4 as much as guessing, and 2/3 of not pumping" {
  set_time_limit(120s)
  var rng = random.new(0), found = 0, guessed = 0
  for seed in 0..100 {
    found += play(:let_down, u32(seed), :into_culvert).flood.cellars.sum()
    guessed += play(:let_down, u32(seed), :into(rng.below(7))).flood.cellars.sum()
  }

  unpumped = 100 * mean_damage(:let_down, 100)
  expect 4 * found <= 3 * guessed and 3 * found <= 2 * unpumped
  expect is_about(unpumped / 100, :letting_down)
  expect is_about(found / 100, :using_the_culvert) and is_about(guessed / 100, :guessing_the_hose)
}

test "in some storms, every cellar can be kept dry" {
  expect damage(:let_down, each(286, 726)) == 0
}

test "the report doesn't come while stored water is still running in at the doors" {
  expect stays_put(play(:trickle, 938))
}

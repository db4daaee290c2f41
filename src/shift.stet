// One storm, from the first drop until the water stops, and what the street worker does in it.
import random { Rng }
import ./flood { Flood, Pump }
import ./network { Network }
import ./notebook { Finding, Notebook }
import ./town { CoverId, Direction, GrateId, Tile }
import ./weather

// A storm's number decides its pipes, and where its leaves fall.
pub type Seed = u32

// The worker goes on for a dry spell after the rain. The sweep comes straight after the last beat.
pub const shift_beats = 1700

// The armfuls of leaves on a grate.
pub const max_leaves = 3
pub type Leaves = Int where 0 <= it <= max_leaves
pub type LeavesByGrate = [Leaves; town.grate_count]

// The most that a grate swallows in a beat.
pub table intake(leaves: Leaves) -> Size {
  0 => 40
  1 => 18
  2 => 7
  3 => 0
}

fn intakes(leaves: LeavesByGrate) -> flood.ByGrate {
  var amounts: flood.ByGrate = [0; town.grate_count]
  for grate, armfuls in leaves { amounts[grate] = intake(armfuls) }
  amounts
}

// On average, an armful of leaves lands on one of the grates once in this many beats.
const beats_per_gust = 20

pub const sandbag_count = 4

// The hose reaches this many tiles from the pump.
pub const hose_length = 12

// The news of the culvert stays up this long. Its grates are heard in the very next beats.
const culvert_news_beats = 30

// The finding that the player was last told of.
pub type News { pub readonly latest: Finding? = none, held_until: Size = 0 }

fn News.is_held(self, beat: Size) -> Bool { beat < @held_until }

fn News.announce(edit self, finding: Finding, beat: Size) {
  if @is_held(beat) { return }
  @latest = finding
  if finding.is_culvert() { @held_until = beat + culvert_news_beats }
}

pub type Order = walk(Direction) | rake | pile | sandbag | listen | hose(CoverId) | lift_pump

// What came of an order.
pub type Outcome =
  | walked
  | waded
  | blocked
  | raked(GrateId)
  | piled(GrateId)
  | already_clear(GrateId)
  | already_choked(GrateId)
  | no_grate
  | laid_sandbag
  | lifted_sandbag
  | knelt(CoverId)
  | no_cover
  | set_pump(CoverId)
  | moved_hose(CoverId)
  | lifted_pump
  | refused(Refusal)

// Why an order for a sandbag or the pump wasn't carried out. The player mustn't miss these, as they
// would walk on without the tool in place.
pub type Refusal =
  | no_sandbag
  | sandbag_on_ironwork
  | pump_on_ironwork
  | too_far(CoverId, tiles: Int)
  | hose_already_in(CoverId)
  | out_of_reach
  | on_barrow

// Whether this later outcome shows that the same tool has now worked.
pub fn Refusal.is_overtaken_by(self, later: Outcome) -> Bool {
  match self {
    :no_sandbag | :sandbag_on_ironwork => later is :laid_sandbag | :lifted_sandbag
    :pump_on_ironwork | :too_far(_, _) | :hose_already_in(_) | :out_of_reach | :on_barrow =>
      later is :set_pump(_) | :moved_hose(_) | :lifted_pump
  }
}

fn beats_taken(outcome: Outcome) -> Size {
  match outcome {
    :walked => 1
    :waded | :raked(_) | :piled(_) => 2
    :laid_sandbag | :lifted_sandbag | :knelt(_) | :lifted_pump => 3
    :set_pump(_) | :moved_hose(_) => 6
    :blocked | :already_clear(_) | :already_choked(_) | :no_grate | :no_cover | :refused(_) => 0
  }
}

// The claims, here and in the other modules, spell out figures such as 1700, 30 and 12 on purpose.
// If they named the code's constants, a change to one would pass unnoticed, and not fail a proof.
pub type Shift {
  pub readonly seed: Seed,
  pub readonly beat: Size = 0,
  pub readonly flood: Flood,
  pub readonly leaves: LeavesByGrate,
  pub readonly worker: Tile = town.tile_at(10, 2),
  pub readonly barrow: Size = sandbag_count,  // the sandbags that the worker has to hand
  pub readonly sandbags: List<Tile> = [],     // where the others lie
  pub readonly pump: Pump? = none,            // which is none while it's on the barrow
  pub readonly total_pumped: flood.Units = 0,
  pub readonly notebook: Notebook = Notebook.new(),
  pub readonly news: News = News {},
  pub readonly listening_at: CoverId? = none,     // which lasts until any other order
  pub readonly damage_at_sweep: flood.Units = 0,  // the water in the cellars then
  busy_until: Size = 0,
  has_settled: Bool = false,

  // Only the wind draws on this, so the same leaves fall whatever the worker does.
  wind: Rng,
}
  // The hidden network never changes during a storm.
  claim every method { @flood.network == old @flood.network }

  // Only a beat moves the clock or the water, or ends the storm.
  claim every method except [advance] {
    @beat == old @beat and @flood == old @flood and @is_over() == (old self).is_over()
  }

  // From the sweep on, every grate is clear, no sandbag is out and nobody is listening.
  claim if @beat >= 1700 {
    (every armfuls in @leaves { armfuls == 0 }) and @sandbags.is_empty() and @listening_at is none
  }

  // The pump is then on the barrow too.
  claim if @beat >= 1700 { @pump is none }

  // The pump never stands on a grate or a cover, and its hose is never stretched past 12 tiles.
  claim if @pump is some(pump) {
    not town.is_ironwork(pump.tile) and town.distance(pump.tile, town.covers[pump.hose]) <= 12
  }

  // Only a beat adds to what's been pumped.
  claim every method except [advance] { @total_pumped == old @total_pumped }

  // The cellars are measured at the sweep, and at no other time.
  claim if @beat == 1700 { @damage_at_sweep == @flood.cellars.sum() }
  claim every method { @beat == 1700 or @damage_at_sweep == old @damage_at_sweep }

  // A storm is never over while any water would still move.
  claim if @is_over() {
    @beat > 1700 and @flood.is_at_rest(intakes(@leaves), @sandbags)
  }

  // The rain that the flood accounts for is all that the weather has brought so far.
  claim @flood.fallen == weather.rain_before(@beat)

  // Nothing that the worker does drains a cellar.
  claim every method { flood.none_drained(old @flood.cellars, @flood.cellars) }

  // No sandbag is lost or made.
  claim @barrow + @sandbags.size == 4

  // The notebook never lies.
  claim @notebook.is_true_of(@flood.network)

  // Only a beat adds to the notebook, and the news is always something that's in it.
  claim every method except [advance] { @notebook == old @notebook }
  claim if @news.latest is some(finding) { @notebook.has(finding) }

  // The worker only listens at a cover that's underfoot or a step away.
  claim if @listening_at is some(cover) { town.distance(@worker, town.covers[cover]) <= 1 }

pub fn Shift.new(seed: Seed) -> Shift {
  claim result.beat == 0 and result.notebook.is_blank() and result.listening_at is none
  claim result.pump is none and result.total_pumped == 0

  var rng = random.new(seed)
  network = Network.new(edit rng)
  var leaves: LeavesByGrate = [0; town.grate_count]
  for id, grate in town.grates {
    if grate.site != :basin { leaves[id] = rng.below(max_leaves) }
  }

  Shift { seed, flood: Flood.new(network), leaves, wind: rng }
}

pub fn Shift.is_swept(self) -> Bool { @beat >= shift_beats }
pub fn Shift.is_over(self) -> Bool { @has_settled }
pub fn Shift.has_culvert_news(self) -> Bool { @news.is_held(@beat) }

// Lets one beat pass. Its steps take only the fields that they change, since the type's claims
// don't hold between them.
pub fn Shift.advance(edit self) {
  claim if (old self).is_over() { identical(self, old self) } else { @beat == old @beat + 1 }
  claim @worker == old @worker and (@is_swept() or @listening_at == old @listening_at)

  // The pump stays as it was left until the sweep, and the total counts each beat's work once.
  claim @is_swept() or @pump == old @pump
  claim if not (old self).is_over() {
    @total_pumped == old @total_pumped + @flood.pumped
      and @flood.pumped <= if old @pump is none { 0 } else { 30 }
      and @flood.pumped_into == (old @pump)?.hose
  }

  // The storm ends with the first beat after the sweep that leaves the water as it found it.
  claim @is_over() == (old @beat >= 1700 and flood.is_same_water(old @flood, @flood))

  // Until the last beat, the notebook gains only what the worker can hear or see.
  claim if not @is_over() {
    @notebook.keeps(old @notebook)
      and @notebook.is_earned_since(old @notebook, @flood, old @listening_at, @worker)
  }

  // One beat of listening always tells a pipe's flow and outlet.
  claim if old @listening_at is some(cover) {
    @notebook.flows[cover] is not none and @notebook.outlets[cover] is not none
  }

  if @is_over() { return }
  if @is_swept() {
    @has_settled = @flood.settle(intakes(@leaves), @sandbags)
  } else {
    blow_leaves(edit @wind, edit @leaves)
    @flood.advance(weather.rainfall(@beat), intakes(@leaves), @sandbags, @pump)
    @total_pumped += @flood.pumped
  }

  @beat += 1
  if @notebook.gather_clues(@flood, @worker, @listening_at) is some(finding) {
    @news.announce(finding, @beat)
  }

  // The sweep follows the beat, so a listener still hears the last one.
  if @beat == shift_beats {
    sweep(edit @leaves, edit @sandbags, edit @barrow, edit @pump)
    @listening_at = none
    @damage_at_sweep = @flood.cellars.sum()
  }

  if @has_settled { @notebook = Notebook.complete(@flood.network) }
}

fn blow_leaves(edit wind: Rng, edit leaves: LeavesByGrate) {
  if wind.below(beats_per_gust) != 0 { return }
  grate = wind.below(town.grate_count)
  if leaves[grate] < max_leaves { leaves[grate] += 1 }
}

// The day crew clears every grate, and puts the sandbags and the pump back on the barrow.
fn sweep(
  edit leaves: LeavesByGrate,
  edit sandbags: List<Tile>,
  edit barrow: Size,
  edit pump: Pump?,
) {
  leaves = [0; town.grate_count]
  barrow += sandbags.size
  sandbags.clear()
  pump = none
}

pub fn Shift.is_ready(self) -> Bool { @beat >= @busy_until and not @is_swept() }

// An order takes effect at once, and the worker is then busy for as long as it takes.
pub fn Shift.obey(edit self, order: Order) -> Outcome {
  require @is_ready()

  // Only an order to listen puts an ear to a cover, and any other takes it away.
  claim if result is :knelt(cover) {
    order == :listen and @listening_at == cover
  } else {
    @listening_at is none
  }

  // An order that changes nothing takes no time, however often a held key repeats it.
  claim if @worker == old @worker
      and @leaves == old @leaves
      and @barrow == old @barrow
      and @pump == old @pump
      and @listening_at == old @listening_at {
    @is_ready()
  }

  // Every doorstep takes a sandbag. Only an empty barrow can stand in the way.
  claim if order == :sandbag and town.doorsteps.has(old @worker) and old @barrow > 0 {
    result is :laid_sandbag | :lifted_sandbag
  }

  // Only its own orders touch the pump. It's set down underfoot, and then stays on that tile until
  // it's lifted. Neither it nor its hose can be moved from more than a step away.
  claim match result {
    :set_pump(cover) => order == :hose(cover)
      and old @pump is none
      and @pump == Pump { tile: @worker, hose: cover }
    :moved_hose(cover) => order == :hose(cover)
      and old @pump is some(pump)
      and @pump == Pump { ..pump, hose: cover }
    :lifted_pump => order == :lift_pump and @pump is none
    else => @pump == old @pump
  }

  claim if old @pump is some(pump) and town.distance(@worker, pump.tile) > 1 { @pump == pump }

  // The worker needn't kneel again to go on listening.
  if order == :listen and @listening_at is some(cover) { return :knelt(cover) }

  @listening_at = none
  outcome = match order {
    :walk(direction) => @walk(direction)
    :rake => @rake()
    :pile => @pile()
    :sandbag => @move_sandbag()
    :listen => @listen()
    :hose(cover) => @put_hose_in(cover)
    :lift_pump => @lift_pump()
  }

  @busy_until = @beat + beats_taken(outcome)
  outcome
}

// The worker can reach the tile underfoot and the ones that are a step away.
fn Shift.can_reach(self, tile: Tile) -> Bool {
  tile == @worker or Direction.all.any(direction => town.neighbor(@worker, direction) == tile)
}

pub fn Shift.grate_in_reach(self) -> GrateId? {
  GrateId(try town.grates.find_where(grate => @can_reach(grate.tile)))
}

pub fn Shift.cover_in_reach(self) -> CoverId? {
  CoverId(try town.covers.find_where(tile => @can_reach(tile)))
}

fn Shift.walk(edit self, direction: Direction) -> Outcome {
  proved require @listening_at is none

  @worker = town.neighbor(@worker, direction) else sidestep(@worker, direction) else return :blocked
  if @flood.streets[@worker] > flood.sill_height { :waded } else { :walked }
}

// Lanes and gates are one tile wide and easy to overshoot, so a turn that's one tile out steps
// toward the opening.
fn sidestep(tile: Tile, wanted: Direction) -> Tile? {
  for direction in Direction.all {
    is_sideways = (direction.rows == 0) != (wanted.rows == 0)
    if is_sideways
        and town.neighbor(tile, direction) is some(side)
        and town.neighbor(side, wanted) is not none {
      return side
    }
  }

  none
}

fn Shift.rake(edit self) -> Outcome {
  proved require not @is_swept()

  grate = @grate_in_reach() else return :no_grate
  if @leaves[grate] == 0 { return :already_clear(grate) }
  @leaves[grate] -= 1
  :raked(grate)
}

fn Shift.pile(edit self) -> Outcome {
  proved require not @is_swept()

  grate = @grate_in_reach() else return :no_grate
  if @leaves[grate] == max_leaves { return :already_choked(grate) }
  @leaves[grate] += 1
  :piled(grate)
}

// Lifts the nearest sandbag that's within reach, or else lays one underfoot.
fn Shift.move_sandbag(edit self) -> Outcome {
  proved require not @is_swept()

  nearest = @sandbags.find(@worker) else @sandbags.find_where(tile => @can_reach(tile))
  if nearest is some(index) {
    _ = @sandbags.remove(index)
    @barrow += 1
    return :lifted_sandbag
  }

  if town.is_ironwork(@worker) { return :refused(:sandbag_on_ironwork) }
  if @barrow == 0 { return :refused(:no_sandbag) }
  @barrow -= 1
  @sandbags.push(@worker)
  :laid_sandbag
}

// Sets the pump down underfoot, or moves only the hose if it's out already.
fn Shift.put_hose_in(edit self, cover: CoverId) -> Outcome {
  proved require not @is_swept()

  if @pump is some(pump) {
    if not @can_reach(pump.tile) { return :refused(:out_of_reach) }
    if pump.hose == cover { return :refused(:hose_already_in(cover)) }
  } else if town.is_ironwork(@worker) {
    return :refused(:pump_on_ironwork)
  }

  tile = @pump?.tile else @worker
  tiles = town.distance(tile, town.covers[cover])
  if tiles > hose_length { return :refused(:too_far(cover, tiles)) }
  was_out = @pump is not none
  @pump = Pump { tile, hose: cover }
  if was_out { :moved_hose(cover) } else { :set_pump(cover) }
}

fn Shift.lift_pump(edit self) -> Outcome {
  pump = @pump else return :refused(:on_barrow)
  if not @can_reach(pump.tile) { return :refused(:out_of_reach) }
  @pump = none
  :lifted_pump
}

fn Shift.listen(edit self) -> Outcome {
  proved require not @is_swept()

  cover = @cover_in_reach() else return :no_cover
  @listening_at = cover
  :knelt(cover)
}

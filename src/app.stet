// The state of the interface around a storm: its phase, the orders that are waiting, and the last
// refusal. view.stet turns keys into orders, and this decides what a held key and Space come to.
import ./flood
import ./report { Report }
import ./shift { Order, Outcome, Refusal, Seed, Shift }

// Enough for a few quick taps, and too few for the worker to run on after the player has stopped.
const max_waiting = 3

// It's odd, so that what's drawn by turns on odd and even beats still moves.
pub const beats_per_hurry = 5

// A refusal takes no time, so without this the next order would replace it before it was drawn.
const refusal_beats = 12

pub data HeldRefusal { reason: Refusal, shown_until: Size }

// The storm moves on only while the player is working.
pub type Phase = briefing | working | paused | over(Report)

pub type App {
  pub readonly phase: Phase = :briefing,
  pub readonly shift: Shift,
  pub readonly last_outcome: Outcome = :walked,
  pub readonly refusal: HeldRefusal? = none,
  pub shows_pipes: Bool = false,
  waiting: List<Order> = [],
}
  // The phase `over` means that the water has stopped, and that the report isn't stale.
  claim if @phase is :over(report) {
    @shift.is_over() and report.damage == @shift.flood.cellars.sum()
  }

  // The screen says how full a pipe is only while the worker is listening to it.
  claim if @last_outcome is :knelt(cover) { @shift.listening_at == cover }

  // No order is left waiting after the sweep.
  claim if @shift.is_swept() { @waiting.is_empty() }

  // Only starting a storm lays other pipes.
  claim every method except [start_storm] { is_same_storm(old @shift, @shift) }

// The pipes are the same, and neither the clock nor a cellar has gone back.
pub spec fn is_same_storm(earlier: Shift, later: Shift) -> Bool {
  later.flood.network == earlier.flood.network
    and later.beat >= earlier.beat
    and flood.none_drained(earlier.flood.cellars, later.flood.cellars)
}

pub fn App.new(seed: Seed) -> App {
  claim result.shift.beat == 0 and result.shift.notebook.is_blank()

  App { shift: Shift.new(seed) }
}

// A key that's held repeats faster than the worker walks, so a step isn't queued behind its twin.
pub fn App.give(edit self, order: Order) {
  // After the sweep, an order changes nothing at all.
  claim if old @shift.is_swept() { identical(self, old self) }

  if @shift.is_swept() { return }
  is_repeat = order is :walk(_) and @waiting.last() == order
  if not is_repeat and @waiting.size < max_waiting { @waiting.push(order) }
  @work()
}

pub fn App.tick(edit self) {
  // Nobody is left working in a storm that has ended.
  claim if @shift.is_over() { @phase is :over(_) }

  if @phase is :over(_) { return }
  @shift.advance()
  if @shift.is_swept() {
    @waiting.clear()
    @last_outcome = :walked  // The worker may have been kneeling at a cover.
  }

  @work()
  if @shift.is_over() { @finish() }
}

pub fn App.hurry(edit self) {
  for _ in 0..beats_per_hurry { @tick() }
}

// What the line about the worker tells of.
pub fn App.shown_outcome(self) -> Outcome {
  if @refusal is some(held) and @shift.beat < held.shown_until { return :refused(held.reason) }
  @last_outcome
}

// The briefing is also the help page, so it may have a storm waiting behind it.
pub fn App.needs_pause_to_quit(self) -> Bool {
  @phase == :working or (@phase == :briefing and @shift.beat > 0 and not @shift.is_over())
}

pub fn App.pause(edit self) { @phase = :paused }
pub fn App.show_briefing(edit self) { @phase = :briefing }

pub fn App.resume(edit self) {
  if @shift.is_over() { @finish() } else { @phase = :working }
}

// The map is put away, because after a storm it takes the report's place.
fn App.finish(edit self) {
  proved require @shift.is_over()

  @phase = :over(Report.new(@shift))
  @shows_pipes = false
}

pub fn App.start_storm(edit self, seed: Seed) {
  proved require @phase is :over(_)
  claim @shift.beat == 0 and @shift.notebook.is_blank()

  self = App { phase: :working, shift: Shift.new(seed) }
}

// Carries out the orders that are waiting, until one of them keeps the worker busy.
fn App.work(edit self) {
  while @shift.is_ready() and not @waiting.is_empty() {
    order = meaning_of(@waiting.remove(0), @shift)
    @last_outcome = @shift.obey(order)
    @refusal = refusal_after(@refusal, @last_outcome, @shift.beat)
  }
}

// Space both rakes and listens. Which it means depends on where the worker has got to when its turn
// comes, so it waits as an order to rake.
fn meaning_of(order: Order, shift: Shift) -> Order {
  if order == :rake and shift.cover_in_reach() is not none { :listen } else { order }
}

// The newest refusal is held, unless its tool has worked since.
fn refusal_after(earlier: HeldRefusal?, outcome: Outcome, beat: Size) -> HeldRefusal? {
  if outcome is :refused(reason) {
    return HeldRefusal { reason, shown_until: beat + refusal_beats }
  }

  held = try earlier
  if held.reason.is_overtaken_by(outcome) { none } else { held }
}

// The lines under the map, which say what the worker has just done, is standing by and has found.
import ./blame { Blame }
import ./flood { Signs }
import ./network
import ./notebook { Finding, Notebook }
import ./shift { Leaves, Outcome, Refusal, Shift, hose_length, intake }
import ./town { CoverId, GrateId }
import ./weather

pub fn status(shift: Shift, outcome: Outcome) -> Text {
  if shift.is_swept() {
    return "The sweep: the day crew has cleared every grate and lifted every sandbag."
  }

  match outcome {
    :walked | :waded | :blocked | :raked(_) | :piled(_) => surroundings(shift)
    :already_clear(grate) | :already_choked(grate) => describe_grate(shift, grate)
    :knelt(cover) => describe_sound(shift, cover)
    :no_grate => "There's no grate within reach."
    :no_cover => "There's no manhole cover within reach."
    :laid_sandbag => "You lay a sandbag. Water can't pass until it's deep."
    :lifted_sandbag => "You heave the sandbag back onto your barrow."
    :set_pump(cover) => "You set the pump down, with its hose in manhole {town.cover_label(cover)}. Press 0 to lift it."
    :moved_hose(cover) => "You move the hose to manhole {town.cover_label(cover)}."
    :lifted_pump => "You heave the pump back onto your barrow."
    :refused(refusal) => explain(refusal)
  }
}

fn explain(refusal: Refusal) -> Text {
  match refusal {
    :no_sandbag => "Your barrow is empty. Fetch a sandbag that you laid earlier."
    :sandbag_on_ironwork => "A sandbag won't sit on a grate or a cover."
    :pump_on_ironwork => "The pump won't stand on a grate or a cover."
    :too_far(cover, tiles) => "Manhole {town.cover_label(cover)} is {tiles} tiles from the pump, and the hose only reaches {hose_length}."
    :hose_already_in(cover) => "The hose is in manhole {town.cover_label(cover)} already."
    :out_of_reach => "The pump is out of reach. Go back to where you set it down."
    :on_barrow => "The pump is on your barrow already. A manhole's number sets it down."
  }
}

fn surroundings(shift: Shift) -> Text {
  if shift.grate_in_reach() is some(grate) { return describe_grate(shift, grate) }
  if shift.cover_in_reach() is some(cover) {
    return "Manhole {town.cover_label(cover)} is {shift.flood.strain(cover).name}. Press Space to listen."
  }

  match town.terrain[shift.worker] {
    :street => "{town.street_names[town.terrace_of(shift.worker)]}."
    :lane => "A steep lane. A sandbag below a gate turns the water in at it."
    else => "Water can stand here without harm, if you pile leaves on the drain."
  }
}

fn describe_grate(shift: Shift, grate: GrateId) -> Text {
  state = choking(shift.leaves[grate])
  route = shift.notebook.feeds[grate].map(cover => describe_route(shift.notebook, cover)) else "?"
  name = "Grate {town.grate_label(grate)}, {town.grates[grate].name}"
  "{name}: {state}. Up to {intake(shift.leaves[grate])} a beat go to {route}"
}

table choking(leaves: Leaves) -> Str {
  0 => "clear"
  1 => "leafy"
  2 => "a trickle"
  3 => "choked"
}

fn describe_sound(shift: Shift, cover: CoverId) -> Text {
  percent = 100 * shift.flood.pipes[cover] / shift.flood.network.pipes[cover].capacity
  "You listen. The pipe is {percent}% full, and runs {describe_route(shift.notebook, cover)}"
}

// For example, "2 → 4 → ?".
fn describe_route(notebook: Notebook, first: CoverId) -> Text {
  route = notebook.route_from(first)
  end = outlet_label(notebook, route[route.size - 1])
  "{route.map(town.cover_label).join(" → ")} → {end}"
}

pub fn outlet_label(notebook: Notebook, cover: CoverId) -> Text {
  match notebook.outlets[cover] {
    none => "?"
    some(:river) => if network.is_culvert(cover, :river) { "culvert" } else { "river" }
    some(:cover(next)) => town.cover_label(next)
  }
}

// A burst takes the whole line, and only the news of the culvert outranks it.
pub fn news(shift: Shift, signs: Signs) -> Text {
  proved require signs == shift.flood.signs()

  // The line starts in the second of the screen's 80 columns.
  claim result.char_count() <= 79

  if not shift.has_culvert_news() and blame.for_nearest_burst(shift, signs) is some(burst) {
    return describe_burst(burst)
  }

  usual_news(shift)
}

// The list has only what the notebook can trace. It says "at least" even when it's whole, since to
// word that differently would give away whether there's more to find.
fn describe_burst(burst: Blame) -> Text {
  claim result.size <= 47 + 2 * burst.grates.size

  headline = "Manhole {town.cover_label(burst.cover)} burst!"
  letters = burst.grates.map(town.grate_label).join(" ")
  if burst.grates.is_empty() {
    if burst.has_pump { "{headline} Fed by at least the pump." } else { headline }
  } else {
    "{headline} Fed by at least {letters}{if burst.has_pump { " and the pump" } else { "" }}."
  }
}

// Clues still come after the rain, so what's said then leaves room for one.
fn usual_news(shift: Shift) -> Text {
  claim result.char_count() <= 79

  finding = shift.news.latest.map(describe_finding)
  if shift.beat < weather.rain_beats {
    return finding
      else "Listen at a manhole cover ● to learn where its pipe runs, and what it carries."
  }

  advice = if shift.is_swept() {
    "Wait for the water to stop."
  } else {
    "Let the water down before the sweep."
  }

  if finding is some(noted) { "{advice}  {noted}" } else { advice }
}

fn describe_finding(finding: Finding) -> Text {
  claim result.size <= 41

  match finding {
    :feed(grate, cover) =>
      "Noted: grate {town.grate_label(grate)} feeds manhole {town.cover_label(cover)}."
    :outlet(cover, _) if finding.is_culvert() =>
      "Found: the old culvert, at manhole {town.cover_label(cover)}!"
    :outlet(cover, :river) => "Noted: manhole {town.cover_label(cover)} runs out to the river."
    :outlet(cover, :cover(next)) =>
      "Noted: manhole {town.cover_label(cover)} runs to manhole {town.cover_label(next)}."
  }
}

// A number of beats as minutes and seconds, rounded up so that 0:00 is the sweep.
pub fn clock(beats: Size) -> Text {
  seconds = (weather.beat_time * beats).ms().ceil_div(1000)
  "{seconds / 60}:{(seconds % 60).zero_pad(2)}"
}

expect clock(0) == "0:00" and clock(1) == "0:01" and clock(400) == "1:04"

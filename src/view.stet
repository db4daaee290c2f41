// What the screen shows, and what each key does.
import extra/term_ui as ui
import extra/tui { Frame, Key }
import ./app { App, Phase, beats_per_hurry, is_same_storm }
import ./cards
import ./flood { Signs }
import ./network { Network }
import ./palette { ink }
import ./panel
import ./scene
import ./shift { Shift }
import ./town { Direction }
import ./weather
import ./words

const screen_columns = 80
const screen_rows = 24

// After the sweep the water runs at ten times the usual speed. Each frame is a hurry of several
// beats, because a timer skips the periods that a slow terminal misses.
const runoff_frame_time = weather.beat_time * beats_per_hurry / 10

const walking_keys: [(Key, Char, Direction); 4] = [
  (:up, 'w', :up),
  (:left, 'a', :left),
  (:down, 's', :down),
  (:right, 'd', :right),
]

// This runs again after every key or timer, so it changes the state only inside a handler.
pub fn show(edit app: App) {
  // No key or timer swaps a storm for another before its last beat.
  claim if not (old app.shift).is_over() { is_same_storm(old app.shift, app.shift) }

  // A storm that's under way can only be left from a pause, whatever is on the screen.
  claim if old app.shift.beat > 0 and not (old app.shift).is_over() and old app.phase != :paused {
    ui.quit never called
  }

  // It's next to w and a, so the first press during a storm only pauses.
  if is_typed('q') {
    if app.needs_pause_to_quit() { app.pause() } else { ui.quit() }
  }

  ui.with_size((columns, rows) => {
    if columns < screen_columns or rows < screen_rows {
      ui.text("The storm is waiting for a window of at least {screen_columns} by {screen_rows}.")
      if app.phase == :paused { ui.text("PAUSED   q quit") }
      return
    }

    handle_events(edit app)
    ui.canvas((edit frame) => {
      frame = palette.blank_frame(frame.columns, frame.rows)
      frame.put_frame((columns - screen_columns) / 2, (rows - screen_rows) / 2, draw(app))
    })
  })
}

fn is_typed(char: Char) -> Bool { ui.is_pressed(:char(char)) }

fn handle_events(edit app: App) {
  match app.phase {
    :briefing => if ui.is_pressed(:enter) or is_typed(' ') { app.resume() }
    :working => handle_work(edit app)
    :paused => if ui.is_pressed(:enter) or is_typed('p') { app.resume() }
    :over(_) => {
      if is_typed('r') {
        app.start_storm(app.shift.seed)
      } else if is_typed('n') {
        app.start_storm(app.shift.seed +% 1)
      }
    }
  }

  if is_typed('m') { app.shows_pipes = not app.shows_pipes }
  if is_typed('?') { app.show_briefing() }
}

fn handle_work(edit app: App) {
  if app.shift.is_swept() {
    if ui.every("runoff", runoff_frame_time) { app.hurry() }
  } else if ui.every("beat", weather.beat_time) {
    app.tick()
  }

  for (arrow, letter, direction) in walking_keys {
    if ui.is_pressed(arrow) or is_typed(letter) { app.give(:walk(direction)) }
  }

  if is_typed(' ') { app.give(:rake) }
  if is_typed('l') { app.give(:pile) }
  if is_typed('b') { app.give(:sandbag) }
  for cover in 0..town.cover_count {
    if is_typed(Char(u8('1' + cover))) { app.give(:hose(cover)) }
  }

  if is_typed('0') { app.give(:lift_pump) }
  if is_typed('f') { app.hurry() }
  if is_typed('p') { app.pause() }
}

fn draw(app: App) -> Frame {
  // The storm's number is on the screen, but the drawing never works the pipes out from it.
  claim never uses Network.new

  signs = app.shift.flood.signs()
  lay_out(app, signs, words.status(app.shift, app.shown_outcome()), words.news(app.shift, signs))
}

// `signs`, `status` and `news` are all that's read from the pipes themselves.
fn lay_out(app: App, signs: Signs, status: Str, news: Str) -> Frame {
  var frame = palette.blank_frame(screen_columns, screen_rows)
  if app.phase == :briefing {
    cards.draw_briefing(edit frame)
    return frame
  }

  frame.put_frame(0, 0, scene.draw(app.shift, signs, overlay(app.phase, app.shows_pipes)))
  frame.put_frame(scene.columns + 1, 0, panel.draw(app.shift, signs))
  if app.phase is :over(report) {
    if not app.shows_pipes { frame.put_frame(3, 5, cards.draw_report(report)) }
  } else {
    frame.put(1, scene.rows, status, ink(palette.white))
    frame.put(1, scene.rows + 1, news, ink(palette.foam))
  }

  color = if app.phase == :working { palette.faint } else { palette.warning }
  frame.put(1, scene.rows + 2, key_help(app.phase, app.shift.is_swept()), ink(color))
  frame
}

table overlay(phase: Phase, shows_pipes: Bool) -> scene.Overlay {
  _        | true  => :all_pipes
  :over(_) | false => :no_pipes
  _        | false => :route
}

table key_help(phase: Phase, is_swept: Bool) -> Str {
  :briefing or :working | true  => "f let time fly  m map  p pause  ? help  q quit"
  :briefing or :working | false => "wasd:walk Space:rake l:leaves b:bag 0-9:pump m:map f:fast p:pause ?:help q:quit"
  :paused               | _     => "PAUSED   p carry on   m map   ? help   q quit"
  :over(_)              | _     => "m see where the pipes ran   r this storm again   n the next storm   q quit"
}

// The screen shows no pipe that the worker hasn't found: at any point in a storm, it's the same
// whatever else lies under the town. Nothing calls this, since it's only here to be proved.
pub fn hides_unfound_pipes(one: App, other: App) -> ProofOnly<Bool> fails nothing {
  proved require one.phase == other.phase and one.shows_pipes == other.shows_pipes
  proved require one.last_outcome == other.last_outcome and one.refusal == other.refusal
  proved require look_alike(one.shift, other.shift) and sound_alike(one.shift, other.shift)
  claim result

  (screen, other_screen) = (draw(one), draw(other))
  proof_only(identical(screen, other_screen))
}

// This is all that the screen may depend on, besides what's heard.
pub spec fn look_alike(one: Shift, other: Shift) -> Bool {
  one.seed == other.seed
    and one.beat == other.beat
    and one.leaves == other.leaves
    and one.worker == other.worker
    and one.barrow == other.barrow
    and one.sandbags == other.sandbags
    and one.pump == other.pump
    and one.notebook == other.notebook
    and one.news.latest == other.news.latest
    and one.has_culvert_news() == other.has_culvert_news()
    and one.flood.fallen == other.flood.fallen
    and one.flood.streets == other.flood.streets
    and one.flood.cellars == other.flood.cellars
    and one.flood.pumped == other.flood.pumped
    and one.flood.pumped_into == other.flood.pumped_into
    and one.flood.river == other.flood.river
    and (every grate in 0..town.grate_count {
      (one.flood.swallowed[grate] > 0) == (other.flood.swallowed[grate] > 0)
    })
    and every cover in 0..town.cover_count { one.flood.strain(cover) == other.flood.strain(cover) }
}

// Listening also tells how full that one pipe is.
pub spec fn sound_alike(one: Shift, other: Shift) -> Bool {
  cover = one.listening_at else return true
  one.flood.pipes[cover] == other.flood.pipes[cover]
    and one.flood.network.pipes[cover].capacity == other.flood.network.pipes[cover].capacity
}

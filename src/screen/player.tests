// The tests in this folder press keys and read the screen, with a file for each topic. This is the
// player that they share.
import extra/term_ui as ui
import extra/tui { Frame }
import ../app { App }
import ../view
import ../weather

pub data Player { app: App, session: ui.Session }

// Sits down to a game as it stands, at a terminal of the smallest size.
pub fn Player.of(take app: App) -> Player { Player { app, session: ui.Session.new((80, 24)) } }

pub fn Player.at_briefing(seed: u32 = 1) -> Player { Player.of(App.new(seed)) }

// Starts past the briefing.
pub fn Player.new(seed: u32 = 1) -> Player {
  var player = Player.at_briefing(seed)
  player.session.send_keys("\r")
  player
}

// These two have given no orders so far.
pub fn Player.at_beat(seed: u32, beat: Size) -> Player {
  var player = Player.new(seed)
  player.skip_to(beat)
  player
}

pub fn Player.at_report(seed: u32) -> Player {
  var player = Player.at_briefing(seed)
  player.skip_to_report()
  player
}

// The keys that have been sent take effect when the screen is next drawn.
pub fn Player.frame(edit self) -> Frame {
  edit app = @app
  @session.render((edit provider) => with ui.View = edit provider { view.show(edit app) })
}

pub fn Player.screen(edit self) -> Text { @frame().text() }

pub fn Player.sees_pipes(edit self) -> Bool { @screen().char_list().any(char => char is '⠁'..='⣿') }

// Where each line of text is. The river's shares its row with the waves and the panel.
pub table Line | row: Size | columns: Size {
  river        | 20        | 34
  worker       | 21        | 80
  news         | 22        | 80
  keys         | 23        | 80
}

pub fn Player.line(edit self, line: Line) -> Text {
  chars = @screen().lines()[line.row].char_list()
  chars.first_items(line.columns).map(char => "{char}").join("").trim()
}

pub fn Player.line_after(edit self, line: Line, beat: Size) -> Text {
  expect @app.shift.beat <= beat
  @skip_to(beat)
  @line(line)
}

// Waits as long as this many beats take at the usual speed. No timer is shorter than half of one.
pub fn Player.wait(edit self, beats: Size) {
  for _ in 0..2 * beats {
    _ = @screen()
    @session.advance(weather.beat_time / 2)
  }

  _ = @screen()
}

pub fn Player.skip_to(edit self, beat: Size) {
  _ = @screen()
  while @app.shift.beat < beat { @app.tick() }
}

pub fn Player.skip_to_report(edit self) {
  while not @app.shift.is_over() { @app.hurry() }
}

// Leaves time after each key for its order to be carried out.
pub fn Player.press(edit self, keys: Str) {
  for key in keys.chars {
    @session.send_keys("{key}")
    @wait(2)
  }
}

// Presses each key as soon as the worker is free, and lets no time pass after the last.
pub fn Player.hasten(edit self, keys: Str) {
  for key in keys.chars {
    while not @app.shift.is_ready() { @app.tick() }
    @session.send_keys("{key}")
    _ = @screen()
  }
}

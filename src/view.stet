// What the screen shows, and what each key does.
import extra/term_ui as ui
import extra/tui { Frame, Key }
import ./app { App }
import ./palette { ink }
import ./panel
import ./scene
import ./town { Direction }
import ./weather
import ./words

const walking_keys: [(Key, Char, Direction); 4] = [
  (:up, 'w', :up),
  (:left, 'a', :left),
  (:down, 's', :down),
  (:right, 'd', :right),
]

// This runs again after every key or timer, so it changes the state only inside a handler.
pub fn show(edit app: App) {
  if ui.every("beat", weather.beat_time) { app.tick() }
  for (arrow, letter, direction) in walking_keys {
    if ui.is_pressed(arrow) or ui.is_pressed(:char(letter)) { app.give(:walk(direction)) }
  }

  if ui.is_pressed(:char(' ')) { app.give(:rake) }
  if ui.is_pressed(:char('l')) { app.give(:pile) }
  if ui.is_pressed(:char('b')) { app.give(:sandbag) }
  if ui.is_pressed(:char('m')) { app.shows_pipes = not app.shows_pipes }
  if ui.is_pressed(:char('q')) { ui.quit() }
  ui.canvas((edit frame) => draw(edit frame, app))
}

fn draw(edit frame: Frame, app: App) {
  frame.put_frame(0, 0, scene.draw(app.shift, app.shows_pipes))
  frame.put_frame(scene.columns + 1, 0, panel.draw(app.shift))
  frame.put(1, scene.rows, words.status(app.shift, app.last_outcome), ink(palette.chalk))
  if app.shift.latest_finding is some(finding) {
    frame.put(1, scene.rows + 1, words.describe_finding(finding), ink(palette.foam))
  }
}

// What the screen shows, and what each key does.
import extra/term_ui as ui
import ./scene
import ./shift { Shift }
import ./weather

// This runs again after every key or timer, so it changes the state only inside a handler.
pub fn show(edit shift: Shift) {
  if ui.every("beat", weather.beat_time) { shift.advance() }
  if ui.is_pressed(:char('q')) { ui.quit() }
  ui.canvas((edit frame) => frame.put_frame(0, 0, scene.draw(shift)))
}

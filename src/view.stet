// What the screen shows, and what each key does.
import extra/term_ui as ui
import ./scene

pub fn show() {
  ui.canvas((edit frame) => frame.put_frame(0, 0, scene.draw()))
  if ui.is_pressed(:char('q')) { ui.quit() }
}

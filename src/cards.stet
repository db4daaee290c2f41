// The pages of text that are shown before and after a storm.
import extra/tui { Frame, Style }
import ./flood { Strain }
import ./palette { ink }
import ./scene
import ./shift

const story = [
  "A cloudburst is coming, leaves are choking the drains, and you are the",
  "town's only street worker. Keep the cellars dry.",
  "",
  "Every grate you clear sends its street into pipes that you can't see, and",
  "an overloaded pipe lifts somebody else's manhole. The pipes can't take it",
  "all at once, so store the storm: lay a sandbag in a lane just below a gate,",
  "pile leaves on the drain inside, and let it down again in the lulls.",
]

const keys = [
  ("arrows, wasd", "walk"),
  ("Space", "rake, or listen"),
  ("l", "pile leaves back"),
  ("b", "lay or lift a sandbag"),
  ("m", "map the known pipes"),
  ("f", "let time fly"),
  ("p", "pause"),
  ("?", "this page"),
  ("q", "quit"),
]

fn legend() -> List<(Text, Style, Text)> {
  [
    (" @", ink(palette.night, palette.vest, bold: true), "you"),
    grate_entry(0, "a clear grate"),
    grate_entry(3, "a choked one, which water runs past"),
    cover_entry(:quiet, "a manhole cover: listen here"),
    cover_entry(:rattling, "rattling: watch it for clues"),
    cover_entry(:bursting, "burst"),
    ("==", ink(palette.chalk, palette.concrete), "the gate of a park or a parking lot"),
    (scene.sandbag, ink(palette.mulch, palette.sand), "a sandbag"),
    ("≈≈", ink(palette.foam, palette.deep), "deep enough to get in at a door"),
  ]
}

fn grate_entry(leaves: shift.Leaves, meaning: Str) -> (Text, Style, Text) {
  (mark, style) = scene.grate_look(leaves)
  ("{mark}a", style, meaning)
}

fn cover_entry(strain: Strain, meaning: Str) -> (Text, Style, Text) {
  ("{scene.cover_mark(strain, 0)}1", scene.cover_style(strain), meaning)
}

pub fn draw_briefing(edit frame: Frame) {
  frame.put(3, 1, "EVERY GRATE YOU CLEAR", ink(palette.leaf, bold: true))
  for row, line in story { frame.put(3, 3 + row, line, ink(palette.chalk)) }
  for row, (mark, style, meaning) in legend() {
    frame.put(3, 11 + row, mark, style)
    frame.put(6, 11 + row, meaning, ink(palette.faint))
  }

  for row, (key, action) in keys {
    frame.put(43, 11 + row, key.pad_start(12), ink(palette.white, bold: true))
    frame.put(57, 11 + row, action, ink(palette.faint))
  }

  frame.put(3, 21, "Press Enter to go out.", ink(palette.vest, bold: true))
}

// The pages of text that are shown before and after a storm.
import extra/tui { Frame, Style }
import ./flood { Strain }
import ./palette { ink }
import ./report { Report, Verdict }
import ./scene
import ./shift
import ./town

const story = [
  "A cloudburst is coming, and you are the town's only street worker. Keep the",
  "cellars dry. Every grate you clear feeds pipes that you can't see, and an",
  "overloaded pipe lifts somebody else's manhole. So store the storm: lay a",
  "sandbag in a lane just below a gate, pile leaves on the drain inside, and let",
  "it down in the lulls and the dry spell. At 0:00 comes the sweep: the day crew",
  "clears every grate and lifts every sandbag and the pump. The cellars are",
  "judged once all the water has stopped.",
  "",
  "Listen at a cover to note its pipe's flow, in units a beat. A clear grate",
  "takes up to 40. One of manholes 1 to 7 hides an old culvert, which carries 30",
  "extra, straight to the river. Your pump moves up to 30 from its own tile into",
  "any manhole within 12 tiles, however full that pipe is.",
]

const keys = [
  ("arrows, wasd", "walk"),
  ("Space", "rake, or listen"),
  ("l", "pile leaves back"),
  ("b", "lay or lift a sandbag"),
  ("1 to 9", "pump into that manhole"),
  ("0", "lift the pump"),
  ("m", "map the known pipes"),
  ("f", "let time fly"),
  ("p, ?, q", "pause, help, quit"),
]

fn legend() -> List<(Text, Style, Text)> {
  [
    (" {scene.worker}", scene.worker_style, "you"),
    grate_entry(0, "a clear grate"),
    grate_entry(3, "a choked one, which water runs past"),
    cover_entry(:quiet, "a manhole cover: listen here"),
    cover_entry(:rattling, "rattling: watch it for clues"),
    cover_entry(:bursting, "burst"),
    (scene.gate, scene.gate_style, "the gate of a park or a parking lot"),
    (scene.sandbag, scene.sandbag_style, "a sandbag"),
    ("P1", scene.pump_style, "the pump, with its hose in manhole 1"),
    (scene.deep_water, scene.deep_water_style, "too deep for doors, or a full park"),
  ]
}

fn grate_entry(leaves: shift.Leaves, meaning: Str) -> (Text, Style, Text) {
  (mark, style) = scene.grate_look(leaves)
  ("{mark}a", style, meaning)
}

fn cover_entry(strain: Strain, meaning: Str) -> (Text, Style, Text) {
  ("{scene.cover_mark(strain, 0)}1", scene.cover_style(strain), meaning)
}

pub fn draw_briefing(edit frame: Frame) {
  frame.put(2, 0, "EVERY GRATE YOU CLEAR", ink(palette.leaf, bold: true))
  for row, line in story { frame.put(2, 1 + row, line, ink(palette.chalk)) }
  for row, (mark, style, meaning) in legend() {
    frame.put(2, 14 + row, mark, style)
    frame.put(5, 14 + row, meaning, ink(palette.faint))
  }

  for row, (key, action) in keys {
    frame.put(43, 14 + row, key.pad_start(12), ink(palette.white, bold: true))
    frame.put(57, 14 + row, action, ink(palette.faint))
  }

  frame.put(57, 23, "Press Enter to go out.", ink(palette.vest, bold: true))
}

pub fn draw_report(report: Report) -> Frame {
  var frame = palette.blank_frame(50, 12)
  rule = "─".repeat(frame.columns - 2)
  frame.put(0, 0, "╭{rule}╮", ink(palette.faint))
  frame.put(0, frame.rows - 1, "╰{rule}╯", ink(palette.faint))
  for row in 1..frame.rows - 1 {
    for column in [0, frame.columns - 1] { frame.put(column, row, "│", ink(palette.faint)) }
  }

  verdict = report.verdict()
  stars = "★ ".repeat(verdict.stars) + "☆ ".repeat(Verdict.perfect.stars - verdict.stars)
  frame.put(2, 0, " The storm has passed ", ink(palette.white, bold: true))
  frame.put(3, 2, stars, ink(palette.warning, bold: true))
  frame.put(3, 3, verdict.headline, ink(palette.white))
  frame.put(3, 5, table_row("", "with you", "without"), ink(palette.faint))
  dry = table_row("Dry cellars", of_houses(report.dry_cellars), of_houses(report.idle_dry_cellars))
  frame.put(3, 6, dry, ink(palette.plaster))
  for row, (name, worked, idle) in [
    ("Water in cellars", report.damage, report.idle_damage),
    ("  after the sweep", report.late_damage, report.idle_late_damage),
    ("Pumped", report.pumped, 0),
  ] {
    line = table_row(name, worked.with_commas(), idle.with_commas())
    frame.put(3, 7 + row, line, ink(palette.stream))
  }

  frame
}

fn of_houses(count: Size) -> Text { "{count} of {town.house_count}" }

fn table_row(name: Str, worked: Str, idle: Str) -> Text {
  name.pad_end(20) + worked.pad_start(12) + idle.pad_start(12)
}

// The game's colors, from the 256 that nearly every terminal has. Each thing also has a shape of
// its own, so the game can be played with no color. A terminal with 16 colors is sent the nearest
// of those, so a mark's shade has to be far enough from its background's to stay apart.
import extra/tui { Color, Frame, Style }

pub const night: Color = :numbered(233)
pub const garden: Color = :numbered(234)
pub const asphalt: Color = :numbered(239)
pub const concrete: Color = :numbered(237)
pub const grass: Color = :numbered(22)
pub const sprout: Color = :numbered(77)
pub const faint: Color = :numbered(245)
pub const road_paint: Color = :numbered(248)
pub const chalk: Color = :numbered(253)
pub const white: Color = :numbered(231)
pub const roof: Color = :numbered(95)
pub const plaster: Color = :numbered(180)
pub const leaf: Color = :numbered(208)
pub const mulch: Color = :numbered(52)
pub const sand: Color = :numbered(187)
pub const pipe: Color = :numbered(213)
pub const vest: Color = :numbered(118)
pub const stream: Color = :numbered(75)
pub const foam: Color = :numbered(159)
pub const warning: Color = :numbered(221)
pub const alarm: Color = :numbered(203)
pub const shallow: Color = :numbered(24)
pub const pond: Color = :numbered(26)
pub const deep: Color = :numbered(19)
pub const foliage: [Color; 3] = [:numbered(94), :numbered(130), :numbered(58)]

pub fn ink(color: Color, background: Color = night, bold: Bool = false) -> Style {
  Style { color, background, bold }
}

// Filled with the night's color, so that the game looks the same on a light terminal.
pub fn blank_frame(columns: Size, rows: Size) -> Frame {
  var frame = Frame.new((columns, rows))
  blanks = " ".repeat(columns)
  for row in 0..rows { frame.put(0, row, blanks, ink(chalk)) }
  frame
}

const bars = [" ", "▁", "▂", "▃", "▄", "▅", "▆", "▇", "█"]

// One cell of a bar chart. Any amount above zero shows.
pub fn bar(amount: Size, full: Size) -> Str {
  require amount <= full and full > 0

  bars[(amount * 8).ceil_div(full)]
}

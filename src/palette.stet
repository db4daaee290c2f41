// The game's colors, from the 256 that nearly every terminal has. Each thing also has a shape of
// its own, so the game can be played with no color.
import extra/tui { Color, Style }

pub const night: Color = :numbered(233)
pub const garden: Color = :numbered(234)
pub const asphalt: Color = :numbered(239)
pub const concrete: Color = :numbered(237)
pub const grass: Color = :numbered(22)
pub const sprout: Color = :numbered(71)
pub const faint: Color = :numbered(245)
pub const chalk: Color = :numbered(253)
pub const white: Color = :numbered(231)
pub const roof: Color = :numbered(95)
pub const plaster: Color = :numbered(180)
pub const leaf: Color = :numbered(208)
pub const stream: Color = :numbered(75)
pub const deep: Color = :numbered(19)
pub const foliage: [Color; 3] = [:numbered(94), :numbered(130), :numbered(58)]

pub fn ink(color: Color, background: Color = night, bold: Bool = false) -> Style {
  Style { color, background, bold }
}

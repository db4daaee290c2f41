import colors { ColorSupport }

// The number that a terminal is sent for this color.
fn number_sent(color: Color, support: ColorSupport) -> Int {
  sent = tui.format_runs([tui.Run { text: "x", style: Style { color } }], support)
  match Style {}.after_codes(sent.trim_prefix("\x1b[").cut('m').0).color {
    :numbered(number) => number
    :black => 0
    :red => 1
    :green => 2
    :yellow => 3
    :blue => 4
    :magenta => 5
    :cyan => 6
    :white => 7
    :usual | :rgb(_, _, _) => panic("not a color from the palette")
  }
}

// Of 16 colors, the last 8 are bright twins of the first. A mark on its bright twin is lost too,
// where bold text is brightened, and on the Linux console, which has no bright backgrounds.
pub fn is_visible(style: Style) -> Bool {
  [ColorSupport.ansi16, :ansi256].all(support => {
    (mark, background) = (number_sent(style.color, support), number_sent(style.background, support))
    mark != background and not (mark < 8 and background == mark + 8)
  })
}

// The marks that a terminal with 16 or 256 colors would show in their own background's color.
pub fn invisible_marks(frame: Frame) -> List<Text> {
  var tried = List<Style>(), marks = List<Text>()
  for row in frame.runs() {
    for run in row {
      if run.text.is_blank() or tried.has(run.style) { continue }
      tried.push(run.style)
      if not is_visible(run.style) { marks.push(run.text) }
    }
  }

  marks
}

test "a mark is found to be invisible if 16 colors merge it with its background" {
  var frame = blank_frame(3, 1)
  frame.put(0, 0, "a", ink(night, garden))
  frame.put(1, 0, "b", ink(roof, alarm))
  frame.put(2, 0, "c", ink(alarm, roof))
  expect invisible_marks(frame) == ["a", "b"]
}

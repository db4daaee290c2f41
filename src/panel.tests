fn panel_text(shift: Shift) -> Text { draw(shift, shift.flood.signs()).text() }

fn number_on(text: Str, name: Str) -> Int {
  line = text.lines().first_where(each_line => each_line.contains(name)) else panic("no {name}")
  digits = line.words().last() else panic("an empty line")
  digits.replace(",", "").to_int() else panic("no number in {line}")
}

test "the four places on the panel add up to the rain" {
  var shift = Shift.new(1)
  while not shift.is_over() {
    for _ in 0..50 { shift.advance() }
    text = panel_text(shift)
    places = ["on streets", "in pipes", "in cellars", "to the river"]
    expect places.sum(place => number_on(text, place)) == number_on(text, "Rain so far")
    expect number_on(text, "in cellars") == shift.flood.cellars.sum()
  }
}

test "the notebook starts blank, and fills in as the worker listens" {
  var shift = Shift.new(1)
  expect panel_text(shift).contains("●1 ?      ?")
  _ = shift.obey(:walk(:left))
  shift.advance()
  _ = shift.obey(:listen)
  for _ in 0..40 { shift.advance() }
  expect panel_text(shift).contains("●1 wide   3     b")
}

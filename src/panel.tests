import ./playing { carry_out, idle_until }
import ./shift { shift_knowing_all }

fn panel_text(shift: Shift) -> Text { draw(shift, shift.flood.signs()).text() }

fn number_on(text: Str, name: Str) -> Int {
  line = text.lines().first_where(each_line => each_line.contains(name)) else panic("no {name}")
  digits = line.words().last() else panic("an empty line")
  digits.replace(",", "").to_int() else panic("no number in {line}")
}

test "the four places on the panel add up to the rain" {
  var shift = Shift.new(1)
  while not shift.is_over() {
    for _ in 0..50 { shift.advance() }
    text = panel_text(shift)
    places = ["on streets", "in pipes", "in cellars", "to the river"]
    expect places.sum(place => number_on(text, place)) == number_on(text, "Rain so far")
    expect number_on(text, "in cellars") == shift.flood.cellars.sum()
    expect number_on(text, "stored") <= number_on(text, "on streets")
  }
}

fn panel_after(beats: Size) -> Text { panel_text(idle_until(43, beats)) }

test "at the sweep of storm 43, the panel says how much of the streets' water is stored" {
  expect panel_after(1700).lines()[3..10].join("\n") == """
    Rain so far     122,265
      on streets     81,657
        of it stored 18,878
      in pipes            0
      in cellars      6,717
      to the river   33,891
    Dry cellars     3 of 17
    """
}

test "the clock counts down to the sweep, and stays there" {
  (beats, time) = each((0, "4:32"), (1300, "1:04"), (1699, "0:01"), (1700, "0:00"), (2500, "0:00"))
  expect panel_after(beats).lines()[0] == "Storm 43           {time}"
}

test "the forecast shows three cloudbursts, and then the dry spell" {
  rows = panel_after(each(0, 2500)).lines()[1..3].map(row => Text(row.trim_end()))
  expect rows[0].words().count() == 3

  // The rain takes 1,300 of the 1,700 beats.
  expect rows[1].char_count() == 18 and not rows[1].contains(" ")
}

test "the notebook starts blank, and fills in as the worker listens" {
  var shift = Shift.new(41)
  expect panel_text(shift).contains("●1   ?  ?")
  _ = carry_out(edit shift, :walk(:left))
  _ = shift.obey(:listen)
  for _ in 0..40 { shift.advance() }
  expect panel_text(shift).contains("●1   6  3       b")
}

test "after a storm, the notebook has every pipe's own flow, and room for all its grates" {
  shift = Shift.new(u32(each(0..20)))
  network = shift.flood.network
  rows = panel_text(shift_knowing_all(shift)).lines()[12..]
  for cover, pipe in network.pipes {
    [_, flow, _, grates] = rows[cover].words().list() else { panic("not a note: {rows[cover]}") }
    expect flow.to_int() == pipe.flow and grates.size == network.feeds.count(feed => feed == cover)
  }
}

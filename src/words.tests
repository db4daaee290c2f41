import ./shift { shift_noting }

test "the news names grates and covers as the map does" {
  expect describe_finding(:feed(15, 8)) == "Noted: grate p feeds manhole 9."
  expect describe_finding(:outlet(0, :cover(2))) == "Noted: manhole 1 runs to manhole 3."
  expect describe_finding(:outlet(7, :river)) == "Noted: manhole 8 runs out to the river."
}

test "a pipe sounds half full or more when it rattles, and full when it bursts" {
  var shift = Shift.new(1), strains = Set<Text>()
  while not shift.is_over() {
    shift.advance()
    for cover in 0..town.cover_count {
      sound = describe_sound(shift, cover).cut('%').0
      percent = sound.words().last()?.to_int() else panic("no number in {sound}")
      strain = shift.flood.strain(cover)
      _ = strains.add(strain.name)
      match strain {
        :quiet => expect percent <= 50
        :rattling => expect 50 <= percent <= 100
        :bursting => expect percent == 100
      }
    }
  }

  expect strains.size == 3
}

test "the advice for the dry spell fits the screen, alone or beside the longest finding" {
  var shift = Shift.new(1)
  while shift.beat < weather.rain_beats { shift.advance() }
  advice = "Let the water down before the sweep."
  expect news(shift_noting(shift, none)) == advice
  line = news(shift_noting(shift, :outlet(7, :river)))
  expect line == "{advice}  Noted: manhole 8 runs out to the river." and line.char_count() < 80
}

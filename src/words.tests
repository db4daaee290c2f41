import ./playing { idle_until, play_beat }
import ./shift { Order, shift_knowing_all, shift_noting, shift_under }

test "the news names grates and covers as the map does" {
  expect describe_finding(:feed(15, 8)) == "Noted: grate p feeds manhole 9."
  expect describe_finding(:outlet(0, :cover(2))) == "Noted: manhole 1 runs to manhole 3."
  expect describe_finding(:outlet(7, :river)) == "Noted: manhole 8 runs out to the river."
  expect describe_finding(:outlet(6, :river)) == "Found: the old culvert, at manhole 7!"
}

test "the news of a burst names grates, the pump, both or neither, and fits with all of them" {
  expect describe_burst(Blame { cover: 2, grates: [], has_pump: false }) == "Manhole 3 burst!"
  expect describe_burst(Blame { cover: 0, grates: [], has_pump: true })
    == "Manhole 1 burst! Fed by at least the pump."
  expect describe_burst(Blame { cover: 2, grates: [3, 4, 6], has_pump: false })
    == "Manhole 3 burst! Fed by at least d e g."

  grates = List.filled_by(town.grate_count, grate => GrateId(grate))
  line = describe_burst(Blame { cover: 8, grates, has_pump: true })
  expect line == "Manhole 9 burst! Fed by at least a b c d e f g h i j k l m n o p and the pump."
  expect line.char_count() < 80
}

test "the news never reads as a whole list of what feeds a burst, whatever has been found" (
  seed: u32,
  orders: List<Order>,
) {
  set_time_limit(120s)
  var played = Shift.new(seed)
  while not played.is_over() {
    play_beat(edit played, orders)
    if played.has_culvert_news() or played.flood.spouts.sum() == 0 { continue }
    for shift in [played, shift_knowing_all(played)] {
      burst = blame.for_nearest_burst(shift, shift.flood.signs()) else panic("no burst is told of")
      line = news(shift, shift.flood.signs())
      (headline, list) = line.cut_text(" Fed by at least ")
      expect headline == "Manhole {burst.cover + 1} burst!"

      named = (list else "").trim_suffix(".").words().filter(word => word != "and").join(" ")
      var blamed = burst.grates.map(town.grate_label)
      if burst.has_pump { blamed.push("the pump") }
      expect named == blamed.join(" ") and (list is none) == blamed.is_empty()
    }
  }
}

test "a pipe sounds half full or more when it rattles, and full when it bursts" {
  var shift = Shift.new(1), strains = Set<Text>()
  while not shift.is_over() {
    shift.advance()
    for cover in 0..town.cover_count {
      sound = describe_sound(shift, cover).cut('%').0
      percent = sound.words().last()?.to_int() else panic("no number in {sound}")
      strain = shift.flood.strain(cover)
      _ = strains.add(strain.name)
      match strain {
        :quiet => expect percent <= 50
        :rattling => expect 50 <= percent <= 100
        :bursting => expect percent == 100
      }
    }
  }

  expect strains.size == 3
}

test "the advice for the dry spell fits the screen, alone or beside the longest finding" {
  shift = idle_until(1, weather.rain_beats)
  advice = "Let the water down before the sweep."
  expect news(shift_noting(shift, none), shift.flood.signs()) == advice
  line = news(shift_noting(shift, :outlet(7, :river)), shift.flood.signs())
  expect line == "{advice}  Noted: manhole 8 runs out to the river." and line.char_count() < 80
}

test "a grate's line says the most that it takes, and fits the screen with its whole route" {
  (leaves, most) = each((0, 40), (1, 18), (2, 7), (3, 0))
  for seed in 0..50 {
    shift = shift_under(shift_knowing_all(Shift.new(u32(seed))), leaves)
    for grate in 0..town.grate_count {
      line = describe_grate(shift, grate)
      expect line.contains("Up to {most} a beat") and line.char_count() < 80
    }
  }
}

// How hard it rains at each moment of a storm. Time is counted in beats.

pub const beat_time = 160ms

// The rain is a line through these points, each a beat and the units that fall on the town in it:
// a drizzle to learn the pipes in, and then three cloudbursts, each worse than the last.
const rain_points = [
  (0, 20),
  (220, 40),
  (300, 150),
  (380, 150),
  (440, 30),
  (580, 30),
  (660, 190),
  (760, 190),
  (820, 30),
  (980, 30),
  (1060, 230),
  (1170, 230),
  (1260, 20),
  (1300, 0),
]

pub const heaviest_rain: Size = rain_points.map(point => point.1).max() else 0

pub const rain_beats: Size = rain_points[rain_points.size - 1].0

pub fn rainfall(beat: Size) -> Size {
  claim if beat >= 1300 { result == 0 }

  next = rain_points.find_where(point => point.0 > beat) else return 0
  (start, from) = rain_points[next - 1]
  (end, to) = rain_points[next]
  from + (to - from) * (beat - start) / (end - start)
}

// All the rain of a storm's first beats.
pub spec fn rain_before(beat: Int) -> Int { range_list(0, beat).sum(earlier => rainfall(earlier)) }

test "the rain follows its points, and stops for good at beat 1,300" {
  for (beat, units) in rain_points { expect rainfall(beat) == units }
  expect rainfall(110) == 30
  expect rain_beats == 1300 and rainfall(rain_beats - 1) > 0
  for beat in rain_beats..10_000 { expect rainfall(beat) == 0 }
}

test "a whole storm brings 122,265 units, and never more in a beat than the forecast can show" {
  rain = List.filled_by(rain_beats, beat => rainfall(beat))
  expect rain.sum() == 122_265 and rain.max() == heaviest_rain
}

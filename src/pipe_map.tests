import ./network { Network }
import ./scene
import ./shift { Shift, shift_deepened, shift_knowing_all }

// A column and a row of tiles.
type Point = (F64, F64)

fn point_of(tile: Tile) -> Point { (F64(town.column_of(tile)), F64(town.row_of(tile))) }

// Points along the way that a grate's water really takes, eight to a tile or closer.
fn true_route(network: Network, grate: GrateId) -> List<Point> {
  var cover = network.feeds[grate]
  var stops: List<Point> = [point_of(town.grates[grate].tile), point_of(town.covers[cover])]
  while network.pipes[cover].outlet is :cover(next) {
    cover = next
    stops.push(point_of(town.covers[cover]))
  }

  stops.push((point_of(town.covers[cover]).0, F64(town.height - 1)))
  var points = List<Point>()
  for leg in 1..stops.size {
    (from, to) = (stops[leg - 1], stops[leg])
    for step in 0..=256 {
      part = F64(step) / 256.0
      points.push((from.0 + (to.0 - from.0) * part, from.1 + (to.1 - from.1) * part))
    }
  }

  points
}

fn dotted_points(frame: Frame) -> List<Point> {
  var points = List<Point>()
  for row, line in frame.text().lines() {
    for column, char in line.char_list() {
      if char is '⠁'..='⣿' | '←'..='↙' { points.push((F64(column) / 2.0, F64(row))) }
    }
  }

  points
}

fn lies_along(points: [Point], others: [Point]) -> Bool {
  points.all(point => {
    others.any(other => (point.0 - other.0).abs() <= 1.0 and (point.1 - other.1).abs() <= 1.0)
  })
}

fn on_blank_town(lines: [Line]) -> Frame {
  var frame = palette.blank_frame(2 * town.width, town.height)
  draw(edit frame, lines, (_, _) => false)
  frame
}

test "a grate's dotted line follows its water all the way to the river, and goes nowhere else" {
  shift = shift_knowing_all(Shift.new(u32(each(0..4))))
  network = shift.flood.network
  for grate in 0..town.grate_count {
    frame = on_blank_town(route_lines(shift.notebook, grate))
    (drawn, route) = (dotted_points(frame), true_route(network, grate))
    expect lies_along(route, drawn) and lies_along(drawn, route)
  }
}

test "the whole map has every grate's route, and nothing else" {
  shift = shift_knowing_all(Shift.new(u32(each(0..4))))
  network = shift.flood.network
  var routes = List<Point>()
  for grate in 0..town.grate_count { routes.append(true_route(network, grate)) }
  drawn = dotted_points(on_blank_town(all_lines(shift.notebook)))
  expect lies_along(routes, drawn) and lies_along(drawn, routes)
}

const headings: [(Char, Point); 5] = [
  ('←', (-1.0, 0.0)),
  ('↙', (-0.71, 0.71)),
  ('↓', (0.0, 1.0)),
  ('↘', (0.71, 0.71)),
  ('→', (1.0, 0.0)),
]

// Whether an arrow lies on the way between two tiles, and points along it to within 30 degrees.
fn has_arrow(rows: [List<Char>], from: Tile, to: Tile) -> Bool {
  (start, end) = (point_of(from), point_of(to))
  (across, down) = (end.0 - start.0, end.1 - start.1)
  length = (across * across + down * down).sqrt()
  for step in 0..=256 {
    part = F64(step) / 256.0
    column = (2.0 * (start.0 + across * part) + 0.5).to_int_clamped(0, 2 * town.width - 2)
    row = (start.1 + down * part + 0.5).to_int_clamped(0, town.height - 1)
    for (arrow, (x, y)) in headings {
      // A tile is two columns wide.
      is_here = rows[row][column..column + 2].has(arrow)
      if is_here and (x * across + y * down) / length > 0.86 { return true }
    }
  }

  false
}

test "over the whole town, every line has an arrow that shows which way it runs" {
  // In the flooded town, every doorstep's warning is drawn over the lines.
  depth = each(0, 200)
  for seed in 0..300 {
    shift = shift_deepened(shift_knowing_all(Shift.new(u32(seed))), depth)
    town_text = scene.draw(shift, shift.flood.signs(), :all_pipes).text()
    rows = town_text.lines().map(line => line.pad_end(2 * town.width).char_list())
    for grate, cover in shift.flood.network.feeds {
      expect has_arrow(rows, town.grates[grate].tile, town.covers[cover])
    }

    for cover, pipe in shift.flood.network.pipes {
      start = town.covers[cover]
      expect has_arrow(rows, start, match pipe.outlet {
        :river => town.tile_at(town.column_of(start), town.height - 1)
        :cover(next) => town.covers[next]
      })
    }
  }
}

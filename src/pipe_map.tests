import ./network { Network }
import ./shift { Shift }

// A column and a row of tiles.
type Point = (F64, F64)

fn point_of(tile: Tile) -> Point { (F64(town.column_of(tile)), F64(town.row_of(tile))) }

// Points along the way that a grate's water really takes, eight to a tile or closer.
fn true_route(network: Network, grate: GrateId) -> List<Point> {
  var cover = network.feeds[grate]
  var stops: List<Point> = [point_of(town.grates[grate].tile), point_of(town.covers[cover])]
  while network.pipes[cover].outlet is :cover(next) {
    cover = next
    stops.push(point_of(town.covers[cover]))
  }

  stops.push((point_of(town.covers[cover]).0, F64(town.height - 1)))
  var points = List<Point>()
  for leg in 1..stops.size {
    (from, to) = (stops[leg - 1], stops[leg])
    for step in 0..=256 {
      part = F64(step) / 256.0
      points.push((from.0 + (to.0 - from.0) * part, from.1 + (to.1 - from.1) * part))
    }
  }

  points
}

fn dotted_points(frame: Frame) -> List<Point> {
  var points = List<Point>()
  for row, line in frame.text().lines() {
    for column, char in line.char_list() {
      if char is '⠁'..='⣿' { points.push((F64(column) / 2.0, F64(row))) }
    }
  }

  points
}

fn lies_along(points: [Point], others: [Point]) -> Bool {
  points.all(point => {
    others.any(other => (point.0 - other.0).abs() <= 1.0 and (point.1 - other.1).abs() <= 1.0)
  })
}

fn blank_town() -> Frame { palette.blank_frame(2 * town.width, town.height) }

test "a grate's dotted line follows its water all the way to the river, and goes nowhere else" {
  network = Shift.new(u32(each(0..4))).flood.network
  for grate in 0..town.grate_count {
    var frame = blank_town()
    draw_route(edit frame, Notebook.complete(network), grate)
    (drawn, route) = (dotted_points(frame), true_route(network, grate))
    expect lies_along(route, drawn) and lies_along(drawn, route)
  }
}

test "the whole map has every grate's route, and nothing else" {
  network = Shift.new(u32(each(0..4))).flood.network
  var frame = blank_town(), routes = List<Point>()
  draw_all(edit frame, Notebook.complete(network))
  for grate in 0..town.grate_count { routes.append(true_route(network, grate)) }
  drawn = dotted_points(frame)
  expect lies_along(routes, drawn) and lies_along(drawn, routes)
}

import ./testing/notation { point, points, polygon }

fn overlay_of(texts: [Str]) -> Overlay { of(texts.map(text => polygon(text))) }

fn layers_of(texts: [Str]) -> List<List<Layer>> {
  overlay_of(texts).regions.map(region => copy region.layers).sorted()
}

const square: Str = "0,0 4,0 4,4 0,4"

test "polygons that only touch share no region" {
  other = each("4,0 8,0 8,4 4,4", "4,1 8,1 8,3 4,3", "4,4 5,4 5,5", "4,2 6,0 6,4", "9,9 9,8 8,8")
  expect layers_of([square, other]) == [[0], [1]]
}

test "crossing, nested and equal polygons share a region" {
  expect layers_of([square, "2,2 6,2 6,6 2,6"]) == [[0], [0, 1], [1]]
  expect layers_of([square, "1,1 2,1 2,2"]) == [[0], [0, 1]]
  expect layers_of([square, "0,4 4,4 4,0 2,0 0,0"]) == [[0, 1]]
  expect layers_of([square, "1,-1 2,-1 2,5 1,5"]) == [[0], [0], [0, 1], [1], [1]]
}

test "arms that meet further east are one region" {
  expect layers_of(["0,0 4,0 4,5 0,5 0,4 3,4 3,3 0,3 0,2 3,2 3,1 0,1"]) == [[0]]
}

fn self_crossings_of(text: Str) -> List<Point> {
  overlay_of([text]).self_crossings.map(crossing => copy crossing.at)
}

test "each place where a boundary meets itself is found" {
  expect self_crossings_of("0,0 2,0 4,0 4,4 0,4").is_empty()
  expect self_crossings_of("0,0 1,1 1,0 0,2") == points("2/3,2/3")
  expect self_crossings_of("0,0 4,0 4,4 2,0 0,4") == points("2,0")
  expect self_crossings_of("0,0 2,2 4,0 4,4 2,2 0,4") == points("2,2")
  expect self_crossings_of("0,0 4,0 4,6 4,4 0,4") == points("4,4")
  expect self_crossings_of("0,0 1,1 2,2") == points("1,1")
  expect self_crossings_of("0,0 1,0 0,1 0,0 1,0 0,1") == points("0,0 0,1 1,0")
}

test "a spike into a polygon doesn't divide it" {
  expect layers_of(["0,0 4,0 4,2 0,2 4,2 4,4 0,4"]) == [[0]]
}

// Two combs, each with this many teeth, at right angles.
fn combs(teeth: Int) -> List<Polygon> {
  var corners = points("0,0")
  for n in 0..teeth {
    corners.append(points("{2 * n + 1},{4 * teeth} {2 * n + 2},1"))
  }

  mirrored = corners.map(corner => Point { x: corner.y, y: corner.x })
  [corners, mirrored].map(comb => Polygon.of(comb) else panic("a comb is a polygon"))
}

test "thousands of crossings are followed, but not without end" {
  set_time_limit(120s)
  expect of(combs(30)).regions.count(region => region.layers.size == 2) > 800
  expect of(combs(400)) fails TooTangled {}
}

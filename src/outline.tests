import ./testing/notation { points, polygon }

// The outlines of the land that only the first polygon covers.
fn left_of(texts: [Str]) -> List<Outline> {
  found = overlay.of(texts.map(text => polygon(text)))
  found.regions.filter(region => region.layers == [0]).map(region => of(region, found.points))
}

const square: Str = "0,0 6,0 6,6 0,6"

test "an outline runs counterclockwise from its westernmost corner, with no needless points" {
  expect left_of(["6,6 6,3 6,0 0,0 0,6", "6,1 7,1 7,2"]) == [Outline { boundary: points(square) }]
}

test "an outline has the exact points where edges cross" {
  expect left_of([square, "5,7 8,-2 9,9"])
    == [Outline { boundary: points("0,0 6,0 6,4 16/3,6 0,6") }]
}

test "an island is a hole, even where it touches the boundary or another" {
  boundary = points(square)
  expect left_of([square, "1,1 2,1 2,2"]) == [Outline { boundary, holes: [points("1,1 2,2 2,1")] }]
  expect left_of([square, "0,0 2,1 1,2"]) == [Outline { boundary, holes: [points("0,0 1,2 2,1")] }]

  [outline] = left_of([square, "1,1 3,3 1,3", "3,3 6,3 5,5"]) else panic("one region")
  expect outline.boundary == boundary and outline.holes.size == 2
  expect outline.holes.has(points("1,1 1,3 3,3")) and outline.holes.has(points("3,3 5,5 6,3"))
}

test "pieces of land that meet only at a point are separate" {
  expect left_of([square, "3,0 6,3 3,6 0,3"]).map(outline => outline.boundary.size) == [3, 3, 3, 3]
}

import ./testing/notation { number, point, points, polygon }

test "an area is exact, whichever way the boundary runs" {
  expect area(polygon("0,0 4,0 4,3 0,3")) == number("12")
  expect area(polygon("0,3 4,3 4,0 0,0")) == number("12")
  expect area(polygon("0,0 1/3,0 0,1/7")) == number("1/42")
  expect area(polygon("0,0 2,0 2,1 1,1 1,2 0,2")) == number("3")
  expect area(polygon("9999999.01,5 9999999.02,5 9999999.02,5.01")) == number("1/20000")
}

test "a line tells its sides apart, however close a point is" {
  line = Line.through(point("0,0"), point("3,1"))
  expect line.side_of(point("1,1/3")) == :on and line.side_of(point("-6,-2")) == :on
  expect line.side_of(point("1,0.3333333333333333333")) == :right
  expect line.side_of(point("1,0.3333333333333333334")) == :left
}

test "two lines cross at an exact point, unless they're parallel" {
  line = Line.through(point("0,0"), point("3,1"))
  north = Line.through(point("1/2,-5"), point("1/2,-4"))
  expect line.crossing(north) == point("1/2,1/6") and north.crossing(line) == point("1/2,1/6")
  expect line.turn_to(north) == :left and north.turn_to(line) == :right

  parallel = Line.through(point("0,1"), point("6,3"))
  expect line.crossing(parallel) is none and line.turn_to(parallel) == :on
}

test "a polygon has three corners or more, and no edge of no length" {
  text = each("", "0,0 1,1", "0,0 1,0 2/2,0 0,1", "0,0 1,0 0,1 0,0")
  expect Polygon.of(points(text)) is none
}

test "a polygon is read from JSON, and written back" {
  text = `[{"x":"0","y":"0"},{"x":"1/3","y":"0"},{"x":"0","y":"-5/2"}]`
  expect json.decode<Polygon>(text) == polygon("0,0 1/3,0 0,-2.5")
  expect json.encode(polygon("0,0 1/3,0 0,-2.5")) == text
  expect json.decode<Polygon>(text.replace("1/3", "0")) fails json.Error { .. }
}

test "a polygon contains its inside and its boundary, and nothing in a notch" {
  notched = polygon("0,0 6,0 6,6 3,2 0,6")
  expect points("1,1 3,1 3,2 0,3 6,3 3,0 9/2,4 6,6 1,2").all(each => contains(notched, each))
  expect not points("3,3 3,-1 0,7 0,-1 6,7 -1,0 7,6 3,6 9/2,4.0000001")
    .any(each => contains(notched, each))
}

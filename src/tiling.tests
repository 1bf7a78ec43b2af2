import random { Rng }
import ./testing/notation { areas, covered, gap, number, point, points, polygon }

const square: Str = "0,0 6,0 6,6 0,6"

fn defects_of(lots: [Str], parent: Str = square, minimum: Str = "1") -> List<Defect> {
  defects(polygon(parent), lots.map(lot => polygon(lot)), number(minimum))
}

test "lots that tile the parent have no defects" {
  expect defects_of([square]).is_empty()
  expect defects_of(["0,0 6,0 6,6", "0,0 0,6 6,6"]).is_empty()

  // Two lots meet partway along the third's slanted edge.
  expect defects_of(["0,0 6,0 6,2", "0,0 1,1/3 1,6 0,6", "1,1/3 6,2 6,6 1,6"]).is_empty()
  expect defects_of(["0,0 2,0 2,1 1,1", "0,0 1,1 1,2 0,2"], "0,0 2,0 2,1 1,1 1,2 0,2").is_empty()
}

test "a rounded third leaves a gap, however thin" {
  corner = "1,0.3333333333333333334"
  found = defects_of(["0,0 6,0 6,2", "0,0 {corner} 1,6 0,6", "{corner} 6,2 6,6 1,6"])
  expect found.size == 2 and found[0] == gap("0,0 6,2 {corner}") and found[1] is :areas_differ(_)
}

test "each gap is named" {
  expect defects_of(["1,0 2,0 2,6 1,6", "3,0 6,0 6,6 3,6"])
    == [gap("0,0 1,0 1,6 0,6"), gap("2,0 3,0 3,6 2,6"), areas("36", "24")]
}

test "an overlap isn't excused by a gap of the same size" {
  expect defects_of(["0,0 3,0 3,6 0,6", "2,0 5,0 5,6 2,6"])
    == [:overlap(covered([1, 2], "2,0 3,0 3,6 2,6")), gap("5,0 6,0 6,6 5,6")]
}

test "nor is a lot that spills over the neighbor's land" {
  expect defects_of(["0,0 3,0 3,6 0,6", "4,0 7,0 7,6 4,6"])
    == [gap("3,0 4,0 4,6 3,6"), :outside_parent(covered([2], "6,0 7,0 7,6 6,6"))]
}

test "a lot that's filed twice overlaps itself, though no edges cross" {
  half = "0,0 6,0 6,6"
  found = defects_of([half, half])
  expect found.size == 2
    and found.has(:overlap(covered([1, 2], half)))
    and found.has(gap("0,0 6,6 0,6"))
}

test "a lot of exactly the minimum area passes, and any less is a sliver" {
  lots = ["0,0 6,0 6,1/18 0,1/18", "0,1/18 6,1/18 6,6 0,6"]
  expect defects_of(lots, minimum: "1/3").is_empty()

  minimum = "0.3333333333333333334"
  sliver = Sliver {
    lot: 1,
    area: number("1/3"),
    minimum: number(minimum),
    boundary: polygon(lots[0]),
  }

  expect defects_of(lots, minimum: minimum) == [:sliver(sliver)]
}

test "a lot that crosses or touches itself is refused, even if the land is all covered once" {
  expect defects_of(["0,0 6,6 6,0 0,6", "0,0 6,0 3,3", "0,6 3,3 6,6"])
    == [:self_crossing(SelfCrossing { lot: 1, at: point("3,3") })]
  expect defects_of(["0,0 6,0 6,6 0,6 0,0 2,4 4,2", "0,0 4,2 2,4"])
    == [:self_crossing(SelfCrossing { lot: 1, at: point("0,0") })]
}

fn unreduced(text: Str, factor: Int) -> Polygon {
  corners = points(text).map(corner => {
    Point { x: fraction.unreduced(corner.x, factor), y: fraction.unreduced(corner.y, factor) }
  })

  Polygon.of(corners) else panic("not a polygon")
}

test "the verdict doesn't rely on fractions being in lowest terms" {
  (parent, south) = (unreduced(square, 2), unreduced("0,0 6,0 6,6", 3))
  expect defects(parent, [south, unreduced("0,0 6,6 0,6", 5)], number("1")).is_empty()
  expect defects(parent, [south, unreduced("0,0 3,3 0,6", 5)], number("1"))
    is [:gap(_), :areas_differ(_)]
}

test "a defect's JSON has its kind and its coordinates" {
  corners = `[{"x":"0","y":"0"},{"x":"1/3","y":"0"},{"x":"0","y":"1"}]`
  expect json.encode(Defect.overlap(covered([1, 2], "0,0 1/3,0 0,1")))
    == `{"kind":"overlap","lots":[1,2],"boundary":` + corners + `,"holes":[]}`
}

// A point in hundredths of a foot, within 1,000 feet of this one, on a grid of real size.
fn surveyed_near(edit rng: Rng, east: Int, north: Int) -> Text {
  x = (3_105_000 + east) * 100 + rng.below(100_000)
  y = (13_840_000 + north) * 100 + rng.below(100_000)
  "{x}/100,{y}/100"
}

// Cuts the triangle from its apex toward a point beyond its base, and returns where the report says
// that the cut meets the base. Lots that meet there have to pass.
fn where_cut_meets(apex: Str, left: Str, right: Str, beyond: Str) -> Text {
  parent = "{left} {right} {apex}"
  [:outside_parent(spill), ..] = defects_of(
    ["{left} {beyond} {apex}", "{beyond} {right} {apex}"],
    parent,
  ) else panic("the lots spill over the base")

  given = points("{left} {right} {beyond}")
  met = spill.outline.value.boundary.first_where(corner => not given.has(corner))
    else panic("it has a new corner")
  expect json.decode<Point>(json.encode(met)) == met

  text = "{met.x},{met.y}"
  expect defects_of(["{left} {text} {apex}", "{text} {right} {apex}"], parent).is_empty()
  text
}

test "on a real grid, a reported point can be filed, even when a lot is divided again" (seed: u64) {
  var rng = random.new(seed)
  (d, e) = (surveyed_near(edit rng, 0, 0), surveyed_near(edit rng, 9_000, 0))
  f = surveyed_near(edit rng, 4_500, 9_000)
  m = where_cut_meets(f, d, e, beyond: surveyed_near(edit rng, 4_500, -2_000))
  _ = where_cut_meets(d, m, f, beyond: surveyed_near(edit rng, 7_000, 5_000))
  _ = where_cut_meets(m, d, f, beyond: surveyed_near(edit rng, 0, 5_000))
}

import ./shapes { number, point, points, polygon }

const square: Str = "0,0 6,0 6,6 0,6"

fn defects_of(lots: [Str], parent: Str = square, minimum: Str = "1") -> List<Defect> {
  defects(polygon(parent), lots.map(lot => polygon(lot)), number(minimum))
}

fn gap(boundary: Str) -> Defect { :gap(Outline { boundary: points(boundary) }) }

fn covered(lots: [LotNumber], boundary: Str) -> Covered {
  Covered { lots, outline: Flat(Outline { boundary: points(boundary) }) }
}

fn areas(parent: Str, lots: Str) -> Defect {
  :areas_differ(Areas { parent_area: number(parent), lots_area: number(lots) })
}

test "lots that tile the parent have no defects" {
  expect defects_of([square]).is_empty()
  expect defects_of(["0,0 6,0 6,6", "0,0 0,6 6,6"]).is_empty()

  // Two lots meet partway along the third's slanted edge.
  expect defects_of(["0,0 6,0 6,2", "0,0 1,1/3 1,6 0,6", "1,1/3 6,2 6,6 1,6"]).is_empty()
  expect defects_of(["0,0 2,0 2,1 1,1", "0,0 1,1 1,2 0,2"], "0,0 2,0 2,1 1,1 1,2 0,2").is_empty()
}

test "a rounded third leaves a gap, however thin" {
  corner = "1,0.3333333333333333334"
  found = defects_of(["0,0 6,0 6,2", "0,0 {corner} 1,6 0,6", "{corner} 6,2 6,6 1,6"])
  expect found.size == 2 and found[0] == gap("0,0 6,2 {corner}") and found[1] is :areas_differ(_)
}

test "each gap is named" {
  expect defects_of(["1,0 2,0 2,6 1,6", "3,0 6,0 6,6 3,6"])
    == [gap("0,0 1,0 1,6 0,6"), gap("2,0 3,0 3,6 2,6"), areas("36", "24")]
}

test "an overlap isn't excused by a gap of the same size" {
  expect defects_of(["0,0 3,0 3,6 0,6", "2,0 5,0 5,6 2,6"])
    == [:overlap(covered([1, 2], "2,0 3,0 3,6 2,6")), gap("5,0 6,0 6,6 5,6")]
}

test "nor is a lot that spills over the neighbor's land" {
  expect defects_of(["0,0 3,0 3,6 0,6", "4,0 7,0 7,6 4,6"])
    == [gap("3,0 4,0 4,6 3,6"), :outside_parent(covered([2], "6,0 7,0 7,6 6,6"))]
}

test "a lot that's filed twice overlaps itself, though no edges cross" {
  half = "0,0 6,0 6,6"
  found = defects_of([half, half])
  expect found.size == 2
    and found.has(:overlap(covered([1, 2], half)))
    and found.has(gap("0,0 6,6 0,6"))
}

test "a lot of exactly the minimum area passes, and any less is a sliver" {
  lots = ["0,0 6,0 6,1/18 0,1/18", "0,1/18 6,1/18 6,6 0,6"]
  expect defects_of(lots, minimum: "1/3").is_empty()

  minimum = "0.3333333333333333334"
  sliver = Sliver {
    lot: 1,
    area: number("1/3"),
    minimum: number(minimum),
    boundary: polygon(lots[0]),
  }

  expect defects_of(lots, minimum: minimum) == [:sliver(sliver)]
}

test "a lot that crosses or touches itself is refused, even if the land is all covered once" {
  expect defects_of(["0,0 6,6 6,0 0,6", "0,0 6,0 3,3", "0,6 3,3 6,6"])
    == [:self_crossing(SelfCrossing { lot: 1, at: point("3,3") })]
  expect defects_of(["0,0 6,0 6,6 0,6 0,0 2,4 4,2", "0,0 4,2 2,4"])
    == [:self_crossing(SelfCrossing { lot: 1, at: point("0,0") })]
}

fn unreduced(text: Str, factor: Int) -> Polygon {
  corners = points(text).map(corner => {
    Point { x: fraction.unreduced(corner.x, factor), y: fraction.unreduced(corner.y, factor) }
  })

  Polygon.of(corners) else panic("not a polygon")
}

test "the verdict doesn't rely on fractions being in lowest terms" {
  (parent, south) = (unreduced(square, 2), unreduced("0,0 6,0 6,6", 3))
  expect defects(parent, [south, unreduced("0,0 6,6 0,6", 5)], number("1")).is_empty()
  expect defects(parent, [south, unreduced("0,0 3,3 0,6", 5)], number("1"))
    is [:gap(_), :areas_differ(_)]
}

test "a defect's JSON has its kind and its coordinates" {
  corners = `[{"x":"0","y":"0"},{"x":"1/3","y":"0"},{"x":"0","y":"1"}]`
  expect json.encode(Defect.overlap(covered([1, 2], "0,0 1/3,0 0,1")))
    == `{"kind":"overlap","lots":[1,2],"boundary":` + corners + `,"holes":[]}`
}

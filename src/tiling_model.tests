// Compares the tiling check with plain methods that share none of its geometry.
import big { Integer }
import json
import keys { FakeKeys }
import random { Rng }
import server/scenarios
import ./fraction { Fraction }
import ./geometry { Point, Polygon }
import ./outline { Outline }
import ./overlay
import ./plat { Findings, Parent, Plat }
import ./testing/notation { active_parent }
import ./testing/office
import ./testing/replies { items_at, refusal_of }
import ./tiling { Defect }

type Spot = (Int, Int)

// Corners lie on a small grid, so that edges often meet, overlap and run due north.
fn random_ring(edit rng: Rng) -> List<Spot> {
  var ring = List<Spot>()
  size = 3 + rng.below(4)
  while ring.size < size {
    spot = (rng.below(6), rng.below(6))
    if ring.last() != spot and (ring.size < size - 1 or ring[0] != spot) { ring.push(spot) }
  }

  ring
}

fn polygon_of(ring: [Spot], denominator: Int = 1) -> Polygon {
  below = Integer.from_int(denominator)
  corners = ring.map(((x, y)) => {
    Point { x: Fraction(Integer.from_int(x), below), y: Fraction(Integer.from_int(y), below) }
  })

  Polygon.of(corners) else panic("not a polygon")
}

fn turn(a: Spot, b: Spot, c: Spot) -> Int {
  ((b.0 - a.0) * (c.1 - a.1) - (b.1 - a.1) * (c.0 - a.0)).sign()
}

fn lies_on(spot: Spot, a: Spot, b: Spot) -> Bool {
  turn(a, b, spot) == 0 and min(a, b) <= spot <= max(a, b)
}

// No corner lies on an edge but its own two, and no two edges cross.
fn is_simple(ring: [Spot]) -> Bool {
  for i, a in ring {
    b = ring[(i + 1) % ring.size]
    for j, c in ring {
      d = ring[(j + 1) % ring.size]
      if j != i and j != (i + 1) % ring.size and lies_on(c, a, b) { return false }
      if turn(a, b, c) * turn(a, b, d) < 0 and turn(c, d, a) * turn(c, d, b) < 0 { return false }
    }
  }

  true
}

fn to_float(n: Fraction) -> F64 {
  n.numerator.divide_to_float(n.denominator) else panic("too large")
}

// Counts the edges that a ray to the east crosses.
fn surrounds(ring: [Point], x: F64, y: F64) -> Bool {
  var is_inside = false
  for at, a in ring {
    b = ring[(at + 1) % ring.size]
    (ax, ay, bx, by) = (to_float(a.x), to_float(a.y), to_float(b.x), to_float(b.y))
    if (ay > y) != (by > y) and x < ax + (y - ay) * (bx - ax) / (by - ay) {
      is_inside = not is_inside
    }
  }

  is_inside
}

fn covers(shape: Outline, x: F64, y: F64) -> Bool {
  surrounds(shape.boundary, x, y) and not shape.holes.any(hole => surrounds(hole, x, y))
}

fn reported_at(found: [Defect], x: F64, y: F64) -> List<Text> {
  found.filter_map(defect => match defect {
    :gap(shape) if covers(shape, x, y) => some("gap")
    :overlap(part) if covers(part.outline.value, x, y) => some("overlap {part.lots}")
    :outside_parent(part) if covers(part.outline.value, x, y) => some("outside {part.lots}")
    else => none
  })
}

fn expected_at(parents: [Polygon], lots: [Polygon], x: F64, y: F64) -> List<Text> {
  var numbers = List<Int>(), expected = List<Text>()
  for at, lot in lots {
    if surrounds(lot, x, y) { numbers.push(at + 1) }
  }

  is_in_parent = parents.any(parent => surrounds(parent, x, y))
  if is_in_parent and numbers.is_empty() { expected.push("gap") }
  if numbers.size > 1 { expected.push("overlap {numbers}") }
  if not is_in_parent and numbers.size > 0 { expected.push("outside {numbers}") }
  expected
}

fn expect_plain_count(parent_ring: [Spot], rings: [List<Spot>]) {
  (parent, lots) = (polygon_of(parent_ring), rings.map(ring => polygon_of(ring)))
  expect_counted(tiling.defects(parent, lots, Fraction.whole(1)), [parent], rings)
}

fn expect_counted(found: [Defect], parents: [Polygon], rings: [List<Spot>]) {
  lots = rings.map(ring => polygon_of(ring))
  for at, ring in rings {
    expect found.any(defect => defect is :self_crossing(place) and place.lot == at + 1)
      == not is_simple(ring)
  }

  // These offsets keep each spot far enough from every edge that floats can't misplace it.
  for i in 0..15 {
    for j in 0..15 {
      (x, y) = (F64(i) / 3.0 + 0.013, F64(j) / 3.0 + 0.001)
      expect reported_at(found, x, y) == expected_at(parents, lots, x, y)
    }
  }
}

test "each spot of land is reported just as counting the lots over it says" (seed: u64) {
  set_time_limit(120s)
  var rng = random.new(seed), parent_ring = random_ring(edit rng), rings = List<List<Spot>>()
  while not is_simple(parent_ring) { parent_ring = random_ring(edit rng) }

  for _ in 0..=rng.below(4) { rings.push(random_ring(edit rng)) }

  expect_plain_count(parent_ring, rings)
}

const unit = 6.pow(10)

// Cuts one triangle after another in two, from a corner to a third or a half of the way along the
// opposite edge. The neighbor across that edge gets no corner there.
fn cut_up(edit rng: Rng, whole: [Spot]) -> List<List<Spot>> {
  var lots: List<List<Spot>> = [copy whole]
  for _ in 0..10 {
    (lot, at, parts) = (lots.swap_remove(rng.below(lots.size)), rng.below(3), 2 + rng.below(2))
    (a, b, c) = (lot[at], lot[(at + 1) % 3], lot[(at + 2) % 3])
    cut = (b.0 + (c.0 - b.0) / parts, b.1 + (c.1 - b.1) / parts)
    lots.append([[a, b, cut], [a, c, cut]])
  }

  lots
}

// A tiling's defects are never looked for, but the overlay has to agree that it has none.
fn expect_tiling(parent: Polygon, lots: [Polygon], minimum: Fraction) {
  expect tiling.defects(parent, lots, minimum).is_empty()

  laid = overlay.of([parent] + lots)
  expect laid.self_crossings.is_empty()
  expect laid.regions.map(region => copy region.layers).sorted()
    == List<List<Int>>.filled_by(lots.size, at => [0, at + 1])
}

test "any tiling passes, and fails once a corner is nudged or a lot is left out" (seed: u64) {
  var rng = random.new(seed)
  whole: List<Spot> = [(-5 * unit, 0), (7 * unit, -unit), (7 * unit, 9 * unit)]
  var lots = cut_up(edit rng, whole)
  minimum = Fraction(Integer.from_int(1), Integer.from_int(unit))
  parent = polygon_of(whole, unit)
  expect_tiling(parent, lots.map(lot => polygon_of(lot, unit)), minimum)

  without_first = tiling.defects(parent, lots[1..].map(lot => polygon_of(lot, unit)), minimum)
  [:gap(shape), :areas_differ(_)] = without_first else panic("one gap is expected")
  expect shape.boundary.size == 3
    and polygon_of(lots[0], unit).all(corner => shape.boundary.has(corner))

  lots[rng.below(lots.size)][rng.below(3)].0 += 1
  nudged = tiling.defects(parent, lots.map(lot => polygon_of(lot, unit)), minimum)
  expect nudged.any(defect => defect is :gap(_) | :overlap(_) | :outside_parent(_))
}

type Step = (Spot, Spot)

fn steps_of(ring: [Spot]) -> List<Step> {
  List.filled_by(ring.size, at => (ring[at], ring[(at + 1) % ring.size]))
}

// The ring around two that run counterclockwise, if they share an edge and that ring is simple.
fn merged(a: [Spot], b: [Spot]) -> List<Spot>? {
  both = steps_of(a) + steps_of(b)
  steps = both.filter(((from, to)) => not both.has((to, from)))
  if steps.size == both.size { return none }

  next = Map.of_pairs(steps)
  var ring: List<Spot> = [steps[0].0]
  while ring.size < steps.size { ring.push(next[ring[ring.size - 1]]) }

  if Set.of(ring).size == ring.size { ring } else { none }
}

// As a surveyor might write it: in either direction, and without some of its needless corners.
fn redrawn(edit rng: Rng, take ring: List<Spot>) -> List<Spot> {
  for at in reverse 0..ring.size {
    (before, after) = (ring[(at + ring.size - 1) % ring.size], ring[(at + 1) % ring.size])
    if turn(before, ring[at], after) == 0 and rng.below(3) > 0 { _ = ring.remove(at) }
  }

  if rng.below(2) == 0 { ring.reverse() }
  ring
}

fn grid_cells() -> List<Spot> { List.filled_by(25, n => (n / 5, n % 5)) }

// Cuts each cell along one diagonal or the other.
fn halved(edit rng: Rng, cells: [Spot]) -> List<List<Spot>> {
  var triangles = List<List<Spot>>()
  for (x, y) in cells {
    [a, b, c, d] = [(x, y), (x + 1, y), (x + 1, y + 1), (x, y + 1)]
    triangles.append(
      if rng.below(2) == 0 { [[a, b, c], [a, c, d]] } else { [[a, b, d], [b, c, d]] }
    )
  }

  triangles
}

// Merges some of the rings, but leaves at least `fewest`.
fn clumped(edit rng: Rng, take rings: List<List<Spot>>, fewest: Int = 1) -> List<List<Spot>> {
  for _ in 0..rng.below(400) {
    (a, b) = (rng.below(rings.size), rng.below(rings.size))
    if a == b or rings.size == fewest { continue }
    rings[a] = merged(rings[a], rings[b]) else continue
    _ = rings.swap_remove(b)
  }

  rings.map(ring => redrawn(edit rng, ring))
}

// Grows a parent from the triangles of a grid, and merges those into lots. So both have notches and
// arms, and lots wrap around each other and meet partway along edges.
fn ragged_tiling(edit rng: Rng) -> (List<Spot>, List<List<Spot>>) {
  var triangles = halved(edit rng, grid_cells())
  var parent = triangles.swap_remove(rng.below(triangles.size))
  var lots: List<List<Spot>> = [copy parent]
  for _ in 0..rng.below(300) {
    if triangles.is_empty() { break }
    at = rng.below(triangles.size)
    parent = merged(parent, triangles[at]) else continue
    lots.push(triangles.swap_remove(at))
  }

  (redrawn(edit rng, parent), clumped(edit rng, lots))
}

test "a ragged tiling passes, and moving one corner is reported as counting says" (seed: u64) {
  set_time_limit(120s)
  var rng = random.new(seed)
  (parent, lots) = ragged_tiling(edit rng)
  minimum = Fraction(Integer.from_int(1), Integer.from_int(2))
  expect_tiling(polygon_of(parent), lots.map(lot => polygon_of(lot)), minimum)

  var moved = copy lots
  edit lot = moved[rng.below(lots.size)]
  at = rng.below(lot.size)
  lot[at] = ((lot[at].0 + rng.below(3) - 1).clamp(0, 5), (lot[at].1 + rng.below(3) - 1).clamp(0, 5))
  if steps_of(lot).all(((from, to)) => from != to) { expect_plain_count(parent, moved) }
}

// Some cells of the grid. They may be in several parts, surround others or meet at a corner.
fn scattered_cells(edit rng: Rng) -> List<Spot> {
  var cells = grid_cells()
  rng.shuffle(edit cells)
  cells.truncate(25 - rng.below(20))
  cells
}

// Their ids are 10, 20 and so on.
fn random_parents(edit rng: Rng, cells: [Spot]) -> List<Parent> {
  rings = clumped(edit rng, halved(edit rng, cells), fewest: 2)
  List.filled_by(rings.size, at => {
    active_parent(10 * (at + 1), ["Ann", "ANN", "Bo", "Cy"][rng.below(4)], polygon_of(rings[at]))
  })
}

// The diagonals cut each cell in four, and no boundary runs through one of those quarters.
fn quarters_in_both(a: Polygon, b: Polygon) -> Int {
  grid_cells()
    .sum(((x, y)) => [(0.5, 0.2), (0.8, 0.5), (0.5, 0.8), (0.2, 0.5)].count(((dx, dy)) => {
      surrounds(a, F64(x) + dx, F64(y) + dy) and surrounds(b, F64(x) + dx, F64(y) + dy)
    }))
}

fn examined(parents: [Parent], lots: [Polygon], owner_from: [Int]) -> Findings {
  plat.examine(
    parents,
    Plat { lots, owner_from },
    Fraction(Integer.from_int(1), Integer.from_int(2)),
  )
}

test "a ragged replat passes, and transfers the land that counting says" (seed: u64) {
  set_time_limit(120s)
  var rng = random.new(seed), expected = Findings { defects: [] }, owner_from = List<Int>()
  cells = scattered_cells(edit rng)
  parents = random_parents(edit rng, cells)
  lots = clumped(edit rng, halved(edit rng, cells)).map(ring => polygon_of(ring))
  for at, lot in lots {
    under = parents.filter(parent => quarters_in_both(lot, parent.boundary.value) > 0)
    taker = under[rng.below(under.size)]
    owner_from.push(taker.id)
    expected.parent_ids.push(under.map(parent => parent.id))
    for giver in under.filter(parent => not parent.owner.equals_no_case_ascii(taker.owner)) {
      quarters = Integer.from_int(quarters_in_both(lot, giver.boundary.value))
      expected.transfers.push(plat.Transfer {
        lot: at + 1,
        parent_id: giver.id,
        from: giver.owner,
        to: taker.owner,
        area: Fraction(quarters, Integer.from_int(4)),
      })
    }
  }

  expect examined(parents, lots, owner_from) == expected
}

fn regions_in(found: [Defect]) -> List<Text> {
  found
    .filter(defect => defect is :gap(_) | :overlap(_) | :outside_parent(_))
    .map(defect => json.encode(defect))
    .sorted()
}

test "a faulty replat is reported as counting says" (seed: u64) {
  set_time_limit(120s)
  var rng = random.new(seed)
  parents = random_parents(edit rng, scattered_cells(edit rng))
  var rings = clumped(edit rng, halved(edit rng, scattered_cells(edit rng)))
  rings.append(clumped(edit rng, halved(edit rng, scattered_cells(edit rng)[..3])))
  lots = rings.map(ring => polygon_of(ring))
  takers = lots.map(_ => copy parents[rng.below(parents.size)])

  found = examined(parents, lots, takers.map(taker => taker.id))
  expect_counted(found.defects, plat.boundaries_of(parents), rings)
  for at, taker in takers {
    expect found.defects.has(:wrong_parent(tiling.WrongParent { lot: at + 1, parent_id: taker.id }))
      == (quarters_in_both(lots[at], taker.boundary.value) == 0)
  }
}

test "a replat has the gaps, overlaps and spills that one parent with all of its land would" (
  seed: u64,
) {
  set_time_limit(120s)
  var rng = random.new(seed)
  (whole, parts) = ragged_tiling(edit rng)
  parents = List.filled_by(parts.size, at => { active_parent(at, "Ann", polygon_of(parts[at])) })

  lots = List.filled_by(1 + rng.below(4), _ => polygon_of(random_ring(edit rng)))
  expect regions_in(examined(parents, lots, lots.map(_ => 0)).defects)
    == regions_in(tiling.defects(polygon_of(whole), lots, Fraction.whole(1)))
}

fn text_of(ring: [Spot]) -> Text { ring.map(((x, y)) => "{x},{y}").join(" ") }

// It crosses its mirror image tens of thousands of times, and doesn't cross itself.
fn comb() -> List<Spot> {
  var ring: List<Spot> = [(0, 0)]
  for n in 0..100 { ring.append([(2 * n + 1, 400), (2 * n + 2, 1)]) }

  ring
}

type Seed = u8 where it < 6

test "however tangled a filing is, every route names just the lots that meet themselves" (
  seed: Seed,
) with scenarios, Keys, KeyChecks = FakeKeys.with_keys([("DATABASE_URL", "".bytes)]) {
  set_time_limit(120s)
  var rng = random.new(seed), rings = List<List<Spot>>()
  for n in 0..60 {
    rings.push(random_ring(edit rng).map(((x, y)) => (x + 10 * n, y - 10)))
  }

  rings.insert(rng.below(rings.size), comb())
  lots = rings.map(ring => text_of(ring))
  office.with_server(() => {
    (cleo, sam, parent) = office.open_office()
    expect office.try_correct(cleo, parent, "-9,0 -8,0 -8,1").status() == 200
    in_full = office.try_file(sam, parent, lots.map(lot => lot[..]))
    (id, all_defects) = (in_full.int_at("id"), items_at(in_full, "defects"))

    // The same lots are too tangled once the parent is the comb's mirror image.
    expect office.try_correct(cleo, parent, text_of(comb().map(((x, y)) => (y, x)))).status() == 200
    for refused in [
      office.try_file(sam, parent, lots.map(lot => lot[..])),
      sam.get("/filings/{id}/defects"),
      office.try_approve(cleo, id),
    ] {
      expect refusal_of(refused) == "422 too_tangled"
      var named = Set<Int>()
      for defect in items_at(refused, "defects") {
        expect all_defects.any(known => known.body == defect.body)
        expect defect.text_at("kind") == "self_crossing"
        named.add(defect.int_at("lot"))
      }

      for at, ring in rings { expect named.has(at + 1) == not is_simple(ring) }
    }

    expect cleo.get("/filings").int_at("items.size") == 1
  })
}

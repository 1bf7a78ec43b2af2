// Compares the tiling check with plain counting, on random shapes.
import big { Integer }
import random
import server/scenarios
import ./fraction { Fraction }
import ./geometry { Polygon }
import ./overlay
import ./testing/plain_geometry { Spot, expect_counted, is_simple, polygon_of }
import ./testing/random_shapes { cut_up, ragged_tiling, random_ring, steps_of }
import ./tiling

fn expect_plain_count(parent_ring: [Spot], rings: [List<Spot>]) {
  (parent, lots) = (polygon_of(parent_ring), rings.map(ring => polygon_of(ring)))
  expect_counted(tiling.defects(parent, lots, Fraction.whole(1)), [parent], rings)
}

test "each spot of land is reported just as counting the lots over it says" (seed: u64) {
  set_time_limit(120s)
  var rng = random.new(seed), parent_ring = random_ring(edit rng), rings = List<List<Spot>>()
  while not is_simple(parent_ring) { parent_ring = random_ring(edit rng) }

  for _ in 0..=rng.below(4) { rings.push(random_ring(edit rng)) }

  expect_plain_count(parent_ring, rings)
}

const unit = 6.pow(10)

// A tiling's defects are never looked for, but the overlay has to agree that it has none.
fn expect_tiling(parent: Polygon, lots: [Polygon], minimum: Fraction) {
  expect tiling.defects(parent, lots, minimum).is_empty()

  laid = overlay.of([parent] + lots)
  expect laid.self_crossings.is_empty()
  expect laid.regions.map(region => copy region.layers).sorted()
    == List<List<Int>>.filled_by(lots.size, at => [0, at + 1])
}

test "any tiling passes, and fails once a corner is nudged or a lot is left out" (seed: u64) {
  var rng = random.new(seed)
  whole: List<Spot> = [(-5 * unit, 0), (7 * unit, -unit), (7 * unit, 9 * unit)]
  var lots = cut_up(edit rng, whole)
  minimum = Fraction(Integer.from_int(1), Integer.from_int(unit))
  parent = polygon_of(whole, unit)
  expect_tiling(parent, lots.map(lot => polygon_of(lot, unit)), minimum)

  without_first = tiling.defects(parent, lots[1..].map(lot => polygon_of(lot, unit)), minimum)
  [:gap(shape), :areas_differ(_)] = without_first else panic("one gap is expected")
  expect shape.boundary.size == 3
    and polygon_of(lots[0], unit).all(corner => shape.boundary.has(corner))

  lots[rng.below(lots.size)][rng.below(3)].0 += 1
  nudged = tiling.defects(parent, lots.map(lot => polygon_of(lot, unit)), minimum)
  expect nudged.any(defect => defect is :gap(_) | :overlap(_) | :outside_parent(_))
}

test "a ragged tiling passes, and moving one corner is reported as counting says" (seed: u64) {
  set_time_limit(120s)
  var rng = random.new(seed)
  (parent, lots) = ragged_tiling(edit rng)
  minimum = Fraction(Integer.from_int(1), Integer.from_int(2))
  expect_tiling(polygon_of(parent), lots.map(lot => polygon_of(lot)), minimum)

  var moved = copy lots
  edit lot = moved[rng.below(lots.size)]
  at = rng.below(lot.size)
  lot[at] = ((lot[at].0 + rng.below(3) - 1).clamp(0, 5), (lot[at].1 + rng.below(3) - 1).clamp(0, 5))
  if steps_of(lot).all(((from, to)) => from != to) { expect_plain_count(parent, moved) }
}

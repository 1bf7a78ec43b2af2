// Compares the check of a replat with plain counting, on random shapes.
import big { Integer }
import json
import random { Rng }
import ./fraction { Fraction }
import ./geometry { Polygon }
import ./plat { Findings, Parent, Plat }
import ./testing/notation { active_parent }
import ./testing/plain_geometry { Spot, expect_counted, polygon_of, surrounds }
import ./testing/random_shapes {
  clumped, grid_cells, halved, ragged_tiling, random_ring, scattered_cells,
}
import ./tiling { Defect }

// Their ids are 10, 20 and so on.
fn random_parents(edit rng: Rng, cells: [Spot]) -> List<Parent> {
  rings = clumped(edit rng, halved(edit rng, cells), fewest: 2)
  List.filled_by(rings.size, at => {
    active_parent(10 * (at + 1), ["Ann", "ANN", "Bo", "Cy"][rng.below(4)], polygon_of(rings[at]))
  })
}

// The diagonals cut each cell in four, and no boundary runs through one of those quarters.
fn quarters_in_both(a: Polygon, b: Polygon) -> Int {
  grid_cells()
    .sum(((x, y)) => [(0.5, 0.2), (0.8, 0.5), (0.5, 0.8), (0.2, 0.5)].count(((dx, dy)) => {
      surrounds(a, F64(x) + dx, F64(y) + dy) and surrounds(b, F64(x) + dx, F64(y) + dy)
    }))
}

fn examined(parents: [Parent], lots: [Polygon], owner_from: [Int]) -> Findings {
  plat.examine(
    parents,
    Plat { lots, owner_from },
    Fraction(Integer.from_int(1), Integer.from_int(2)),
  )
}

test "a ragged replat passes, and transfers the land that counting says" (seed: u64) {
  set_time_limit(120s)
  var rng = random.new(seed), expected = Findings { defects: [] }, owner_from = List<Int>()
  cells = scattered_cells(edit rng)
  parents = random_parents(edit rng, cells)
  lots = clumped(edit rng, halved(edit rng, cells)).map(ring => polygon_of(ring))
  for at, lot in lots {
    under = parents.filter(parent => quarters_in_both(lot, parent.boundary.value) > 0)
    taker = under[rng.below(under.size)]
    owner_from.push(taker.id)
    expected.parent_ids.push(under.map(parent => parent.id))
    for giver in under.filter(parent => not parent.owner.equals_no_case_ascii(taker.owner)) {
      quarters = Integer.from_int(quarters_in_both(lot, giver.boundary.value))
      expected.transfers.push(plat.Transfer {
        lot: at + 1,
        parent_id: giver.id,
        from: giver.owner,
        to: taker.owner,
        area: Fraction(quarters, Integer.from_int(4)),
      })
    }
  }

  expect examined(parents, lots, owner_from) == expected
}

fn regions_in(found: [Defect]) -> List<Text> {
  found
    .filter(defect => defect is :gap(_) | :overlap(_) | :outside_parent(_))
    .map(defect => json.encode(defect))
    .sorted()
}

test "a faulty replat is reported as counting says" (seed: u64) {
  set_time_limit(120s)
  var rng = random.new(seed)
  parents = random_parents(edit rng, scattered_cells(edit rng))
  var rings = clumped(edit rng, halved(edit rng, scattered_cells(edit rng)))
  rings.append(clumped(edit rng, halved(edit rng, scattered_cells(edit rng)[..3])))
  lots = rings.map(ring => polygon_of(ring))
  takers = lots.map(_ => copy parents[rng.below(parents.size)])

  found = examined(parents, lots, takers.map(taker => taker.id))
  expect_counted(found.defects, plat.boundaries_of(parents), rings)
  for at, taker in takers {
    expect found.defects.has(:wrong_parent(tiling.WrongParent { lot: at + 1, parent_id: taker.id }))
      == (quarters_in_both(lots[at], taker.boundary.value) == 0)
  }
}

test "a replat has the gaps, overlaps and spills that one parent with all of its land would" (
  seed: u64,
) {
  set_time_limit(120s)
  var rng = random.new(seed)
  (whole, parts) = ragged_tiling(edit rng)
  parents = List.filled_by(parts.size, at => { active_parent(at, "Ann", polygon_of(parts[at])) })

  lots = List.filled_by(1 + rng.below(4), _ => polygon_of(random_ring(edit rng)))
  expect regions_in(examined(parents, lots, lots.map(_ => 0)).defects)
    == regions_in(tiling.defects(polygon_of(whole), lots, Fraction.whole(1)))
}

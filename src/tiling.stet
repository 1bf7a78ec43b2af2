// Decides whether lots tile their parent, and names all that's wrong if they don't.
import format { Flat }
import json { Json }
import ./fraction { Fraction }
import ./geometry { Point, Polygon, Ring }
import ./outline { Outline }
import ./overlay { Overlay, TooTangled }
import ./plane
import ./ratio { Ratio }
import ./seams

// A lot's position in its filing, counting from 1.
pub type LotNumber = Int

pub type Defect =
  | self_crossing(SelfCrossing)
  | gap(Outline)
  | overlap(Covered)
  | outside_parent(Covered)
  | sliver(Sliver)
  | areas_differ(Areas)
  | wrong_parent(WrongParent)

pub Defect is Json { tag = :member("kind") }

pub data SelfCrossing { lot: LotNumber, at: Point }
pub data Covered { lots: List<LotNumber>, outline: Flat<Outline> }
pub data Sliver { lot: LotNumber, area: Fraction, minimum: Fraction, boundary: Polygon }
pub data Areas { parent_area: Fraction, lots_area: Fraction }
pub data WrongParent { lot: LotNumber, parent_id: Int }

// There are too many defects to list. This has one self-crossing for each lot that has any.
pub data Tangle { defects: List<Defect> }

// The parent is laid down first, so each lot's layer is its number.
const parent_layer = 0

pub spec fn area_of_first(rings: [Ring], count: Int) -> Ratio {
  claim result.bottom > 0

  if count <= 0 or count > rings.size { return Ratio { top: 0, bottom: 1 } }
  area_of_first(rings, count - 1).plus(geometry.shoelace(rings[count - 1]))
}

pub spec fn areas_add_up(parents: [Polygon], lots: [Polygon]) -> Bool {
  area_of_first(lots, lots.size).is_same_as(area_of_first(parents, parents.size))
}

pub spec fn is_sliver(lot: Polygon, minimum: Fraction) -> Bool {
  geometry.shoelace(lot).is_below(minimum.value())
}

// The lots may be registered if this is empty. The parent's own boundary mustn't cross itself.
pub fn defects(parent: Polygon, lots: [Polygon], minimum: Fraction) -> List<Defect> {
  claim if succeeds and result.is_empty() {
    areas_add_up([parent], lots) and every lot in lots { not is_sliver(lot, minimum) }
  }

  claim if succeeds and result.is_empty() {
    plane.tile(lots, parent) and every lot in lots { plane.is_simple(lot) }
  }

  // Nothing else is asked of a filing, and only one that doesn't tile can be too tangled.
  claim if seams.is_tiling(parent, lots) returns true {
    succeeds
      and result.is_empty()
        == (areas_add_up([parent], lots) and every lot in lots { not is_sliver(lot, minimum) })
  }

  if seams.is_tiling(parent, lots) { return area_defects([parent], lots, minimum, Set()) }

  laid = overlay.of([parent] + lots) catch TooTangled(_) { fail tangle_of(lots) }
  found = land_defects(laid)
  if found.is_empty() { panic("lots that don't tile their parent have a defect") }

  found + area_defects([parent], lots, minimum, crossed_lots(laid))
}

pub fn land_defects(laid: Overlay) -> List<Defect> {
  var found = List<Defect>()
  for crossing in laid.self_crossings {
    found.push(:self_crossing(SelfCrossing { lot: crossing.layer, at: crossing.at }))
  }

  for region in laid.regions { found.append(region_defects(region, laid.points)) }

  found
}

pub fn crossed_lots(laid: Overlay) -> Set<LotNumber> {
  Set.of(laid.self_crossings.map(crossing => crossing.layer))
}

pub fn tangle_of(lots: [Polygon]) -> Tangle {
  var found = List<Defect>()
  for index, lot in lots {
    at = overlay.first_self_crossing(lot) else continue
    found.push(:self_crossing(SelfCrossing { lot: index + 1, at }))
  }

  Tangle { defects: found }
}

fn region_defects(region: overlay.Region, points: [Point]) -> List<Defect> {
  is_in_parent = region.layers.has(parent_layer)
  lots = region.layers.filter(layer => layer != parent_layer)
  if is_in_parent and lots.size == 1 { return [] }

  shape = outline.of(region, points)
  if lots.is_empty() { return [:gap(shape)] }

  covered = Covered { lots, outline: Flat(shape) }
  var found = List<Defect>()
  if lots.size > 1 { found.push(:overlap(covered)) }
  if not is_in_parent { found.push(:outside_parent(covered)) }
  found
}

// A lot in `crossed` crosses itself. So it has no area to judge, and nor do the lots together.
pub fn area_defects(
  parents: [Polygon],
  lots: [Polygon],
  minimum: Fraction,
  crossed: Set<LotNumber>,
) -> List<Defect> {
  claim if crossed.is_empty() {
    result.is_empty()
      == (areas_add_up(parents, lots) and every lot in lots { not is_sliver(lot, minimum) })
  }

  var found = List<Defect>(), lots_area = Fraction.whole(0)
  for at, boundary in lots {
    // The running total is exact, and a lot so far was reported just if it's too small.
    invariant lots_area.value().is_same_as(area_of_first(lots, at))
    invariant if crossed.is_empty() {
      found.is_empty() == every i in 0..at { not is_sliver(lots[i], minimum) }
    }

    area = geometry.area(boundary)
    spec before = lots_area.value()
    lots_area = lots_area.add(area)
    proof ratio.same_sums(
      before,
      area.value(),
      area_of_first(lots, at),
      geometry.shoelace(boundary),
    )
    if area.is_below(minimum) and not crossed.has(at + 1) {
      found.push(:sliver(Sliver { lot: at + 1, area, minimum, boundary }))
    }
  }

  parent_area = total_area(parents)
  proof ratio.same_order(
    lots_area.value(),
    parent_area.value(),
    area_of_first(lots, lots.size),
    area_of_first(parents, parents.size),
  )
  if lots_area.compare(parent_area) != 0 and crossed.is_empty() {
    found.push(:areas_differ(Areas { parent_area, lots_area }))
  }

  found
}

pub fn total_area(rings: [Ring]) -> Fraction {
  claim result.value().is_same_as(area_of_first(rings, rings.size))

  if rings.is_empty() { Fraction.whole(0) } else { area_between(rings, 0, rings.size) }
}

// This adds by halves, for speed, as `geometry.area` does.
fn area_between(rings: [Ring], from: Int, to: Int) -> Fraction {
  require 0 <= from < to <= rings.size
  decreases to - from
  claim area_of_first(rings, from).plus(result.value()).is_same_as(area_of_first(rings, to))

  if to - from == 1 { return geometry.area(rings[from]) }
  middle = from + (to - from) / 2
  (first, second) = (area_between(rings, from, middle), area_between(rings, middle, to))
  both = first.add(second)
  proof ratio.steps_add_up(
    area_of_first(rings, from),
    area_of_first(rings, middle),
    area_of_first(rings, to),
    first.value(),
    second.value(),
    both.value(),
  )
  both
}

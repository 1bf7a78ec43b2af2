// Generates rings and tilings whose corners are whole numbers.
import random { Rng }
import ./plain_geometry { Spot, turn }

// Corners lie on a small grid, so that edges often meet, overlap and run due north.
pub fn random_ring(edit rng: Rng) -> List<Spot> {
  var ring = List<Spot>()
  size = 3 + rng.below(4)
  while ring.size < size {
    spot = (rng.below(6), rng.below(6))
    if ring.last() != spot and (ring.size < size - 1 or ring[0] != spot) { ring.push(spot) }
  }

  ring
}

// Cuts one triangle after another in two, from a corner to a third or a half of the way along the
// opposite edge. The neighbor across that edge gets no corner there.
pub fn cut_up(edit rng: Rng, whole: [Spot]) -> List<List<Spot>> {
  var lots: List<List<Spot>> = [copy whole]
  for _ in 0..10 {
    (lot, at, parts) = (lots.swap_remove(rng.below(lots.size)), rng.below(3), 2 + rng.below(2))
    (a, b, c) = (lot[at], lot[(at + 1) % 3], lot[(at + 2) % 3])
    cut = (b.0 + (c.0 - b.0) / parts, b.1 + (c.1 - b.1) / parts)
    lots.append([[a, b, cut], [a, c, cut]])
  }

  lots
}

pub type Step = (Spot, Spot)

pub fn steps_of(ring: [Spot]) -> List<Step> {
  List.filled_by(ring.size, at => (ring[at], ring[(at + 1) % ring.size]))
}

// The ring around two that run counterclockwise, if they share an edge and that ring is simple.
fn merged(a: [Spot], b: [Spot]) -> List<Spot>? {
  both = steps_of(a) + steps_of(b)
  steps = both.filter(((from, to)) => not both.has((to, from)))
  if steps.size == both.size { return none }

  next = Map.of_pairs(steps)
  var ring: List<Spot> = [steps[0].0]
  while ring.size < steps.size { ring.push(next[ring[ring.size - 1]]) }

  if Set.of(ring).size == ring.size { ring } else { none }
}

// As a surveyor might write it: in either direction, and without some of its needless corners.
fn redrawn(edit rng: Rng, take ring: List<Spot>) -> List<Spot> {
  for at in reverse 0..ring.size {
    (before, after) = (ring[(at + ring.size - 1) % ring.size], ring[(at + 1) % ring.size])
    if turn(before, ring[at], after) == 0 and rng.below(3) > 0 { _ = ring.remove(at) }
  }

  if rng.below(2) == 0 { ring.reverse() }
  ring
}

pub fn grid_cells() -> List<Spot> { List.filled_by(25, n => (n / 5, n % 5)) }

// Some cells of the grid. They may be in several parts, surround others or meet at a corner.
pub fn scattered_cells(edit rng: Rng) -> List<Spot> {
  var cells = grid_cells()
  rng.shuffle(edit cells)
  cells.truncate(25 - rng.below(20))
  cells
}

// Cuts each cell along one diagonal or the other.
pub fn halved(edit rng: Rng, cells: [Spot]) -> List<List<Spot>> {
  var triangles = List<List<Spot>>()
  for (x, y) in cells {
    [a, b, c, d] = [(x, y), (x + 1, y), (x + 1, y + 1), (x, y + 1)]
    triangles.append(
      if rng.below(2) == 0 { [[a, b, c], [a, c, d]] } else { [[a, b, d], [b, c, d]] }
    )
  }

  triangles
}

// Merges some of the rings, but leaves at least `fewest`.
pub fn clumped(edit rng: Rng, take rings: List<List<Spot>>, fewest: Int = 1) -> List<List<Spot>> {
  for _ in 0..rng.below(400) {
    (a, b) = (rng.below(rings.size), rng.below(rings.size))
    if a == b or rings.size == fewest { continue }
    rings[a] = merged(rings[a], rings[b]) else continue
    _ = rings.swap_remove(b)
  }

  rings.map(ring => redrawn(edit rng, ring))
}

// Grows a parent from the triangles of a grid, and merges those into lots. So both have notches and
// arms, and lots wrap around each other and meet partway along edges.
pub fn ragged_tiling(edit rng: Rng) -> (List<Spot>, List<List<Spot>>) {
  var triangles = halved(edit rng, grid_cells())
  var parent = triangles.swap_remove(rng.below(triangles.size))
  var lots: List<List<Spot>> = [copy parent]
  for _ in 0..rng.below(300) {
    if triangles.is_empty() { break }
    at = rng.below(triangles.size)
    parent = merged(parent, triangles[at]) else continue
    lots.push(triangles.swap_remove(at))
  }

  (redrawn(edit rng, parent), clumped(edit rng, lots))
}

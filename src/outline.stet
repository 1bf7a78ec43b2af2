// Turns the pieces of a region's border into rings of corners that a person can plot.
import json { Json }
import ./geometry { Line, Point, Side }
import ./overlay { Piece, Region }

// The boundary runs counterclockwise, and each hole clockwise. Each begins at its westernmost
// corner, or the southernmost of those.
pub data Outline is Json { boundary: List<Point>, holes: List<List<Point>> = [] }

// `points` are those of the region's overlay.
pub fn of(region: Region, points: [Point]) -> Outline {
  var outline = Outline { boundary: [] }
  for ring in rings(region.border) {
    first = ring.find_min_by(at => at) else panic("a ring has points")
    corners = corners_of((ring[first..] + ring[..first]).map(at => copy points[at]))

    // A ring's first corner sticks out, so the turn there is the way that the whole ring goes.
    if turn_at(corners, 0) == :left {
      outline.boundary = corners
    } else {
      outline.holes.push(corners)
    }
  }

  outline
}

// Walks along the pieces, and cuts off a ring whenever it's back at a point on its path. A hole may
// touch the boundary or another hole. But a region is connected, so its rings never form a larger
// one, and it doesn't matter which way the walk leaves such a point.
fn rings(border: [Piece]) -> List<List<Int>> {
  var exits = Map<Int, List<Int>>(), found = List<List<Int>>()
  for piece in border { exits.get_or_insert(piece.from, []).push(piece.to) }

  for piece in border {
    var path: List<Int> = [piece.from], positions = Map.of_pairs([(piece.from, 0)])
    while exits.get_or_insert(path[path.size - 1], []).pop() is some(next) {
      if positions.get(next) is some(position) {
        ring = path.split_off(position)
        for point in ring { _ = positions.swap_remove(point) }

        found.push(ring)
      }

      positions[next] = path.size
      path.push(next)
    }
  }

  found
}

// Leaves out the points where the ring goes straight on.
fn corners_of(ring: [Point]) -> List<Point> {
  var corners = List<Point>()
  for at, point in ring {
    if turn_at(ring, at) != :on { corners.push(point) }
  }

  corners
}

fn turn_at(ring: [Point], at: Int) -> Side {
  Line.through(ring[(at + ring.size - 1) % ring.size], ring[at]).side_of(ring[(at + 1) % ring.size])
}

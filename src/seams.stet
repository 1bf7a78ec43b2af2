// Decides whether lots tile their parent. It only says yes or no, which keeps it small enough to
// prove. If it says no, overlay.stet finds out what's wrong.
//
// Count all that's outside the parent as one more lot. Then every stretch of boundary in a tiling
// is a seam, where one lot closes and another opens. This sweeps from west to east, and checks that
// the edges which its line cuts always come in such pairs, and never change places.
import ./geometry { Line, Point, Polygon }

// A lot's number, or `outside` for the parent's boundary.
type Layer = Int

const outside = 0

// `start` is the end that the sweep meets first. An edge opens the land to its north, or closes the
// land to its south.
type Edge { layer: Layer, start: Point, end: Point, line: Line, runs_east: Bool, opens: Bool }

// The edges that the sweep's line cuts, from south to north.
type Cut = List<Frozen<Edge>>

pub fn is_tiling(parent: Polygon, lots: [Polygon]) -> Bool {
  var edges = edges_of(outside, parent)
  for at, lot in lots { edges.append(edges_of(at + 1, lot)) }

  edges.sort_with((a, b) => a.start.is_before(b.start))
  sweep(edges)
}

fn edges_of(layer: Layer, polygon: Polygon) -> List<Frozen<Edge>> {
  has_land_on_left = runs_counterclockwise(polygon) != (layer == outside)
  List.filled_by(polygon.size, at => {
    Frozen.of(Edge(layer, polygon[at], polygon[(at + 1) % polygon.size], has_land_on_left))
  })
}

fn Edge.new(layer: Layer, from: Point, to: Point, has_land_on_left: Bool) -> Edge {
  runs_east = from.is_before(to)
  (start, end) = if runs_east { (from, to) } else { (to, from) }
  opens = runs_east == has_land_on_left
  Edge { layer, start, end, line: Line.through(start, end), runs_east, opens }
}

// The first corner from the west sticks out, so the whole boundary goes the way that it turns.
fn runs_counterclockwise(polygon: Polygon) -> Bool {
  var first = 0
  for at, corner in polygon {
    if corner.is_before(polygon[first]) { first = at }
  }

  arriving = Line.through(polygon[(first + polygon.size - 1) % polygon.size], polygon[first])
  arriving.side_of(polygon[(first + 1) % polygon.size]) is :left
}

// The edges are in the order of their starts.
fn sweep(edges: [Frozen<Edge>]) -> Bool {
  var cut = Cut(), started = 0
  for stop in stops_of(edges) {
    first = started
    while started < edges.size and not stop.is_before(edges[started].start) { started += 1 }

    if not pass(edit cut, stop, edges[first..started]) { return false }
  }

  true
}

// Each point where an edge starts or ends, once and in order.
fn stops_of(edges: [Frozen<Edge>]) -> List<Point> {
  var points = edges.map(edge => copy edge.start) + edges.map(edge => copy edge.end)
  points.sort_with((a, b) => a.is_before(b))

  var stops = List<Point>()
  for point in points {
    if stops.is_empty() or stops[stops.size - 1].is_before(point) { stops.push(point) }
  }

  stops
}

// Puts the edges that leave the stop in place of those that reach it, and checks how they fit.
fn pass(edit cut: Cut, stop: Point, starting: [Frozen<Edge>]) -> Bool {
  low = cut.partition_point(edge => edge.line.side_of(stop) is :left)
  var high = low
  while high < cut.size and cut[high].line.side_of(stop) is :on { high += 1 }

  meeting = cut[low..high] + starting
  if is_visited_twice(stop, meeting) { return false }

  var leaving = meeting.filter(edge => stop.is_before(edge.end))
  leaving.sort_with((a, b) => leaves_south_of(a, b))
  count = leaving.size
  cut.replace_range(low, high, leaving)
  for at in low..=low + count {
    if not fits_at(cut, at) { return false }
  }

  true
}

// Whether some boundary goes on from the stop along two of these edges.
fn is_visited_twice(stop: Point, meeting: [Frozen<Edge>]) -> Bool {
  var seen = Set<Layer>()
  for edge in meeting {
    if stop.is_at(if edge.runs_east { edge.end } else { edge.start }) { continue }
    if seen.has(edge.layer) { return true }
    seen.add(edge.layer)
  }

  false
}

fn leaves_south_of(a: Edge, b: Edge) -> Bool {
  match a.line.turn_to(b.line) {
    :left => true
    :on => b.opens and not a.opens
    :right => false
  }
}

// Checks the edge at this position against the one before it. The cut begins and ends outside.
fn fits_at(cut: [Frozen<Edge>], at: Int) -> Bool {
  if cut.is_empty() { return true }
  if at == 0 { return cut[0].layer == outside and not cut[0].opens }
  if at == cut.size { return cut[at - 1].layer == outside and cut[at - 1].opens }
  fits(cut[at - 1], cut[at])
}

// The two are the sides of one lot's land, or else they're a seam.
fn fits(south: Edge, north: Edge) -> Bool {
  if south.opens {
    not north.opens
      and south.layer == north.layer
      and (side_taken(north, south) == 1 or side_taken(south, north) == -1)
  } else {
    north.opens and south.layer != north.layer and side_taken(north, south) == 0
  }
}

// Returns 1 if the edge keeps to the north of the other's line, and -1 if it keeps to the south,
// though one end may touch. Returns 0 if it lies along that line, and none if it crosses it.
fn side_taken(edge: Edge, other: Edge) -> Int? {
  (start, end) = (other.line.side_of(edge.start).sign, other.line.side_of(edge.end).sign)
  if start == 0 { end } else if end == -start { none } else { start }
}

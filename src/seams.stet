// Decides whether lots tile their parent. It only says yes or no, which keeps it small enough to
// prove. If it says no, overlay.stet finds out what's wrong.
//
// Count all that's outside the parent as one more lot. Then every stretch of boundary in a tiling
// is a seam, where one lot closes and another opens. This sweeps from west to east, and checks that
// the edges which its line cuts always come in such pairs, and never change places.
part proofs/seams

import ./geometry { Line, Point, Ring }
import ./plane { Segment, coincide, covers, precedes }

// A lot's number, or `outside` for the parent's boundary.
type Layer = Int

const outside = 0

// `start` is the end that the sweep meets first. An edge opens the land to its north, or closes the
// land to its south.
type Edge { layer: Layer, start: Point, end: Point, line: Line, runs_east: Bool, opens: Bool }
  claim precedes(@start, @end) and @line.from == @start and @line.to == @end

// The edges that the sweep's line cuts, from south to north.
type Cut = List<Frozen<Edge>>

pub fn is_tiling(parent: Ring, lots: [Ring]) -> Bool {
  claim if result { plane.tile(lots, parent) }
  claim if result {
    plane.is_simple(parent) and every lot in lots { plane.is_simple(lot) }
  }

  edges = all_edges(parent, lots)
  if not sweep(edges) { return false }
  proof sound_edges_tile(edges, parent, lots)
  true
}

fn all_edges(parent: Ring, lots: [Ring]) -> List<Frozen<Edge>> {
  claim are_edges_of(result, parent, lots) and are_in_order(result)

  var edges = edges_of(outside, parent)
  proof first_layer(edges, parent)
  for at, lot in lots {
    invariant are_edges_of(edges, parent, lots[..at])

    more = edges_of(at + 1, lot)
    proof next_layer(edges, more, parent, lots, at)
    edges.append(more)
  }

  spec unsorted = edges
  edges.sort_with((a, b) => a.start.is_before(b.start))
  proof order_is_ignored(unsorted, edges, parent, lots)
  check_order(edges)
  edges
}

// A proof can't see that a sort by big numbers works, since comparing two could run out of memory.
fn check_order(edges: [Frozen<Edge>]) {
  claim are_in_order(edges)

  for at, edge in edges {
    invariant every j in 0..at {
      every i in 0..j { not precedes(edges[j].start, edges[i].start) }
    }

    if at > 0 and edge.start.is_before(edges[at - 1].start) { panic("the edges were sorted") }
  }
}

fn edges_of(layer: Layer, polygon: Ring) -> List<Frozen<Edge>> {
  claim trace_out(result, layer, polygon)

  has_land_on_left = runs_counterclockwise(polygon) != (layer == outside)
  List.filled_by(polygon.size, at => {
    Frozen.of(Edge(layer, polygon[at], polygon[(at + 1) % polygon.size], has_land_on_left))
  })
}

fn Edge.new(layer: Layer, from: Point, to: Point, has_land_on_left: Bool) -> Edge {
  proved require not coincide(from, to)
  claim result.layer == layer and result.segment() == Segment { from, to }

  runs_east = from.is_before(to)
  (start, end) = if runs_east { (from, to) } else { (to, from) }
  opens = runs_east == has_land_on_left
  Edge { layer, start, end, line: Line.through(start, end), runs_east, opens }
}

// The first corner from the west sticks out, so the whole boundary goes the way that it turns.
fn runs_counterclockwise(polygon: Ring) -> Bool {
  var first = 0
  for at, corner in polygon {
    if corner.is_before(polygon[first]) { first = at }
  }

  arriving = Line.through(polygon[(first + polygon.size - 1) % polygon.size], polygon[first])
  arriving.side_of(polygon[(first + 1) % polygon.size]) is :left
}

fn sweep(edges: [Frozen<Edge>]) -> Bool {
  proved require are_in_order(edges)
  claim if result {
    every point: Point { is_sound_at(edges, point) }
  }

  stops = stops_of(edges)
  var cut = Cut(), started = 0
  for at, stop in stops {
    // The cut has just the edges that the line meets, and all the land behind the line is sound.
    invariant 0 <= started <= edges.size and is_swept_to(edges, started, cut, stops[..at].last())

    spec last = stops[..at].last()
    spec before = cut
    first = started
    started = count_started(edges, first, stop)
    proof no_stop_is_skipped(edges, stops, at)
    proof arriving(edges, first, started, cut, last, stop)
    if not pass(edit cut, stop, edges[first..started]) { return false }
    proof leaving_stop(edges, first, started, before, cut, last, stop)
  }

  proof all_is_swept(edges, stops, started, cut)
  true
}

// The first `known` edges have already started.
fn count_started(edges: [Frozen<Edge>], known: Int, stop: Point) -> Int {
  require 0 <= known <= edges.size
  claim has_started(edges, known, result, stop)

  var started = known
  while started < edges.size and not stop.is_before(edges[started].start) { started += 1 }

  started
}

// Each point where an edge starts or ends, once and in order.
fn stops_of(edges: [Frozen<Edge>]) -> List<Point> {
  claim are_stops_of(result, edges)

  var points = edges.map(edge => copy edge.start) + edges.map(edge => copy edge.end)
  points.sort_with((a, b) => a.is_before(b))

  prove every edge in edges { points.has(edge.start) and points.has(edge.end) }
  without_repeats(points)
}

fn without_repeats(sorted: [Point]) -> List<Point> {
  claim are_rising(result) and every point in sorted { is_among(point, result) }

  var stops = List<Point>()
  for point in sorted {
    if stops.last() is some(last) and not last.is_before(point) {
      if not last.is_at(point) { panic("the points were sorted") }
    } else {
      stops.push(point)
    }
  }

  stops
}

// Puts the edges that leave the stop in place of those that reach it, and checks how they fit.
fn pass(edit cut: Cut, stop: Point, starting: [Frozen<Edge>]) -> Bool {
  proved require can_pass(cut, stop, starting)
  claim if result { has_passed(old cut, cut, stop, starting) }

  (low, high) = run_through(cut, stop)
  meeting = cut[low..high] + starting
  proof all_meet(cut, stop, starting, low, high)
  if is_visited_twice(stop, meeting) { return false }

  var leaving = meeting.filter(edge => stop.is_before(edge.end))
  prove leaving == going_past(meeting, stop)
  leaving.sort_with((a, b) => leaves_south_of(a, b))
  proof run_is_replaced(cut, stop, starting, low, high, leaving)
  splice(edit cut, low, high, leaving)
}

// Returns the range of edges that run through the stop or end there.
fn run_through(cut: [Frozen<Edge>], stop: Point) -> (Int, Int) {
  proved require is_joined(cut) and every edge in cut { edge.reaches(stop) }
  claim is_run_through(cut, stop, result.0, result.1)

  prove every j in 0..cut.size {
    every i in 0..j { cut[i].side_of(stop) >= cut[j].side_of(stop) }
  } by {
    cut_is_in_order(cut, stop, i, j)
  }

  low = cut.partition_point(edge => edge.line.side_of(stop) is :left)
  prove low == 0 or cut[low - 1].side_of(stop) == 1
  var high = low
  while high < cut.size and cut[high].line.side_of(stop) is :on {
    invariant low <= high <= cut.size and every i in low..high { cut[i].side_of(stop) == 0 }

    high += 1
  }

  prove high == cut.size or cut[high].side_of(stop) < 0

  (low, high)
}

// Returns whether the new edges fit each other and their neighbors.
fn splice(edit cut: Cut, low: Int, high: Int, take edges: Cut) -> Bool {
  require 0 <= low <= high <= cut.size
  proved require is_joined(cut)
  claim identical(cut, (old cut)[..low] + old edges + (old cut)[high..])
  claim if result { is_joined(cut) }

  end = low + edges.size
  cut.replace_range(low, high, edges)
  for at in low..end + 1 {
    invariant every i in low..at { is_joined_at(cut, i) }

    if not fits_at(cut, at) { return false }
  }

  true
}

// Whether some boundary goes on from the stop along two of these edges.
fn is_visited_twice(stop: Point, meeting: [Frozen<Edge>]) -> Bool {
  proved require every edge in meeting { edge.reaches(stop) and edge.side_of(stop) == 0 }
  claim result or every layer: Layer { visits_by(meeting, layer, stop) <= 1 }

  var seen = Set<Layer>()
  for at, edge in meeting {
    invariant every layer: Layer {
      visits_by(meeting[..at], layer, stop) == Int(seen.has(layer))
    }

    if stop.is_at(if edge.runs_east { edge.end } else { edge.start }) { continue }
    if seen.has(edge.layer) { return true }
    seen.add(edge.layer)
  }

  false
}

fn leaves_south_of(a: Edge, b: Edge) -> Bool {
  match a.line.turn_to(b.line) {
    :left => true
    :on => b.opens and not a.opens
    :right => false
  }
}

// Checks the edge at this position against the one before it. The cut begins and ends outside.
fn fits_at(cut: [Frozen<Edge>], at: Int) -> Bool {
  require 0 <= at <= cut.size
  claim result == is_joined_at(cut, at)

  if cut.is_empty() { return true }
  if at == 0 { return cut[0].layer == outside and not cut[0].opens }
  if at == cut.size { return cut[at - 1].layer == outside and cut[at - 1].opens }
  fits(cut[at - 1], cut[at])
}

// The two are the sides of one lot's land, or else they're a seam.
fn fits(south: Edge, north: Edge) -> Bool {
  claim result == are_neighbors(south, north)

  if south.opens {
    not north.opens
      and south.layer == north.layer
      and (side_taken(north, south) == 1 or side_taken(south, north) == -1)
  } else {
    north.opens and south.layer != north.layer and side_taken(north, south) == 0
  }
}

// Returns 1 if the edge keeps to the north of the other's line, and -1 if it keeps to the south,
// though one end may touch. Returns 0 if it lies along that line, and none if it crosses it.
fn side_taken(edge: Edge, other: Edge) -> Int? {
  (start, end) = (other.line.side_of(edge.start).sign, other.line.side_of(edge.end).sign)
  if start == 0 { end } else if end == -start { none } else { start }
}

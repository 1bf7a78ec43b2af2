// Why lots tile their parent if the sweep of seams passes them.
//
// Neighbors in a cut keep their order for as long as both go on. So the edges under any point are
// the first few of a cut, and since they close and open lots in turn, just one lot is left open.
part of seams

// ## One edge

spec fn Edge.segment(self) -> Segment {
  if @runs_east { Segment { from: @start, to: @end } } else { Segment { from: @end, to: @start } }
}

spec fn Edge.side_of(self, point: Point) -> Int { plane.side(@start, @end, point) }

// The sweep's line meets the edge when it's at this point.
spec fn Edge.reaches(self, point: Point) -> Bool {
  not precedes(point, @start) and not precedes(@end, point)
}

spec fn Edge.treads_on(self, point: Point) -> Bool {
  opaque

  @segment().treads_on(point)
}

spec fn Edge.passes_under(self, point: Point) -> Bool {
  @reaches(point) and precedes(point, @end) and @side_of(point) >= 0
}

proof fn treading(edge: Edge, point: Point) {
  about edge.treads_on(point)
  claim edge.treads_on(point)
    == (edge.reaches(point) and edge.side_of(point) == 0 and not coincide(point, edge.segment().to))

  plane.line_has_two_ways(edge.start, edge.end, point)
}

spec fn visits_by(edges: [Frozen<Edge>], layer: Layer, point: Point) -> Int {
  edges.count(edge => edge.layer == layer and edge.treads_on(point))
}

spec fn under_by(edges: [Frozen<Edge>], layer: Layer, point: Point) -> Int {
  edges.count(edge => edge.layer == layer and edge.passes_under(point))
}

// ## Two neighbors

spec fn are_neighbors(south: Edge, north: Edge) -> Bool {
  opaque

  (a, b) = (south.side_of(north.start), south.side_of(north.end))
  (c, d) = (north.side_of(south.start), north.side_of(south.end))
  if south.opens {
    not north.opens
      and south.layer == north.layer
      and ((a >= 0 and b >= 0 and a + b > 0) or (c <= 0 and d <= 0 and c + d < 0))
  } else {
    north.opens and south.layer != north.layer and a == 0 and b == 0
  }
}

proof fn neighbors_keep_order(south: Edge, north: Edge, point: Point) {
  require are_neighbors(south, north), south.reaches(point), north.reaches(point)
  claim south.side_of(point) >= north.side_of(point)
  claim south.opens or south.side_of(point) == north.side_of(point)
  claim if south.opens and south.surrounds(point) and north.surrounds(point) {
    south.side_of(point) != 0 or north.side_of(point) != 0
  }

  plane.side_follows_segment(south.start, south.end, north.start, north.end, point)
  plane.side_follows_segment(north.start, north.end, south.start, south.end, point)
}

spec fn Edge.surrounds(self, point: Point) -> Bool {
  precedes(@start, point) and precedes(point, @end)
}

// ## A cut

spec fn is_joined_at(cut: [Frozen<Edge>], at: Int) -> Bool {
  if cut.is_empty() or at < 0 or at > cut.size { return true }
  if at == 0 { return cut[0].layer == outside and not cut[0].opens }
  if at == cut.size { return cut[at - 1].layer == outside and cut[at - 1].opens }
  are_neighbors(cut[at - 1], cut[at])
}

spec fn is_joined(cut: [Frozen<Edge>]) -> Bool {
  opaque

  every at in 0..=cut.size { is_joined_at(cut, at) }
}

proof fn cut_is_in_order(cut: [Frozen<Edge>], point: Point, i: Int, j: Int) {
  require is_joined(cut), every edge in cut { edge.reaches(point) }, 0 <= i <= j < cut.size
  decreases j - i
  claim cut[i].side_of(point) >= cut[j].side_of(point)

  if i < j {
    cut_is_in_order(cut, point, i, j - 1)
    neighbors_keep_order(cut[j - 1], cut[j], point)
  }
}

// The lot that's open after this many edges. In the middle of a seam, it counts as `outside`.
spec fn holder_at(cut: [Frozen<Edge>], at: Int) -> Layer {
  if 0 < at <= cut.size and cut[at - 1].opens { cut[at - 1].layer } else { outside }
}

proof fn edges_alternate(cut: [Frozen<Edge>], at: Int, layer: Layer) {
  require is_joined(cut), 0 <= at <= cut.size
  decreases at
  claim (cut[..at].count(edge => edge.layer == layer) % 2 == 1)
    == (((at == 0 or cut[at - 1].opens) and layer == holder_at(cut, at)) != (layer == outside))

  if at > 0 { edges_alternate(cut, at - 1, layer) }
}

// The point is in this lot and the parent and no other lot, or else it's in none of them.
spec fn is_held_by(edges: [Frozen<Edge>], point: Point, holder: Layer) -> Bool {
  every layer: Layer {
    (under_by(edges, layer, point) % 2 == 1) == ((layer == holder) != (layer == outside))
  }
}

spec fn holder_of(cut: [Frozen<Edge>], point: Point) -> Layer {
  opaque

  holder_at(cut, cut.find_where(edge => edge.side_of(point) < 0) else cut.size)
}

proof fn cut_has_one_holder(cut: [Frozen<Edge>], point: Point) {
  require is_joined(cut), every edge in cut { edge.reaches(point) and precedes(point, edge.end) }
  claim is_held_by(cut, point, holder_of(cut, point))

  at = cut.find_where(edge => edge.side_of(point) < 0) else cut.size
  prove every j in at..cut.size { cut[j].side_of(point) < 0 } by {
    cut_is_in_order(cut, point, at, j)
  }

  if 0 < at < cut.size { neighbors_keep_order(cut[at - 1], cut[at], point) }
  prove at == 0 or cut[at - 1].opens
  prove every layer: Layer {
    (under_by(cut, layer, point) % 2 == 1) == ((layer == holder_at(cut, at)) != (layer == outside))
  } by {
    edges_alternate(cut, at, layer)
    prove under_by(cut[at..], layer, point) == 0
  }
}

// Between two stops, a point is on at most one seam, whose edges have different layers.
proof fn only_seams_touch(cut: [Frozen<Edge>], point: Point, i: Int, j: Int) {
  require is_joined(cut), every edge in cut { edge.surrounds(point) }, 0 <= i < j < cut.size
  require cut[i].side_of(point) == 0, cut[j].side_of(point) == 0
  claim cut[i].layer != cut[j].layer

  cut_is_in_order(cut, point, i + 1, j)
  neighbors_keep_order(cut[i], cut[i + 1], point)
  if i + 1 < j {
    cut_is_in_order(cut, point, i + 2, j)
    neighbors_keep_order(cut[i + 1], cut[i + 2], point)
  }
}

proof fn cut_has_one_visit(cut: [Frozen<Edge>], point: Point, layer: Layer) {
  require is_joined(cut), every edge in cut { edge.surrounds(point) }
  claim visits_by(cut, layer, point) <= 1

  i = cut.find_where(edge => edge.layer == layer and edge.treads_on(point)) else return
  prove every j in i + 1..cut.size {
    if cut[j].treads_on(point) { cut[j].layer != layer }
  } by {
    only_seams_touch(cut, point, i, j)
  }
}

// ## Passing one stop

spec fn can_pass(cut: [Frozen<Edge>], stop: Point, starting: [Frozen<Edge>]) -> Bool {
  is_joined(cut)
    and every edge in cut { edge.reaches(stop) }
    and every edge in starting { coincide(edge.start, stop) }
}

spec fn going_past(edges: [Frozen<Edge>], stop: Point) -> List<Frozen<Edge>> {
  edges.filter(edge => precedes(stop, edge.end))
}

spec fn has_passed(
  before: [Frozen<Edge>],
  after: [Frozen<Edge>],
  stop: Point,
  starting: [Frozen<Edge>],
) -> Bool {
  is_joined(after)
    and is_permutation(after, going_past(before + starting, stop))
    and every layer: Layer { visits_by(before + starting, layer, stop) <= 1 }
}

spec fn is_run_through(cut: [Frozen<Edge>], stop: Point, low: Int, high: Int) -> Bool {
  0 <= low <= high <= cut.size
    and every i, edge in cut { (edge.side_of(stop) == 0) == (low <= i < high) }
}

proof fn all_meet(cut: [Frozen<Edge>], stop: Point, starting: [Frozen<Edge>], low: Int, high: Int) {
  require can_pass(cut, stop, starting), is_run_through(cut, stop, low, high)
  claim every edge in cut[low..high] + starting { edge.reaches(stop) and edge.side_of(stop) == 0 }

  prove every edge in starting { edge.side_of(stop) == 0 }
}

proof fn others_go_past(edges: [Frozen<Edge>], stop: Point) {
  require every edge in edges { edge.reaches(stop) and edge.side_of(stop) != 0 }
  claim identical(going_past(edges, stop), edges)
  claim every layer: Layer { visits_by(edges, layer, stop) == 0 }

  prove every edge in edges { precedes(stop, edge.end) } by {
    plane.line_has_its_ends(edge.start, edge.end, stop)
  }
}

proof fn run_is_replaced(
  cut: [Frozen<Edge>],
  stop: Point,
  starting: [Frozen<Edge>],
  low: Int,
  high: Int,
  leaving: [Frozen<Edge>],
) {
  require can_pass(cut, stop, starting), is_run_through(cut, stop, low, high)
  require is_permutation(leaving, going_past(cut[low..high] + starting, stop))
  claim is_permutation(cut[..low] + leaving + cut[high..], going_past(cut + starting, stop))
  claim every layer: Layer {
    visits_by(cut + starting, layer, stop) == visits_by(cut[low..high] + starting, layer, stop)
  }

  (south, run, north) = (cut[..low], cut[low..high], cut[high..])
  others_go_past(south, stop)
  others_go_past(north, stop)
  prove identical(cut, south + run + north)
}

// ## The sweep

spec fn are_in_order(edges: [Frozen<Edge>]) -> Bool {
  opaque

  every j in 0..edges.size {
    every i in 0..j { not precedes(edges[j].start, edges[i].start) }
  }
}

spec fn are_rising(stops: [Point]) -> Bool {
  every j in 0..stops.size {
    every i in 0..j { precedes(stops[i], stops[j]) }
  }
}

spec fn is_among(point: Point, stops: [Point]) -> Bool {
  any stop in stops { coincide(point, stop) }
}

spec fn are_stops_of(stops: [Point], edges: [Frozen<Edge>]) -> Bool {
  opaque

  are_rising(stops)
    and every edge in edges { is_among(edge.start, stops) and is_among(edge.end, stops) }
}

spec fn has_started(edges: [Frozen<Edge>], first: Int, started: Int, stop: Point) -> Bool {
  0 <= first <= started <= edges.size
    and every i in first..started { not precedes(stop, edges[i].start) }
    and (started == edges.size or precedes(stop, edges[started].start))
}

// No boundary visits the point twice, and it has one holder.
spec fn is_sound_at(edges: [Frozen<Edge>], point: Point) -> Bool {
  opaque

  every layer: Layer { visits_by(edges, layer, point) <= 1 }
    and any holder: Layer { is_held_by(edges, point, holder) }
}

// `last` is the stop that was passed last, if any was.
spec fn is_behind(point: Point, last: Point?) -> Bool {
  last is some(stop) and not precedes(stop, point)
}

spec fn is_cut_at(edges: [Frozen<Edge>], started: Int, cut: [Frozen<Edge>], last: Point?) -> Bool {
  0 <= started <= edges.size
    and is_joined(cut)
    and every i, edge in edges { (i < started) == is_behind(edge.start, last) }
    and is_permutation(cut, edges[..started].filter(edge => not is_behind(edge.end, last)))
}

spec fn is_swept_to(
  edges: [Frozen<Edge>],
  started: Int,
  cut: [Frozen<Edge>],
  last: Point?,
) -> Bool {
  opaque

  is_cut_at(edges, started, cut, last) and every point: Point {
    if is_behind(point, last) { is_sound_at(edges, point) }
  }
}

// No edge starts or ends between the last stop and the point.
spec fn is_clear_to(edges: [Frozen<Edge>], last: Point?, point: Point) -> Bool {
  not is_behind(point, last) and every edge in edges {
    (is_behind(edge.start, last) or not precedes(edge.start, point))
      and (is_behind(edge.end, last) or not precedes(edge.end, point))
  }
}

proof fn no_stop_is_skipped(edges: [Frozen<Edge>], stops: [Point], at: Int) {
  require are_stops_of(stops, edges), 0 <= at < stops.size
  claim is_clear_to(edges, stops[..at].last(), stops[at])
}

proof fn cut_has_open_edges(
  edges: [Frozen<Edge>],
  started: Int,
  cut: [Frozen<Edge>],
  last: Point?,
) {
  require is_cut_at(edges, started, cut, last)
  claim every edge in cut {
    is_behind(edge.start, last)
      and not is_behind(edge.end, last)
      and any each in edges { identical(each, edge) }
  }
}

// An edge that has ended, or that hasn't started, counts for nothing.
proof fn cut_is_all_that_counts(
  edges: [Frozen<Edge>],
  started: Int,
  cut: [Frozen<Edge>],
  last: Point?,
  counts: fn(Frozen<Edge>) -> Bool,
) {
  require is_cut_at(edges, started, cut, last)
  require every edge in edges[..started] {
    if counts(edge) { not is_behind(edge.end, last) }
  }

  claim edges[..started].count(counts) == cut.count(counts)
}

proof fn has_one_holder(
  edges: [Frozen<Edge>],
  started: Int,
  cut: [Frozen<Edge>],
  last: Point?,
  point: Point,
) {
  require is_cut_at(edges, started, cut, last), is_level_with(edges, last, point)
  claim is_held_by(edges, point, holder_of(cut, point))

  cut_has_open_edges(edges, started, cut, last)
  cut_has_one_holder(cut, point)
  prove every layer: Layer { under_by(edges, layer, point) == under_by(cut, layer, point) } by {
    prove under_by(edges[started..], layer, point) == 0
  }
}

// The same edges have started by the point as by the last stop, and the same have ended.
spec fn is_level_with(edges: [Frozen<Edge>], last: Point?, point: Point) -> Bool {
  every edge in edges {
    is_behind(edge.start, last) != precedes(point, edge.start)
      and is_behind(edge.end, last) != precedes(point, edge.end)
  }
}

proof fn sound_between_stops(
  edges: [Frozen<Edge>],
  started: Int,
  cut: [Frozen<Edge>],
  last: Point?,
  point: Point,
) {
  require is_cut_at(edges, started, cut, last),
    is_level_with(edges, last, point),
    not is_behind(point, last)
  claim is_sound_at(edges, point)

  has_one_holder(edges, started, cut, last, point)
  cut_has_open_edges(edges, started, cut, last)
  prove every layer: Layer { visits_by(edges, layer, point) <= 1 } by {
    cut_has_one_visit(cut, point, layer)
    cut_is_all_that_counts(
      edges,
      started,
      cut,
      last,
      edge => edge.layer == layer and edge.treads_on(point),
    )
    prove visits_by(edges[started..], layer, point) == 0
  }
}

proof fn arriving(
  edges: [Frozen<Edge>],
  first: Int,
  started: Int,
  cut: [Frozen<Edge>],
  last: Point?,
  stop: Point,
) {
  require is_swept_to(edges, first, cut, last),
    is_clear_to(edges, last, stop),
    has_started(edges, first, started, stop)
  claim can_pass(cut, stop, edges[first..started])

  cut_has_open_edges(edges, first, cut, last)
}

proof fn filters_narrow(edges: [Frozen<Edge>], last: Point?, stop: Point) {
  require not is_behind(stop, last)
  claim identical(
    going_past(edges.filter(edge => not is_behind(edge.end, last)), stop),
    going_past(edges, stop),
  )
}

proof fn next_cut(
  edges: [Frozen<Edge>],
  first: Int,
  started: Int,
  before: [Frozen<Edge>],
  after: [Frozen<Edge>],
  last: Point?,
  stop: Point,
) {
  require are_in_order(edges),
    is_cut_at(edges, first, before, last),
    not is_behind(stop, last),
    has_started(edges, first, started, stop)
  require has_passed(before, after, stop, edges[first..started])
  claim is_cut_at(edges, started, after, stop)

  open = edges[..first].filter(edge => not is_behind(edge.end, last))
  starting = edges[first..started]
  permutation_filter(before, open, edge => precedes(stop, edge.end))
  filters_narrow(edges[..first], last, stop)
  prove identical(edges[..started], edges[..first] + starting)
  prove identical(
    going_past(before + starting, stop),
    going_past(before, stop) + going_past(starting, stop),
  )
  prove is_permutation(after, going_past(edges[..started], stop))
  prove every i, edge in edges { (i < started) == is_behind(edge.start, stop) }
}

proof fn same_visits(edges: [Frozen<Edge>], layer: Layer, point: Point, same: Point) {
  require coincide(point, same)
  claim visits_by(edges, layer, point) == visits_by(edges, layer, same)

  prove every edge in edges { edge.treads_on(point) == edge.treads_on(same) } by {
    plane.same_place_same_side(edge.start, edge.end, point, same)
  }
}

proof fn one_visit_to_stop(
  edges: [Frozen<Edge>],
  first: Int,
  started: Int,
  before: [Frozen<Edge>],
  last: Point?,
  stop: Point,
  layer: Layer,
) {
  require is_cut_at(edges, first, before, last),
    not is_behind(stop, last),
    first <= started <= edges.size
  require every edge in edges[started..] { precedes(stop, edge.start) }
  claim visits_by(edges, layer, stop) == visits_by(before + edges[first..started], layer, stop)

  cut_is_all_that_counts(
    edges,
    first,
    before,
    last,
    edge => edge.layer == layer and edge.treads_on(stop),
  )
  prove visits_by(edges[started..], layer, stop) == 0
}

proof fn leaving_stop(
  edges: [Frozen<Edge>],
  first: Int,
  started: Int,
  before: [Frozen<Edge>],
  after: [Frozen<Edge>],
  last: Point?,
  stop: Point,
) {
  require are_in_order(edges),
    is_swept_to(edges, first, before, last),
    is_clear_to(edges, last, stop),
    has_started(edges, first, started, stop)
  require has_passed(before, after, stop, edges[first..started])
  claim is_swept_to(edges, started, after, stop)

  next_cut(edges, first, started, before, after, last, stop)
  prove every point: Point {
    if not is_behind(point, last) and precedes(point, stop) { is_sound_at(edges, point) }
  } by {
    sound_between_stops(edges, first, before, last, point)
  }

  prove every layer: Layer { visits_by(edges, layer, stop) <= 1 } by {
    one_visit_to_stop(edges, first, started, before, last, stop, layer)
  }

  prove every point: Point {
    if coincide(point, stop) { is_sound_at(edges, point) }
  } by {
    sound_at_stop(edges, started, after, stop, point)
  }
}

proof fn sound_at_stop(
  edges: [Frozen<Edge>],
  started: Int,
  cut: [Frozen<Edge>],
  stop: Point,
  point: Point,
) {
  require is_cut_at(edges, started, cut, stop),
    coincide(point, stop),
    every layer: Layer { visits_by(edges, layer, stop) <= 1 }
  claim is_sound_at(edges, point)

  has_one_holder(edges, started, cut, stop, point)
  prove every layer: Layer { visits_by(edges, layer, point) <= 1 } by {
    same_visits(edges, layer, point, stop)
  }
}

proof fn all_is_swept(edges: [Frozen<Edge>], stops: [Point], started: Int, cut: [Frozen<Edge>]) {
  require are_stops_of(stops, edges), is_swept_to(edges, started, cut, stops.last())
  claim every point: Point { is_sound_at(edges, point) }

  last = stops.last()
  prove every edge in edges { is_behind(edge.start, last) and is_behind(edge.end, last) }
  prove every point: Point {
    if not is_behind(point, last) { is_sound_at(edges, point) }
  } by {
    sound_between_stops(edges, started, cut, last, point)
  }
}

// ## From edges back to polygons

spec fn trace_out(edges: [Frozen<Edge>], layer: Layer, polygon: Ring) -> Bool {
  edges.size == polygon.size and every i, edge in edges {
    edge.layer == layer and edge.segment() == plane.edges(polygon)[i]
  }
}

spec fn corners_in(layer: Layer, parent: Ring, lots: [Ring]) -> [Point] {
  if layer == outside { parent } else if 1 <= layer <= lots.size { lots[layer - 1] } else { [] }
}

spec fn counts_as(edges: [Frozen<Edge>], layer: Layer, corners: [Point], point: Point) -> Bool {
  visits_by(edges, layer, point) == plane.visits(corners, point)
    and under_by(edges, layer, point) == plane.edges_under(corners, point)
}

spec fn are_edges_of(edges: [Frozen<Edge>], parent: Ring, lots: [Ring]) -> Bool {
  opaque

  every point: Point {
    every layer: Layer {
      counts_as(edges, layer, corners_in(layer, parent, lots), point)
    }
  }
}

proof fn one_layer(edges: [Frozen<Edge>], own: Layer, polygon: Ring, layer: Layer, point: Point) {
  require trace_out(edges, own, polygon)
  claim if layer == own {
    counts_as(edges, layer, polygon, point)
  } else {
    visits_by(edges, layer, point) == 0 and under_by(edges, layer, point) == 0
  }

  prove plane.edges(polygon) == edges.map(edge => edge.segment())
  prove every edge in edges {
    edge.passes_under(point) == edge.segment().passes_under(point)
  }

  prove every edge in edges { edge.treads_on(point) == edge.segment().treads_on(point) }
}

proof fn first_layer(edges: [Frozen<Edge>], parent: Ring) {
  require trace_out(edges, outside, parent)
  claim are_edges_of(edges, parent, [])

  prove every point: Point {
    every layer: Layer {
      counts_as(edges, layer, corners_in(layer, parent, []), point)
    }
  } by {
    one_layer(edges, outside, parent, layer, point)
  }
}

proof fn next_layer(
  edges: [Frozen<Edge>],
  more: [Frozen<Edge>],
  parent: Ring,
  lots: [Ring],
  at: Size,
) {
  require at < lots.size, are_edges_of(edges, parent, lots[..at]), trace_out(more, at + 1, lots[at])
  claim are_edges_of(edges + more, parent, lots[..at + 1])

  prove every point: Point {
    every layer: Layer {
      counts_as(edges + more, layer, corners_in(layer, parent, lots[..at + 1]), point)
    }
  } by {
    one_layer(more, at + 1, lots[at], layer, point)
  }
}

proof fn order_is_ignored(a: [Frozen<Edge>], b: [Frozen<Edge>], parent: Ring, lots: [Ring]) {
  require are_edges_of(a, parent, lots), is_permutation(b, a)
  claim are_edges_of(b, parent, lots)
}

proof fn point_is_tiled(
  edges: [Frozen<Edge>],
  parent: Ring,
  lots: [Ring],
  point: Point,
  holder: Layer,
) {
  require are_edges_of(edges, parent, lots), is_held_by(edges, point, holder), lots.size <= 1 << 56
  claim lots.count(lot => covers(lot, point)) == Int(covers(parent, point))

  prove every i, lot in lots { covers(lot, point) == (holder == i + 1) }

  prove counts_as(edges, outside, corners_in(outside, parent, lots), point)
  prove counts_as(edges, holder, corners_in(holder, parent, lots), point)
}

proof fn sound_edges_tile(edges: [Frozen<Edge>], parent: Ring, lots: [Ring]) {
  require are_edges_of(edges, parent, lots),
    every point: Point { is_sound_at(edges, point) },
    lots.size <= 1 << 56
  claim plane.tile(lots, parent)
  claim plane.is_simple(parent) and every lot in lots { plane.is_simple(lot) }

  prove every point: Point {
    lots.count(lot => covers(lot, point)) == Int(covers(parent, point))
  } by {
    prove is_sound_at(edges, point)
    prove every holder: Layer {
      if is_held_by(edges, point, holder) {
        lots.count(lot => covers(lot, point)) == Int(covers(parent, point))
      }
    } by {
      point_is_tiled(edges, parent, lots, point, holder)
    }
  }

  prove every layer in 0..=lots.size { plane.is_simple(corners_in(layer, parent, lots)) } by {
    layer_is_simple(edges, parent, lots, layer)
  }

  prove plane.is_simple(corners_in(outside, parent, lots))
  prove every i, lot in lots { plane.is_simple(lot) } by {
    prove plane.is_simple(corners_in(i + 1, parent, lots))
  }
}

proof fn layer_is_simple(edges: [Frozen<Edge>], parent: Ring, lots: [Ring], layer: Layer) {
  require are_edges_of(edges, parent, lots), every point: Point { is_sound_at(edges, point) }
  claim plane.is_simple(corners_in(layer, parent, lots))
}

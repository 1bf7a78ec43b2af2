// Lays polygons over each other, and finds the regions that their boundaries cut the plane into.
//
// This is Bentley and Ottmann's sweep. It visits each corner and each crossing in the order of
// `Point.is_before`, as if a line that leans very slightly were moving east. So an edge that runs
// due north is only a very steep one, with "above" to its west, and needs no special case.
import ./geometry { Line, Point, Polygon }

// A polygon's position in the list that was given.
pub type Layer = Int

// A straight stretch of a region's border, with the region on its left. The ends are positions in
// `Overlay.points`.
pub data Piece { from: Int, to: Int }

// A connected piece of land that's all inside the same polygons, of which there's at least one.
// Where a polygon crosses itself, its inside is what it surrounds an odd number of times.
pub data Region { layers: List<Layer>, border: List<Piece> = [] }

// A place where a polygon's boundary crosses or touches itself.
pub data SelfCrossing { layer: Layer, at: Point }

pub data Overlay {
  points: List<Point>,  // in the order of `Point.is_before`
  regions: List<Region>,
  self_crossings: List<SelfCrossing>,
  crossings: Int,  // how many of the points are no polygon's corner
}

pub data TooTangled {}

// Edges can cross so often that the regions wouldn't fit in memory, so the sweep counts its steps.
// Polygons that only share boundaries take up to 9 for each edge, even with one more around them
// all. The spare steps allow for some 10,000 crossings.
const steps_per_edge = 10
const spare_steps = 50_000

// A replat can have 20,000 edges, but gets no more steps than the largest ordinary filing, so that
// its report is no longer. A sound one takes up to 6 for each edge, and 6 for each crossing.
const max_merging_steps = 160_000

// Each edge runs from its earlier end to its later one, whichever way its polygon goes.
data Edge { layer: Layer, line: Line, end: Point }

data Stop { point: Point, starting_edge: Int? = none }

fn is_earlier(a: Stop, b: Stop) -> Bool { a.point.is_before(b.point) }

// Edges that lie on top of each other, from the point `since` to the sweep's line.
data Strand { edges: List<Int>, since: Int, face_above: Int }

// Part of a region. Two faces can turn out to be joined further east, and then one refers to the
// other.
data Face { layers: List<Layer>, joined_to: Int }

const open_ground = 0  // the face outside everything

// A finished stretch of a strand, between faces that have different layers.
data Divide { from: Int, to: Int, face_below: Int, face_above: Int }

type Sweep {
  edges: List<Edge> = [],
  stops: Heap<Stop> = Heap(),
  strands: List<Strand> = [],  // those that the sweep's line cuts, from south to north
  faces: List<Face> = [Face { layers: [], joined_to: open_ground }],
  divides: List<Divide> = [],
  points: List<Point> = [],
  self_crossings: List<SelfCrossing> = [],
  crossings: Int = 0,
  steps: Int = 0,
}

pub fn of(polygons: [Polygon]) -> Overlay { swept(polygons).into_overlay() }

// Like `of`, but the first `count` polygons are all layer 0, so the lines between them divide
// nothing, and the rest are numbered from 1. Also returns the regions that `of` would.
pub fn merging(polygons: [Polygon], count: Int) -> (Overlay, List<Region>) {
  var sweep = swept(polygons, max_merging_steps)
  apart = sweep.regions()
  sweep.merge_layers(count)
  (sweep.into_overlay(), apart)
}

fn swept(polygons: [Polygon], max_steps: Int = Int.max_value()) -> Sweep {
  var sweep = Sweep(polygons)
  allowed = min(steps_per_edge * sweep.edges.size + spare_steps, max_steps)
  while sweep.next_stop() is some((point, starting)) {
    sweep.visit(point, starting)
    if sweep.steps > allowed { fail TooTangled {} }
  }

  sweep
}

fn Sweep.into_overlay(take self) -> Overlay {
  regions = @regions()
  Overlay {
    points: take @points,
    regions,
    self_crossings: take @self_crossings,
    crossings: @crossings,
  }
}

// The first point at which the boundary crosses or touches itself. The sweep ends there, so no
// boundary is too tangled for this.
pub fn first_self_crossing(polygon: Polygon) -> Point? {
  var sweep = Sweep([polygon])
  loop {
    (point, starting) = try sweep.next_stop()
    sweep.visit(point, starting)
    if not sweep.self_crossings.is_empty() { return point }
  }
}

fn Sweep.new(polygons: [Polygon]) -> Sweep {
  var sweep = Sweep {}
  for layer, polygon in polygons {
    for at, corner in polygon {
      sweep.add_edge(layer, corner, polygon[(at + 1) % polygon.size])
    }
  }

  sweep
}

fn Sweep.add_edge(edit self, layer: Layer, a: Point, b: Point) {
  (start, end) = if a.is_before(b) { (a, b) } else { (b, a) }
  @stops.push(Stop { point: start, starting_edge: @edges.size }, is_earlier)
  @stops.push(Stop { point: end }, is_earlier)
  @edges.push(Edge { layer, line: Line.through(start, end), end })
}

// Returns the next point, and the edges that start there.
fn Sweep.next_stop(edit self) -> (Point, List<Int>)? {
  point = copy (try @stops.peek()).point
  var starting = List<Int>()
  while @stops.peek() is some(stop) and stop.point.is_at(point) {
    if stop.starting_edge is some(edge) { starting.push(edge) }
    _ = @stops.pop(is_earlier)
  }

  (point, starting)
}

// Ends the strands that reach the point, and puts those that leave it in their place.
fn Sweep.visit(edit self, point: Point, starting: [Int]) {
  @points.push(point)
  low = @strands.partition_point(strand => @lead(strand).line.side_of(point) == :left)
  var high = low
  while high < @strands.size and @lead(@strands[high]).line.side_of(point) == :on { high += 1 }

  arriving = @strands[low..high].flat_map(strand => copy strand.edges)
  leaving = arriving.filter(edge => not @edges[edge].end.is_at(point)) + starting
  @note_self_crossings(point, arriving + leaving)
  if starting.is_empty() and leaving.size == arriving.size { @crossings += 1 }
  @steps += leaving.size

  for at in low..high { @finish_strand(at) }

  (south, north) = (@face_below(low), @face_below(high))
  @strands.remove_range(low, high)
  bundles = @bundled(leaving)
  if bundles.is_empty() { @join(south, north) }
  for n, edges in bundles {
    is_last = n == bundles.size - 1
    face_above = if is_last { north } else { @add_face(@face_below(low + n), edges) }
    @strands.insert(low + n, Strand { edges, since: @points.size - 1, face_above })
  }

  @look_for_crossing(low)
  if not bundles.is_empty() { @look_for_crossing(low + bundles.size) }
}

// Any of a strand's edges can stand for it, since the strand ends no later than any of them.
fn Sweep.lead(self, strand: Strand) -> read Edge {
  from self

  @edges[strand.edges[0]]
}

fn Sweep.face_below(self, at: Int) -> Int {
  if at == 0 { open_ground } else { @strands[at - 1].face_above }
}

// A boundary that passes a point once has two ends there. An edge that goes straight through is
// listed twice.
fn Sweep.note_self_crossings(edit self, point: Point, edges: [Int]) {
  var ends = Map<Layer, Int>()
  for edge in edges { ends.increment(@edges[edge].layer) }

  for layer, count in ends {
    if count > 2 { @self_crossings.push(SelfCrossing { layer, at: point }) }
  }
}

fn Sweep.finish_strand(edit self, at: Int) {
  (face_below, face_above) = (@face_below(at), @strands[at].face_above)
  @add_divide(Divide { from: @strands[at].since, to: @points.size - 1, face_below, face_above })
}

// A boundary that doubles back on itself divides nothing, and nor does one between merged layers.
fn Sweep.add_divide(edit self, divide: Divide) {
  (below, above) = (divide.face_below, divide.face_above)
  if @faces[below].layers == @faces[above].layers { return @join(below, above) }
  @divides.push(divide)
}

// Sorts edges that leave one point from south to north, and groups those that go the same way.
fn Sweep.bundled(self, leaving: [Int]) -> List<List<Int>> {
  var sorted = copy leaving, bundles = List<List<Int>>()
  sorted.sort_with((a, b) => @edges[a].line.turn_to(@edges[b].line) == :left)
  for at, edge in sorted {
    if at == 0 or @edges[sorted[at - 1]].line.turn_to(@edges[edge].line) != :on { bundles.push([]) }
    bundles[bundles.size - 1].push(edge)
  }

  bundles
}

// Adds the face that's reached from `below` by stepping over these edges.
fn Sweep.add_face(edit self, below: Int, edges: [Int]) -> Int {
  var layers = copy @faces[below].layers
  for edge in edges {
    layer = @edges[edge].layer
    at = layers.partition_point(each => each < layer)
    if layers.get(at) == layer { _ = layers.remove(at) } else { layers.insert(at, layer) }
  }

  @steps += layers.size
  @faces.push(Face { layers, joined_to: @faces.size })
  @faces.size - 1
}

// Adds a stop where the strand at this position crosses the one below it, if that's still to come.
fn Sweep.look_for_crossing(edit self, at: Int) {
  if at == 0 or at == @strands.size { return }
  (lower, upper) = (@lead(@strands[at - 1]), @lead(@strands[at]))
  if upper.line.side_of(lower.end) != :left or lower.line.side_of(upper.end) != :right { return }
  point = lower.line.crossing(upper.line) else panic("edges that change places aren't parallel")
  @stops.push(Stop { point }, is_earlier)
}

// Returns the face that stands for all those that this one is joined to.
fn Sweep.root(edit self, face: Int) -> Int {
  var at = face
  while @faces[at].joined_to != at {
    @faces[at].joined_to = @faces[@faces[at].joined_to].joined_to
    at = @faces[at].joined_to
  }

  at
}

fn Sweep.join(edit self, a: Int, b: Int) {
  (root_a, root_b) = (@root(a), @root(b))
  @faces[root_b].joined_to = root_a
}

fn Sweep.merge_layers(edit self, count: Int) {
  for edit crossing in @self_crossings { crossing.layer = merged_layer(crossing.layer, count) }

  for edit face in @faces {
    for edit layer in face.layers { layer = merged_layer(layer, count) }

    face.layers.dedup()
  }

  for divide in replace(edit @divides, []) { @add_divide(divide) }
}

fn merged_layer(layer: Layer, count: Int) -> Layer {
  if layer < count { 0 } else { layer - count + 1 }
}

fn Sweep.regions(edit self) -> List<Region> {
  var regions = Map<Int, Region>()
  for Divide { from, to, face_below, face_above } in copy @divides {
    for (face, piece) in [
      (face_above, Piece { from, to }),
      (face_below, Piece { from: to, to: from }),
    ] {
      root = @root(face)
      layers = @faces[root].layers
      if layers.is_empty() { continue }
      regions.get_or_insert_by(root, () => Region { layers }).border.push(piece)
    }
  }

  regions.values()
}

// Helpers that write shapes briefly, as in "0,0 4,0 4,1/3".
import ../fraction { Fraction }
import ../geometry { Point, Polygon }

// It may be longer than the server accepts.
pub fn number(text: Str) -> Fraction { Fraction.read_saved(text) else panic("not a fraction") }

pub fn point(text: Str) -> Point {
  (x, y) = text.cut(',')
  Point { x: number(x), y: number(y else panic("not a point")) }
}

pub fn points(text: Str) -> List<Point> { text.words().map(word => point(word)) }

pub fn polygon(text: Str) -> Polygon { Polygon.of(points(text)) else panic("not a polygon") }

pub fn rectangle(west: Int, south: Int, east: Int, north: Int) -> Text {
  "{west},{south} {east},{south} {east},{north} {west},{north}"
}

// Helpers that write shapes and defects briefly, as in "0,0 4,0 4,1/3".
import format { Flat }
import json
import ../fraction { Fraction }
import ../geometry { Point, Polygon }
import ../outline { Outline }
import ../plat { Parent }
import ../tiling { Areas, Covered, Defect, LotNumber }

// It may be longer than the server accepts.
pub fn number(text: Str) -> Fraction { Fraction.read_saved(text) else panic("not a fraction") }

pub fn point(text: Str) -> Point {
  (x, y) = text.cut(',')
  Point { x: number(x), y: number(y else panic("not a point")) }
}

pub fn points(text: Str) -> List<Point> { text.words().map(word => point(word)) }

pub fn polygon(text: Str) -> Polygon { Polygon.of(points(text)) else panic("not a polygon") }

pub fn rectangle(west: Int, south: Int, east: Int, north: Int) -> Text {
  "{west},{south} {east},{south} {east},{north} {west},{north}"
}

// A rectangle of 997 feet by 1, drawn with 1,000 corners.
pub fn strip(y: Int) -> Text {
  List.filled_by(998, x => "{x},{y}").join(" ") + " 997,{y + 1} 0,{y + 1}"
}

pub fn active_parent(id: Int, owner: Str, boundary: Polygon) -> Parent {
  Parent {
    id,
    owner,
    owner_key: owner.upper_ascii(),
    boundary: json.AsText(boundary),
    status: :active,
    retired_by: none,
  }
}

pub fn gap(boundary: Str) -> Defect { :gap(Outline { boundary: points(boundary) }) }

pub fn covered(lots: [LotNumber], boundary: Str) -> Covered {
  Covered { lots, outline: Flat(Outline { boundary: points(boundary) }) }
}

pub fn areas(parent: Str, lots: Str) -> Defect {
  :areas_differ(Areas { parent_area: number(parent), lots_area: number(lots) })
}

// A parcel's boundary as it's stored, with the columns that searches use.
import decimal
import json
import sql { Row }
import ./fraction { Fraction }
import ./geometry { Polygon }

// A numeric column, by which the database can compare and sort a fraction.
pub type SearchKey { number: decimal.Unbounded }

pub SearchKey is Equal

pub SearchKey is Shown, FromText {
  fn text(self) -> Text { "{@number}" }
  fn read(text: Str) -> SearchKey? { SearchKey { number: try decimal.Unbounded.read(text) } }
}

pub const exact_places = 12

// Keeps 12 decimal places, rounding down, and adds a 5 if anything was lost. So the key is on the
// same side as the fraction itself of any number with up to 12 places, and equals it only if the
// fraction does. Keys are never in the opposite order to their fractions.
pub fn search_key(n: Fraction) -> SearchKey {
  division = n.numerator.mul_int(10.pow(exact_places)).div_rem_floor(n.denominator)
    else panic("it's positive")
  key = division.quotient.mul_int(10).add_int(if division.remainder.is_zero() { 0 } else { 5 })
  SearchKey.read("{key}e-{exact_places + 1}") else panic("that's a number")
}

// Only `Shape.of` makes one, so that the other columns agree with the boundary.
pub type Shape {
  pub readonly boundary: json.AsText<Polygon>,
  pub readonly area: Fraction,
  pub readonly area_key: SearchKey,
  pub readonly west: SearchKey,
  pub readonly south: SearchKey,
  pub readonly east: SearchKey,
  pub readonly north: SearchKey,
}

pub Shape is Row
pub Shape is Equal

pub fn Shape.of(boundary: Polygon) -> Shape {
  claim result.boundary.value == boundary
    and result.area.value().is_same_as(geometry.shoelace(boundary))

  area = geometry.area(boundary)
  (west, east) = ends(boundary.map(corner => copy corner.x))
  (south, north) = ends(boundary.map(corner => copy corner.y))
  Shape {
    boundary: json.AsText(boundary),
    area,
    area_key: search_key(area),
    west,
    south,
    east,
    north,
  }
}

fn ends(take coordinates: List<Fraction>) -> (SearchKey, SearchKey) {
  coordinates.sort_with((a, b) => a.is_below(b))
  (search_key(coordinates[0]), search_key(coordinates[coordinates.size - 1]))
}

// What the county has decided, which the server reads from its settings.
import settings
import ./fraction { Fraction }

pub data Rules { min_lot_area: Fraction }

// There's no default, since a guess at the county's minimum would register lots that it forbids.
pub fn read_rules() -> Rules {
  min_lot_area = settings.parsed("MIN_LOT_AREA", read_area, "a positive number of square feet")
    else fail settings.invalid("MIN_LOT_AREA", "it isn't set")
  Rules { min_lot_area }
}

fn read_area(text: Str) -> Fraction? {
  area = try Fraction.read(text)
  if Fraction.whole(0).is_below(area) { area } else { none }
}

pub fn min_lot_area() -> Fraction { settings.Given<Rules>.get().min_lot_area }

// What's protected, and what's already there.
import ./equipment { Device, Enclosure }
import ./paths { LossTable, Position }
import ./power { Dbm }
import ./spectrum { Span }

// `limit_dbm` is the most power that a dish may receive in the whole band, from all equipment.
pub data Band { name: Text, mhz: Span, limit_dbm: Dbm }

pub data Dish { name: Text, position: Position }

// With no bands or no dishes, anything at all would be permitted. A name that's used twice would
// make a report ambiguous.
pub data Observatory {
  bands: List<Band>,
  dishes: List<Dish>,
  loss_tables: List<LossTable>,
  enclosures: List<Enclosure>,  // Those that an applicant could be told to fit.
  permitted: List<Device>,
}
  where bands.size > 0,
    dishes.size > 0,
    repeated_name(bands.map(band => band.name)) is none,
    repeated_name(dishes.map(dish => dish.name)) is none,
    repeated_name(enclosures.map(enclosure => enclosure.name)) is none,
    repeated_name(permitted.map(device => device.name)) is none

// Returns the first name that has come before.
pub fn repeated_name(names: [Text]) -> Text? {
  var seen = Set<Text>()
  for name in names {
    if seen.has(name) { return name }
    seen.add(name)
  }

  none
}

expect repeated_name(["a", "b", "c"]) is none
expect repeated_name(["a", "b", "c", "b", "a"]) == "b"

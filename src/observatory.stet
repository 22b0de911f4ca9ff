// What's protected, and what's already there.
import ./equipment { Device, Enclosure }
import ./paths { LossTable, Position }
import ./power { Dbm }
import ./spectrum { Span }

// `limit_dbm` is the most power that a dish may receive in the whole band, from all equipment.
pub data Band { name: Text, mhz: Span, limit_dbm: Dbm }

pub data Dish { name: Text, position: Position }

// With no bands or no dishes, anything at all would be permitted. A name that's used twice would
// make a report ambiguous.
pub data Observatory {
  bands: List<Band>,
  dishes: List<Dish>,
  loss_tables: List<LossTable>,
  enclosures: List<Enclosure>,  // Those that an applicant could be told to fit.
  permitted: List<Device>,
}
  where bands.size > 0,
    dishes.size > 0,
    repeated_name(bands.map(band => band.name)) is none,
    repeated_name(dishes.map(dish => dish.name)) is none,
    repeated_name(enclosures.map(enclosure => enclosure.name)) is none,
    repeated_name(permitted.map(device => device.name)) is none

pub fn Observatory.has_permitted(self, name: Str) -> Bool {
  @permitted.any(device => device.name == name)
}

// Whether a listed enclosure has this one's name, but other ratings.
pub fn Observatory.lists_a_different(self, enclosure: Enclosure) -> Bool {
  @enclosures.any(listed => listed.name == enclosure.name and listed != enclosure)
}

// Returns the first name that has come before.
pub fn repeated_name(names: [Text]) -> Text? {
  claim (result is none) == every i, name in names { not names[..i].has(name) }

  var seen = Set<Text>()
  for at, name in names {
    invariant every each: Text { seen.has(each) == names[..at].has(each) }

    if seen.has(name) { return name }
    seen.add(name)
  }

  none
}

expect repeated_name(["a", "b", "c"]) is none
expect repeated_name(["a", "b", "c", "b", "a"]) == "b"

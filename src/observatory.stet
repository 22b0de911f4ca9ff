// What's protected, and what's already there.
import unicode
import ./equipment { Device, Enclosure, Rating }
import ./paths { LossTable, Position }
import ./power { Dbm, Milliwatts }
import ./spectrum { Span }

// `limit_dbm` is the most power that a dish may receive in the whole band, from all equipment,
// unless that dish is stricter.
pub data Band { name: Text, mhz: Span, limit_dbm: Dbm }

pub type Strictness = F64 where 0.0 <= it <= 100.0

// At this dish, the limit in every band is `stricter_db` lower than the band's.
pub data Dish { name: Text, position: Position, stricter_db: Strictness = 0.0 }

// In dBm. An Observatory keeps it in Dbm's range for its own bands and dishes.
pub fn Dish.limit_in(self, band: Band) -> F64 { band.limit_dbm - @stricter_db }

// The same, as a power.
pub fn power_limit(band: Band, dish: Dish) -> Milliwatts { power.from_dbm(dish.limit_in(band)) }

// With no bands or no dishes, anything at all would be permitted. A name that's used twice would
// make a report ambiguous.
pub data Observatory {
  bands: List<Band>,
  dishes: List<Dish>,
  loss_tables: List<LossTable>,
  enclosures: List<Enclosure>,  // Those that an applicant could be told to fit.
  permitted: List<Device>,
}
  where bands.size > 0,
    dishes.size > 0,
    repeated_name(bands.map(band => band.name)) is none,
    repeated_name(dishes.map(dish => dish.name)) is none,
    repeated_name(enclosures.map(enclosure => enclosure.name)) is none,
    repeated_name(permitted.map(device => device.name)) is none,
    too_strict(bands, dishes) is none

// Returns the index of the first dish that takes a limit out of Dbm's range, and of the band that
// has the lowest limit.
pub fn too_strict(bands: [Band], dishes: [Dish]) -> (Size, Size)? {
  claim (result is none) == every dish in dishes {
    every band in bands { band.limit_dbm - dish.stricter_db >= -400.0 }
  }

  lowest = try bands.find_min_by(band => band.limit_dbm)
  (
    try dishes.find_where(dish => Dbm.of(bands[lowest].limit_dbm - dish.stricter_db) is none),
    lowest,
  )
}

pub fn Observatory.has_permitted(self, name: Str) -> Bool {
  @permitted.any(device => is_same_name(device.name, name))
}

// Whether a listed enclosure has this one's name, but other ratings.
pub fn Observatory.lists_a_different(self, enclosure: Enclosure) -> Bool {
  @enclosures.any(
    listed => is_same_name(listed.name, enclosure.name)
      and sorted_ratings(listed) != sorted_ratings(enclosure)
  )
}

fn sorted_ratings(enclosure: Enclosure) -> List<Rating> {
  enclosure.shielding.sorted_by(rating => (rating.mhz.from, rating.mhz.to, rating.db))
}

pub fn is_same_name(a: Str, b: Str) -> Bool { as_seen(a) == as_seen(b) }

// A name as a reader of the report sees it. They can't tell how an accent was typed, or one kind of
// space from another.
fn as_seen(name: Str) -> Text {
  var legible = ""
  for c in name.chars {
    if is_legible(c) { legible.push_char(c) }
  }

  unicode.words(unicode.nfd(legible)).join(" ")
}

// A report prints every unsafe character as U+FFFD, or leaves it out.
fn is_legible(c: Char) -> Bool {
  not (unicode.is_default_ignorable(c) or c.is_unsafe_to_print() or c == '\u{fffd}')
}

// Returns the first name that looks like one before it.
pub fn repeated_name(names: [Text]) -> Text? {
  claim (result is none) == every i, name in names {
    every earlier in names[..i] { as_seen(earlier) != as_seen(name) }
  }

  var seen = Set<Text>()
  for at, name in names {
    invariant every key: Text {
      seen.has(key) == any earlier in names[..at] { as_seen(earlier) == key }
    }

    key = as_seen(name)
    if seen.has(key) { return name }
    seen.add(key)
  }

  none
}

test repeated_name {
  ["a", "b", "c"]           => none
  ["a", "b", "c", "b", "a"] => "b"
  ["farm", "Farm", "fa rm"] => none
  ["farm", "farm "]         => "farm "
  ["\u{a0}farm", "farm"]    => "farm"
  ["farm\t", "farm\n"]      => "farm\n"
}

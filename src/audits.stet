// Judges the permitted equipment alone, and says how much room it leaves in each band.
import ./band_view { BandView }
import ./checks { Check, Survey }
import ./gaps { Gap }
import ./indexed { IndexedObservatory }
import ./observatory { Band, Dish, Observatory }
import ./power { Milliwatts, Rounded }
import ./ranking { most_named }
import ./rules { limit_at, pairs_alone, permitted_at, ratio }

// Nothing is proposed, so each check's `proposed` is 0, and it passes if the pair has room.
pub data Audit {
  bands: List<BandAudit>,  // There's one for each band, in order.
  failures: List<Check>,   // The full and unknown pairs, by band and then by dish.
  gaps: List<Gap>,
}

// A band at its worst dish.
pub data BandAudit {
  worst: Check,
  room: Rounded?,  // The dBm that one more device may put into any dish, or none if one has none.
  largest: List<Contribution>,  // Five at most, largest first. An unknown pair has none.
  others: Others?,
  room_set_by: DishAudit?,  // It's none if there's no room, or if the worst dish leaves just that.
}

// A band at one dish, with the devices that put most into it.
pub data DishAudit { pair: Check, largest: List<Contribution>, others: Others? }

// What one permitted device puts into the dish.
pub data Contribution { device: Text, power: Milliwatts }

// The devices that aren't among the largest, and what they put into the dish together.
pub data Others { count: Size, power: Milliwatts }

// Whether the total is known at every dish, and one more device could put `room` into each.
spec fn is_there(room: Rounded, observatory: Observatory, band: Band) -> Bool {
  opaque

  every dish in observatory.dishes {
    rules.fits(
      limit_at(band, dish),
      permitted_at(observatory, band, dish),
      ratio(F64(room.units) / 100.0),
    )
  }
}

spec fn is_audit_of(audited: BandAudit, observatory: Observatory, band: Band) -> Bool {
  opaque

  rules.is_worst(audited.worst, pairs_alone(observatory, band))
    and (audited.room is none) == (audited.worst.outcome != :within_limit)
    and if audited.room_set_by is some(setter) {
      any pair in pairs_alone(observatory, band) { identical(pair, setter.pair) }
    }
}

spec fn failures_in(observatory: Observatory, bands: [Band]) -> [Check] {
  bands
    .flat_map(band => pairs_alone(observatory, band))
    .filter(pair => pair.outcome != :within_limit)
}

pub fn audit(observatory: Observatory) -> Audit {
  claim result.bands.size == observatory.bands.size
  claim every i, band in observatory.bands { is_audit_of(result.bands[i], observatory, band) }
  claim identical(result.failures, failures_in(observatory, observatory.bands))

  // Whatever the rules above say, nobody is promised room that some dish doesn't have.
  claim every i, band in observatory.bands {
    if result.bands[i].room is some(room) { is_there(room, observatory, band) }
  }

  indexed = IndexedObservatory.new(observatory)
  var bands = List<BandAudit>(), failures = List<Check>()
  for at, band in observatory.bands {
    invariant bands.size == at
    invariant every i in 0..at { is_audit_of(bands[i], observatory, observatory.bands[i]) }
    invariant every i in 0..at {
      if bands[i].room is some(room) { is_there(room, observatory, observatory.bands[i]) }
    }

    invariant identical(failures, failures_in(observatory, observatory.bands[..at]))

    view = BandView.new(indexed, band)
    pairs = Survey.new(view).checks_alone()
    bands.push(BandAudit.new(view, pairs))
    failures.append(pairs.filter(pair => not pair.passes()))
  }

  Audit { bands, gaps: gaps.find(indexed, none, failures), failures }
}

fn BandAudit.new(view: BandView, pairs: [Check]) -> BandAudit {
  proved require identical(pairs, pairs_alone(view.observatory, view.band))
  claim is_audit_of(result, view.observatory, view.band)
  claim if result.room is some(room) { is_there(room, view.observatory, view.band) }

  worst = checks.worst_of(pairs)
  room = room_in(pairs)
  if worst.permitted is none {
    return BandAudit { worst, room, largest: [], others: none, room_set_by: none }
  }

  (largest, others) = contributions_to(worst.dish, view)
  room_set_by = setter_of(room, worst, pairs).map(pair => DishAudit.new(pair, view))
  BandAudit { worst, room, largest, others, room_set_by }
}

// Returns the first dish whose own room is the band's, unless the worst dish's is.
fn setter_of(room: Rounded?, worst: Check, pairs: [Check]) -> Check? {
  claim if result is some(setter) {
    any pair in pairs { identical(pair, setter) }
  }

  if room is none or room_in([worst]) == room { return none }
  pairs.first_where(pair => room_in([pair]) == room) else panic("some dish has the least room")
}

fn DishAudit.new(pair: Check, view: BandView) -> DishAudit {
  claim identical(result.pair, pair)

  (largest, others) = contributions_to(pair.dish, view)
  DishAudit { pair, largest, others }
}

// Returns the devices that put most into a dish, by their levels as a report would show them, and
// then the rest together. The dish's total has to be known.
fn contributions_to(dish: Dish, view: BandView) -> (List<Contribution>, Others?) {
  all = List.filled_by(view.sources.size, at => Contribution {
    device: view.observatory.permitted[at].name,
    power: view.sources[at].received_at(dish.position, view.loss)
      else panic("each part of a known total is known"),
  })

  ranked = ranking.largest_first(all.map(each => power.to_decibels(each.power))).map(at => all[at])
  largest = ranked.first_items(most_named)
  rest = ranked[largest.size..]
  if rest.is_empty() { return (largest, none) }
  (largest, Others { count: rest.size, power: rest.sum(each => each.power) })
}

// Returns the room that's left at all of these dishes, in one band.
fn room_in(pairs: [Check]) -> Rounded? {
  claim (result is none) == pairs.any(pair => not pair.passes())
  claim if result is some(room) {
    every pair in pairs {
      rules.fits(limit_at(pair.band, pair.dish), pair.permitted, ratio(F64(room.units) / 100.0))
    }
  }

  if pairs.any(pair => not pair.passes()) { return none }

  // The worst dish needn't have the least. Another may be stricter, or tie and be a little fuller.
  left =
    pairs.map(pair => pair.limit() - (pair.permitted else panic("a pair that passes is known")))
  var room = power.to_decibels_down(left.min() else panic("there's a dish"))

  // Rounding forgives a float's error, and can forgive slightly more than a judgement does.
  while not pairs.all(pair => pair.would_pass_with(power.from_rounded(room))) { room -= 0.01 }

  room
}

pub fn Audit.has_room(self) -> Bool { @failures.is_empty() }

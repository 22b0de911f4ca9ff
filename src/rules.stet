// What reaches a dish, and whether that's too much, for the claims to refer to.
//
// This repeats the program's arithmetic on purpose. If the two shared it, one slip would change
// both and every claim would still hold. They share only four lookups, whose own claims fix their
// answers: `emitted_in`, `Enclosure.shielding_in`, `merged_for` and `LossTable.at`.
import ./checks { Check, Outcome }
import ./equipment { Device, Enclosure, Source }
import ./merged_loss { merged_for }
import ./observatory { Band, Dish, Observatory }
import ./paths { Position }
import ./power { Decibels, Milliwatts }

pub spec fn ratio(db: F64) -> F64 { 10.0.pow(db / 10.0) }

// The most power that this dish may receive in the band.
pub spec fn limit_at(band: Band, dish: Dish) -> Milliwatts {
  ratio(band.limit_dbm - dish.stricter_db)
}

// Whether a report's limit is the dish's own: the band's as it was given, or else the lowered one
// to two places.
pub spec fn is_limit_of(shown_dbm: F64, pair: Check) -> Bool {
  if pair.dish.stricter_db == 0.0 {
    identical(shown_dbm, pair.band.limit_dbm)
  } else {
    shown_dbm == (pair.band.limit_dbm - pair.dish.stricter_db).round_to(2)
  }
}

spec fn distance(from: Position, to: Position) -> F64 {
  (from.east_m - to.east_m).hypot(from.north_m - to.north_m).round_to(3)
}

// A device has its own position, its own readings, and the shielding of its own enclosure or none.
pub spec fn source_of(device: Device, band: Band) -> Source {
  Source {
    position: device.position,
    emitted: equipment.emitted_in(device.emissions, band.mhz),
    shielding: shielding_of(device.enclosure, band),
  }
}

pub spec fn shielding_of(enclosure: Enclosure?, band: Band) -> Decibels {
  if enclosure is some(own) { own.shielding_in(band.mhz) } else { 0.0 }
}

// The shielding is taken off once, and so is the loss on the path from this source to this dish.
pub spec fn received(
  observatory: Observatory,
  source: Source,
  band: Band,
  dish: Dish,
) -> Milliwatts? {
  merged = try merged_for(observatory.loss_tables, band.mhz)
  loss = try merged.at(distance(source.position, dish.position))
  (try source.emitted) / ratio(source.shielding) / ratio(loss)
}

// What each permitted device puts into a dish, in order.
pub spec fn powers_at(observatory: Observatory, band: Band, dish: Dish) -> [Milliwatts?] {
  observatory.permitted.map(device => received(observatory, source_of(device, band), band, dish))
}

// Each permitted device counts once. If the power of any one isn't known, then nor is the total.
pub spec fn permitted_at(observatory: Observatory, band: Band, dish: Dish) -> Milliwatts? {
  total_of(powers_at(observatory, band, dish))
}

pub spec fn total_of(powers: [Milliwatts?]) -> Milliwatts? {
  if powers.any(each => each is none) { none } else { powers.sum(each => each else 0.0) }
}

// Whether both powers are known, the first leaves some room, and their sum is within the limit.
pub spec fn fits(limit: Milliwatts, permitted: Milliwatts?, proposed: Milliwatts?) -> Bool {
  permitted is some(existing)
    and proposed is some(added)
    and existing < limit * 0.999_999_999_999
    and existing + added <= limit * 1.000_000_000_001
}

// What it means for a pair to pass.
pub spec fn is_protected(observatory: Observatory, source: Source, band: Band, dish: Dish) -> Bool {
  fits(
    limit_at(band, dish),
    permitted_at(observatory, band, dish),
    received(observatory, source, band, dish),
  )
}

pub spec fn protects(observatory: Observatory, source: Source, band: Band) -> Bool {
  every dish in observatory.dishes { is_protected(observatory, source, band, dish) }
}

pub spec fn outcome_of(
  limit: Milliwatts,
  permitted: Milliwatts?,
  proposed: Milliwatts?,
) -> Outcome {
  if fits(limit, permitted, proposed) { return :within_limit }
  if proposed is none { return :unknown }
  existing = permitted else return :unknown
  if existing < limit * 0.999_999_999_999 { :over_limit } else { :already_full }
}

// All that there is to say about one band at one dish.
pub spec fn pair_at(observatory: Observatory, source: Source, band: Band, dish: Dish) -> Check {
  opaque

  permitted = permitted_at(observatory, band, dish)
  proposed = received(observatory, source, band, dish)
  Check {
    band,
    dish,
    permitted,
    proposed,
    outcome: outcome_of(limit_at(band, dish), permitted, proposed),
  }
}

pub spec fn pairs_at(
  observatory: Observatory,
  source: Source,
  band: Band,
  dishes: [Dish],
) -> [Check] {
  dishes.map(dish => pair_at(observatory, source, band, dish))
}

// One band at one dish, with nothing added to the permitted equipment.
pub spec fn pair_alone(observatory: Observatory, band: Band, dish: Dish) -> Check {
  permitted = permitted_at(observatory, band, dish)
  Check {
    band,
    dish,
    permitted,
    proposed: 0.0,
    outcome: outcome_of(limit_at(band, dish), permitted, 0.0),
  }
}

pub spec fn pairs_alone(observatory: Observatory, band: Band) -> [Check] {
  observatory.dishes.map(dish => pair_alone(observatory, band, dish))
}

// Each of these bands at every dish, by band and then by dish.
pub spec fn pairs_in(observatory: Observatory, device: Device, bands: [Band]) -> [Check] {
  bands.flat_map(band => pairs_at(observatory, source_of(device, band), band, observatory.dishes))
}

// Whether `pair` is what one of these bands comes to at one of the observatory's dishes.
pub spec fn is_pair_in(
  pair: Check,
  observatory: Observatory,
  device: Device,
  bands: [Band],
) -> Bool {
  any band in bands {
    any dish in observatory.dishes {
      identical(pair, pair_at(observatory, source_of(device, band), band, dish))
    }
  }
}

pub proof fn no_pair_is_made_up(observatory: Observatory, device: Device, bands: [Band]) {
  claim every pair in pairs_in(observatory, device, bands) {
    is_pair_in(pair, observatory, device, bands)
  }

  if bands.size > 0 {
    no_pair_is_made_up(observatory, device, bands[..bands.size - 1])
  }
}

pub proof fn no_pair_is_left_out(observatory: Observatory, device: Device, bands: [Band]) {
  claim every band in bands {
    every dish in observatory.dishes {
      any pair in pairs_in(observatory, device, bands) {
        identical(pair, pair_at(observatory, source_of(device, band), band, dish))
      }
    }
  }

  if bands.size > 0 {
    no_pair_is_left_out(observatory, device, bands[..bands.size - 1])
  }
}

pub spec fn share_of_limit(pair: Check) -> F64 {
  ((pair.permitted else 0.0) + (pair.proposed else 0.0)) / limit_at(pair.band, pair.dish)
}

// An unknown pair is worse than a known one, and one that fails is worse than one that passes.
// Otherwise the worse has the larger share of its own limit, by more than a float's error.
pub spec fn outranks(pair: Check, other: Check) -> Bool {
  if (pair.outcome == :unknown) != (other.outcome == :unknown) { return pair.outcome == :unknown }
  if (pair.outcome == :within_limit) != (other.outcome == :within_limit) {
    return other.outcome == :within_limit
  }

  share_of_limit(pair) > share_of_limit(other) * 1.000_000_000_001
}

// Whether `worst` is the first of the pairs that none of them outranks.
pub spec fn is_worst(worst: Check, pairs: [Check]) -> Bool {
  every pair in pairs { not outranks(pair, worst) } and any at in 0..pairs.size {
    identical(pairs[at], worst) and every earlier in pairs[..at] {
      any pair in pairs { outranks(pair, earlier) }
    }
  }
}

// The observatory as it would be with this permitted device in this enclosure.
pub spec fn with_refit(observatory: Observatory, index: Int, enclosure: Enclosure?) -> Observatory {
  opaque

  // Proving this includes proving that the result meets Observatory's `where`.
  claim result.permitted.size == observatory.permitted.size

  device = observatory.permitted.get(index) else return observatory
  permitted = observatory.permitted.with_item_at(index, Device { ..device, enclosure })

  // The names don't change, so they're still distinct.
  prove identical(permitted.map(each => each.name), observatory.permitted.map(each => each.name))
  Observatory { ..observatory, permitted }
}

// The permitted total, if the device at this index had this much shielding in the band.
pub spec fn total_with(
  observatory: Observatory,
  band: Band,
  dish: Dish,
  index: Int,
  shielding: Decibels,
) -> Milliwatts? {
  opaque

  source = Source { ..source_of(try observatory.permitted.get(index), band), shielding }
  own = received(observatory, source, band, dish)
  total_of(powers_at(observatory, band, dish).with_item_at(index, own))
}

// A refit changes only its own device's part of a total.
pub proof fn total_after_refit(
  observatory: Observatory,
  band: Band,
  dish: Dish,
  index: Int,
  enclosure: Enclosure?,
) {
  spec changed = with_refit(observatory, index, enclosure)
  spec shielding = shielding_of(enclosure, band)

  require 0 <= index < observatory.permitted.size

  claim identical(
    permitted_at(changed, band, dish),
    total_with(observatory, band, dish, index, shielding),
  )

  source = Source { ..source_of(observatory.permitted[index], band), shielding }
  prove identical(
    powers_at(changed, band, dish),
    powers_at(observatory, band, dish)
      .with_item_at(index, received(observatory, source, band, dish)),
  )
}

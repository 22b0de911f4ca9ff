// Checks one band at each dish, with the proposed device added to the permitted ones.
import ./equipment { Device, Source }
import ./observatory { Band, Dish, Observatory }
import ./paths { BandLoss }
import ./power { Milliwatts }

// Powers that differ by less than this fraction are taken to be equal, so that a float's error
// doesn't decide a total that's exactly at its limit. It's about 0.000000000004 dB.
const tolerance = 1e-12

pub type Outcome =
  | within_limit
  | over_limit
  | already_full  // The permitted equipment leaves no room, so shielding the new device can't help.
  | unknown       // An emission or a loss is missing, so the total could be anything.

// One band at one dish. The powers are those that reach the dish, and are none if they aren't
// known.
pub data Check {
  band: Band,
  dish: Dish,
  permitted: Milliwatts?,
  proposed: Milliwatts?,
  outcome: Outcome,
}

// What the permitted equipment puts into one band at each dish. It's worked out once, so that many
// sites and enclosures can be tried against it.
pub type Survey { pub readonly band: Band, loss: BandLoss, pub readonly loads: List<Load> }

pub data Load { dish: Dish, permitted: Milliwatts? }

// The power that reaches a dish from all the permitted equipment.
spec fn permitted_at(observatory: Observatory, band: Band, dish: Dish) -> Milliwatts? {
  equipment.total_at(
    observatory.permitted.map(device => device.source_in(band.mhz)),
    dish.position,
    BandLoss.new(observatory.loss_tables, band.mhz),
  )
}

// Whether both powers are known, the first leaves some room, and their sum is within the limit.
spec fn fits(limit: F64, permitted: Milliwatts?, proposed: Milliwatts?) -> Bool {
  permitted is some(existing)
    and proposed is some(added)
    and existing < limit * 0.999_999_999_999
    and existing + added <= limit * 1.000_000_000_001
}

// What it means for a pair to pass, with no Survey involved.
pub spec fn is_protected(observatory: Observatory, source: Source, band: Band, dish: Dish) -> Bool {
  fits(
    power.from_dbm(band.limit_dbm),
    permitted_at(observatory, band, dish),
    source.received_at(dish.position, BandLoss.new(observatory.loss_tables, band.mhz)),
  )
}

pub spec fn Survey.is_of(self, observatory: Observatory, band: Band) -> Bool {
  identical(@band, band)
    and identical(@loss, BandLoss.new(observatory.loss_tables, band.mhz))
    and @loads.size == observatory.dishes.size
    and every i, dish in observatory.dishes {
      identical(@loads[i].dish, dish)
        and identical(@loads[i].permitted, permitted_at(observatory, band, dish))
    }
}

fn outcome(limit: F64, permitted: Milliwatts?, proposed: Milliwatts?) -> Outcome {
  claim (result == :within_limit) == fits(limit, permitted, proposed)
  claim (result == :unknown) == (permitted is none or proposed is none)

  existing = permitted else return :unknown
  added = proposed else return :unknown
  has_room = existing < limit * (1.0 - tolerance)
  if not has_room { return :already_full }
  if existing + added <= limit * (1.0 + tolerance) { :within_limit } else { :over_limit }
}

pub fn Survey.new(observatory: Observatory, band: Band) -> Survey {
  claim result.is_of(observatory, band)

  loss = BandLoss.new(observatory.loss_tables, band.mhz)
  sources = observatory.permitted.map(device => device.source_in(band.mhz))
  loads = observatory.dishes.map(dish => {
    Load { dish, permitted: equipment.total_at(sources, dish.position, loss) }
  })

  Survey { band, loss, loads }
}

// Returns a check for each dish, in order.
pub fn Survey.checks(self, source: Source) -> List<Check> {
  claim result.size == @loads.size
  claim every observatory: Observatory {
    if @is_of(observatory, @band) {
      every i, dish in observatory.dishes {
        identical(result[i].band, @band)
          and identical(result[i].dish, dish)
          and (result[i].outcome == :within_limit) == is_protected(observatory, source, @band, dish)
      }
    }
  }

  limit = power.from_dbm(@band.limit_dbm)
  @loads.map(load => {
    proposed = source.received_at(load.dish.position, @loss)
    Check {
      band: @band,
      dish: load.dish,
      permitted: load.permitted,
      proposed,
      outcome: outcome(limit, load.permitted, proposed),
    }
  })
}

// What a device gives off, and how much of that an enclosure holds back.
import ./power { Dbm, Decibels, Milliwatts }
import ./spectrum { Span }

// The total power that a device radiates in a span, with no enclosure around it. Where nothing was
// detected, that's the instrument's noise floor.
pub data Reading { mhz: Span, dbm: Dbm }

// The least that an enclosure takes away anywhere in a span.
pub data Rating { mhz: Span, db: Decibels }

pub data Enclosure { name: Text, shielding: List<Rating> }

// Returns none unless the readings cover the whole band. A reading that's partly in the band counts
// in full, since all of its power may be in that part.
pub fn emitted_in(readings: [Reading], band: Span) -> Milliwatts? {
  claim (result is not none) == spectrum.is_covered(band, readings.map(reading => reading.mhz))
  claim if result is some(total) {
    identical(
      total,
      readings.filter(each => each.mhz.overlaps(band)).sum(each => power.from_dbm(each.dbm)),
    )
  }

  if not band.is_covered_by(readings.map(reading => reading.mhz)) { return none }
  readings.filter(each => each.mhz.overlaps(band)).sum(each => power.from_dbm(each.dbm))
}

// An enclosure is as good as its weakest rating in the band. It gets no credit in a band that its
// ratings don't cover.
pub fn Enclosure.shielding_in(self, band: Span) -> Decibels {
  claim every rating in @shielding {
    if rating.mhz.overlaps(band) { result <= rating.db }
  }

  claim if spectrum.is_covered(band, @shielding.map(rating => rating.mhz)) {
    any rating in @shielding { rating.mhz.overlaps(band) and result == rating.db }
  } else {
    result == 0.0
  }

  if not band.is_covered_by(@shielding.map(rating => rating.mhz)) { return 0.0 }
  ratings = @shielding.filter(rating => rating.mhz.overlaps(band))
  weakest = ratings.min_by(rating => rating.db) else panic("a covered band has a rating")
  weakest.db
}

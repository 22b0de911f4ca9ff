// Works out how good an enclosure a device would need.
import ./checks { Survey }
import ./equipment { Source }
import ./observatory { Band, Observatory }
import ./power { Decibels }
import ./rules { protects }

// The upper limit is more than the loudest device needs against the lowest limit.
pub type Needed = Decimal(2) where 0 <= it <= 1000
type Hundredths = Int where 0 <= it <= most
const most = 100_000

// The rating in dB that an enclosure needs throughout a band, at the proposed site. That's all of
// it, whatever enclosure the device has now. It's none if no shielding would be enough.
pub data Need { band: Band, db: Needed? }

spec fn is_enough(hundredths: Int, observatory: Observatory, source: Source, band: Band) -> Bool {
  Decibels.of(F64(hundredths) / 100.0) is some(db)
    and protects(observatory, Source { ..source, shielding: db }, band)
}

// Whether the need is enough at every dish, and a hundredth of a dB less isn't.
pub spec fn is_just_enough(need: Need, observatory: Observatory, source: Source) -> Bool {
  if need.db is some(db) {
    is_enough(db.units, observatory, source, need.band)
      and (db == 0 or not is_enough(db.units - 1, observatory, source, need.band))
  } else {
    not is_enough(most, observatory, source, need.band)
  }
}

// This searches with the check that judges an application, and doesn't solve for the answer, so
// that rounding can't make the two disagree.
pub fn need_in(survey: Survey, source: Source) -> Need {
  claim identical(result.band, survey.band) and is_just_enough(result, survey.observatory, source)

  if not passes_with(most, survey, source) { return Need { band: survey.band, db: none } }

  var too_little = -1, enough = most
  while enough - too_little > 1 {
    // Both ends have been tried, so the proof needn't know that more shielding is always better.
    invariant -1 <= too_little < enough <= most
    invariant is_enough(enough, survey.observatory, source, survey.band)
    invariant too_little == -1 or not is_enough(too_little, survey.observatory, source, survey.band)

    middle = (too_little + enough) / 2
    if passes_with(middle, survey, source) { enough = middle } else { too_little = middle }
  }

  Need { band: survey.band, db: Needed.units(enough) }
}

fn passes_with(hundredths: Hundredths, survey: Survey, source: Source) -> Bool {
  claim result == is_enough(hundredths, survey.observatory, source, survey.band)

  survey.first_failure(Source { ..source, shielding: F64(hundredths) / 100.0 }) is none
}

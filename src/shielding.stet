// Works out how good an enclosure a device would need.
import ./checks { Survey, protects }
import ./equipment { Source }
import ./observatory { Band, Observatory }
import ./power { Decibels }

// The upper limit is more than the loudest device needs against the lowest limit.
pub type Needed = Decimal(2) where 0 <= it <= 1000
type Hundredths = Int where 0 <= it <= most
const most = 100_000

// The rating in dB that an enclosure needs throughout a band, at the proposed site. That's all of
// it, whatever enclosure the device has now. It's none if no shielding would be enough.
pub data Need { band: Band, db: Needed? }

fn shielded(source: Source, hundredths: Hundredths) -> Source {
  Source { ..source, shielding: F64(hundredths) / 100.0 }
}

spec fn is_enough(hundredths: Int, observatory: Observatory, source: Source, band: Band) -> Bool {
  Decibels.of(F64(hundredths) / 100.0) is some(db)
    and protects(observatory, Source { ..source, shielding: db }, band)
}

// Whether the need is enough at every dish, and a hundredth of a dB less isn't.
pub spec fn is_just_enough(need: Need, observatory: Observatory, source: Source) -> Bool {
  if need.db is some(db) {
    is_enough(db.units, observatory, source, need.band)
      and (db == 0 or not is_enough(db.units - 1, observatory, source, need.band))
  } else {
    not is_enough(most, observatory, source, need.band)
  }
}

// This searches with the check that judges an application, and doesn't solve for the answer, so
// that rounding can't make the two disagree.
pub fn need_in(survey: Survey, source: Source) -> Need {
  claim identical(result.band, survey.band) and is_just_enough(result, survey.observatory, source)

  hundredths = (most + 1).partition_point(tried => not survey.admits(shielded(source, tried)))
  Need { band: survey.band, db: if hundredths <= most { Needed.units(hundredths) } else { none } }
}

// What a device gives off, and how much of that an enclosure holds back.
import ./paths { LossTable, Position }
import ./power { Dbm, Decibels, Milliwatts }
import ./span_index { Spanning }
import ./spectrum { Span }

// The total power that a device radiates in a span, with no enclosure around it. Where nothing was
// detected, that's the instrument's noise floor.
pub data Reading { mhz: Span, dbm: Dbm }

// The least that an enclosure takes away anywhere in a span.
pub data Rating { mhz: Span, db: Decibels }

pub Reading is Spanning {
  fn span(self) -> Span { @mhz }
}

pub Rating is Spanning {
  fn span(self) -> Span { @mhz }
}

pub data Enclosure { name: Text, shielding: List<Rating> }

pub data Device {
  name: Text,
  position: Position,
  emissions: List<Reading>,
  enclosure: Enclosure? = none,
}

// A device as one band sees it. `emitted` is none if the device wasn't measured there.
pub data Source { position: Position, emitted: Milliwatts?, shielding: Decibels }

pub spec fn is_measured(device: Device, band: Span) -> Bool {
  spectrum.is_covered(band, device.emissions.map(reading => reading.mhz))
}

// Returns none unless the readings cover the whole band. A reading that's partly in the band counts
// in full, since all of its power may be in that part.
pub fn emitted_in(readings: [Reading], band: Span) -> Milliwatts? {
  claim (result is not none) == spectrum.is_covered(band, readings.map(reading => reading.mhz))
  claim if result is some(total) {
    identical(
      total,
      readings.filter(each => each.mhz.overlaps(band)).sum(each => power.from_dbm(each.dbm)),
    )
  }

  if not band.is_covered_by(readings.map(reading => reading.mhz)) { return none }
  readings.filter(each => each.mhz.overlaps(band)).sum(each => power.from_dbm(each.dbm))
}

// An enclosure is as good as its weakest rating in the band. It gets no credit in a band that its
// ratings don't cover.
pub fn Enclosure.shielding_in(self, band: Span) -> Decibels {
  claim every rating in @shielding {
    if rating.mhz.overlaps(band) { result <= rating.db }
  }

  claim if spectrum.is_covered(band, @shielding.map(rating => rating.mhz)) {
    any rating in @shielding { rating.mhz.overlaps(band) and result == rating.db }
  } else {
    result == 0.0
  }

  if not band.is_covered_by(@shielding.map(rating => rating.mhz)) { return 0.0 }
  ratings = @shielding.filter(rating => rating.mhz.overlaps(band))
  weakest = ratings.min_by(rating => rating.db) else panic("a covered band has a rating")
  weakest.db
}

// Returns the power that reaches a dish, or none if the emission or the loss isn't known.
pub fn Source.received_at(self, dish: Position, loss: LossTable?) -> Milliwatts? {
  claim (result is not none)
    == (@emitted is not none
      and loss is some(merged)
      and merged.at(@position.distance_to(dish)) is not none)

  escaping = power.reduced(try @emitted, @shielding)
  power.reduced(escaping, try (try loss).at(@position.distance_to(dish)))
}

// Returns the power that reaches a dish from all the sources, or none if any one's isn't known.
pub fn total_at(sources: [Source], dish: Position, loss: LossTable?) -> Milliwatts? {
  claim (result is none) == sources.any(source => source.received_at(dish, loss) is none)
  claim if result is some(total) {
    identical(total, sources.sum(source => source.received_at(dish, loss) else 0.0))
  }

  // No source is averaged away by the others. No power is negative, but the prover can't see that
  // through `pow`.
  spec none_negative = every source in sources { (source.received_at(dish, loss) else 0.0) >= 0.0 }
  claim if none_negative and result is some(total) {
    every source in sources { source.received_at(dish, loss) is some(own) and own <= total }
  }

  var total = 0.0
  for source in sources { total += try source.received_at(dish, loss) }
  total
}

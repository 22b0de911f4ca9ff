// Keeps each permitted device's part of a total, so that a refit needn't work out the others again.
import ./checks { Survey }
import ./equipment { Source }
import ./indexed { IndexedObservatory }
import ./observatory { Band, Observatory }
import ./paths { BandLoss }
import ./power { Milliwatts }
import ./rules { permitted_at, powers_at, source_of }

// What each permitted device puts into one band. `powers` goes by dish, and then by device.
pub type Breakdown {
  pub readonly observatory: read Observatory,
  pub readonly band: Band,
  loss: BandLoss,
  powers: List<List<Milliwatts?>>,
}
  claim identical(@loss, BandLoss.new(@observatory.loss_tables, @band.mhz))
  claim @powers.size == @observatory.dishes.size
  claim every i, dish in @observatory.dishes {
    identical(@powers[i], powers_at(@observatory, @band, dish))
  }

pub fn Breakdown.new(indexed: IndexedObservatory, band: Band) -> Breakdown {
  claim identical(result.observatory, indexed.observatory) and identical(result.band, band)

  observatory = indexed.observatory
  loss = indexed.loss_in(band)
  sources = indexed.permitted.map(device => device.source_in(band))
  var powers = List<List<Milliwatts?>>()
  for at, dish in observatory.dishes {
    invariant powers.size == at
    invariant every i in 0..at {
      identical(powers[i], powers_at(observatory, band, observatory.dishes[i]))
    }

    powers.push(sources.map(source => source.received_at(dish.position, loss)))
  }

  Breakdown { observatory, band, loss, powers }
}

// Surveys an observatory in which only the device at this index has changed, and is now `source`.
pub fn Breakdown.survey_of(self, changed: Observatory, index: Size, source: Source) -> Survey {
  proved require rules.differs_only_at(changed, @observatory, index)
  proved require identical(source, source_of(changed.permitted[index], @band))
  claim identical(result.observatory, changed) and identical(result.band, @band)

  var totals = List<Milliwatts?>()
  for at, dish in changed.dishes {
    invariant totals.size == at

    // Each total is the one that a fresh survey would find, to the last bit.
    invariant every i in 0..at {
      identical(totals[i], permitted_at(changed, @band, changed.dishes[i]))
    }

    // Subtracting the old part would lose the small ones, and wouldn't round as a judgement does.
    var parts = copy @powers[at]
    parts[index] = source.received_at(dish.position, @loss)
    prove identical(parts, powers_at(changed, @band, dish))
    totals.push(total_of(parts))
  }

  Survey.of_totals(changed, @band, @loss, totals)
}

fn total_of(parts: [Milliwatts?]) -> Milliwatts? {
  claim identical(result, rules.total_of(parts))

  if parts.any(part => part is none) { none } else { parts.sum(part => part else 0.0) }
}

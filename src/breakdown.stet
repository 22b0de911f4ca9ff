// Keeps each permitted device's part of a total, so that a refit needn't work out the others again.
import ./checks { Survey }
import ./equipment { Source }
import ./indexed { Housing, IndexedObservatory }
import ./observatory { Band, Observatory }
import ./paths { BandLoss }
import ./power { Milliwatts }
import ./rules { permitted_at, powers_at, source_of, with_refit }

// What each permitted device puts into one band. `powers` goes by dish, and then by device.
pub type Breakdown {
  pub readonly observatory: read Observatory,
  pub readonly band: Band,
  loss: BandLoss,
  sources: List<Source>,
  powers: List<List<Milliwatts?>>,
}
  claim identical(@loss, BandLoss.new(@observatory.loss_tables, @band.mhz))
  claim @sources.size == @observatory.permitted.size
  claim every i, device in @observatory.permitted {
    identical(@sources[i], source_of(device, @band))
  }
  claim @powers.size == @observatory.dishes.size
  claim every i, dish in @observatory.dishes {
    identical(@powers[i], powers_at(@observatory, @band, dish))
  }

pub fn Breakdown.new(indexed: IndexedObservatory, band: Band) -> Breakdown {
  claim identical(result.observatory, indexed.observatory) and identical(result.band, band)

  observatory = indexed.observatory
  loss = indexed.loss_in(band)
  sources = indexed.permitted.map(device => device.source_in(band))
  var powers = List<List<Milliwatts?>>()
  for at, dish in observatory.dishes {
    invariant powers.size == at
    invariant every i in 0..at {
      identical(powers[i], powers_at(observatory, band, observatory.dishes[i]))
    }

    powers.push(sources.map(source => source.received_at(dish.position, loss)))
  }

  Breakdown { observatory, band, loss, sources, powers }
}

// Surveys the band as it would be with the device at this index in another enclosure.
pub fn Breakdown.survey_with(self, index: Size, housing: Housing) -> Survey {
  from self
  spec changed = with_refit(@observatory, index, housing.enclosure)
  proved require index < @observatory.permitted.size
  claim identical(result.observatory, changed) and identical(result.band, @band)

  source = Source { ..@sources[index], shielding: housing.shielding_in(@band) }
  var totals = List<Milliwatts?>()
  for at, dish in @observatory.dishes {
    invariant totals.size == at

    // Each total is the one that a fresh survey would find, to the last bit.
    invariant every i in 0..at {
      identical(totals[i], permitted_at(changed, @band, changed.dishes[i]))
    }

    // Subtracting the old part would lose the small ones, and wouldn't round as a judgement does.
    var parts = copy @powers[at]
    parts[index] = source.received_at(dish.position, @loss)
    prove identical(parts, powers_at(changed, @band, dish))
    totals.push(total_of(parts))
  }

  Survey.of_totals(proof_only(changed), @band, @observatory.dishes, @loss, totals)
}

fn total_of(parts: [Milliwatts?]) -> Milliwatts? {
  claim identical(result, rules.total_of(parts))

  if parts.any(part => part is none) { none } else { parts.sum(part => part else 0.0) }
}

// Keeps each permitted device's part of a total, so that a refit needn't work out the others again.
import ./checks { Survey }
import ./equipment { Source }
import ./indexed { Housing, IndexedObservatory }
import ./merged_loss { merged_for }
import ./observatory { Band, Observatory }
import ./paths { LossTable }
import ./power { Decibels, Milliwatts }
import ./rules { permitted_at, powers_at, source_of, with_refit }

// What each permitted device puts into one band. `powers` goes by dish, and then by device.
pub type Breakdown {
  pub readonly observatory: read Observatory,
  pub readonly band: Band,
  loss: LossTable?,
  sources: List<Source>,
  powers: List<List<Milliwatts?>>,
}
  claim identical(@loss, merged_for(@observatory.loss_tables, @band.mhz))
  claim @sources.size == @observatory.permitted.size
  claim every i, device in @observatory.permitted {
    identical(@sources[i], source_of(device, @band))
  }
  claim @powers.size == @observatory.dishes.size
  claim every i, dish in @observatory.dishes {
    identical(@powers[i], powers_at(@observatory, @band, dish))
  }

pub spec fn are_breakdowns_of(breakdowns: [Breakdown], observatory: Observatory) -> Bool {
  breakdowns.size == observatory.bands.size and every i, band in observatory.bands {
    identical(breakdowns[i].observatory, observatory) and identical(breakdowns[i].band, band)
  }
}

pub fn Breakdown.new(indexed: IndexedObservatory, band: Band) -> Breakdown {
  claim identical(result.observatory, indexed.observatory) and identical(result.band, band)

  observatory = indexed.observatory
  loss = indexed.loss_in(band)
  sources = indexed.permitted.map(device => device.source_in(band))
  var powers = List<List<Milliwatts?>>()
  for at, dish in observatory.dishes {
    invariant powers.size == at
    invariant every i in 0..at {
      identical(powers[i], powers_at(observatory, band, observatory.dishes[i]))
    }

    powers.push(sources.map(source => source.received_at(dish.position, loss)))
  }

  Breakdown { observatory, band, loss, sources, powers }
}

// Surveys the band as it would be with the device at this index in another enclosure.
pub fn Breakdown.survey_with(self, index: Size, housing: Housing) -> Survey {
  from self
  spec changed = with_refit(@observatory, index, housing.enclosure)
  proved require index < @observatory.permitted.size
  claim identical(result.observatory, changed) and identical(result.band, @band)

  shielding = housing.shielding_in(@band)
  totals = List.filled_by(@powers.size, dish => @total_with(dish, index, shielding))
  prove every i, dish in @observatory.dishes {
    identical(totals[i], permitted_at(changed, @band, dish))
  } by {
    rules.total_after_refit(@observatory, @band, dish, index, housing.enclosure)
  }

  Survey.of_totals(
    proof_only(rules.checked_refit(@observatory, index, housing.enclosure)),
    @band,
    @observatory.dishes,
    @loss,
    totals,
  )
}

pub fn Breakdown.received(self, source: Source, dish: Size) -> Milliwatts? {
  require dish < @observatory.dishes.size
  claim identical(result, rules.received(@observatory, source, @band, @observatory.dishes[dish]))

  source.received_at(@observatory.dishes[dish].position, @loss)
}

// The total at one dish, if the device at this index had this much shielding.
pub fn Breakdown.total_with(self, dish: Size, index: Size, shielding: Decibels) -> Milliwatts? {
  require dish < @observatory.dishes.size, index < @observatory.permitted.size

  // It's the total that a fresh survey would find, to the last bit.
  claim identical(
    result,
    rules.total_with(@observatory, @band, @observatory.dishes[dish], index, shielding),
  )

  // Subtracting the old part would lose the small ones, and wouldn't round as a judgement does.
  own = @received(Source { ..@sources[index], shielding }, dish)
  spec parts = @powers[dish].with_item_at(index, own)
  var total = 0.0
  for at, other in @powers[dish] {
    invariant every done in parts[..at] { done is not none }
    invariant identical(total, parts[..at].sum(each => each else 0.0))

    part = if at == index { own } else { other }
    total += try part
  }

  total
}

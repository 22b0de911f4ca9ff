// Keeps each permitted device's part of a total, so that a refit needn't work out the others again.
import ./band_view { BandView }
import ./checks { Survey }
import ./equipment { Source }
import ./indexed { Housing }
import ./observatory { Observatory }
import ./power { Decibels, Milliwatts }
import ./rules { permitted_at, powers_at, with_refit }

// What each permitted device puts into one band. `powers` goes by dish, and then by device.
pub type Breakdown { pub readonly view: BandView, powers: List<List<Milliwatts?>> }
  claim @powers.size == @view.observatory.dishes.size
  claim every i, dish in @view.observatory.dishes {
    identical(@powers[i], powers_at(@view.observatory, @view.band, dish))
  }

pub spec fn are_breakdowns_of(breakdowns: [Breakdown], observatory: Observatory) -> Bool {
  breakdowns.size == observatory.bands.size and every i, band in observatory.bands {
    identical(breakdowns[i].view.observatory, observatory)
      and identical(breakdowns[i].view.band, band)
  }
}

pub fn Breakdown.new(take view: BandView) -> Breakdown {
  claim identical(result.view, view)

  var powers = List<List<Milliwatts?>>()
  for at, dish in view.observatory.dishes {
    invariant powers.size == at
    invariant every i in 0..at {
      identical(powers[i], powers_at(view.observatory, view.band, view.observatory.dishes[i]))
    }

    powers.push(view.sources.map(source => source.received_at(dish.position, view.loss)))
  }

  Breakdown { view, powers }
}

// Surveys the band as it would be with the device at this index in another enclosure.
pub fn Breakdown.survey_with(self, device_index: Size, housing: Housing) -> Survey {
  from self
  spec changed = with_refit(@view.observatory, device_index, housing.enclosure)
  proved require device_index < @view.observatory.permitted.size
  claim identical(result.observatory, changed) and identical(result.band, @view.band)

  shielding = housing.shielding_in(@view.band)
  totals =
    List.filled_by(@powers.size, dish_index => @total_with(dish_index, device_index, shielding))
  prove every i, dish in @view.observatory.dishes {
    identical(totals[i], permitted_at(changed, @view.band, dish))
  } by {
    rules.total_after_refit(@view.observatory, @view.band, dish, device_index, housing.enclosure)
  }

  Survey.of_totals(proof_only(changed), @view.band, @view.observatory.dishes, @view.loss, totals)
}

pub fn Breakdown.received(self, source: Source, dish_index: Size) -> Milliwatts? {
  require dish_index < @view.observatory.dishes.size
  claim identical(
    result,
    rules.received(@view.observatory, source, @view.band, @view.observatory.dishes[dish_index]),
  )

  source.received_at(@view.observatory.dishes[dish_index].position, @view.loss)
}

// The total at one dish, if the device at this index had this much shielding.
pub fn Breakdown.total_with(
  self,
  dish_index: Size,
  device_index: Size,
  shielding: Decibels,
) -> Milliwatts? {
  require dish_index < @view.observatory.dishes.size,
    device_index < @view.observatory.permitted.size

  // It's the total that a fresh survey would find, to the last bit.
  claim identical(
    result,
    rules.total_with(
      @view.observatory,
      @view.band,
      @view.observatory.dishes[dish_index],
      device_index,
      shielding,
    ),
  )

  // Subtracting the old part would lose the small ones, and wouldn't round as a judgement does.
  own = @received(Source { ..@view.sources[device_index], shielding }, dish_index)
  spec parts = @powers[dish_index].with_item_at(device_index, own)
  var total = 0.0
  for at, other in @powers[dish_index] {
    invariant every done in parts[..at] { done is not none }
    invariant identical(total, parts[..at].sum(each => each else 0.0))

    part = if at == device_index { own } else { other }
    total += try part
  }

  total
}

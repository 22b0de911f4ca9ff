// Says what a refit can come to at best, from the few pairs that have stood in the way so far.
// Judging a refit in full adds up every device at every pair, and a large site has thousands of
// refits. Most of them fail where another has, or can't have one of the largest margins.
import ./breakdown { Breakdown, are_breakdowns_of }
import ./equipment { Device, Source }
import ./indexed { Housing, IndexedDevice }
import ./observatory { Observatory, power_limit }
import ./paths { Position }
import ./permits { Application }
import ./power { Milliwatts, Rounded }
import ./remedies { are_housings_of, are_positions_of, lets_in }
import ./rules { limit_at, received, shielding_of, source_of, total_with, with_refit }
import ./study { PairIndex, Study, is_quiet_enough, margin_left_by }
import ./checks

// One band at one dish, under every refit and every condition.
type Bottleneck {
  pair: PairIndex,
  limit: Milliwatts,
  totals: List<List<Milliwatts?>>,    // By refitted device, and then by listed enclosure.
  proposed: List<List<Milliwatts?>>,  // By the applicant's position, and then by its housing.
}

// Whether a bottleneck's figures are those of its pair.
spec fn is_accurate(
  bottleneck: Bottleneck,
  observatory: Observatory,
  device: Device,
  positions: [Position],
  housings: [Housing],
) -> Bool {
  opaque

  band = observatory.bands.get(bottleneck.pair.band_index) else return false
  dish = observatory.dishes.get(bottleneck.pair.dish_index) else return false
  identical(bottleneck.limit, limit_at(band, dish))
    and bottleneck.totals.size == observatory.permitted.size
    and (every device_index, row in bottleneck.totals {
      row.size == observatory.enclosures.size
        and every enclosure_index, enclosure in observatory.enclosures {
          identical(
            row[enclosure_index],
            total_with(observatory, band, dish, device_index, shielding_of(enclosure, band)),
          )
        }
    })
    and bottleneck.proposed.size == positions.size
    and every position_index, position in positions {
      bottleneck.proposed[position_index].size == housings.size
        and every housing_index, housing in housings {
          identical(
            bottleneck.proposed[position_index][housing_index],
            received(
              observatory,
              source_of(Device { ..device, position, enclosure: housing.enclosure }, band),
              band,
              dish,
            ),
          )
        }
    }
}

// `positions` and `housings` are all that the applicant could have: the listed ones, and then its
// own.
pub type Bottlenecks {
  pub readonly observatory: read Observatory,
  pub readonly application: read Application,
  applicant: IndexedDevice,
  breakdowns: [Breakdown],
  positions: List<Position>,
  housings: List<Housing>,
  known: List<Bottleneck>,
}
  claim identical(@applicant.device, @application.device)
  claim are_breakdowns_of(@breakdowns, @observatory)
  claim are_positions_of(@positions, @application.device, @application.alternative_sites)
  claim are_housings_of(@housings, @application.device, @observatory.enclosures)
  claim every each in @known {
    is_accurate(each, @observatory, @application.device, @positions, @housings)
  }

pub fn Bottlenecks.new(
  observatory: Observatory,
  application: Application,
  breakdowns: [Breakdown],
) -> Bottlenecks {
  proved require are_breakdowns_of(breakdowns, observatory)
  claim identical(result.observatory, observatory) and identical(result.application, application)

  var positions = application.alternative_sites.map(site => site.position)
  positions.push(application.device.position)
  var housings = observatory.enclosures.map(enclosure => Housing.new(enclosure))
  housings.push(Housing.new(application.device.enclosure))
  applicant = IndexedDevice.new(application.device)
  Bottlenecks { observatory, application, applicant, breakdowns, positions, housings, known: [] }
}

// Any pair will do. Which ones are added only decides how much work is saved.
pub fn Bottlenecks.add(edit self, pair: PairIndex) {
  claim identical(@observatory, old @observatory) and identical(@application, old @application)

  if not @known.any(each => each.pair == pair) { @known.push(@figures_at(pair)) }
}

fn Bottlenecks.figures_at(self, pair: PairIndex) -> Bottleneck {
  claim is_accurate(result, @observatory, @application.device, @positions, @housings)

  breakdown = @breakdowns[pair.band_index]
  band = breakdown.view.band
  limit = power_limit(band, @observatory.dishes[pair.dish_index])
  shielding = @housings.map(housing => housing.shielding_in(band))
  emitted = @applicant.source_in(band).emitted
  totals = List.filled_by(@observatory.permitted.size, device_index => {
    shielding[..@observatory.enclosures.size].map(
      db => breakdown.total_with(pair.dish_index, device_index, db)
    )
  })

  proposed = @positions.map(position => {
    shielding.map(
      db => breakdown.received(Source { position, emitted, shielding: db }, pair.dish_index)
    )
  })

  Bottleneck { pair, limit, totals, proposed }
}

// Adds the pairs that hold back a refit which has been studied, so that they rule out others like
// it.
pub fn Bottlenecks.add_failures(
  edit self,
  refitted: Study,
  device_index: Size,
  enclosure_index: Size,
) {
  claim identical(@observatory, old @observatory) and identical(@application, old @application)

  for position_index in 0..@positions.size {
    for housing_index in 0..@housings.size {
      if @blocks(device_index, enclosure_index, position_index, housing_index) { continue }
      if refitted.first_failure(@positions[position_index], @housings[housing_index])
          is some(pair) {
        @add(pair)
      }
    }
  }
}

// Whether a known pair fails under this refit, with the applicant at this position and in this
// housing.
fn Bottlenecks.blocks(
  self,
  device_index: Size,
  enclosure_index: Size,
  position_index: Size,
  housing_index: Size,
) -> Bool {
  require device_index < @observatory.permitted.size, enclosure_index < @observatory.enclosures.size
  require position_index < @positions.size, housing_index < @housings.size
  spec changed = with_refit(@observatory, device_index, @observatory.enclosures[enclosure_index])
  spec placed = Device {
    ..@application.device,
    position: @positions[position_index],
    enclosure: @housings[housing_index].enclosure,
  }

  claim if result { not is_quiet_enough(changed, placed) }

  for each in @known {
    if not checks.is_within(
      each.limit,
      each.totals[device_index][enclosure_index],
      each.proposed[position_index][housing_index],
    ) {
      prove is_accurate(each, @observatory, @application.device, @positions, @housings)
      spec band = @observatory.bands[each.pair.band_index]
      spec dish = @observatory.dishes[each.pair.dish_index]
      proof rules.total_after_refit(
        @observatory,
        band,
        dish,
        device_index,
        @observatory.enclosures[enclosure_index],
      )
      prove not rules.is_protected(changed, source_of(placed, band), band, dish)
      return true
    }
  }

  false
}

// Whether the applicant would be refused, going by the known pairs alone, with this permitted
// device in this listed enclosure.
pub fn Bottlenecks.is_ruled_out(self, device_index: Size, enclosure_index: Size) -> Bool {
  require device_index < @observatory.permitted.size, enclosure_index < @observatory.enclosures.size
  spec changed = with_refit(@observatory, device_index, @observatory.enclosures[enclosure_index])
  spec device = @application.device
  claim if result { not lets_in(changed, device, @application.alternative_sites) }

  for position_index in 0..@positions.size {
    invariant every done in @positions[..position_index] {
      every each in @housings {
        not is_quiet_enough(changed, Device { ..device, position: done, enclosure: each.enclosure })
      }
    }

    for housing_index in 0..@housings.size {
      invariant every each in @housings[..housing_index] {
        not is_quiet_enough(changed, Device {
          ..device,
          position: @positions[position_index],
          enclosure: each.enclosure,
        })
      }

      if not @blocks(device_index, enclosure_index, position_index, housing_index) { return false }
    }
  }

  proof remedies.nothing_else_lets_in(
    changed, device, @application.alternative_sites, @positions, @housings,
  )
  true
}

// None of the device's refits has a larger margin than this. It's none if they're all ruled out.
pub fn Bottlenecks.best_margin(self, device_index: Size) -> Rounded? {
  require device_index < @observatory.permitted.size
  claim if result is none {
    every enclosure in @observatory.enclosures {
      not lets_in(
        with_refit(@observatory, device_index, enclosure),
        @application.device,
        @application.alternative_sites,
      )
    }
  }

  var least: F64? = none
  for enclosure_index in 0..@observatory.enclosures.size {
    if @is_ruled_out(device_index, enclosure_index) { continue }
    shares = @known.map(
      each => (each.totals[device_index][enclosure_index] else panic("it isn't ruled out"))
        / each.limit
    )
    share = shares.max() else panic("a pair is added first")
    least = min(least else share, share)
  }

  margin_left_by(try least)
}

// Says what a refit can come to at best, from the few pairs that have stood in the way so far.
// Judging a refit in full adds up every device at every pair, and a large site has thousands of
// refits. Most of them fail where another has, or can't have one of the largest margins.
import ./breakdown { Breakdown, are_breakdowns_of }
import ./equipment { Device, Source }
import ./indexed { Housing, IndexedDevice }
import ./observatory { Observatory, power_limit }
import ./paths { Position }
import ./permits { Application }
import ./power { Milliwatts, Rounded }
import ./remedies { are_housings_of, are_positions_of, lets_in }
import ./rules { limit_at, received, shielding_of, source_of, total_with, with_refit }
import ./study { Place, Study, is_quiet_enough, margin_left_by }
import ./checks

// One band at one dish, under every refit and every condition.
type Bottleneck {
  place: Place,
  limit: Milliwatts,
  totals: List<List<Milliwatts?>>,    // By refitted device, and then by listed enclosure.
  proposed: List<List<Milliwatts?>>,  // By the applicant's position, and then by its housing.
}

// Whether a bottleneck's figures are those of its pair.
spec fn is_accurate(
  bottleneck: Bottleneck,
  observatory: Observatory,
  device: Device,
  positions: [Position],
  housings: [Housing],
) -> Bool {
  opaque

  band = observatory.bands.get(bottleneck.place.band) else return false
  dish = observatory.dishes.get(bottleneck.place.dish) else return false
  identical(bottleneck.limit, limit_at(band, dish))
    and bottleneck.totals.size == observatory.permitted.size
    and (every index, row in bottleneck.totals {
      row.size == observatory.enclosures.size and every at, enclosure in observatory.enclosures {
        identical(
          row[at],
          total_with(observatory, band, dish, index, shielding_of(enclosure, band)),
        )
      }
    })
    and bottleneck.proposed.size == positions.size
    and every i, position in positions {
      bottleneck.proposed[i].size == housings.size and every j, housing in housings {
        identical(
          bottleneck.proposed[i][j],
          received(
            observatory,
            source_of(Device { ..device, position, enclosure: housing.enclosure }, band),
            band,
            dish,
          ),
        )
      }
    }
}

// `positions` and `housings` are all that the applicant could have: the listed ones, and then its
// own.
pub type Bottlenecks {
  pub readonly observatory: read Observatory,
  pub readonly application: read Application,
  applicant: IndexedDevice,
  breakdowns: [Breakdown],
  positions: List<Position>,
  housings: List<Housing>,
  known: List<Bottleneck>,
}
  claim identical(@applicant.device, @application.device)
  claim are_breakdowns_of(@breakdowns, @observatory)
  claim are_positions_of(@positions, @application.device, @application.alternative_sites)
  claim are_housings_of(@housings, @application.device, @observatory.enclosures)
  claim every each in @known {
    is_accurate(each, @observatory, @application.device, @positions, @housings)
  }

pub fn Bottlenecks.new(
  observatory: Observatory,
  application: Application,
  breakdowns: [Breakdown],
) -> Bottlenecks {
  proved require are_breakdowns_of(breakdowns, observatory)
  claim identical(result.observatory, observatory) and identical(result.application, application)

  var positions = application.alternative_sites.map(site => site.position)
  positions.push(application.device.position)
  var housings = observatory.enclosures.map(enclosure => Housing.new(enclosure))
  housings.push(Housing.new(application.device.enclosure))
  applicant = IndexedDevice.new(application.device)
  Bottlenecks { observatory, application, applicant, breakdowns, positions, housings, known: [] }
}

// Any pair will do. Which ones are added only decides how much work is saved.
pub fn Bottlenecks.add(edit self, place: Place) {
  claim identical(@observatory, old @observatory) and identical(@application, old @application)

  if not @known.any(each => each.place == place) { @known.push(@figures_at(place)) }
}

fn Bottlenecks.figures_at(self, place: Place) -> Bottleneck {
  claim is_accurate(result, @observatory, @application.device, @positions, @housings)

  breakdown = @breakdowns[place.band]
  band = breakdown.view.band
  limit = power_limit(band, @observatory.dishes[place.dish])
  shielding = @housings.map(housing => housing.shielding_in(band))
  emitted = @applicant.source_in(band).emitted
  totals = List.filled_by(@observatory.permitted.size, index => {
    shielding[..@observatory.enclosures.size].map(db => breakdown.total_with(place.dish, index, db))
  })

  proposed = @positions.map(position => {
    shielding.map(db => breakdown.received(Source { position, emitted, shielding: db }, place.dish))
  })

  Bottleneck { place, limit, totals, proposed }
}

// Adds the pairs that hold back a refit which has been studied, so that they rule out others like
// it.
pub fn Bottlenecks.add_failures(edit self, refitted: Study, index: Size, at: Size) {
  claim identical(@observatory, old @observatory) and identical(@application, old @application)

  for position in 0..@positions.size {
    for housing in 0..@housings.size {
      if @blocks(index, at, position, housing) { continue }
      if refitted.first_failure(@positions[position], @housings[housing]) is some(place) {
        @add(place)
      }
    }
  }
}

fn Bottlenecks.blocks(self, index: Size, at: Size, position: Size, housing: Size) -> Bool {
  require index < @observatory.permitted.size, at < @observatory.enclosures.size
  require position < @positions.size, housing < @housings.size
  spec changed = with_refit(@observatory, index, @observatory.enclosures[at])
  spec placed = Device {
    ..@application.device,
    position: @positions[position],
    enclosure: @housings[housing].enclosure,
  }

  claim if result { not is_quiet_enough(changed, placed) }

  for each in @known {
    if not checks.is_within(each.limit, each.totals[index][at], each.proposed[position][housing]) {
      prove is_accurate(each, @observatory, @application.device, @positions, @housings)
      spec band = @observatory.bands[each.place.band]
      spec dish = @observatory.dishes[each.place.dish]
      proof rules.total_after_refit(@observatory, band, dish, index, @observatory.enclosures[at])
      prove not rules.is_protected(changed, source_of(placed, band), band, dish)
      return true
    }
  }

  false
}

// Whether the applicant would be refused, going by the known pairs alone, with the device at
// `index` in the enclosure at `at`.
pub fn Bottlenecks.rule_out(self, index: Size, at: Size) -> Bool {
  require index < @observatory.permitted.size, at < @observatory.enclosures.size
  spec changed = with_refit(@observatory, index, @observatory.enclosures[at])
  spec device = @application.device
  claim if result { not lets_in(changed, device, @application.alternative_sites) }

  for position in 0..@positions.size {
    invariant every done in @positions[..position] {
      every each in @housings {
        not is_quiet_enough(changed, Device { ..device, position: done, enclosure: each.enclosure })
      }
    }

    for housing in 0..@housings.size {
      invariant every each in @housings[..housing] {
        not is_quiet_enough(changed, Device {
          ..device,
          position: @positions[position],
          enclosure: each.enclosure,
        })
      }

      if not @blocks(index, at, position, housing) { return false }
    }
  }

  proof remedies.nothing_else_lets_in(
    changed, device, @application.alternative_sites, @positions, @housings,
  )
  true
}

// None of the device's refits has a larger margin than this. It's none if they're all ruled out.
pub fn Bottlenecks.best_margin(self, index: Size) -> Rounded? {
  require index < @observatory.permitted.size
  claim if result is none {
    every enclosure in @observatory.enclosures {
      not lets_in(
        with_refit(@observatory, index, enclosure),
        @application.device,
        @application.alternative_sites,
      )
    }
  }

  var least: F64? = none
  for at in 0..@observatory.enclosures.size {
    if @rule_out(index, at) { continue }
    shares =
      @known.map(each => (each.totals[index][at] else panic("it isn't ruled out")) / each.limit)
    share = shares.max() else panic("a pair is added first")
    least = min(least else share, share)
  }

  margin_left_by(try least)
}

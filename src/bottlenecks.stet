// Says what a refit can come to at best, from the few pairs that have stood in the way so far.
// Judging a refit in full adds up every device at every pair, and a large site has thousands of
// refits. Most of them fail where another has, or can't have one of the largest margins.
import ./breakdown { Breakdown }
import ./equipment { Device, Source }
import ./indexed { Housing, IndexedDevice }
import ./observatory { Band, Dish, Observatory }
import ./paths { Position }
import ./power { Milliwatts, Rounded }
import ./remedies { Site, lets_in }
import ./rules { limit_at, permitted_at, received, source_of, with_refit }
import ./study { Place, Study, is_quiet_enough }
import ./checks

// One band at one dish, under every refit and every condition.
type Bottleneck {
  place: Place,
  limit: Milliwatts,
  totals: List<List<Milliwatts?>>,    // By refitted device, and then by listed enclosure.
  proposed: List<List<Milliwatts?>>,  // By the applicant's position, and then by its housing.
}

// `positions` and `housings` are all that the applicant could have: the listed ones, and then its
// own.
pub type Bottlenecks {
  pub readonly observatory: read Observatory,
  applicant: IndexedDevice,
  breakdowns: [Breakdown],
  positions: List<Position>,
  housings: List<Housing>,
  known: List<Bottleneck>,
}

pub fn Bottlenecks.new(
  observatory: Observatory,
  device: Device,
  sites: [Site],
  breakdowns: [Breakdown],
) -> Bottlenecks {
  var positions = sites.map(site => site.position)
  positions.push(device.position)
  var housings = observatory.enclosures.map(enclosure => Housing.new(enclosure))
  housings.push(Housing.new(device.enclosure))
  applicant = IndexedDevice.new(device)
  Bottlenecks { observatory, applicant, breakdowns, positions, housings, known: [] }
}

// Any pair will do. Which ones are added only decides how much work is saved.
pub fn Bottlenecks.add(edit self, place: Place) {
  if @known.any(each => each.place == place) { return }

  breakdown = @breakdowns[place.band]
  band = breakdown.band
  shielding = @housings.map(housing => housing.shielding_in(band))
  emitted = @applicant.source_in(band).emitted
  totals = List.filled_by(@observatory.permitted.size, index => {
    shielding[..@observatory.enclosures.size].map(db => breakdown.total_with(place.dish, index, db))
  })

  proposed = @positions.map(position => {
    shielding.map(db => breakdown.received(Source { position, emitted, shielding: db }, place.dish))
  })

  limit = power.from_dbm(@observatory.dishes[place.dish].limit_in(band))
  @known.push(Bottleneck { place, limit, totals, proposed })
}

// Adds the pairs that hold back a refit which has been studied, so that they rule out others like
// it.
pub fn Bottlenecks.add_failures(edit self, refitted: Study, index: Size, at: Size) {
  for position in 0..@positions.size {
    for housing in 0..@housings.size {
      if @blocks(index, at, position, housing) { continue }
      if refitted.first_failure(@positions[position], @housings[housing]) is some(place) {
        @add(place)
      }
    }
  }
}

fn Bottlenecks.blocks(self, index: Size, at: Size, position: Size, housing: Size) -> Bool {
  @known.any(
    each => not checks.is_within(
      each.limit,
      each.totals[index][at],
      each.proposed[position][housing],
    )
  )
}

// Whether the applicant would be refused, going by the known pairs alone, with the device at
// `index` in the enclosure at `at`.
pub fn Bottlenecks.rule_out(self, index: Size, at: Size) -> Bool {
  for position in 0..@positions.size {
    for housing in 0..@housings.size {
      if not @blocks(index, at, position, housing) { return false }
    }
  }

  true
}

// None of the device's refits has a larger margin than this. It's none if they're all ruled out.
pub fn Bottlenecks.best_margin(self, index: Size) -> Rounded? {
  var least: F64? = none
  for at in 0..@observatory.enclosures.size {
    if @rule_out(index, at) { continue }
    share = @known
        .map(each => (each.totals[index][at] else panic("an unknown total blocks")) / each.limit)
        .max()
      else panic("a pair is added first")
    least = min(least else share, share)
  }

  -power.to_decibels(try least)
}

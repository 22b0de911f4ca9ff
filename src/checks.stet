// Checks one band at each dish, with the proposed device added to the permitted ones.
import ./band_view { BandView }
import ./equipment { Device, Source }
import ./merged_loss { merged_for }
import ./observatory { Band, Dish, Observatory, power_limit }
import ./paths { LossTable }
import ./power { Dbm, Milliwatts }
import ./rules {
  fits, is_protected, pair_at, pairs_at, permitted_at, protects, received, source_of,
}

// Powers that differ by less than this fraction are taken to be equal, so that a float's error
// doesn't decide a total that's exactly at its limit. It's about 0.000000000004 dB.
const tolerance = 1e-12

// - `already_full`: the permitted equipment leaves no room, so shielding the new device can't help.
// - `unknown`: an emission or a loss is missing. The total could be anything, so it ranks as worst.
pub table Outcome | severity: Int {
  within_limit    | 0
  over_limit      | 1
  already_full    | 1
  unknown         | 2
}

// One band at one dish. The powers are those that reach the dish, and are none if they aren't
// known.
pub data Check {
  band: Band,
  dish: Dish,
  permitted: Milliwatts?,
  proposed: Milliwatts?,
  outcome: Outcome,
}

// What the permitted equipment puts into one band at each dish. It's worked out once, so that many
// sites and enclosures can be tried against it. Only claims see the observatory, so one that has
// had a refit can be surveyed without making a copy.
pub type Survey {
  pub readonly observatory: ProofOnly<Observatory>,
  pub readonly band: Band,
  loss: LossTable?,
  dishes: [Dish],
  permitted: List<Milliwatts?>,
}
  claim identical(@dishes, @observatory.dishes)
  claim identical(@loss, merged_for(@observatory.loss_tables, @band.mhz))
  claim @permitted.size == @observatory.dishes.size
  claim every i, dish in @observatory.dishes {
    identical(@permitted[i], permitted_at(@observatory, @band, dish))
  }

pub proof fn protected_means_measured(
  observatory: Observatory,
  device: Device,
  band: Band,
  dish: Dish,
) {
  claim if is_protected(observatory, source_of(device, band), band, dish) {
    equipment.is_measured(device, band.mhz)
      and every other in observatory.permitted { equipment.is_measured(other, band.mhz) }
  }
}

fn outcome(limit: Milliwatts, permitted: Milliwatts?, proposed: Milliwatts?) -> Outcome {
  claim (result == :within_limit) == fits(limit, permitted, proposed)
  claim result == rules.outcome_of(limit, permitted, proposed)
  claim (result == :unknown) == (permitted is none or proposed is none)

  existing = permitted else return :unknown
  added = proposed else return :unknown
  has_room = existing < limit * (1.0 - tolerance)
  if not has_room { return :already_full }
  if existing + added <= limit * (1.0 + tolerance) { :within_limit } else { :over_limit }
}

pub fn is_within(limit: Milliwatts, permitted: Milliwatts?, proposed: Milliwatts?) -> Bool {
  claim result == fits(limit, permitted, proposed)

  outcome(limit, permitted, proposed) == :within_limit
}

// Floats that are added in the same order have the same sum.
proof fn sums_agree(sources: [Source], powers: [Milliwatts?], dish: Dish, loss: LossTable?) {
  require sources.size == powers.size
  require every i, source in sources {
    identical(source.received_at(dish.position, loss), powers[i])
  }

  claim identical(
    sources.sum(source => source.received_at(dish.position, loss) else 0.0),
    powers.sum(each => each else 0.0),
  )

  if sources.size > 0 {
    sums_agree(sources[..sources.size - 1], powers[..powers.size - 1], dish, loss)
  }
}

pub fn Survey.new(take view: BandView) -> Survey {
  claim identical(result.observatory, view.observatory) and identical(result.band, view.band)

  BandView { observatory, band, loss, sources } = view
  var permitted = List<Milliwatts?>()
  for at, dish in observatory.dishes {
    invariant permitted.size == at
    invariant every i in 0..at {
      identical(permitted[i], permitted_at(observatory, band, observatory.dishes[i]))
    }

    spec powers = observatory.permitted.map(
      device => received(observatory, source_of(device, band), band, dish)
    )
    proof sums_agree(sources, powers, dish, loss)
    permitted.push(equipment.total_at(sources, dish.position, loss))
  }

  Survey { observatory: proof_only(observatory), band, dishes: observatory.dishes, loss, permitted }
}

// For totals that have been worked out some quicker way.
pub fn Survey.of_totals(
  observatory: ProofOnly<Observatory>,
  band: Band,
  dishes: [Dish],
  loss: LossTable?,
  take permitted: List<Milliwatts?>,
) -> Survey {
  from dishes
  proved require identical(dishes, observatory.dishes)
  proved require identical(loss, merged_for(observatory.loss_tables, band.mhz))
  proved require permitted.size == observatory.dishes.size and every i, dish in observatory.dishes {
    identical(permitted[i], permitted_at(observatory, band, dish))
  }

  claim identical(result.observatory, observatory) and identical(result.band, band)

  Survey { observatory, band, dishes, loss, permitted }
}

// Checks the band at the dish with this index.
fn Survey.check_at(self, index: Size, source: Source) -> Check {
  require index < @dishes.size

  claim identical(result, pair_at(@observatory, source, @band, @observatory.dishes[index]))
  claim result.passes() == is_protected(@observatory, source, @band, @observatory.dishes[index])

  @check_with(index, source.received_at(@dishes[index].position, @loss))
}

// The same, given the power that the proposed device puts into that dish.
fn Survey.check_with(self, index: Size, proposed: Milliwatts?) -> Check {
  dish = @dishes[index]
  permitted = @permitted[index]
  limit = power_limit(@band, dish)
  Check { band: @band, dish, permitted, proposed, outcome: outcome(limit, permitted, proposed) }
}

// Returns a check for each dish, in order.
pub fn Survey.checks(self, source: Source) -> List<Check> {
  claim result.size == @observatory.dishes.size
  claim result.all(each => each.passes()) == protects(@observatory, source, @band)
  claim identical(result, pairs_at(@observatory, source, @band, @observatory.dishes))

  var all = List<Check>()
  for at in 0..@dishes.size { all.push(@check_at(at, source)) }

  all
}

// Returns a check of the permitted equipment alone for each dish, in order. Nothing is proposed, so
// each one is unknown, is already full, or passes because there's room.
pub fn Survey.checks_alone(self) -> List<Check> {
  claim identical(result, rules.pairs_alone(@observatory, @band))

  List.filled_by(@dishes.size, at => @check_with(at, 0.0))
}

// What the permitted equipment is known to put into each dish, as a multiple of its limit.
pub fn Survey.known_shares(self) -> List<F64> {
  List.filled_by(@dishes.size, at => (@permitted[at] else 0.0) / power_limit(@band, @dishes[at]))
}

// The index of the first dish at which the band isn't protected. A large site spends most of its
// time here, so this builds no checks, each of which would copy two names.
pub fn Survey.first_failure(self, source: Source) -> Size? {
  claim (result is none) == protects(@observatory, source, @band)

  for at, dish in @dishes {
    proposed = source.received_at(dish.position, @loss)
    passes = is_within(power_limit(@band, dish), @permitted[at], proposed)

    // Without these steps, the proof takes a long search.
    prove identical(proposed, received(@observatory, source, @band, dish))
    prove passes == is_protected(@observatory, source, @band, dish)
    if not passes { return at }
  }

  none
}

pub fn Check.passes(self) -> Bool { @outcome == :within_limit }

// The dish's own limit in the band.
pub fn Check.limit(self) -> Milliwatts { power_limit(@band, @dish) }

// The same, as a report gives it.
pub fn Check.reported_limit(self) -> Dbm {
  claim rules.is_limit_of(result, self)

  if @dish.stricter_db == 0.0 { return @band.limit_dbm }
  lowered = @dish.limit_in(@band).round_to(2)
  if lowered == 0.0 { 0.0 } else { lowered }  // JSON would show the sign of -0.0.
}

// Whether the pair would pass if the proposed device put this much into the dish.
pub fn Check.would_pass_with(self, proposed: Milliwatts) -> Bool {
  claim result == fits(rules.limit_at(@band, @dish), @permitted, proposed)

  is_within(@limit(), @permitted, proposed)
}

pub fn Check.total(self) -> Milliwatts? { (try @permitted) + (try @proposed) }

// The power that's known to arrive, as a multiple of the limit.
pub fn Check.known_share(self) -> F64 {
  claim identical(result, rules.share_of_limit(self))

  ((@permitted else 0.0) + (@proposed else 0.0)) / @limit()
}

// Bands and dishes have different limits, so it's the share of the limit that counts, and not the
// power.
fn Check.is_worse_than(self, other: Check) -> Bool {
  if @outcome.severity != other.outcome.severity {
    return @outcome.severity > other.outcome.severity
  }

  @known_share() > other.known_share()
}

// Equal shares of different limits are seldom equal as floats.
fn Check.ties_with(self, worst: Check) -> Bool {
  is_clearly_less = @known_share() * (1.0 + tolerance) < worst.known_share()
  @outcome.severity == worst.outcome.severity and not is_clearly_less
}

// What isn't worse than the top pair doesn't outrank one that ties with it.
proof fn tie_is_as_bad(pair: Check, top: Check, other: Check) {
  require pair.ties_with(top), not other.is_worse_than(top)
  require not top.known_share().is_nan() or identical(pair, top)

  claim not rules.outranks(other, pair)
}

// Of several that are equally bad, returns the first.
pub fn worst_of(all: [Check]) -> Check {
  require all.size > 0

  claim rules.is_worst(result, all)

  var top = 0
  for at, each in all {
    invariant every done in all[..at] { not done.is_worse_than(all[top]) }

    // No share is NaN, but the prover can't see that through `pow`.
    invariant if all[top].known_share().is_nan() {
      every earlier in all[..top] { earlier.outcome.severity < all[top].outcome.severity }
    }

    if each.is_worse_than(all[top]) { top = at }
  }

  first = all.find_where(each => each.ties_with(all[top])) else panic("a pair ties with itself")
  prove every earlier in all[..first] { rules.outranks(all[top], earlier) }
  prove every each in all { not rules.outranks(each, all[first]) } by {
    tie_is_as_bad(all[first], all[top], each)
  }

  all[first]
}

// Finds the permitted devices whose rehousing would let a refused device in.
import ./band_view { BandView }
import ./bottlenecks { Bottlenecks }
import ./breakdown { Breakdown, are_breakdowns_of }
import ./checks { Survey }
import ./equipment { Device, Enclosure }
import ./indexed { Housing, IndexedObservatory }
import ./observatory { Observatory }
import ./permits { Application, Judgement, Verdict }
import ./power { Rounded }
import ./ranking { most_named, rank }
import ./remedies { Remedy, Site, lets_in, works }
import ./rules { with_refit }
import ./study { Study, is_quiet_enough }

// `refits` is none unless the judgement is a refusal.
pub data Advice { judgement: Judgement, refits: Refits? }

// If there are no devices, no single refit would do.
pub data Refits {
  devices: List<DeviceRefits>,  // Five at most, from the largest margin down.
  has_more: Bool,               // Whether other devices have a refit too.
}

// `index` is the device's among the permitted ones. The refits are in the order of the enclosures.
pub data DeviceRefits { index: Size, name: Text, refits: List<Refit> }

// What the application would get, once a permitted device is in this enclosure and not its own.
pub data Refit {
  enclosure: Frozen<Enclosure>,
  verdict: Verdict,
  remedies: List<Remedy>,
  margin: Rounded,  // How many dB under the limit the permitted equipment would be, at its fullest.
}

spec fn counts(
  observatory: Observatory,
  application: Application,
  index: Int,
  enclosure: Enclosure,
) -> Bool {
  opaque

  lets_in(
    with_refit(observatory, index, enclosure),
    application.device,
    application.alternative_sites,
  )
}

spec fn has_refit(observatory: Observatory, application: Application, index: Int) -> Bool {
  opaque

  any enclosure in observatory.enclosures { counts(observatory, application, index, enclosure) }
}

// Whether the refit has the verdict and the conditions that the changed observatory would give, and
// each of those passes in every band at every dish.
spec fn is_borne_out(refit: Refit, changed: Observatory, device: Device, sites: [Site]) -> Bool {
  opaque

  if is_quiet_enough(changed, device) {
    refit.verdict == :permit and refit.remedies.is_empty()
  } else {
    refit.verdict == :permit_with_conditions
      and not refit.remedies.is_empty()
      and identical(refit.remedies, remedies.all_of(changed, device, sites))
      and every remedy in refit.remedies { works(changed, device, remedy) }
  }
}

// Whether these are exactly the refits that count for a permitted device, among these enclosures.
spec fn are_refits_of(
  refits: [Refit],
  observatory: Observatory,
  application: Application,
  index: Int,
  enclosures: [Enclosure],
) -> Bool {
  opaque

  identical(
    refits.map(refit => refit.enclosure.value),
    enclosures.filter(enclosure => counts(observatory, application, index, enclosure)),
  )
    and every refit in refits {
      is_borne_out(
        refit,
        with_refit(observatory, index, refit.enclosure),
        application.device,
        application.alternative_sites,
      )
    }
}

spec fn is_offer(offer: DeviceRefits, observatory: Observatory, application: Application) -> Bool {
  opaque

  offer.index < observatory.permitted.size
    and offer.name == observatory.permitted[offer.index].name
    and not offer.refits.is_empty()
    and are_refits_of(offer.refits, observatory, application, offer.index, observatory.enclosures)
}

// The indexes of those of the first `count` permitted devices that have a refit.
spec fn refittable(observatory: Observatory, application: Application, count: Int) -> [Int] {
  range_list(0, count).filter(index => has_refit(observatory, application, index))
}

// Whether the first device has a margin above all of the second's, or else ties and is the earlier.
spec fn is_ahead_of(first: DeviceRefits, second: DeviceRefits) -> Bool {
  any best in first.refits {
    every other in second.refits {
      best.margin > other.margin or (best.margin == other.margin and first.index < second.index)
    }
  }
}

pub fn make_room(observatory: Observatory, application: Application) -> Advice {
  spec is_refused = not lets_in(observatory, application.device, application.alternative_sites)
  spec able = refittable(observatory, application, observatory.permitted.size)

  claim (result.judgement.verdict == :refuse) == is_refused
  claim (result.refits is not none) == is_refused
  claim if result.refits is some(found) {
    found.devices.size == min(able.size, 5) and found.has_more == (able.size > 5)
  }

  claim if result.refits is some(found) {
    every j in 0..found.devices.size {
      every i in 0..j { found.devices[i].index != found.devices[j].index }
    }
  }

  claim if result.refits is some(found) {
    every j in 0..found.devices.size {
      every i in 0..j { is_ahead_of(found.devices[i], found.devices[j]) }
    }
  }

  // Nobody is sent to rehouse a device for nothing, or is turned away when one refit would do.
  claim if result.refits is some(found) {
    every offer in found.devices { is_offer(offer, observatory, application) }
  }

  claim if result.refits is some(found) and found.devices.is_empty() {
    every index in 0..observatory.permitted.size { not has_refit(observatory, application, index) }
  }

  judgement = permits.judge(observatory, application)
  if judgement.verdict != :refuse { return Advice { judgement, refits: none } }

  found = find_enough(observatory, application)
  order = ranking.largest_first(found.map(offer => offer.largest_margin()))
  devices = order.first_items(most_named).map(at => found[at])
  Advice { judgement, refits: Refits { devices, has_more: found.size > most_named } }
}

fn DeviceRefits.largest_margin(self) -> Rounded {
  claim any refit in @refits { refit.margin == result }
  claim every refit in @refits { refit.margin <= result }

  @refits.map(refit => refit.margin).max() else panic("a device is only listed with a refit")
}

// A device that hasn't been tried. None of its refits can have a margin above `best_margin`.
data Candidate { index: Size, best_margin: Rounded }

// Whether each device that has a refit is either found or untried, and is there just once.
spec fn is_accounted_for(
  found: [DeviceRefits],
  untried: [Size],
  observatory: Observatory,
  application: Application,
) -> Bool {
  found.size + untried.count(index => has_refit(observatory, application, index))
      == refittable(observatory, application, observatory.permitted.size).size
    and (every index in untried { index < observatory.permitted.size })
    and (every j in 0..untried.size {
      every i in 0..j { untried[i] < untried[j] }
    })
    and (every j in 0..found.size {
      every i in 0..j { found[i].index != found[j].index }
    })
    and every offer in found {
      every index in untried { index != offer.index }
    }
}

// Returns devices that have a refit, in the observatory's order. That's all of them, or else the
// best five and at least one more. It tries the most promising device next, so as to stop early.
fn find_enough(observatory: Observatory, application: Application) -> List<DeviceRefits> {
  spec able = refittable(observatory, application, observatory.permitted.size)

  claim every offer in result { is_offer(offer, observatory, application) }
  claim result.size == able.size or 5 < result.size <= able.size
  claim every j in 0..result.size {
    every i in 0..j { result[i].index < result[j].index }
  }

  indexed = IndexedObservatory.new(observatory)
  studied = Study.new(indexed, application.device)
  breakdowns = observatory.bands.map(band => Breakdown.new(BandView.new(indexed, band)))
  var bottlenecks = Bottlenecks.new(observatory, application, breakdowns)
  bottlenecks.add(studied.fullest().pair)

  var untried: List<Size> = List.filled_by(observatory.permitted.size, index => index)
  var found = List<DeviceRefits>()
  prove untried == range_list(0, observatory.permitted.size)
  loop {
    invariant identical(bottlenecks.observatory, observatory)
    invariant identical(bottlenecks.application, application)
    invariant every offer in found { is_offer(offer, observatory, application) }
    invariant is_accounted_for(found, untried, observatory, application)

    // Trying a device may add bottlenecks, so the others' chances are worked out afresh.
    candidates = candidates_among(untried, bottlenecks)
    next = most_promising(candidates) else break
    if is_settled(found, candidates[next]) { break }

    untried = candidates.map(each => each.index)
    index = untried.remove(next)
    refits = refits_of(index, application, studied, breakdowns, edit bottlenecks)
    if not refits.is_empty() {
      found.push(DeviceRefits { index, name: observatory.permitted[index].name, refits })
    }
  }

  found.sort_by(offer => offer.index)
  found
}

// Returns the position of the candidate that could rank highest.
fn most_promising(candidates: [Candidate]) -> Size? {
  candidates.find_min_by(each => rank(each.best_margin, each.index))
}

// Whether no untried device could change the answer, given the most promising of them.
//
// A margin is set by the fullest of all the pairs, and a best margin by the fullest of only some,
// from the same totals. So trying a device can lower its rank, and never raise it. If five devices
// are already ahead of `next`, they're ahead of every untried one, and a sixth shows that there are
// more. That a larger share never leaves a larger margin is only tested, as it depends on `log10`.
fn is_settled(found: [DeviceRefits], next: Candidate) -> Bool {
  to_beat = rank(next.best_margin, next.index)
  found.size > most_named
    and found.count(offer => rank(offer.largest_margin(), offer.index) < to_beat) >= most_named
}

// Leaves out the devices whose refits are all ruled out.
fn candidates_among(devices: [Size], bottlenecks: Bottlenecks) -> List<Candidate> {
  spec observatory = bottlenecks.observatory
  spec application = bottlenecks.application
  proved require every j in 0..devices.size {
    every i in 0..j { devices[i] < devices[j] }
  }

  claim every each in result { devices.has(each.index) }
  claim every j in 0..result.size {
    every i in 0..j { result[i].index < result[j].index }
  }

  claim result.map(each => each.index).count(index => has_refit(observatory, application, index))
    == devices.count(index => has_refit(observatory, application, index))

  var kept = List<Candidate>()
  for at, index in devices {
    invariant every each in kept { devices[..at].has(each.index) }
    invariant every j in 0..kept.size {
      every i in 0..j { kept[i].index < kept[j].index }
    }

    invariant kept.map(each => each.index).count(each => has_refit(observatory, application, each))
      == devices[..at].count(each => has_refit(observatory, application, each))

    best = bottlenecks.best_margin(index)
    prove if best is none { not has_refit(observatory, application, index) }
    if best is some(best_margin) { kept.push(Candidate { index, best_margin }) }
  }

  kept
}

// Tries one permitted device in each enclosure.
fn refits_of(
  device_index: Size,
  application: Application,
  studied: Study,
  breakdowns: [Breakdown],
  edit bottlenecks: Bottlenecks,
) -> List<Refit> {
  spec observatory = studied.observatory
  proved require device_index < observatory.permitted.size
  proved require identical(studied.device, application.device)
  proved require are_breakdowns_of(breakdowns, observatory)
  proved require identical(bottlenecks.observatory, observatory)
    and identical(bottlenecks.application, application)
  claim identical(bottlenecks.observatory, observatory)
    and identical(bottlenecks.application, application)
  claim are_refits_of(result, observatory, application, device_index, observatory.enclosures)
  claim result.is_empty() == not has_refit(observatory, application, device_index)

  var refits = List<Refit>()
  for enclosure_index, enclosure in studied.enclosures {
    invariant identical(bottlenecks.observatory, observatory)
    invariant identical(bottlenecks.application, application)
    invariant are_refits_of(
      refits,
      observatory,
      application,
      device_index,
      observatory.enclosures[..enclosure_index],
    )

    if bottlenecks.is_ruled_out(device_index, enclosure_index) {
      prove not counts(observatory, application, device_index, enclosure)
      continue
    }

    refitted = study_again(studied, breakdowns, device_index, enclosure)
    outcome = outcome_of(refitted, enclosure, application.alternative_sites)
    prove (outcome is not none) == counts(observatory, application, device_index, enclosure)
    if outcome is some(refit) {
      prove is_borne_out(
        refit,
        with_refit(observatory, device_index, refit.enclosure),
        application.device,
        application.alternative_sites,
      )
      refits.push(refit)
    } else {
      bottlenecks.add_failures(refitted, device_index, enclosure_index)
    }

    bottlenecks.add(refitted.fullest().pair)
  }

  refits
}

// Studies the same applicant once the permitted device at this index is in this enclosure.
fn study_again(
  studied: Study,
  breakdowns: [Breakdown],
  device_index: Size,
  enclosure: Enclosure,
) -> Study {
  from studied, breakdowns
  spec changed = with_refit(studied.observatory, device_index, enclosure)
  proved require device_index < studied.observatory.permitted.size
  proved require are_breakdowns_of(breakdowns, studied.observatory)
  claim identical(result.observatory, changed) and identical(result.device, studied.device)

  housing = Housing.new(enclosure)

  // This isn't a `map`, since the prover can't follow `survey_with`'s proof-only value through one.
  var surveys = List<Survey>()
  for at, each in breakdowns {
    invariant surveys.size == at and every i, band in studied.observatory.bands[..at] {
      identical(surveys[i].observatory, changed) and identical(surveys[i].band, band)
    }

    surveys.push(each.survey_with(device_index, housing))
  }

  studied.with_surveys(proof_only(changed), surveys)
}

// Returns none if the application would still be refused.
fn outcome_of(refitted: Study, enclosure: Frozen<Enclosure>, sites: [Site]) -> Refit? {
  claim (result is not none) == lets_in(refitted.observatory, refitted.device, sites)
  claim if result is some(refit) {
    identical(refit.enclosure, enclosure)
      and is_borne_out(refit, refitted.observatory, refitted.device, sites)
  }

  if refitted.passes(refitted.device.position, refitted.device.enclosure) {
    return Refit { enclosure, verdict: :permit, remedies: [], margin: refitted.margin() }
  }

  offered = remedies.find(refitted, sites)
  if offered.is_empty() { return none }
  Refit {
    enclosure,
    verdict: :permit_with_conditions,
    remedies: offered,
    margin: refitted.margin(),
  }
}

// Judges whether a device may operate. To follow the library's work, start here, with `judge`.
import ./checks { Check }
import ./equipment { Device }
import ./gaps { Gap }
import ./indexed { IndexedDevice, IndexedObservatory }
import ./observatory { Observatory, repeated_name }
import ./remedies { Remedy, Site, has_remedy, works }
import ./rules { pairs_in }
import ./shielding { Need }
import ./study { Study, are_needs_of, is_quiet_enough }

// A condition names a site, so that name mustn't also stand for a site that fails.
pub data Application { device: Device, alternative_sites: List<Site> = [] }
  where repeated_name(alternative_sites.map(site => site.name)) is none

pub type Verdict = permit | permit_with_conditions | refuse

// `worst`, `failures` and `gaps` describe the device as it was proposed.
pub data Judgement {
  verdict: Verdict,
  worst: Check,            // If nothing fails, it's the pair that's closest to its limit.
  failures: List<Check>,   // These are in the observatory's order, by band and then by dish.
  gaps: List<Gap>,         // What's missing, if any of the failures is unknown.
  remedies: List<Remedy>,  // Any one is enough. There are some only in a permit with conditions.
  shielding: List<Need>,   // There's one for each band, in order.
}

table verdict(has_failures: Bool, has_remedies: Bool) -> Verdict {
  false | _     => :permit
  true  | true  => :permit_with_conditions
  true  | false => :refuse
}

pub fn judge(observatory: Observatory, application: Application) -> Judgement {
  // It would be counted twice.
  require not observatory.has_permitted(application.device.name)

  // It could be told to fit an enclosure that it seems to be in already.
  require not (application.device.enclosure is some(own) and observatory.lists_a_different(own))

  spec is_quiet = is_quiet_enough(observatory, application.device)
  spec pairs = pairs_in(observatory, application.device, observatory.bands)

  claim (result.verdict == :permit) == is_quiet
  claim (result.verdict == :refuse)
    == (not is_quiet
      and not has_remedy(observatory, application.device, application.alternative_sites))
  claim (result.verdict == :permit_with_conditions) == not result.remedies.is_empty()
  claim every remedy in result.remedies { works(observatory, application.device, remedy) }
  claim if not is_quiet {
    identical(
      result.remedies,
      remedies.all_of(observatory, application.device, application.alternative_sites),
    )
  }

  claim identical(result.failures, pairs.filter(pair => pair.outcome != :within_limit))
  claim rules.is_pair_in(result.worst, observatory, application.device, observatory.bands)
  claim result.worst.passes() == result.failures.is_empty()
  claim rules.is_worst(result.worst, pairs)
  claim are_needs_of(result.shielding, observatory, observatory.bands, application.device)

  // Whatever the rules above say, no permit of either kind rests on a band that nobody measured.
  claim if result.verdict != :refuse { study.is_all_measured(observatory, application.device) }

  indexed = IndexedObservatory.new(observatory)
  studied = Study.new(indexed, application.device)
  all = studied.checks()
  failures = all.filter(each => not each.passes())
  offered: List<Remedy> = if failures.is_empty() {
    []
  } else {
    remedies.find(studied, application.alternative_sites)
  }

  proof rules.no_pair_is_made_up(observatory, application.device, observatory.bands)
  proof study.quiet_means_measured(observatory, application.device)
  if offered.first() is some(remedy) {
    proof study.quiet_means_measured(observatory, remedy.applied_to(application.device))
  }

  Judgement {
    verdict: verdict(not failures.is_empty(), not offered.is_empty()),
    worst: checks.worst_of(all),
    gaps: gaps.find(indexed, IndexedDevice.new(application.device), failures),
    failures,
    remedies: offered,
    shielding: studied.needs(),
  }
}

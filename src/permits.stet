// Judges whether a device may operate. A user of the library starts here, with `judge`.
import ./checks { Check, Survey, protects }
import ./equipment { Device, Enclosure }
import ./gaps { Gap }
import ./observatory { Band, Observatory }
import ./paths { Position }
import ./shielding { Need }

pub data Site { name: Text, position: Position }

pub data Application { device: Device, alternative_sites: List<Site> = [] }

pub type Verdict = permit | permit_with_conditions | refuse

// A change that would let the device pass. What's none stays as it was proposed. An enclosure takes
// the place of the proposed one, and isn't added to it.
pub data Remedy { site: Site?, enclosure: Enclosure? }

// `worst`, `failures` and `gaps` describe the device as it was proposed.
pub data Judgement {
  verdict: Verdict,
  worst: Check,            // If nothing fails, it's the pair that's closest to its limit.
  failures: List<Check>,   // These are in the observatory's order, by band and then by dish.
  gaps: List<Gap>,         // What's missing, if any of the failures is unknown.
  remedies: List<Remedy>,  // Any one is enough. There are some only in a permit with conditions.
  shielding: List<Need>,   // There's one for each band, in order.
}

// Whether every band is protected at every dish.
pub spec fn is_quiet_enough(observatory: Observatory, device: Device) -> Bool {
  every band in observatory.bands { protects(observatory, device.source_in(band.mhz), band) }
}

spec fn failing_pairs(observatory: Observatory, bands: [Band], device: Device) -> [(Text, Text)] {
  bands.flat_map(
    band => checks.failing_in(observatory, device.source_in(band.mhz), band, observatory.dishes)
  )
}

spec fn are_surveys_of(surveys: [Survey], observatory: Observatory) -> Bool {
  surveys.size == observatory.bands.size and every i, band in observatory.bands {
    identical(surveys[i].observatory, observatory) and identical(surveys[i].band, band)
  }
}

fn check_all(observatory: Observatory, surveys: [Survey], device: Device) -> List<Check> {
  proved require are_surveys_of(surveys, observatory)
  claim result.size == observatory.bands.size * observatory.dishes.size
  claim result.all(each => each.passes()) == is_quiet_enough(observatory, device)
  claim checks.failing_names(result) == failing_pairs(observatory, observatory.bands, device)

  var all = List<Check>()
  for at, band in observatory.bands {
    invariant all.size == at * observatory.dishes.size
    invariant all.all(each => each.passes()) == every done in observatory.bands[..at] {
      protects(observatory, device.source_in(done.mhz), done)
    }

    invariant checks.failing_names(all)
      == failing_pairs(observatory, observatory.bands[..at], device)

    all.append(surveys[at].checks(device.source_in(band.mhz)))
  }

  all
}

// Returns the device as it would be with this remedy.
pub fn Remedy.applied_to(self, device: Device) -> Device {
  Device {
    ..device,
    position: @site?.position else device.position,
    enclosure: @enclosure else device.enclosure,
  }
}

fn passes(observatory: Observatory, surveys: [Survey], device: Device) -> Bool {
  proved require are_surveys_of(surveys, observatory)
  claim result == is_quiet_enough(observatory, device)

  for at, band in observatory.bands {
    if not surveys[at].admits(device.source_in(band.mhz)) { return false }
  }

  true
}

pub spec fn works(observatory: Observatory, device: Device, remedy: Remedy) -> Bool {
  is_quiet_enough(observatory, remedy.applied_to(device))
}

// Whether anything would pass at a site, where none stands for the proposed one.
spec fn has_remedy_at(observatory: Observatory, device: Device, site: Site?) -> Bool {
  works(observatory, device, Remedy { site, enclosure: none })
    or any enclosure in observatory.enclosures {
      works(observatory, device, Remedy { site, enclosure })
    }
}

// If the move is enough, there's no need to list enclosures with it.
fn remedies_at(
  observatory: Observatory,
  surveys: [Survey],
  device: Device,
  site: Site?,
) -> List<Remedy> {
  proved require are_surveys_of(surveys, observatory)
  claim every remedy in result { works(observatory, device, remedy) }
  claim result.is_empty() == not has_remedy_at(observatory, device, site)

  move = Remedy { site, enclosure: none }
  if passes(observatory, surveys, move.applied_to(device)) { return [move] }

  var found = List<Remedy>()
  for at, enclosure in observatory.enclosures {
    invariant every each in found { works(observatory, device, each) }
    invariant found.is_empty() == not any tried in observatory.enclosures[..at] {
      works(observatory, device, Remedy { site, enclosure: tried })
    }

    remedy = Remedy { site, enclosure }
    if passes(observatory, surveys, remedy.applied_to(device)) { found.push(remedy) }
  }

  found
}

pub spec fn has_remedy(observatory: Observatory, application: Application) -> Bool {
  has_remedy_at(observatory, application.device, none)
    or any site in application.alternative_sites {
      has_remedy_at(observatory, application.device, site)
    }
}

fn find_remedies(
  observatory: Observatory,
  surveys: [Survey],
  application: Application,
) -> List<Remedy> {
  proved require are_surveys_of(surveys, observatory)
  claim every remedy in result { works(observatory, application.device, remedy) }
  claim result.is_empty() == not has_remedy(observatory, application)

  device = application.device
  var found = remedies_at(observatory, surveys, device, none)
  for at, site in application.alternative_sites {
    invariant every each in found { works(observatory, device, each) }
    invariant found.is_empty()
      == not (has_remedy_at(observatory, device, none)
        or any tried in application.alternative_sites[..at] {
          has_remedy_at(observatory, device, tried)
        })

    found.append(remedies_at(observatory, surveys, device, site))
  }

  found
}

pub spec fn are_needs_of(
  needs: [Need],
  observatory: Observatory,
  bands: [Band],
  device: Device,
) -> Bool {
  needs.size == bands.size and every i, band in bands {
    identical(needs[i].band, band)
      and shielding.is_just_enough(needs[i], observatory, device.source_in(band.mhz))
  }
}

fn find_needs(observatory: Observatory, surveys: [Survey], device: Device) -> List<Need> {
  proved require are_surveys_of(surveys, observatory)
  claim are_needs_of(result, observatory, observatory.bands, device)

  var needs = List<Need>()
  for at, band in observatory.bands {
    invariant are_needs_of(needs, observatory, observatory.bands[..at], device)

    needs.push(shielding.need_in(surveys[at], device.source_in(band.mhz)))
  }

  needs
}

table verdict(has_failures: Bool, has_remedies: Bool) -> Verdict {
  false | _     => :permit
  true  | true  => :permit_with_conditions
  true  | false => :refuse
}

pub fn judge(observatory: Observatory, application: Application) -> Judgement {
  spec is_quiet = is_quiet_enough(observatory, application.device)

  claim (result.verdict == :permit) == is_quiet
  claim (result.verdict == :refuse) == (not is_quiet and not has_remedy(observatory, application))
  claim (result.verdict == :permit_with_conditions) == not result.remedies.is_empty()
  claim every remedy in result.remedies { works(observatory, application.device, remedy) }
  claim result.failures.map(each => (each.band.name, each.dish.name))
    == failing_pairs(observatory, observatory.bands, application.device)
  claim result.worst.passes() == result.failures.is_empty()
  claim every each in result.failures { not each.is_worse_than(result.worst) }
  claim are_needs_of(result.shielding, observatory, observatory.bands, application.device)

  surveys = observatory.bands.map(band => Survey.new(observatory, band))
  all = check_all(observatory, surveys, application.device)
  failures = all.filter(each => not each.passes())
  remedies: List<Remedy> = if failures.is_empty() {
    []
  } else {
    find_remedies(observatory, surveys, application)
  }

  Judgement {
    verdict: verdict(not failures.is_empty(), not remedies.is_empty()),
    worst: checks.worst_of(all),
    gaps: gaps.find(observatory, application.device, failures),
    failures,
    remedies,
    shielding: find_needs(observatory, surveys, application.device),
  }
}

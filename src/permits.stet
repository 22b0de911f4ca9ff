// Judges whether a device may operate. A user of the library starts here, with `judge`.
import ./checks { Check, Survey, protects }
import ./equipment { Device }
import ./observatory { Band, Observatory }

pub type Verdict = permit | refuse

// `worst` and `failures` describe the device as it was proposed.
pub data Judgement {
  verdict: Verdict,
  worst: Check,           // If nothing fails, it's the pair that's closest to its limit.
  failures: List<Check>,  // These are in the observatory's order, by band and then by dish.
}

// Whether every band is protected at every dish.
pub spec fn is_quiet_enough(observatory: Observatory, device: Device) -> Bool {
  every band in observatory.bands { protects(observatory, device.source_in(band.mhz), band) }
}

spec fn failing_pairs(observatory: Observatory, bands: [Band], device: Device) -> [(Text, Text)] {
  bands.flat_map(
    band => checks.failing_in(observatory, device.source_in(band.mhz), band, observatory.dishes)
  )
}

spec fn are_surveys_of(surveys: [Survey], observatory: Observatory) -> Bool {
  surveys.size == observatory.bands.size and every i, band in observatory.bands {
    identical(surveys[i].observatory, observatory) and identical(surveys[i].band, band)
  }
}

fn check_all(observatory: Observatory, surveys: [Survey], device: Device) -> List<Check> {
  proved require are_surveys_of(surveys, observatory)
  claim result.size == observatory.bands.size * observatory.dishes.size
  claim result.all(each => each.passes()) == is_quiet_enough(observatory, device)
  claim checks.failing_names(result) == failing_pairs(observatory, observatory.bands, device)

  var all = List<Check>()
  for at, band in observatory.bands {
    invariant all.size == at * observatory.dishes.size
    invariant all.all(each => each.passes()) == every done in observatory.bands[..at] {
      protects(observatory, device.source_in(done.mhz), done)
    }

    invariant checks.failing_names(all)
      == failing_pairs(observatory, observatory.bands[..at], device)

    all.append(surveys[at].checks(device.source_in(band.mhz)))
  }

  all
}

pub fn judge(observatory: Observatory, device: Device) -> Judgement {
  claim (result.verdict == :permit) == is_quiet_enough(observatory, device)
  claim result.failures.map(each => (each.band.name, each.dish.name))
    == failing_pairs(observatory, observatory.bands, device)
  claim result.worst.passes() == result.failures.is_empty()
  claim every each in result.failures { not each.is_worse_than(result.worst) }

  surveys = observatory.bands.map(band => Survey.new(observatory, band))
  all = check_all(observatory, surveys, device)
  failures = all.filter(each => not each.passes())
  Judgement {
    verdict: if failures.is_empty() { :permit } else { :refuse },
    worst: checks.worst_of(all),
    failures,
  }
}

// Finds the permitted devices whose rehousing would let a refused device in.
import ./breakdown { Breakdown }
import ./equipment { Enclosure }
import ./indexed { IndexedDevice, IndexedObservatory }
import ./observatory { Observatory }
import ./permits { Application, Judgement, Verdict }
import ./power { Rounded }
import ./ranking { most_named }
import ./remedies { Remedy, Site }
import ./study { Study }

// `refits` is none unless the judgement is a refusal.
pub data Advice { judgement: Judgement, refits: Refits? }

// If there are no devices, no single refit would do.
pub data Refits {
  devices: List<DeviceRefits>,  // Five at most, from the largest margin down.
  has_more: Bool,               // Whether other devices have a refit too.
}

// `index` is the device's among the permitted ones. The refits are in the order of the enclosures.
pub data DeviceRefits { index: Size, name: Text, refits: List<Refit> }

// What the application would get, once a permitted device is in this enclosure and not its own.
pub data Refit {
  enclosure: Enclosure,
  verdict: Verdict,
  remedies: List<Remedy>,
  margin: Rounded,  // How many dB under the limit the permitted equipment would be, at its fullest.
}

pub fn make_room(observatory: Observatory, application: Application) -> Advice {
  judgement = permits.judge(observatory, application)
  if judgement.verdict != :refuse { return Advice { judgement, refits: none } }

  all = find_all(observatory, application)
  order = ranking.largest_first(all.map(device => device.largest_margin()))
  devices = order.first_items(most_named).map(at => all[at])
  Advice { judgement, refits: Refits { devices, has_more: all.size > most_named } }
}

fn DeviceRefits.largest_margin(self) -> Rounded {
  @refits.map(refit => refit.margin).max() else panic("a device is only listed with a refit")
}

// Returns each device that has a refit, in the observatory's order.
fn find_all(observatory: Observatory, application: Application) -> List<DeviceRefits> {
  indexed = IndexedObservatory.new(observatory)
  studied = Study.new(indexed, application.device)
  breakdowns = observatory.bands.map(band => Breakdown.new(indexed, band))

  // One copy is changed and changed back, since all the readings are too much to copy each time.
  var changed = copy observatory, found = List<DeviceRefits>()
  for index, device in observatory.permitted {
    var refits = List<Refit>()
    for enclosure in observatory.enclosures {
      changed.permitted[index].enclosure = enclosure
      refitted = study_again(studied, breakdowns, changed, index)
      if outcome_of(refitted, enclosure, application.alternative_sites) is some(refit) {
        refits.push(refit)
      }
    }

    changed.permitted[index].enclosure = device.enclosure
    if not refits.is_empty() {
      found.push(DeviceRefits { index, name: device.name, refits })
    }
  }

  found
}

// Studies the same applicant at an observatory in which only the device at this index has changed.
fn study_again(
  studied: Study,
  breakdowns: [Breakdown],
  changed: Observatory,
  index: Size,
) -> Study {
  device = IndexedDevice.new(changed.permitted[index])
  surveys = breakdowns.map(each => each.survey_of(changed, index, device.source_in(each.band)))
  studied.moved_to(changed, surveys)
}

// Returns none if the application would still be refused.
fn outcome_of(refitted: Study, enclosure: Enclosure, sites: [Site]) -> Refit? {
  if refitted.passes(refitted.device.position, refitted.device.enclosure) {
    return Refit { enclosure, verdict: :permit, remedies: [], margin: refitted.margin() }
  }

  offered = remedies.find(refitted, sites)
  if offered.is_empty() { return none }
  Refit {
    enclosure,
    verdict: :permit_with_conditions,
    remedies: offered,
    margin: refitted.margin(),
  }
}

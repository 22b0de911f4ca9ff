// A judgement as it's handed out, with names in place of records and decibels in place of power.
import json { Json }
import ./checks { Check, Outcome }
import ./gaps { Gap }
import ./paths { Position }
import ./permits { Judgement, Verdict }
import ./power { Dbm, Rounded }
import ./refits { Advice }
import ./remedies
import ./rules
import ./shielding { Needed }
import ./spectrum { Span }

pub data Report {
  device: Text,
  verdict: Verdict,
  worst: Pair,
  failures: List<Pair>,
  missing: List<Gap>,
  shielding: List<Shielding>,  // It leaves out the bands that need none.
  remedies: List<Remedy>,
  make_room: Refits? = none,  // It's only there if it was asked for, and the verdict is to refuse.
}

// One band at one dish. A level is none if it isn't known.
pub data Pair {
  dish: Text,
  band: Text,
  mhz: Span,
  outcome: Outcome,
  limit_dbm: Dbm,  // It's the dish's own.
  device_dbm: Rounded?,
  total_dbm: Rounded?,
  excess_db: Rounded?,  // It's negative if the total is under the limit.
}

pub data Shielding { band: Text, mhz: Span, db: Needed? }

// `position` is the site's, and is none if the device stays where it was proposed.
pub data Remedy { site: Text?, position: Position?, enclosure: Text? }

// If there are no devices, no single refit would do.
pub data Refits { devices: List<DeviceRefits>, has_more: Bool }
pub data DeviceRefits { name: Text, refits: List<Refit> }
pub data Refit { enclosure: Text, margin_db: Rounded, verdict: Verdict, remedies: List<Remedy> }

pub Report is Json
Pair is Json { writes_null = true }
Shielding is Json { writes_null = true }
Remedy is Json { writes_null = true }

// Whether a level is given exactly when its power is known, and is that power in decibels.
spec fn is_level_of(level: Rounded?, known: F64?) -> Bool {
  if known is some(ratio) {
    level is some(db) and db == power.to_decibels(ratio)
  } else {
    level is none
  }
}

spec fn shows(pair: Pair, checked: Check) -> Bool {
  opaque

  pair.dish == checked.dish.name
    and pair.band == checked.band.name
    and pair.mhz == checked.band.mhz
    and pair.outcome == checked.outcome
    and rules.is_limit_of(pair.limit_dbm, checked)
    and is_level_of(pair.device_dbm, checked.proposed)
    and if checked.permitted is some(existing) and checked.proposed is some(added) {
      is_level_of(pair.total_dbm, existing + added)
        and is_level_of(pair.excess_db, rules.share_of_limit(checked))
    } else {
      pair.total_dbm is none and pair.excess_db is none
    }
}

spec fn shows_remedy(shown: Remedy, remedy: remedies.Remedy) -> Bool {
  shown.site == remedy.site?.name
    and identical(shown.position, remedy.site?.position)
    and shown.enclosure == remedy.enclosure?.name
}

pub fn Report.new(device: Str, judgement: Judgement) -> Report {
  spec needs = judgement.shielding.filter(need => not (need.db is some(db) and db.units == 0))

  claim result.verdict == judgement.verdict
  claim result.device == device and result.missing == judgement.gaps
  claim shows(result.worst, judgement.worst)
  claim result.failures.size == judgement.failures.size
    and every i, failure in judgement.failures { shows(result.failures[i], failure) }

  claim result.shielding.size == needs.size and every i, need in needs {
    result.shielding[i].band == need.band.name
      and result.shielding[i].mhz == need.band.mhz
      and result.shielding[i].db == need.db
  }

  claim result.remedies.size == judgement.remedies.size
    and every i, remedy in judgement.remedies { shows_remedy(result.remedies[i], remedy) }

  Report {
    device,
    verdict: judgement.verdict,
    worst: Pair.new(judgement.worst),
    failures: judgement.failures.map(each => Pair.new(each)),
    missing: judgement.gaps,
    shielding: judgement.shielding
      .filter(need => need.db != 0)
      .map(need => Shielding { band: need.band.name, mhz: need.band.mhz, db: need.db }),
    remedies: judgement.remedies.map(each => Remedy.new(each)),
  }
}

spec fn shows_refit(shown: Refit, refit: refits.Refit) -> Bool {
  opaque

  shown.enclosure == refit.enclosure.name
    and shown.margin_db == refit.margin
    and shown.verdict == refit.verdict
    and shown.remedies.size == refit.remedies.size
    and every i, remedy in refit.remedies { shows_remedy(shown.remedies[i], remedy) }
}

spec fn shows_offer(shown: DeviceRefits, offer: refits.DeviceRefits) -> Bool {
  opaque

  shown.name == offer.name
    and shown.refits.size == offer.refits.size
    and every i, refit in offer.refits { shows_refit(shown.refits[i], refit) }
}

// The judgement's report, with the refits added if there's a refusal.
pub fn Report.of_advice(device: Str, advice: Advice) -> Report {
  claim identical(Report { ..result, make_room: none }, Report.new(device, advice.judgement))
  claim (result.make_room is none) == (advice.refits is none)
  claim if result.make_room is some(shown) and advice.refits is some(found) {
    shown.has_more == found.has_more
      and shown.devices.size == found.devices.size
      and every i, offer in found.devices { shows_offer(shown.devices[i], offer) }
  }

  make_room = advice.refits.map(found => Refits {
    devices: found.devices.map(each => DeviceRefits.new(each)),
    has_more: found.has_more,
  })

  Report { ..Report.new(device, advice.judgement), make_room }
}

fn DeviceRefits.new(offer: refits.DeviceRefits) -> DeviceRefits {
  claim shows_offer(result, offer)

  DeviceRefits { name: offer.name, refits: offer.refits.map(refit => Refit.new(refit)) }
}

fn Refit.new(refit: refits.Refit) -> Refit {
  claim shows_refit(result, refit)

  Refit {
    enclosure: refit.enclosure.name,
    margin_db: refit.margin,
    verdict: refit.verdict,
    remedies: refit.remedies.map(each => Remedy.new(each)),
  }
}

fn Remedy.new(remedy: remedies.Remedy) -> Remedy {
  Remedy {
    site: remedy.site?.name,
    position: remedy.site?.position,
    enclosure: remedy.enclosure?.name,
  }
}

fn Pair.new(checked: Check) -> Pair {
  claim shows(result, checked)

  total = checked.total()
  Pair {
    dish: checked.dish.name,
    band: checked.band.name,
    mhz: checked.band.mhz,
    outcome: checked.outcome,
    limit_dbm: checked.reported_limit(),
    device_dbm: checked.proposed.map(own => power.to_decibels(own)),
    total_dbm: total.map(sum => power.to_decibels(sum)),
    excess_db: total.map(_ => power.to_decibels(checked.known_share())),
  }
}

pub fn Report.to_json(self) -> Text { json.pretty(json.encode(self)) + "\n" }

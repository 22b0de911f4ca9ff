// An audit as it's handed out, with names in place of records and decibels in place of power.
import json { Json }
import ./audits { Audit, BandAudit, Contribution, DishAudit }
import ./checks { Check, Outcome }
import ./gaps { Gap }
import ./power { Dbm, Rounded }
import ./rules
import ./spectrum { Span }

pub data AuditReport {
  has_room: Bool,  // Whether every band has, at every dish.
  bands: List<Band>,
  failures: List<Pair>,
  missing: List<Gap>,
}

pub data Band {
  worst: Pair,
  room_dbm: Rounded?,
  devices: List<Device>,
  others: Others?,
  // It's none if there's no room, or if the worst dish leaves just that.
  room_set_by: Dish? = none,
}

pub data Dish { pair: Pair, devices: List<Device>, others: Others? }

// One band at one dish. The total is none if it isn't known, or if nothing is permitted.
pub data Pair {
  dish: Text,
  band: Text,
  mhz: Span,
  outcome: Outcome,
  limit_dbm: Dbm,  // It's the dish's own.
  total_dbm: Rounded?,
}

pub data Device { name: Text, dbm: Rounded, percent_of_limit: F64 }
pub data Others { count: Size, total_dbm: Rounded }

pub AuditReport is Json
Band is Json { writes_null = true }
Dish is Json { writes_null = true }
Pair is Json { writes_null = true }

spec fn shows(pair: Pair, checked: Check) -> Bool {
  pair.dish == checked.dish.name
    and pair.band == checked.band.name
    and pair.mhz == checked.band.mhz
    and pair.outcome == checked.outcome
    and rules.is_limit_of(pair.limit_dbm, checked)
    and if checked.permitted is some(total) and total != 0.0 {
      pair.total_dbm is some(db) and db == power.to_decibels(total)
    } else {
      pair.total_dbm is none
    }
}

spec fn shows_band(band: Band, audited: BandAudit) -> Bool {
  shows(band.worst, audited.worst)
    and band.room_dbm == audited.room
    and if audited.room_set_by is some(setter) {
      band.room_set_by is some(shown) and shows(shown.pair, setter.pair)
    } else {
      band.room_set_by is none
    }
}

pub fn AuditReport.new(audit: Audit) -> AuditReport {
  claim result.has_room == audit.failures.is_empty() and result.missing == audit.gaps
  claim result.bands.size == audit.bands.size
    and every i, band in audit.bands { shows_band(result.bands[i], band) }

  claim result.failures.size == audit.failures.size
    and every i, failure in audit.failures { shows(result.failures[i], failure) }

  AuditReport {
    has_room: audit.has_room(),
    bands: audit.bands.map(each => Band.new(each)),
    failures: audit.failures.map(each => Pair.new(each)),
    missing: audit.gaps,
  }
}

fn Band.new(audited: BandAudit) -> Band {
  (devices, others) = shown_at(audited.worst, audited.largest, audited.others)
  Band {
    worst: Pair.new(audited.worst),
    room_dbm: audited.room,
    devices,
    others,
    room_set_by: audited.room_set_by.map(setter => Dish.new(setter)),
  }
}

fn Dish.new(audited: DishAudit) -> Dish {
  (devices, others) = shown_at(audited.pair, audited.largest, audited.others)
  Dish { pair: Pair.new(audited.pair), devices, others }
}

fn shown_at(
  pair: Check,
  largest: [Contribution],
  others: audits.Others?,
) -> (List<Device>, Others?) {
  (largest.map(each => Device.new(each, pair)), others.map(rest => Others.new(rest)))
}

fn Device.new(part: Contribution, pair: Check) -> Device {
  Device {
    name: part.device,
    dbm: power.to_decibels(part.power),
    percent_of_limit: power.to_percent(part.power / pair.limit()),
  }
}

fn Others.new(rest: audits.Others) -> Others {
  Others { count: rest.count, total_dbm: power.to_decibels(rest.power) }
}

fn Pair.new(checked: Check) -> Pair {
  // No device is silent, so the total is zero only if there are none.
  total: F64? = if checked.permitted == 0.0 { none } else { checked.permitted }
  Pair {
    dish: checked.dish.name,
    band: checked.band.name,
    mhz: checked.band.mhz,
    outcome: checked.outcome,
    limit_dbm: checked.reported_limit(),
    total_dbm: total.map(sum => power.to_decibels(sum)),
  }
}

pub fn AuditReport.to_json(self) -> Text { json.pretty(json.encode(self)) + "\n" }

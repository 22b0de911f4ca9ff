// A judgement as it's handed out, with names in place of records and decibels in place of power.
import json { Json }
import ./checks { Check, Outcome }
import ./gaps { Gap }
import ./permits { Judgement, Verdict }
import ./power { Dbm, Rounded }
import ./shielding { Needed }
import ./spectrum { Span }

pub data Report {
  device: Text,
  verdict: Verdict,
  worst: Pair,
  failures: List<Pair>,
  missing: List<Gap>,
  shielding: List<Shielding>,  // It leaves out the bands that need none.
  remedies: List<Remedy>,
}

// One band at one dish. A level is none if it isn't known.
pub data Pair {
  dish: Text,
  band: Text,
  mhz: Span,
  outcome: Outcome,
  limit_dbm: Dbm,
  device_dbm: Rounded?,
  total_dbm: Rounded?,
  excess_db: Rounded?,  // It's negative if the total is under the limit.
}

pub data Shielding { band: Text, mhz: Span, db: Needed? }
pub data Remedy { site: Text?, enclosure: Text? }

pub Report is Json
Pair is Json { writes_null = true }
Shielding is Json { writes_null = true }
Remedy is Json { writes_null = true }

pub fn Report.new(device: Str, judgement: Judgement) -> Report {
  claim result.verdict == judgement.verdict

  Report {
    device,
    verdict: judgement.verdict,
    worst: Pair.new(judgement.worst),
    failures: judgement.failures.map(each => Pair.new(each)),
    missing: judgement.gaps,
    shielding: judgement.shielding
      .filter(need => need.db != 0)
      .map(need => Shielding { band: need.band.name, mhz: need.band.mhz, db: need.db }),
    remedies: judgement.remedies.map(each => Remedy {
      site: each.site?.name,
      enclosure: each.enclosure?.name,
    }),
  }
}

fn Pair.new(checked: Check) -> Pair {
  total = checked.total()
  Pair {
    dish: checked.dish.name,
    band: checked.band.name,
    mhz: checked.band.mhz,
    outcome: checked.outcome,
    limit_dbm: checked.band.limit_dbm,
    device_dbm: checked.proposed.map(own => power.to_decibels(own)),
    total_dbm: total.map(sum => power.to_decibels(sum)),
    excess_db: total.map(_ => power.to_decibels(checked.known_share())),
  }
}

pub fn Report.to_json(self) -> Text { json.pretty(json.encode(self)) + "\n" }

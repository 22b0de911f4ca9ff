// Writes a random case as two files, and compares the reports that staff would get with the model.
import json { Json }
import ./answers { report_on }
import ./equipment { Device }
import ./input
import ./input_files { application_file, observatory_file }
import ./judgement_text
import ./model { Condition, ModelPair }
import ./observatory { Observatory }
import ./permits { Application }
import ./random_sites { Dishes, Grain, some_case }
import ./report { Report }
import ./spectrum { Span }

fn report_from_files(world: Observatory, application: Application) -> Report {
  observatory = input.read_observatory(observatory_file(world))
  report_on(observatory, input.read_application(application_file(application), observatory))
}

// The JSON report, as another program would read it.
data Printed is Json {
  device: Text,
  verdict: Text,
  worst: Row,
  failures: List<Row>,
  missing: List<Missing>,
  shielding: List<Need>,
  remedies: List<Condition>,
}

data Row {
  dish: Text,
  band: Text,
  mhz: Span,
  outcome: Text,
  limit_dbm: F64,
  device_dbm: F64?,
  total_dbm: F64?,
  excess_db: F64?,
}

pub data Missing { type: Text, device: Text = "", band: Text = "", dish: Text = "" }
data Need { band: Text, mhz: Span, db: F64? }

pub fn Missing.in_words(self) -> Text {
  match @type {
    "unmeasured" => "{@device} isn't measured across all of {@band}"
    "no_loss_table" => "the loss tables don't cover all of {@band}"
    "too_close" => "{@device} is closer to dish {@dish} than a loss table reaches"
    else => panic("there are three kinds of gap")
  }
}

// Expects a share of the level `whole` to be shown in decibels, rounded up to a hundredth. The two
// small margins are for a float's error, and don't let an exact 20 dB be shown as 20.01.
pub fn expect_level(shown: F64?, share: F64?, whole: F64) {
  expect (shown is none) == (share is none)
  if shown is some(db) and share is some(ratio) {
    exact = whole + 10.0 * ratio.log10()
    expect exact - 1e-11 <= db < exact + 0.01 - 1e-12
  }
}

// A lowered limit is shown to the nearest hundredth, and any other as it was given.
pub fn expect_limit(shown: F64, pair: ModelPair) {
  if pair.dish.stricter_db == 0.0 {
    expect shown == pair.band.limit_dbm
  } else {
    expect shown == pair.limit_dbm().to_fixed(2).to_float()
  }
}

fn expect_row(row: Row, pair: ModelPair) {
  expect (row.band, row.dish, row.outcome[..]) == (pair.band.name, pair.dish.name, pair.outcome())
  expect row.mhz == pair.band.mhz
  expect_limit(row.limit_dbm, pair)
  expect_level(row.device_dbm, pair.own, pair.limit_dbm())
  expect_level(row.total_dbm, pair.total, pair.limit_dbm())
  expect_level(row.excess_db, pair.total, 0.0)
}

fn expect_needs(needs: [Need], world: Observatory, device: Device) {
  bands = world.bands.filter(band => not model.passes_with(world, device, band, 0.0))
  expect needs.map(need => (need.band, need.mhz)) == bands.map(band => (band.name, band.mhz))
  for i, band in bands {
    if needs[i].db is some(db) {
      expect model.passes_with(world, device, band, db)
      expect not model.passes_with(world, device, band, db - 0.01)
    } else {
      expect not model.passes_with(world, device, band, 1000.0)
    }
  }
}

fn expect_json_agrees(printed: Printed, world: Observatory, application: Application) {
  pairs = model.pairs_of(world, application.device, world.bands)
  failing = pairs.filter(pair => not pair.passes())
  expect printed.device == application.device.name and printed.failures.size == failing.size
  for i, pair in failing { expect_row(printed.failures[i], pair) }
  expect_row(printed.worst, model.worst_among(pairs))
  expect printed.missing.map(gap => gap.in_words()).sorted()
    == model.gaps_of(world, [application.device]).keys().sorted()
  expect_needs(printed.shielding, world, application.device)

  offered = model.conditions_of(world, application)
  expect printed.remedies == offered
  expect printed.verdict
    == if failing.is_empty() {
      "permit"
    } else if offered.is_empty() {
      "refuse"
    } else {
      "permit_with_conditions"
    }
}

// The text is checked against the JSON, once that has been checked against the model.

table reason(outcome: Str) -> Str {
  "over_limit"   => "over the limit"
  "already_full" => "permitted equipment leaves no room"
  else           => "data is missing"
}

fn figure(known: F64?) -> Text {
  if known is some(db) { db.to_fixed(2) } else { "unknown" }
}

fn section(title: Text, items: [Text]) -> List<Text> {
  if items.is_empty() { [] } else { [""] + [title] + items }
}

fn expected_lines(printed: Printed) -> List<Text> {
  worst = printed.worst
  how_bad = match worst.excess_db {
    none => "where data is missing"
    some(db) =>
      "{figure(db.abs())} dB {if printed.verdict == "permit" { "under" } else { "over" }} the limit"
  }

  var rows = printed.failures.map(row => {
    levels =
      [row.device_dbm, row.total_dbm, some(row.limit_dbm), row.excess_db].map(db => figure(db))
    "{row.dish} {row.band} {levels.join(" ")} {reason(row.outcome)}"
  })

  if not rows.is_empty() {
    rows.insert(0, "Dish Band Device dBm Total dBm Limit dBm Excess dB Why")
  }

  needs = printed.shielding.map(need => {
    amount = if need.db is none { "no shielding would pass" } else { "{figure(need.db)} dB" }
    "{need.band} ({need.mhz}): {amount}"
  })

  conditions = printed.remedies.map(each => {
    site = each.site else return "house it in {each.enclosure else ""}"
    to = each.position else panic("a site has a position")
    move =
      "move it to east {to.east_m.without_exponent()} m, north {to.north_m.without_exponent()} m"
    enclosure = each.enclosure else return "{move} (site \"{site}\")"
    "{move} and house it in {enclosure} (site \"{site}\")"
  })

  var lines: List<Text> = [
    "{printed.verdict.upper_ascii().replace("_", " ")}: {printed.device}",
    "Worst: dish {worst.dish}, {worst.band} ({worst.mhz}), {how_bad}",
  ]
  lines += section("Failing as proposed:", rows)
  lines += section("Missing data:", printed.missing.map(gap => gap.in_words()))
  lines += section("Shielding needed at the proposed site, in all:", needs)
  lines += section("Permitted on any one of these conditions:", conditions)
  if printed.verdict == "refuse" { lines += ["", "No listed enclosure or site would pass."] }
  lines
}

fn expect_reports_agree(seed: Int, grain: Grain, dishes: Dishes) {
  (world, application) = some_case(seed, grain, dishes)
  judged = report_from_files(world, application)
  printed = json.decode_strict<Printed>(judged.to_json())
  expect_json_agrees(printed, world, application)

  // The examples in judgement_text.tests check how the columns are spaced.
  expect judgement_text.write(judged).lines().map(line => line.words().list().join(" "))
    == expected_lines(printed)
}

test "both reports agree with the model" (seed: Int, grain: Grain, dishes: Dishes) {
  expect_reports_agree(seed, grain, dishes)
}

test "they agree on the cases that are known to reach every verdict and outcome" {
  grain = each(Grain.all)
  dishes = each(Dishes.all)
  for seed in 0..500 { expect_reports_agree(seed, grain, dishes) }
}

// Writes a report for a person to read.
import printf
import unicode
import ./checks { Outcome }
import ./gaps { Gap }
import ./permits { Verdict }
import ./power { Rounded }
import ./report { Pair, Remedy, Report, Shielding }

table heading(verdict: Verdict) -> Str {
  :permit                 => "PERMIT"
  :permit_with_conditions => "PERMIT WITH CONDITIONS"
  :refuse                 => "REFUSE"
}

table describe(outcome: Outcome) -> Str {
  :within_limit => "within the limit"
  :over_limit   => "over the limit"
  :already_full => "permitted equipment leaves no room"
  :unknown      => "data is missing"
}

pub fn write(report: Report) -> Text {
  var lines =
    ["{heading(report.verdict)}: {report.device}", worst_line(report.worst)].map(line => line)
  add_section(edit lines, "Failing as proposed:", failure_table(report.failures))
  add_section(edit lines, "Missing data:", report.missing.map(gap => gap_line(gap)))
  add_section(
    edit lines,
    "Shielding needed at the proposed site, in all:",
    report.shielding.map(need => shielding_line(need)),
  )
  add_section(
    edit lines,
    "Permitted on any one of these conditions:",
    report.remedies.map(remedy => remedy_line(remedy)),
  )
  if report.verdict == :refuse { lines += ["", "No listed enclosure or site would pass."] }

  // Names come from the applicant, and mustn't be able to add a line or to move the cursor.
  lines.map(line => printf.replace_control_chars(line) + "\n").join("")
}

fn add_section(edit lines: List<Text>, title: Str, items: [Text]) {
  if items.is_empty() { return }
  lines += ["", title]
  for item in items { lines.push("  {item}") }
}

fn worst_line(pair: Pair) -> Text {
  place = "Worst: dish {pair.dish}, {pair.band} ({pair.mhz})"
  excess = pair.excess_db else return "{place}, where {describe(pair.outcome)}"
  "{place}, {excess.abs()} dB {if pair.outcome == :within_limit { "under" } else { "over" }} the limit"
}

fn failure_table(failures: [Pair]) -> List<Text> {
  if failures.is_empty() { return [] }

  var rows: List<List<Text>> = [
    ["Dish", "Band", "Device dBm", "Total dBm", "Limit dBm", "Excess dB", "Why"],
  ]
  for pair in failures {
    rows.push([
      pair.dish,
      pair.band,
      level(pair.device_dbm),
      level(pair.total_dbm),
      pair.limit_dbm.to_fixed(2),
      level(pair.excess_db),
      describe(pair.outcome),
    ])
  }

  unicode.format_table(rows, [:left, :left, :right, :right, :right, :right])
    .lines()
    .map(line => "{line}")
}

fn level(known: Rounded?) -> Text {
  if known is some(db) { db.text() } else { "unknown" }
}

fn gap_line(gap: Gap) -> Text {
  match gap {
    :unmeasured(it) => "{it.device} isn't measured across all of {it.band}"
    :no_loss_table(it) => "the loss tables don't cover all of {it.band}"
    :too_close(it) => "{it.device} is closer to dish {it.dish} than a loss table reaches"
  }
}

fn shielding_line(need: Shielding) -> Text {
  amount = if need.db is some(db) { "{db} dB" } else { "no shielding would pass" }
  "{need.band} ({need.mhz}): {amount}"
}

fn remedy_line(remedy: Remedy) -> Text {
  var steps = List<Text>()
  if remedy.site is some(site) { steps.push("move it to {site}") }
  if remedy.enclosure is some(enclosure) { steps.push("house it in {enclosure}") }
  steps.join(" and ")
}

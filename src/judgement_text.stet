// Writes a judgement's report for a person to read.
import ./condition_text
import ./permits { Verdict }
import ./plain_text { add_section, describe, gap_line, level, table_lines, to_page }
import ./refit_text
import ./report { Pair, Report, Shielding }

table heading(verdict: Verdict) -> Str {
  :permit                 => "PERMIT"
  :permit_with_conditions => "PERMIT WITH CONDITIONS"
  :refuse                 => "REFUSE"
}

pub fn write(report: Report) -> Text {
  var lines: List<Text> = ["{heading(report.verdict)}: {report.device}", worst_line(report.worst)]
  add_section(edit lines, "Failing as proposed:", failure_table(report.failures))
  add_section(edit lines, "Missing data:", report.missing.map(gap => gap_line(gap)))
  add_section(
    edit lines,
    "Shielding needed at the proposed site, in all:",
    report.shielding.map(need => shielding_line(need)),
  )
  add_section(
    edit lines,
    "Permitted on any one of these conditions:",
    report.remedies.map(remedy => condition_text.line(remedy)),
  )
  if report.verdict == :refuse { lines += ["", "No listed enclosure or site would pass."] }
  if report.make_room is some(refits) { refit_text.add_refits(edit lines, refits, report.device) }

  to_page(lines)
}

fn worst_line(pair: Pair) -> Text {
  place = "Worst: dish {pair.dish}, {pair.band} ({pair.mhz})"
  excess = pair.excess_db else return "{place}, where {describe(pair.outcome)}"
  "{place}, {excess.abs()} dB {if pair.outcome == :within_limit { "under" } else { "over" }} the limit"
}

fn failure_table(failures: [Pair]) -> List<Text> {
  if failures.is_empty() { return [] }

  var rows: List<List<Text>> = [
    ["Dish", "Band", "Device dBm", "Total dBm", "Limit dBm", "Excess dB", "Why"],
  ]
  for pair in failures {
    rows.push([
      pair.dish,
      pair.band,
      level(pair.device_dbm),
      level(pair.total_dbm),
      pair.limit_dbm.to_fixed(2),
      level(pair.excess_db),
      describe(pair.outcome),
    ])
  }

  table_lines(rows, [:left, :left, :right, :right, :right, :right])
}

fn shielding_line(need: Shielding) -> Text {
  amount = if need.db is some(db) { "{db} dB" } else { "no shielding would pass" }
  "{need.band} ({need.mhz}): {amount}"
}

// Writes a report for a person to read.
import printf
import unicode
import ./audit_report { AuditReport }
import ./checks { Outcome }
import ./gaps { Gap }
import ./paths { Coordinate }
import ./permits { Verdict }
import ./power { Rounded }
import ./report { Pair, Refit, Refits, Remedy, Report, Shielding }

table heading(verdict: Verdict) -> Str {
  :permit                 => "PERMIT"
  :permit_with_conditions => "PERMIT WITH CONDITIONS"
  :refuse                 => "REFUSE"
}

table describe(outcome: Outcome) -> Str {
  :within_limit => "within the limit"
  :over_limit   => "over the limit"
  :already_full => "permitted equipment leaves no room"
  :unknown      => "data is missing"
}

pub fn write(report: Report) -> Text {
  var lines =
    ["{heading(report.verdict)}: {report.device}", worst_line(report.worst)].map(line => line)
  add_section(edit lines, "Failing as proposed:", failure_table(report.failures))
  add_section(edit lines, "Missing data:", report.missing.map(gap => gap_line(gap)))
  add_section(
    edit lines,
    "Shielding needed at the proposed site, in all:",
    report.shielding.map(need => shielding_line(need)),
  )
  add_section(
    edit lines,
    "Permitted on any one of these conditions:",
    report.remedies.map(remedy => remedy_line(remedy)),
  )
  if report.verdict == :refuse { lines += ["", "No listed enclosure or site would pass."] }
  if report.make_room is some(refits) { add_refits(edit lines, refits, report.device) }

  to_page(lines)
}

// Names come from the applicant, and mustn't be able to add a line or to move the cursor.
fn to_page(lines: [Text]) -> Text {
  lines.map(line => printf.replace_control_chars(line) + "\n").join("")
}

fn add_section(edit lines: List<Text>, title: Str, items: [Text]) {
  if items.is_empty() { return }
  lines += ["", title]
  for item in items { lines.push("  {item}") }
}

fn worst_line(pair: Pair) -> Text {
  place = "Worst: dish {pair.dish}, {pair.band} ({pair.mhz})"
  excess = pair.excess_db else return "{place}, where {describe(pair.outcome)}"
  "{place}, {excess.abs()} dB {if pair.outcome == :within_limit { "under" } else { "over" }} the limit"
}

fn failure_table(failures: [Pair]) -> List<Text> {
  if failures.is_empty() { return [] }

  var rows: List<List<Text>> = [
    ["Dish", "Band", "Device dBm", "Total dBm", "Limit dBm", "Excess dB", "Why"],
  ]
  for pair in failures {
    rows.push([
      pair.dish,
      pair.band,
      level(pair.device_dbm),
      level(pair.total_dbm),
      pair.limit_dbm.to_fixed(2),
      level(pair.excess_db),
      describe(pair.outcome),
    ])
  }

  table_lines(rows, [:left, :left, :right, :right, :right, :right])
}

fn table_lines(rows: [List<Text>], alignments: [unicode.Align]) -> List<Text> {
  unicode.format_table(rows, alignments).lines().map(line => "{line}")
}

fn level(known: Rounded?) -> Text {
  if known is some(db) { db.text() } else { "unknown" }
}

fn gap_line(gap: Gap) -> Text {
  match gap {
    :unmeasured(it) => "{it.device} isn't measured across all of {it.band}"
    :no_loss_table(it) => "the loss tables don't cover all of {it.band}"
    :too_close(it) => "{it.device} is closer to dish {it.dish} than a loss table reaches"
  }
}

fn shielding_line(need: Shielding) -> Text {
  amount = if need.db is some(db) { "{db} dB" } else { "no shielding would pass" }
  "{need.band} ({need.mhz}): {amount}"
}

// The applicant chooses a site's name, so it comes last and in quotes, where it can't read as a
// step.
fn remedy_line(remedy: Remedy) -> Text {
  var steps = List<Text>()
  if remedy.position is some(to) {
    steps.push("move it to east {metres(to.east_m)}, north {metres(to.north_m)}")
  } else if remedy.site is not none {
    steps.push("move it")  // A report that was saved as JSON by an older version has no position.
  }

  if remedy.enclosure is some(enclosure) { steps.push("house it in {enclosure}") }
  site = remedy.site else return steps.join(" and ")
  "{steps.join(" and ")} (site {quoted(site)})"
}

// It isn't rounded, since a millimetre can change the loss.
fn metres(along: Coordinate) -> Text {
  if along == 0.0 { "0 m" } else { "{along.without_exponent()} m" }  // Zero has no sign.
}

fn quoted(name: Str) -> Text { `"` + name.replace(`\`, `\\`).replace(`"`, `\"`) + `"` }

fn add_refits(edit lines: List<Text>, refits: Refits, applicant: Str) {
  if refits.devices.is_empty() {
    lines += ["", "No single refit of a permitted device would do."]
    return
  }

  lines += ["", "Any one of these refits would make room."]
  for device in refits.devices {
    items = device.refits.flat_map(refit => refit_lines(refit, applicant))
    add_section(edit lines, "Refit {device.name}, where it stands:", items)
  }

  lines += [
    "",
    if refits.has_more {
      "Other devices have a refit too."
    } else {
      "No other device has a refit."
    },
    "The application stays refused until a refit has been made and recorded.",
  ]
}

fn refit_lines(refit: Refit, applicant: Str) -> List<Text> {
  lead = "in {refit.enclosure} (margin {refit.margin_db} dB), which would permit {applicant}"
  if refit.verdict == :permit { return [lead] }

  ["{lead} on any one of these conditions:"]
    + refit.remedies.map(remedy => "  {remedy_line(remedy)}")
}

pub fn write_audit(report: AuditReport) -> Text {
  finding = if report.has_room { "every band has" } else { "not every band has" }
  var lines: List<Text> = ["AUDIT: {finding} room at every dish"]
  for band in report.bands {
    lines += ["", "{band.worst.band} ({band.worst.mhz}), worst at dish {band.worst.dish}:"]
    for line in band_lines(band) { lines.push("  {line}") }
  }

  add_section(edit lines, "Full or unknown:", no_room_table(report.failures))
  add_section(edit lines, "Missing data:", report.missing.map(gap => gap_line(gap)))
  to_page(lines)
}

fn band_lines(band: audit_report.Band) -> List<Text> {
  at_worst = device_table(band.devices, band.others)
  setter = band.room_set_by else return [room_line(band)] + at_worst
  ["{room_line(band)}, set by dish {setter.pair.dish}"]
    + at_worst
    + [setter_line(setter.pair)]
    + device_table(setter.devices, setter.others)
}

fn setter_line(pair: audit_report.Pair) -> Text {
  total = if pair.total_dbm is some(dbm) { "total {dbm} dBm" } else { "nothing is permitted" }
  "At dish {pair.dish}: {total}; limit {pair.limit_dbm.to_fixed(2)} dBm"
}

fn room_line(band: audit_report.Band) -> Text {
  limit = "limit {band.worst.limit_dbm.to_fixed(2)} dBm"
  if band.worst.outcome == :unknown { return "Unknown, since data is missing; {limit}" }

  total = if band.worst.total_dbm is some(dbm) { "Total {dbm} dBm" } else { "Nothing is permitted" }
  room = if band.room_dbm is some(dbm) { "room {dbm} dBm" } else { "full, with no room" }
  "{total}; {limit}; {room}"
}

fn device_table(devices: [audit_report.Device], others: audit_report.Others?) -> List<Text> {
  if devices.is_empty() { return [] }

  var rows: List<List<Text>> = [["Device", "dBm", "Of the limit"]]
  for device in devices {
    rows.push([device.name, device.dbm.text(), "{device.percent_of_limit.to_fixed(2)}%"])
  }

  var lines = table_lines(rows, [:left, :right, :right])
  if others is some(rest) {
    lines.push("and {rest.count.with_noun("other")}, with {rest.total_dbm} dBm in all")
  }

  lines
}

fn no_room_table(failures: [audit_report.Pair]) -> List<Text> {
  if failures.is_empty() { return [] }

  var rows: List<List<Text>> = [["Dish", "Band", "Total dBm", "Limit dBm", "Why"]]
  for pair in failures {
    rows.push([
      pair.dish,
      pair.band,
      level(pair.total_dbm),
      pair.limit_dbm.to_fixed(2),
      describe(pair.outcome),
    ])
  }

  table_lines(rows, [:left, :left, :right, :right])
}

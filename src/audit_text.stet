// Writes an audit's report for a person to read.
import ./audit_report { AuditReport, Band, Device, Others, Pair }
import ./plain_text { add_section, describe, gap_line, level, table_lines, to_page }

pub fn write(report: AuditReport) -> Text {
  finding = if report.has_room { "every band has" } else { "not every band has" }
  var lines: List<Text> = ["AUDIT: {finding} room at every dish"]
  for band in report.bands {
    lines += ["", "{band.worst.band} ({band.worst.mhz}), worst at dish {band.worst.dish}:"]
    for line in band_lines(band) { lines.push("  {line}") }
  }

  add_section(edit lines, "Full or unknown:", no_room_table(report.failures))
  add_section(edit lines, "Missing data:", report.missing.map(gap => gap_line(gap)))
  to_page(lines)
}

fn band_lines(band: Band) -> List<Text> {
  at_worst = device_table(band.devices, band.others)
  setter = band.room_set_by else return [room_line(band)] + at_worst
  ["{room_line(band)}, set by dish {setter.pair.dish}"]
    + at_worst
    + [setter_line(setter.pair)]
    + device_table(setter.devices, setter.others)
}

fn setter_line(pair: Pair) -> Text {
  total = if pair.total_dbm is some(dbm) { "total {dbm} dBm" } else { "nothing is permitted" }
  "At dish {pair.dish}: {total}; limit {pair.limit_dbm.to_fixed(2)} dBm"
}

fn room_line(band: Band) -> Text {
  limit = "limit {band.worst.limit_dbm.to_fixed(2)} dBm"
  if band.worst.outcome == :unknown { return "Unknown, since data is missing; {limit}" }

  total = if band.worst.total_dbm is some(dbm) { "Total {dbm} dBm" } else { "Nothing is permitted" }
  room = if band.room_dbm is some(dbm) { "room {dbm} dBm" } else { "full, with no room" }
  "{total}; {limit}; {room}"
}

fn device_table(devices: [Device], others: Others?) -> List<Text> {
  if devices.is_empty() { return [] }

  var rows: List<List<Text>> = [["Device", "dBm", "Of the limit"]]
  for device in devices {
    rows.push([device.name, device.dbm.text(), "{device.percent_of_limit.to_fixed(2)}%"])
  }

  var lines = table_lines(rows, [:left, :right, :right])
  if others is some(rest) {
    lines.push("and {rest.count.with_noun("other")}, with {rest.total_dbm} dBm in all")
  }

  lines
}

fn no_room_table(failures: [Pair]) -> List<Text> {
  if failures.is_empty() { return [] }

  var rows: List<List<Text>> = [["Dish", "Band", "Total dBm", "Limit dBm", "Why"]]
  for pair in failures {
    rows.push([
      pair.dish,
      pair.band,
      level(pair.total_dbm),
      pair.limit_dbm.to_fixed(2),
      describe(pair.outcome),
    ])
  }

  table_lines(rows, [:left, :left, :right, :right])
}

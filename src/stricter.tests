// The owner's cases for a dish that has a stricter limit, and some that they leave out.
import json
import ./answers { audit_of, audit_text_of, condition_lines, report_on }
import ./judgement_text
import ./permits { Application }
import ./refits
import ./report { Pair, Report }
import ./small_site { gate, near_d1, pump, site, site_at, strict_site }

fn figures(pair: Pair) -> Text {
  "{pair.band} at {pair.dish}: total {pair.total_dbm else panic("it's known")}, "
    + "limit {pair.limit_dbm}, excess {pair.excess_db else panic("it's known")}"
}

fn failures(judged: Report) -> List<Text> { judged.failures.map(pair => figures(pair)) }

fn needs(judged: Report) -> List<Text> {
  judged.shielding.map(need => "{need.band} {need.db else panic("some would do")}")
}

test "a device that would pass elsewhere needs shielding for a stricter dish" {
  judged = report_on(strict_site(), pump(-52.0))
  expect judged.verdict == :permit_with_conditions
  expect failures(judged) == ["A at D2: total -112.00, limit -115, excess 3.00"]
  expect needs(judged) == ["A 3.00"]
    and condition_lines(judged) == ["house it in box", "house it in vault"]
}

test "a dish that's stricter by 0 dB is like any other" {
  judged = report_on(strict_site([], 0.0), pump(-52.0))
  expect judged.verdict == :permit
  expect figures(judged.worst) == "A at D1: total -102.00, limit -100, excess -2.00"
  expect judged == report_on(site([]), pump(-52.0))
}

test "a device passes exactly at a lowered limit, and fails just above it" {
  judged = report_on(strict_site(), pump(-55.0))
  expect judged.verdict == :permit
  expect figures(judged.worst) == "A at D2: total -115.00, limit -115, excess 0.00"
  expect report_on(strict_site(), pump(-54.999_999)).verdict == :permit_with_conditions
}

test "the worst dish is the furthest over its own limit, though another receives more" {
  ridge = site_at("ridge", 0.0, 2000.0)
  judged = report_on(strict_site(), pump(-44.0, [ridge]))
  expect failures(judged) == [
    "A at D1: total -94.00, limit -100, excess 6.00",
    "A at D2: total -104.00, limit -115, excess 11.00",
  ]
  expect judged.worst == judged.failures[1] and needs(judged) == ["A 11.00"]
  expect condition_lines(judged) == [
    "house it in vault",
    `move it to east 0 m, north 2000 m and house it in vault (site "ridge")`,
  ]
}

test "of two dishes with equal shares of their own limits, the first is the worst" {
  expect report_on(strict_site([], 10.0), pump(-44.0)).worst.dish == "D1"
}

test "permitted equipment counts against the lowered limit" {
  judged = report_on(strict_site([gate(-68.0, -80.0)]), pump(-57.0))
  expect failures(judged) == ["A at D2: total -114.46, limit -115, excess 0.54"]
  expect judged.failures[0].device_dbm == -117
  expect needs(judged) == ["A 1.03"]
    and condition_lines(judged) == ["house it in box", "house it in vault"]
}

test "a lowered limit is shown to the nearest hundredth, and any other as it was given" {
  (limit, db, shown) = each(
    (-100.1, 15.1, "-115.2"),  // As floats, the difference is -115.19999999999999.
    (-100.001, 15.003, "-115"),
    (-100.001, 15.006, "-115.01"),
    (0.001, 0.002, "0"),
  )

  var observatory = strict_site([], db)
  observatory.bands[0].limit_dbm = limit
  judged = report_on(observatory, pump(100.0))
  expect json.encode(judged.failures[0]).contains("\"limit_dbm\":{limit},")
  expect json.encode(judged.failures[1]).contains("\"limit_dbm\":{shown},")

  row = judgement_text.write(judged).lines()[6].words().list()
  expect row[0] == "D2" and row[4] == (shown.to_float() else panic("it's a number")).to_fixed(2)
}

test "the verdict goes by the lowered limit, and not by the one that's shown" {
  expect failures(report_on(strict_site([], 15.004), pump(-55.0)))
    == ["A at D2: total -115.00, limit -115, excess 0.01"]
}

test "a refit has to bring a stricter dish under its own limit, and its margin is from that" {
  advice = refits.make_room(strict_site([gate(-68.0, -64.0)]), pump(-70.0))
  expect advice.judgement.verdict == :refuse

  found = advice.refits else panic("it's a refusal")
  expect found.devices.map(device => device.name) == ["gate"] and not found.has_more
  expect found.devices[0].refits.map(each => "{each.enclosure.name} {each.margin}: {each.verdict}")
    == ["box 9.00: permit", "vault 29.00: permit"]
}

test "an audit gives the limit, the room and the percentages by the dish's own limit" {
  expect audit_text_of(strict_site([gate(-68.0, -64.0)])).lines() == [
    "AUDIT: not every band has room at every dish",
    "",
    "A (100-200 MHz), worst at dish D2:",
    "  Total -118.00 dBm; limit -115.00 dBm; room -118.03 dBm",
    "  Device      dBm  Of the limit",
    "  gate    -118.00        50.12%",
    "",
    "B (200-300 MHz), worst at dish D2:",
    "  Total -114.00 dBm; limit -115.00 dBm; full, with no room",
    "  Device      dBm  Of the limit",
    "  gate    -114.00       125.90%",
    "",
    "Full or unknown:",
    "  Dish  Band  Total dBm  Limit dBm  Why",
    "  D2    B       -114.00    -115.00  permitted equipment leaves no room",
  ]
}

test "a percentage goes by the lowered limit, and not by the one that's shown" {
  band = audit_of(strict_site([gate(-65.0, -80.0)], 15.004)).bands[0]
  expect band.worst.limit_dbm == -115.0 and band.devices[0].percent_of_limit == 100.1
}

// The fence uses half of D1's limit, which leaves -103.03 dBm, and 16% of D2's.
test "the room is there at a stricter dish too, when that isn't the worst" {
  observatory = strict_site([near_d1("fence", -53.0, -70.0)], 5.0)
  expect audit_text_of(observatory).lines()[2..4] == [
    "A (100-200 MHz), worst at dish D1:",
    "  Total -103.00 dBm; limit -100.00 dBm; room -105.75 dBm, set by dish D2",
  ]

  // A device beside D2 can use all of that, and no more.
  for (in_a, is_permitted) in [(-55.75, true), (-55.74, false)] {
    judged = report_on(observatory, Application { device: gate(in_a, -80.0) })
    expect (judged.verdict == :permit) == is_permitted
  }
}

test "with nothing permitted, the room is the strictest dish's limit" {
  expect audit_text_of(strict_site()).lines()[2..4] == [
    "A (100-200 MHz), worst at dish D1:",
    "  Nothing is permitted; limit -100.00 dBm; room -115.00 dBm, set by dish D2",
  ]
}

import ./answers { condition_lines, report_on }
import ./equipment { Enclosure }
import ./judgement_text
import ./permits { Application }
import ./samples { device, enclosure, half_measured, karoo }
import ./small_site { gate, pump, site, site_at, strict_site }

const steel: List<Enclosure> = [enclosure("steel", 20.0)]
const quiet_pump = Application { device: device("pump", -52.0) }

fn figures(pair: Pair) -> Text {
  "{pair.band} at {pair.dish}: total {pair.total_dbm else panic("it's known")}, "
    + "limit {pair.limit_dbm}, excess {pair.excess_db else panic("it's known")}"
}

fn failures(judged: Report) -> List<Text> { judged.failures.map(pair => figures(pair)) }

fn needs(judged: Report) -> List<Text> {
  judged.shielding.map(need => "{need.band} {need.db else panic("some would do")}")
}

test "a report gives the device's level, the total and the excess" {
  pair = `{"dish":"east","band":"hydrogen","mhz":{"from":1400.000000,"to":1427.000000},`
    + `"outcome":"over_limit","limit_dbm":-150,`
    + `"device_dbm":-152.00,"total_dbm":-148.98,"excess_db":1.02}`
  report = report_on(karoo([device("gate", -52.0)], steel), quiet_pump)
  expect json.encode(report.failures) == "[{pair}]" and json.encode(report.worst) == pair
  expect report.shielding.map(need => (need.band, need.db)) == [("hydrogen", 2.33)]
  expect json.encode(report.remedies) == `[{"site":null,"position":null,"enclosure":"steel"}]`
}

test "a total that's exactly at the limit shows no excess" {
  expect report_on(karoo([], steel), Application { device: device("pump", -50.0) }).worst.excess_db
    == 0
}

test "an unknown total is null, and never the part that's known" {
  report = report_on(karoo([half_measured("gate")], steel), quiet_pump)
  expect json.encode(report.worst)
    .ends_with(`"device_dbm":-152.00,"total_dbm":null,"excess_db":null}`)
  expect json.encode(report.missing) == `[{"type":"unmeasured","device":"gate","band":"hydrogen"}]`
  expect json.encode(report.shielding).ends_with(`"db":null}]`)
}

test "a device that would pass elsewhere needs shielding for a stricter dish" {
  judged = report_on(strict_site(), pump(-52.0))
  expect judged.verdict == :permit_with_conditions
  expect failures(judged) == ["A at D2: total -112.00, limit -115, excess 3.00"]
  expect needs(judged) == ["A 3.00"]
    and condition_lines(judged) == ["house it in box", "house it in vault"]
}

test "a dish that's stricter by 0 dB is like any other" {
  judged = report_on(strict_site([], 0.0), pump(-52.0))
  expect judged.verdict == :permit
  expect figures(judged.worst) == "A at D1: total -102.00, limit -100, excess -2.00"
  expect judged == report_on(site([]), pump(-52.0))
}

test "a device passes exactly at a lowered limit, and fails just above it" {
  judged = report_on(strict_site(), pump(-55.0))
  expect judged.verdict == :permit
  expect figures(judged.worst) == "A at D2: total -115.00, limit -115, excess 0.00"
  expect report_on(strict_site(), pump(-54.999_999)).verdict == :permit_with_conditions
}

test "the worst dish is the furthest over its own limit, though another receives more" {
  ridge = site_at("ridge", 0.0, 2000.0)
  judged = report_on(strict_site(), pump(-44.0, [ridge]))
  expect failures(judged) == [
    "A at D1: total -94.00, limit -100, excess 6.00",
    "A at D2: total -104.00, limit -115, excess 11.00",
  ]
  expect judged.worst == judged.failures[1] and needs(judged) == ["A 11.00"]
  expect condition_lines(judged) == [
    "house it in vault",
    `move it to east 0 m, north 2000 m and house it in vault (site "ridge")`,
  ]
}

test "of two dishes with equal shares of their own limits, the first is the worst" {
  expect report_on(strict_site([], 10.0), pump(-44.0)).worst.dish == "D1"
}

test "permitted equipment counts against the lowered limit" {
  judged = report_on(strict_site([gate(-68.0, -80.0)]), pump(-57.0))
  expect failures(judged) == ["A at D2: total -114.46, limit -115, excess 0.54"]
  expect judged.failures[0].device_dbm == -117
  expect needs(judged) == ["A 1.03"]
    and condition_lines(judged) == ["house it in box", "house it in vault"]
}

test "a lowered limit is shown to the nearest hundredth, and any other as it was given" {
  (limit, db, shown) = each(
    (-100.1, 15.1, "-115.2"),  // As floats, the difference is -115.19999999999999.
    (-100.001, 15.003, "-115"),
    (-100.001, 15.006, "-115.01"),
    (0.001, 0.002, "0"),
  )

  var observatory = strict_site([], db)
  observatory.bands[0].limit_dbm = limit
  judged = report_on(observatory, pump(100.0))
  expect json.encode(judged.failures[0]).contains("\"limit_dbm\":{limit},")
  expect json.encode(judged.failures[1]).contains("\"limit_dbm\":{shown},")

  row = judgement_text.write(judged).lines()[6].words().list()
  expect row[0] == "D2" and row[4] == (shown.to_float() else panic("it's a number")).to_fixed(2)
}

test "the verdict goes by the lowered limit, and not by the one that's shown" {
  expect failures(report_on(strict_site([], 15.004), pump(-55.0)))
    == ["A at D2: total -115.00, limit -115, excess 0.01"]
}

import ./answers { report_on }
import ./equipment { Enclosure }
import ./permits { Application }
import ./samples { device, enclosure, half_measured, karoo }

const steel: List<Enclosure> = [enclosure("steel", 20.0)]
const quiet_pump = Application { device: device("pump", -52.0) }

test "a report gives the device's level, the total and the excess" {
  pair = `{"dish":"east","band":"hydrogen","mhz":{"from":1400.000000,"to":1427.000000},`
    + `"outcome":"over_limit","limit_dbm":-150,`
    + `"device_dbm":-152.00,"total_dbm":-148.98,"excess_db":1.02}`
  report = report_on(karoo([device("gate", -52.0)], steel), quiet_pump)
  expect json.encode(report.failures) == "[{pair}]" and json.encode(report.worst) == pair
  expect report.shielding.map(need => (need.band, need.db)) == [("hydrogen", 2.33)]
  expect json.encode(report.remedies) == `[{"site":null,"position":null,"enclosure":"steel"}]`
}

test "a total that's exactly at the limit shows no excess" {
  expect report_on(karoo([], steel), Application { device: device("pump", -50.0) }).worst.excess_db
    == 0
}

test "an unknown total is null, and never the part that's known" {
  report = report_on(karoo([half_measured("gate")], steel), quiet_pump)
  expect json.encode(report.worst)
    .ends_with(`"device_dbm":-152.00,"total_dbm":null,"excess_db":null}`)
  expect json.encode(report.missing) == `[{"type":"unmeasured","device":"gate","band":"hydrogen"}]`
  expect json.encode(report.shielding).ends_with(`"db":null}]`)
}

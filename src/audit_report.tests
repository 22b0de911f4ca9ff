import ./answers { audit_of }
import ./small_site { fence, gate, lamps, near_d1, site }

test "a band gives its total, its limit, its room and each device's part" {
  report = audit_of(site([gate(), fence()]))
  expect report.has_room
  expect json.encode(report.bands[0])
    == `{"worst":{"dish":"D1","band":"A","mhz":{"from":100.000000,"to":200.000000},`
      + `"outcome":"within_limit","limit_dbm":-100,"total_dbm":-100.66},"room_dbm":-108.46,`
      + `"devices":[{"name":"fence","dbm":-101.00,"percent_of_limit":79.44},`
      + `{"name":"gate","dbm":-112.00,"percent_of_limit":6.31}],"others":null,"room_set_by":null}`
}

test "the other devices are counted, with their total" {
  expect json.encode(audit_of(site(lamps(7))).bands[0])
    .ends_with(`"others":{"count":2,"total_dbm":-104.98},"room_set_by":null}`)
}

test "with nothing permitted there's room and no total, and an unknown pair has neither" {
  expect json.encode(audit_of(site([])).bands[1]).ends_with(
    `"total_dbm":null},"room_dbm":-100.00,"devices":[],"others":null,"room_set_by":null}`
  )

  report = audit_of(site([gate(in_b: none), fence()]))
  expect not report.has_room
  expect json.encode(report.bands[1])
    .ends_with(`"total_dbm":null},"room_dbm":null,"devices":[],"others":null,"room_set_by":null}`)
  expect json.encode(report.missing) == `[{"type":"unmeasured","device":"gate","band":"B"}]`
}

test "the loudest device and the faintest both have a percentage of the lowest limit" {
  var observatory = site([near_d1("faint", -400.0, -70.0), near_d1("loud", 200.0, -70.0)])
  observatory.bands[0].limit_dbm = -400.0
  devices = audit_of(observatory).bands[0].devices
  expect devices[0].percent_of_limit.is_near(1e57, 1e44) and devices[1].percent_of_limit == 0.01
}

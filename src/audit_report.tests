import ./answers { audit_of }
import ./observatory as observatories
import ./small_site { fence, gate, lamps, near_d1, site, strict_site }

test "a band gives its total, its limit, its room and each device's part" {
  report = audit_of(site([gate(), fence()]))
  expect report.has_room
  expect json.encode(report.bands[0])
    == `{"worst":{"dish":"D1","band":"A","mhz":{"from":100.000000,"to":200.000000},`
      + `"outcome":"within_limit","limit_dbm":-100,"total_dbm":-100.66},"room_dbm":-108.46,`
      + `"devices":[{"name":"fence","dbm":-101.00,"percent_of_limit":79.44},`
      + `{"name":"gate","dbm":-112.00,"percent_of_limit":6.31}],"others":null,"room_set_by":null}`
}

test "the other devices are counted, with their total" {
  expect json.encode(audit_of(site(lamps(7))).bands[0])
    .ends_with(`"others":{"count":2,"total_dbm":-104.98},"room_set_by":null}`)
}

test "with nothing permitted there's room and no total, and an unknown pair has neither" {
  expect json.encode(audit_of(site([])).bands[1]).ends_with(
    `"total_dbm":null},"room_dbm":-100.00,"devices":[],"others":null,"room_set_by":null}`
  )

  report = audit_of(site([gate(in_b: none), fence()]))
  expect not report.has_room
  expect json.encode(report.bands[1])
    .ends_with(`"total_dbm":null},"room_dbm":null,"devices":[],"others":null,"room_set_by":null}`)
  expect json.encode(report.missing) == `[{"type":"unmeasured","device":"gate","band":"B"}]`
}

test "the loudest device and the faintest both have a percentage of the lowest limit" {
  var observatory = site([near_d1("faint", -400.0, -70.0), near_d1("loud", 200.0, -70.0)])
  observatory.bands[0].limit_dbm = -400.0
  devices = audit_of(observatory).bands[0].devices
  expect devices[0].percent_of_limit.is_near(1e57, 1e44) and devices[1].percent_of_limit == 0.01
}

test "a percentage goes by the lowered limit, and not by the one that's shown" {
  band = audit_of(strict_site([gate(-65.0, -80.0)], 15.004)).bands[0]
  expect band.worst.limit_dbm == -115.0 and band.devices[0].percent_of_limit == 100.1
}

test "dishes go by their room as it's shown, though another has a little less" {
  var observatory = strict_site([], 0.009)
  observatory.dishes[0].stricter_db = 0.001
  expect audit_of(observatory).bands[0].room_set_by is none

  observatory.dishes[0].stricter_db = 0.0
  observatory.dishes.insert(1, observatories.Dish {
    ..observatory.dishes[1],
    name: "D3",
    stricter_db: 0.001,
  })

  band = audit_of(observatory).bands[0]
  expect band.room_dbm == -100.01 and band.room_set_by?.pair.dish == "D3"
}

test "a dish whose limit is a hair under a round figure sets the room" {
  band = audit_of(strict_site([], 4.8e-12)).bands[0]
  expect band.room_dbm == -100.01 and band.room_set_by?.pair.dish == "D2"
}

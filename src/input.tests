import ./samples { observatory_json, pump_json, stricter_json }

// Returns the complaint about the example files, once `from` is replaced by `to` in both.
fn complaint(from: Str, to: Str) -> Text {
  {
    observatory = read_observatory(observatory_json.replace(from, to))
    _ = read_application(pump_json.replace(from, to), observatory)
  } catch e {
    return "{e}"
  }

  "none"
}

test "the example is read, and an enclosure is found by its name" {
  observatory = read_observatory(observatory_json)
  expect observatory.bands.map(band => band.limit_dbm) == [-165.0, -170.0]
  expect observatory.permitted[0].enclosure == observatory.enclosures[0]

  application = read_application(pump_json, observatory)
  expect application.device.emissions.size == 3 and application.device.enclosure is none
  expect application.alternative_sites.map(site => site.name) == ["north borehole", "farmhouse"]
}

test complaint {
  `"M002"`, `"M001"`                         => `"dishes" has the name "M001" twice`
  `"UHF"`, `"hydrogen"`                      => `"bands" has the name "hydrogen" twice`
  `"welded box"`, `"steel cabinet"`          => `"enclosures" has the name "steel cabinet" twice`
  `"farmhouse"`, `"north borehole"`          => `"alternative_sites" has the name "north borehole" twice`
  `"pump controller"`, `"weather station"`   => `"weather station" is already permitted, so it would be counted twice`
  `"farmhouse"`, `"north borehole "`         => `"alternative_sites" has the name "north borehole " twice`
  `"pump controller"`, `" weather station"`  => `" weather station" is already permitted, so it would be counted twice`
  `"enclosure": "steel`, `"enclosure": "tin` => `"weather station" is in the enclosure "tin cabinet", which the observatory doesn't list`
  `"enclosure":`, `"enclosur":`              => `"permitted[0]": line 32: enclosur isn't allowed here. Did you mean enclosure?`
  `"db": 66`, `"db": -66`                    => `"loss_tables[0].rows[0].db": must be 0.0 to 1000.0`
  `"dbm": -72`, `"dbm": "NaN"`               => `"device.emissions[0].dbm": must be -400.0 to 200.0`
  `"dbm": -72`, `"dbm": null`                => `"device.emissions[0].dbm": is null`
  `"to": 614`, `"to": 606`                   => `"bands[0].mhz": must end above where it starts`
  `"to": 614`, `"to": 614.0000001`           => `"bands[0].mhz.to": must have at most 6 digits after the point`
  `"distance_m": 2000`, `"distance_m": 1000` => `"loss_tables[0]": needs its rows in order of distance, with no distance twice`
}

test "an observatory has to have bands and dishes, and to say what's permitted" {
  band = `{"name": "b", "mhz": {"from": 1, "to": 2}, "limit_dbm": 0}`
  dish = `{"name": "d", "position": {"east_m": 0, "north_m": 0}}`
  rest = `"loss_tables": [], "permitted": []`
  expect read_observatory("\{\"bands\": [], \"dishes\": [{dish}], {rest}}") fails Problem.empty(
    "bands"
  )
  expect read_observatory("\{\"bands\": [{band}], \"dishes\": [], {rest}}") fails Problem.empty(
    "dishes"
  )
  expect read_observatory(
    "\{\"bands\": [{band}], \"dishes\": [{dish}], \"loss_tables\": []}"
  ) fails json.Error { path: "permitted", .. }
}

test "a second list can't take the place of the permitted devices" {
  expect complaint(`"dishes"`, `"permitted": [], "dishes"`) == `"permitted": appears twice`
}

test "a device can't be permitted twice" {
  device = `{"name": "weather station", "position": {"east_m": 0, "north_m": 0}, "emissions": []}`
  expect complaint(`"permitted": [`, "\"permitted\": [{device},")
    == `"permitted" has the name "weather station" twice`
}

test "two sites whose names print alike are refused, since only one of them may pass" {
  (near, far) = each(
    ("M\u{f4}reson", "Mo\u{302}reson"),  // The accent is one character, or two.
    ("north farm", "north\u{a0}farm"),   // a no-break space
    ("farm", "farm\u{200b}"),            // a space with no width
  )

  observatory = read_observatory(observatory_json)
  source = pump_json.replace("north borehole", near).replace("farmhouse", far)
  expect read_application(source, observatory) fails Problem.repeated("alternative_sites", far)
}

test "an enclosure is found by any name that counts as its own" {
  observatory = read_observatory(observatory_json.replace("welded box", "welded box "))
  source = pump_json.replace(`"emissions"`, `"enclosure": "welded box", "emissions"`)
  expect read_application(source, observatory).device.enclosure == observatory.enclosures[1]
}

test "a dish may be stricter by 0 to 100 dB, and isn't unless it says so" {
  db = each(0.0, 0.001, 15.0, 100.0)
  expect read_observatory(stricter_json("{db}")).dishes.map(dish => dish.stricter_db) == [0.0, db]
}

test "a figure that takes a limit to exactly -400 dBm is allowed" {
  for hundredths in 0..=10_000 by 7 {
    (db, limit) = (F64(hundredths) / 100.0, F64(hundredths - 40_000) / 100.0)
    expect read_observatory(stricter_json("{db}", "{limit}")).dishes[1].stricter_db == db
  }
}

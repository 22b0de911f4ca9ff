import json
import ./answers { condition_lines, report_with_refits }
import ./judgement_text
import ./remedies { Site }
import ./report { Report }
import ./small_site { gate, pump, site_at, wide_site }

// The pump needs the vault, or a site that's 5 km away.
fn loud_pump_with(sites: [Site]) -> Report { report_with_refits(wide_site(), pump(-25.0, sites)) }

test "a site's name can't read as a condition" {
  judged =
    loud_pump_with([site_at("ridge", 0.0, 10.0), site_at("ridge and house it in box", 0.0, 9000.0)])
  expect judged.verdict == :permit_with_conditions
  expect condition_lines(judged) == [
    "house it in vault",
    `move it to east 0 m, north 10 m and house it in vault (site "ridge")`,
    `move it to east 0 m, north 9000 m (site "ridge and house it in box")`,
  ]
  expect json.encode(judged.remedies)
    == `[{"site":null,"position":null,"enclosure":"vault"},`
      + `{"site":"ridge","position":{"east_m":0,"north_m":10},"enclosure":"vault"},`
      + `{"site":"ridge and house it in box","position":{"east_m":0,"north_m":9000},`
      + `"enclosure":null}]`
}

test "sites whose names look alike are told apart by their positions" {
  judged = loud_pump_with([
    site_at("ridge", 0.0, 10.0),
    site_at("r\u{456}dge", -20.5, 9000.0),
    site_at(`Jan se "dam"`, 0.0, 2000.0),
  ])
  expect condition_lines(judged) == [
    "house it in vault",
    `move it to east 0 m, north 10 m and house it in vault (site "ridge")`,
    "move it to east -20.5 m, north 9000 m (site \"r\u{456}dge\")",
    `move it to east 0 m, north 2000 m and house it in vault (site "Jan se \"dam\"")`,
  ]
}

test "a refit's conditions give the position too" {
  judged = report_with_refits(
    wide_site([gate(-49.0, -70.0)]),
    pump(-25.0, [site_at("ridge", 0.0, 9000.0)]),
  )
  expect judged.verdict == :refuse
  expect judgement_text.write(judged).contains("""
    Refit gate, where it stands:
      in box (margin 9.00 dB), which would permit pump on any one of these conditions:
        house it in vault
        move it to east 0 m, north 9000 m (site "ridge")
      in vault (margin 29.00 dB), which would permit pump on any one of these conditions:
        house it in vault
        move it to east 0 m, north 9000 m (site "ridge")

    No other device has a refit.
    """)
}

test "a position isn't rounded, and has no exponent and no sign on zero" {
  judged = loud_pump_with([site_at("a", -0.0, 1e8), site_at("b", 1e-7, -9000.123_456_789)])
  expect condition_lines(judged)[1..] == [
    `move it to east 0 m, north 100000000 m (site "a")`,
    `move it to east 0.0000001 m, north -9000.123456789 m (site "b")`,
  ]
}

test "a name can't close its quotes or add a line, and may be blank" {
  judged = loud_pump_with([site_at("a\\\")\nb\\", 0.0, 9000.0), site_at("", 1.0, 9000.0)])
  expect condition_lines(judged)[1..] == [
    `move it to east 0 m, north 9000 m (site "a\\\")` + "\u{fffd}" + `b\\")`,
    `move it to east 1 m, north 9000 m (site "")`,
  ]
}

test "a report that was saved without positions still opens, and still says to move" {
  saved = json.encode(loud_pump_with([site_at("ridge", 0.0, 10.0)]))
    .replace(`"position":null,`, "")
    .replace(`"position":{"east_m":0,"north_m":10},`, "")
  expect condition_lines(json.decode<Report>(saved))
    == ["house it in vault", `move it and house it in vault (site "ridge")`]
}

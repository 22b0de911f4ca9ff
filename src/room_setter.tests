// The owner's cases for naming the dish that sets a band's room, and some that they leave out.
import json
import ./answers { audit_of, audit_text_of }
import ./observatory { Dish, Observatory, Strictness }
import ./small_site { gate, lamps, near_d1, strict_site }

test "room that isn't the worst dish's is given with the dish that sets it" {
  observatory = strict_site([near_d1("fence", -52.0, -70.0), gate(-66.0, -66.0)], 8.0)
  expect audit_text_of(observatory) == """
    AUDIT: every band has room at every dish

    A (100-200 MHz), worst at dish D1:
      Total -101.98 dBm; limit -100.00 dBm; room -111.54 dBm, set by dish D2
      Device      dBm  Of the limit
      fence   -102.00        63.10%
      gate    -126.00         0.26%
      At dish D2: total -110.54 dBm; limit -108.00 dBm
      Device      dBm  Of the limit
      fence   -112.00        39.82%
      gate    -116.00        15.85%

    B (200-300 MHz), worst at dish D2:
      Total -115.83 dBm; limit -108.00 dBm; room -108.79 dBm
      Device      dBm  Of the limit
      gate    -116.00        15.85%
      fence   -130.00         0.64%

    """

  bands = audit_of(observatory).bands
  expect json.encode(bands[0]).ends_with(
    `"room_set_by":{"pair":{"dish":"D2","band":"A","mhz":{"from":100.000000,"to":200.000000},`
      + `"outcome":"within_limit","limit_dbm":-108,"total_dbm":-110.54},`
      + `"devices":[{"name":"fence","dbm":-112.00,"percent_of_limit":39.82},`
      + `{"name":"gate","dbm":-116.00,"percent_of_limit":15.85}],"others":null}}`
  )
  expect json.encode(bands[1]).ends_with(`"room_set_by":null}`)
}

test "with nothing permitted, a stricter dish sets the room" {
  expect audit_text_of(strict_site([], 8.0)) == """
    AUDIT: every band has room at every dish

    A (100-200 MHz), worst at dish D1:
      Nothing is permitted; limit -100.00 dBm; room -108.00 dBm, set by dish D2
      At dish D2: nothing is permitted; limit -108.00 dBm

    B (200-300 MHz), worst at dish D1:
      Nothing is permitted; limit -100.00 dBm; room -108.00 dBm, set by dish D2
      At dish D2: nothing is permitted; limit -108.00 dBm

    """
}

test "no other dish is named if the worst leaves the same room" {
  expect not audit_text_of(strict_site([], 0.0)).contains("D2")
  for band in audit_of(strict_site([], 0.0)).bands {
    expect json.encode(band).ends_with(`"room_set_by":null}`)
  }
}

test "dishes go by their room as it's shown, though another has a little less" {
  var observatory = strict_site([], 0.009)
  observatory.dishes[0].stricter_db = 0.001
  expect audit_of(observatory).bands[0].room_set_by is none

  observatory.dishes[0].stricter_db = 0.0
  observatory.dishes.insert(1, Dish { ..observatory.dishes[1], name: "D3", stricter_db: 0.001 })
  band = audit_of(observatory).bands[0]
  expect band.room_dbm == -100.01 and band.room_set_by?.pair.dish == "D3"
}

test "a dish whose limit is a hair under a round figure sets the room" {
  band = audit_of(strict_site([], 4.8e-12)).bands[0]
  expect band.room_dbm == -100.01 and band.room_set_by?.pair.dish == "D2"
}

test "the dish that sets the room has five devices named, and the others added up" {
  expect audit_text_of(strict_site(lamps(7), 8.0)).contains("""
      L5      -130.00         0.64%
      and 2 others, with -126.98 dBm in all

    """)
}

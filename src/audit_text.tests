import json
import ./answers { audit_of, audit_text_of, report_on }
import ./permits { Application }
import ./small_site { fence, gate, lamps, near_d1, site, strict_site }

test "an audit shows who fills each band, and the room that's left" {
  expect audit_text_of(site([gate(), fence()])) == """
    AUDIT: every band has room at every dish

    A (100-200 MHz), worst at dish D1:
      Total -100.66 dBm; limit -100.00 dBm; room -108.46 dBm
      Device      dBm  Of the limit
      fence   -101.00        79.44%
      gate    -112.00         6.31%

    B (200-300 MHz), worst at dish D2:
      Total -102.73 dBm; limit -100.00 dBm; room -103.31 dBm
      Device      dBm  Of the limit
      gate    -103.00        50.12%
      fence   -115.00         3.17%

    """
}

test "an audit of an empty site has no totals" {
  expect audit_text_of(site([])) == """
    AUDIT: every band has room at every dish

    A (100-200 MHz), worst at dish D1:
      Nothing is permitted; limit -100.00 dBm; room -100.00 dBm

    B (200-300 MHz), worst at dish D1:
      Nothing is permitted; limit -100.00 dBm; room -100.00 dBm

    """
}

test "an audit lists what's full, what's unknown and what's missing" {
  expect audit_text_of(site([gate(in_b: none), fence(-40.0)])) == """
    AUDIT: not every band has room at every dish

    A (100-200 MHz), worst at dish D1:
      Total -99.73 dBm; limit -100.00 dBm; full, with no room
      Device      dBm  Of the limit
      fence   -100.00       100.00%
      gate    -112.00         6.31%

    B (200-300 MHz), worst at dish D1:
      Unknown, since data is missing; limit -100.00 dBm

    Full or unknown:
      Dish  Band  Total dBm  Limit dBm  Why
      D1    A        -99.73    -100.00  permitted equipment leaves no room
      D1    B       unknown    -100.00  data is missing
      D2    B       unknown    -100.00  data is missing

    Missing data:
      gate isn't measured across all of B

    """
}

test "an audit sums up the devices that it doesn't name" {
  expect audit_text_of(site(lamps(7))).contains("""
      Total -99.54 dBm; limit -100.00 dBm; full, with no room
      Device      dBm  Of the limit
      L1      -108.00        15.85%
      L2      -108.00        15.85%
      L3      -108.00        15.85%
      L4      -108.00        15.85%
      L5      -108.00        15.85%
      and 2 others, with -104.98 dBm in all

    B (200-300 MHz), worst at dish D1:
      Total -111.54 dBm; limit -100.00 dBm; room -100.32 dBm
    """)
}

test "a name can't forge a line of an audit" {
  var observatory = site([near_d1("gate\nAUDIT", -70.0, -70.0)])
  observatory.dishes[0].name = "D1\nAUDIT"
  expect audit_text_of(observatory).count("\nAUDIT") == 0
}

test "an audit gives the limit, the room and the percentages by the dish's own limit" {
  expect audit_text_of(strict_site([gate(-68.0, -64.0)])).lines() == [
    "AUDIT: not every band has room at every dish",
    "",
    "A (100-200 MHz), worst at dish D2:",
    "  Total -118.00 dBm; limit -115.00 dBm; room -118.03 dBm",
    "  Device      dBm  Of the limit",
    "  gate    -118.00        50.12%",
    "",
    "B (200-300 MHz), worst at dish D2:",
    "  Total -114.00 dBm; limit -115.00 dBm; full, with no room",
    "  Device      dBm  Of the limit",
    "  gate    -114.00       125.90%",
    "",
    "Full or unknown:",
    "  Dish  Band  Total dBm  Limit dBm  Why",
    "  D2    B       -114.00    -115.00  permitted equipment leaves no room",
  ]
}

// The fence uses half of D1's limit, which leaves -103.03 dBm, and 16% of D2's.
test "the room is there at a stricter dish too, when that isn't the worst" {
  observatory = strict_site([near_d1("fence", -53.0, -70.0)], 5.0)
  expect audit_text_of(observatory).lines()[2..4] == [
    "A (100-200 MHz), worst at dish D1:",
    "  Total -103.00 dBm; limit -100.00 dBm; room -105.75 dBm, set by dish D2",
  ]

  // A device beside D2 can use all of that, and no more.
  for (in_a, is_permitted) in [(-55.75, true), (-55.74, false)] {
    judged = report_on(observatory, Application { device: gate(in_a, -80.0) })
    expect (judged.verdict == :permit) == is_permitted
  }
}

test "with nothing permitted, the room is the strictest dish's limit" {
  expect audit_text_of(strict_site()).lines()[2..4] == [
    "A (100-200 MHz), worst at dish D1:",
    "  Nothing is permitted; limit -100.00 dBm; room -115.00 dBm, set by dish D2",
  ]
}

test "room that isn't the worst dish's is given with the dish that sets it" {
  observatory = strict_site([near_d1("fence", -52.0, -70.0), gate(-66.0, -66.0)], 8.0)
  expect audit_text_of(observatory) == """
    AUDIT: every band has room at every dish

    A (100-200 MHz), worst at dish D1:
      Total -101.98 dBm; limit -100.00 dBm; room -111.54 dBm, set by dish D2
      Device      dBm  Of the limit
      fence   -102.00        63.10%
      gate    -126.00         0.26%
      At dish D2: total -110.54 dBm; limit -108.00 dBm
      Device      dBm  Of the limit
      fence   -112.00        39.82%
      gate    -116.00        15.85%

    B (200-300 MHz), worst at dish D2:
      Total -115.83 dBm; limit -108.00 dBm; room -108.79 dBm
      Device      dBm  Of the limit
      gate    -116.00        15.85%
      fence   -130.00         0.64%

    """

  bands = audit_of(observatory).bands
  expect json.encode(bands[0]).ends_with(
    `"room_set_by":{"pair":{"dish":"D2","band":"A","mhz":{"from":100.000000,"to":200.000000},`
      + `"outcome":"within_limit","limit_dbm":-108,"total_dbm":-110.54},`
      + `"devices":[{"name":"fence","dbm":-112.00,"percent_of_limit":39.82},`
      + `{"name":"gate","dbm":-116.00,"percent_of_limit":15.85}],"others":null}}`
  )
  expect json.encode(bands[1]).ends_with(`"room_set_by":null}`)
}

test "with nothing permitted, a stricter dish sets the room" {
  expect audit_text_of(strict_site([], 8.0)) == """
    AUDIT: every band has room at every dish

    A (100-200 MHz), worst at dish D1:
      Nothing is permitted; limit -100.00 dBm; room -108.00 dBm, set by dish D2
      At dish D2: nothing is permitted; limit -108.00 dBm

    B (200-300 MHz), worst at dish D1:
      Nothing is permitted; limit -100.00 dBm; room -108.00 dBm, set by dish D2
      At dish D2: nothing is permitted; limit -108.00 dBm

    """
}

test "no other dish is named if the worst leaves the same room" {
  expect not audit_text_of(strict_site([], 0.0)).contains("D2")
  for band in audit_of(strict_site([], 0.0)).bands {
    expect json.encode(band).ends_with(`"room_set_by":null}`)
  }
}

test "the dish that sets the room has five devices named, and the others added up" {
  expect audit_text_of(strict_site(lamps(7), 8.0)).contains("""
      L5      -130.00         0.64%
      and 2 others, with -126.98 dBm in all

    """)
}

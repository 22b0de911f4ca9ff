import ./answers { audit_text_of }
import ./small_site { fence, gate, lamps, near_d1, site }

test "an audit shows who fills each band, and the room that's left" {
  expect audit_text_of(site([gate(), fence()])) == """
    AUDIT: every band has room at every dish

    A (100-200 MHz), worst at dish D1:
      Total -100.66 dBm; limit -100.00 dBm; room -108.46 dBm
      Device      dBm  Of the limit
      fence   -101.00        79.44%
      gate    -112.00         6.31%

    B (200-300 MHz), worst at dish D2:
      Total -102.73 dBm; limit -100.00 dBm; room -103.31 dBm
      Device      dBm  Of the limit
      gate    -103.00        50.12%
      fence   -115.00         3.17%

    """
}

test "an audit of an empty site has no totals" {
  expect audit_text_of(site([])) == """
    AUDIT: every band has room at every dish

    A (100-200 MHz), worst at dish D1:
      Nothing is permitted; limit -100.00 dBm; room -100.00 dBm

    B (200-300 MHz), worst at dish D1:
      Nothing is permitted; limit -100.00 dBm; room -100.00 dBm

    """
}

test "an audit lists what's full, what's unknown and what's missing" {
  expect audit_text_of(site([gate(in_b: none), fence(-40.0)])) == """
    AUDIT: not every band has room at every dish

    A (100-200 MHz), worst at dish D1:
      Total -99.73 dBm; limit -100.00 dBm; full, with no room
      Device      dBm  Of the limit
      fence   -100.00       100.00%
      gate    -112.00         6.31%

    B (200-300 MHz), worst at dish D1:
      Unknown, since data is missing; limit -100.00 dBm

    Full or unknown:
      Dish  Band  Total dBm  Limit dBm  Why
      D1    A        -99.73    -100.00  permitted equipment leaves no room
      D1    B       unknown    -100.00  data is missing
      D2    B       unknown    -100.00  data is missing

    Missing data:
      gate isn't measured across all of B

    """
}

test "an audit sums up the devices that it doesn't name" {
  expect audit_text_of(site(lamps(7))).contains("""
      Total -99.54 dBm; limit -100.00 dBm; full, with no room
      Device      dBm  Of the limit
      L1      -108.00        15.85%
      L2      -108.00        15.85%
      L3      -108.00        15.85%
      L4      -108.00        15.85%
      L5      -108.00        15.85%
      and 2 others, with -104.98 dBm in all

    B (200-300 MHz), worst at dish D1:
      Total -111.54 dBm; limit -100.00 dBm; room -100.32 dBm
    """)
}

test "a name can't forge a line of an audit" {
  var observatory = site([near_d1("gate\nAUDIT", -70.0, -70.0)])
  observatory.dishes[0].name = "D1\nAUDIT"
  expect audit_text_of(observatory).count("\nAUDIT") == 0
}

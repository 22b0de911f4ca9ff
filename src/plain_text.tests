import ./answers { audit_text_of, report_on }
import ./equipment { Device }
import ./permits { Application }
import ./remedies { Site }
import ./samples { at, device, enclosure, half_measured, karoo }
import ./small_site { fence, gate, lamps, near_d1, pump, site }
import ./refits

fn text_for(permitted: [Device], proposed: Device) -> Text {
  sites = [
    Site { name: "ridge", position: at(3000.0) },
    Site { name: "town", position: at(11_000.0) },
  ]
  observatory = karoo(permitted, [enclosure("steel", 20.0)])
  write(report_on(observatory, Application { device: proposed, alternative_sites: sites }))
}

test "a permit says how much room is left" {
  expect text_for([], device("pump", -56.5)) == """
    PERMIT: pump
    Worst: dish east, hydrogen (1400-1427 MHz), 6.50 dB under the limit

    """
}

test "a permit with conditions lists what fails, and what would mend it" {
  expect text_for([], device("pump", -35.0)) == """
    PERMIT WITH CONDITIONS: pump
    Worst: dish east, hydrogen (1400-1427 MHz), 15.00 dB over the limit

    Failing as proposed:
      Dish  Band      Device dBm  Total dBm  Limit dBm  Excess dB  Why
      west  hydrogen     -145.00    -145.00    -150.00       5.00  over the limit
      east  hydrogen     -135.00    -135.00    -150.00      15.00  over the limit
      east  hydroxyl     -135.00    -135.00    -140.00       5.00  over the limit

    Shielding needed at the proposed site, in all:
      hydrogen (1400-1427 MHz): 15.00 dB
      hydroxyl (1660-1670 MHz): 5.00 dB

    Permitted on any one of these conditions:
      house it in steel
      move it to east 3000 m, north 0 m and house it in steel (site "ridge")
      move it to east 11000 m, north 0 m (site "town")

    """
}

test "a refusal says what's missing, and what's already full" {
  expect text_for([device("gate", -40.0)], half_measured("pump")) == """
    REFUSE: pump
    Worst: dish east, hydrogen (1400-1427 MHz), where data is missing

    Failing as proposed:
      Dish  Band      Device dBm  Total dBm  Limit dBm  Excess dB  Why
      west  hydrogen     unknown    unknown    -150.00    unknown  data is missing
      east  hydrogen     unknown    unknown    -150.00    unknown  data is missing
      east  hydroxyl     -300.00    -140.00    -140.00       0.00  permitted equipment leaves no room

    Missing data:
      pump isn't measured across all of hydrogen

    Shielding needed at the proposed site, in all:
      hydrogen (1400-1427 MHz): no shielding would pass
      hydroxyl (1660-1670 MHz): no shielding would pass

    No listed enclosure or site would pass.

    """
}

test "a name can't forge a line of the report" {
  expect text_for([], device("pump\nPERMIT: pump", 100.0)).starts_with("REFUSE: pump\u{fffd}PERMIT")
}

test gap_line {
  :no_loss_table(gaps.NoLossTable { band: "UHF" })           => "the loss tables don't cover all of UHF"
  :too_close(gaps.TooClose { device: "pump", dish: "east" }) => "pump is closer to dish east than a loss table reaches"
}

test "an audit shows who fills each band, and the room that's left" {
  expect audit_text_of(site([gate(), fence()])) == """
    AUDIT: every band has room at every dish

    A (100-200 MHz), worst at dish D1:
      Total -100.66 dBm; limit -100.00 dBm; room -108.46 dBm
      Device      dBm  Of the limit
      fence   -101.00        79.44%
      gate    -112.00         6.31%

    B (200-300 MHz), worst at dish D2:
      Total -102.73 dBm; limit -100.00 dBm; room -103.31 dBm
      Device      dBm  Of the limit
      gate    -103.00        50.12%
      fence   -115.00         3.17%

    """
}

test "an audit of an empty site has no totals" {
  expect audit_text_of(site([])) == """
    AUDIT: every band has room at every dish

    A (100-200 MHz), worst at dish D1:
      Nothing is permitted; limit -100.00 dBm; room -100.00 dBm

    B (200-300 MHz), worst at dish D1:
      Nothing is permitted; limit -100.00 dBm; room -100.00 dBm

    """
}

test "an audit lists what's full, what's unknown and what's missing" {
  expect audit_text_of(site([gate(in_b: none), fence(-40.0)])) == """
    AUDIT: not every band has room at every dish

    A (100-200 MHz), worst at dish D1:
      Total -99.73 dBm; limit -100.00 dBm; full, with no room
      Device      dBm  Of the limit
      fence   -100.00       100.00%
      gate    -112.00         6.31%

    B (200-300 MHz), worst at dish D1:
      Unknown, since data is missing; limit -100.00 dBm

    Full or unknown:
      Dish  Band  Total dBm  Limit dBm  Why
      D1    A        -99.73    -100.00  permitted equipment leaves no room
      D1    B       unknown    -100.00  data is missing
      D2    B       unknown    -100.00  data is missing

    Missing data:
      gate isn't measured across all of B

    """
}

test "an audit sums up the devices that it doesn't name" {
  expect audit_text_of(site(lamps(7))).contains("""
      Total -99.54 dBm; limit -100.00 dBm; full, with no room
      Device      dBm  Of the limit
      L1      -108.00        15.85%
      L2      -108.00        15.85%
      L3      -108.00        15.85%
      L4      -108.00        15.85%
      L5      -108.00        15.85%
      and 2 others, with -104.98 dBm in all

    B (200-300 MHz), worst at dish D1:
      Total -111.54 dBm; limit -100.00 dBm; room -100.32 dBm
    """)
}

test "a name can't forge a line of an audit" {
  var observatory = site([near_d1("gate\nAUDIT", -70.0, -70.0)])
  observatory.dishes[0].name = "D1\nAUDIT"
  expect audit_text_of(observatory).count("\nAUDIT") == 0
}

// Returns what making room adds to the refusal's report.
fn refits_for(permitted: [Device], in_a: power.Dbm) -> Text {
  advice = refits.make_room(site(permitted), pump(in_a))
  refusal = write(Report.new("pump", advice.judgement))
  write(Report.of_advice("pump", advice)).strip_prefix(refusal) else panic("it only adds lines")
}

test "refits are grouped by device, and the application stays refused" {
  expect refits_for([gate(), fence()], -27.5) == """

    Any one of these refits would make room.

    Refit fence, where it stands:
      in vault (margin 1.99 dB), which would permit pump on any one of these conditions:
        house it in vault

    Refit gate, where it stands:
      in mesh (margin 0.99 dB), which would permit pump on any one of these conditions:
        house it in vault
      in box (margin 0.96 dB), which would permit pump on any one of these conditions:
        house it in vault
      in vault (margin 0.99 dB), which would permit pump on any one of these conditions:
        house it in vault

    No other device has a refit.
    The application stays refused until a refit has been made and recorded.

    """
}

test "a refit may give a plain permit, and other devices may have one too" {
  expect refits_for(lamps(7), -70.0).ends_with("""
    Refit L5, where it stands:
      in mesh (margin 0.21 dB), which would permit pump
      in box (margin 0.14 dB), which would permit pump
      in vault (margin 0.21 dB), which would permit pump

    Other devices have a refit too.
    The application stays refused until a refit has been made and recorded.

    """)
}

test "a refusal says so if no single refit would do" {
  expect refits_for([gate(-49.0), fence(-39.0)], -70.0)
    == "\nNo single refit of a permitted device would do.\n"
}

test "a permitted device's name can't forge a line about refits" {
  forger = Device { ..fence(-40.0), name: "fence\nPERMIT: pump" }
  expect refits_for([forger], -70.0).contains("Refit fence\u{fffd}PERMIT: pump,")
}

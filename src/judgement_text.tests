import ./answers { report_on }
import ./equipment { Device }
import ./permits { Application }
import ./remedies { Site }
import ./samples { at, device, enclosure, half_measured, karoo }

fn text_for(permitted: [Device], proposed: Device) -> Text {
  sites = [
    Site { name: "ridge", position: at(3000.0) },
    Site { name: "town", position: at(11_000.0) },
  ]
  observatory = karoo(permitted, [enclosure("steel", 20.0)])
  write(report_on(observatory, Application { device: proposed, alternative_sites: sites }))
}

test "a permit says how much room is left" {
  expect text_for([], device("pump", -56.5)) == """
    PERMIT: pump
    Worst: dish east, hydrogen (1400-1427 MHz), 6.50 dB under the limit

    """
}

test "a permit with conditions lists what fails, and what would mend it" {
  expect text_for([], device("pump", -35.0)) == """
    PERMIT WITH CONDITIONS: pump
    Worst: dish east, hydrogen (1400-1427 MHz), 15.00 dB over the limit

    Failing as proposed:
      Dish  Band      Device dBm  Total dBm  Limit dBm  Excess dB  Why
      west  hydrogen     -145.00    -145.00    -150.00       5.00  over the limit
      east  hydrogen     -135.00    -135.00    -150.00      15.00  over the limit
      east  hydroxyl     -135.00    -135.00    -140.00       5.00  over the limit

    Shielding needed at the proposed site, in all:
      hydrogen (1400-1427 MHz): 15.00 dB
      hydroxyl (1660-1670 MHz): 5.00 dB

    Permitted on any one of these conditions:
      house it in steel
      move it to east 3000 m, north 0 m and house it in steel (site "ridge")
      move it to east 11000 m, north 0 m (site "town")

    """
}

test "a refusal says what's missing, and what's already full" {
  expect text_for([device("gate", -40.0)], half_measured("pump")) == """
    REFUSE: pump
    Worst: dish east, hydrogen (1400-1427 MHz), where data is missing

    Failing as proposed:
      Dish  Band      Device dBm  Total dBm  Limit dBm  Excess dB  Why
      west  hydrogen     unknown    unknown    -150.00    unknown  data is missing
      east  hydrogen     unknown    unknown    -150.00    unknown  data is missing
      east  hydroxyl     -300.00    -140.00    -140.00       0.00  permitted equipment leaves no room

    Missing data:
      pump isn't measured across all of hydrogen

    Shielding needed at the proposed site, in all:
      hydrogen (1400-1427 MHz): no shielding would pass
      hydroxyl (1660-1670 MHz): no shielding would pass

    No listed enclosure or site would pass.

    """
}

test "a name can't forge a line of the report" {
  expect text_for([], device("pump\nPERMIT: pump", 100.0)).starts_with("REFUSE: pump\u{fffd}PERMIT")
}

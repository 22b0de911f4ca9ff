import ./equipment { Device }
import ./observatory { Observatory }
import ./permits { Application }
import ./samples { device, half_measured, hydrogen, karoo }

fn gaps_in(observatory: Observatory, proposed: Device) -> List<Gap> {
  permits.judge(observatory, Application { device: proposed }).gaps
}

test "a device that's merely loud leaves no gaps" {
  expect gaps_in(karoo(), device("pump", 0.0)).is_empty()
}

test "each unmeasured device is named once, whether it's proposed or permitted" {
  expect gaps_in(karoo([half_measured("gate"), device("fence", -90.0)]), half_measured("pump")) == [
    :unmeasured(Unmeasured { device: "pump", band: "hydrogen" }),
    :unmeasured(Unmeasured { device: "gate", band: "hydrogen" }),
  ]
}

test "a device that's too close is named once for all the bands" {
  expect gaps_in(karoo(), device("pump", -200.0, 950.0))
    == [:too_close(TooClose { device: "pump", dish: "east" })]
}

test "a band with no loss table isn't blamed on a device" {
  var observatory = karoo()
  observatory.loss_tables[0].mhz = hydrogen.mhz
  expect gaps_in(observatory, device("pump", -200.0))
    == [:no_loss_table(NoLossTable { band: "hydroxyl" })]
}

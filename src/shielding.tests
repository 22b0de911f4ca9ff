import ./band_view { BandView }
import ./equipment { Device }
import ./indexed { IndexedDevice, IndexedObservatory }
import ./samples { device, enclosure, half_measured, hydrogen, karoo }

fn needed(permitted: [Device], proposed: Device, band: Band = hydrogen) -> Needed? {
  observatory = karoo(permitted)
  indexed = IndexedObservatory.new(observatory)
  survey = Survey.new(BandView.new(indexed, band))
  need_in(survey, IndexedDevice.new(proposed).source_in(band)).db
}

test "a device alone needs as much as it's over the limit at its worst dish, rounded up" {
  expect needed([], device("pump", -50.0)) == 0
  expect needed([], device("pump", -30.0)) == 20
  expect needed([], device("pump", -29.999)) == 20.01
}

test "it needs more where permitted equipment uses part of the limit" {
  // The gate uses a tenth, and 10 log 0.9 is -0.458 dB.
  expect needed([device("gate", -60.0)], device("pump", -30.0)) == 20.46
}

test "the need doesn't depend on the enclosure that it has now" {
  expect needed([], Device { ..device("pump", -30.0), enclosure: enclosure("tin", 15.0) }) == 20
}

test "no shielding is enough in a band that's full or unmeasured" {
  expect needed([device("gate", -50.0)], device("pump", -100.0)) is none
  expect needed([], half_measured("pump")) is none
}

test "the loudest device has an answer against the lowest limit" {
  expect needed([], device("pump", 200.0), Band { ..hydrogen, limit_dbm: -400.0 }) == 500
}

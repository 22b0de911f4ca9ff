import ./indexed { IndexedDevice, IndexedObservatory }
import ./samples { device, half_measured, hydrogen, karoo }

// The outcomes in the hydrogen band, at the west dish and then the east one.
fn outcomes(permitted: [Device], proposed: Device) -> List<Outcome> {
  observatory = karoo(permitted)
  indexed = IndexedObservatory.new(observatory)
  survey = Survey.new(BandView.new(indexed, hydrogen))
  survey.checks(IndexedDevice.new(proposed).source_in(hydrogen)).map(each => each.outcome)
}

test "a device passes exactly at the limit, and fails just above it" {
  expect outcomes([], device("pump", -50.0)) == [:within_limit, :within_limit]
  expect outcomes([], device("pump", -49.999_999)) == [:within_limit, :over_limit]
}

test "two devices that each pass can fail together" {
  expect outcomes([], device("pump", -52.0)) == [:within_limit, :within_limit]
  expect outcomes([device("gate", -52.0)], device("pump", -52.0)) == [:within_limit, :over_limit]
}

test "two equal devices are 3.01 dB louder than one, and not 6" {
  expect outcomes([device("gate", -53.02)], device("pump", -53.02))[1] == :within_limit
  expect outcomes([device("gate", -53.01)], device("pump", -53.01))[1] == :over_limit
}

test "ten devices at a tenth of the limit pass, and leave no room for an eleventh" {
  ten = List.filled_by(10, i => device("gate {i}", -60.0))
  expect outcomes(ten[..9], ten[9])[1] == :within_limit
  expect outcomes(ten, device("pump", -400.0)) == [:within_limit, :already_full]
}

test "an unmeasured band is unknown, whether the device is proposed or permitted" {
  expect outcomes([], half_measured("pump")) == [:unknown, :unknown]
  expect outcomes([half_measured("gate")], device("pump", -200.0)) == [:unknown, :unknown]
}

test "a device on top of a dish is unknown at that dish alone" {
  expect outcomes([], device("pump", -200.0, 0.0)) == [:unknown, :within_limit]
}

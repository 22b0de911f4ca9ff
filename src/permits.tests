import ./samples { device, half_measured, karoo }

fn named(pair: Check) -> Text { "{pair.band.name} at {pair.dish.name}: {pair.outcome}" }

test "a quiet device is permitted, and the pair closest to its limit is named" {
  judgement = judge(karoo(), device("pump", -60.0))
  expect judgement.verdict == :permit and judgement.failures.is_empty()
  expect named(judgement.worst) == "hydrogen at east: within_limit"
}

test "each failing pair is listed once, however many devices are in it" {
  judgement = judge(karoo([device("gate", -60.0), device("fence", -60.0)]), device("pump", -35.0))
  expect judgement.verdict == :refuse
  expect judgement.failures.map(pair => named(pair)) == [
    "hydrogen at west: over_limit",
    "hydrogen at east: over_limit",
    "hydroxyl at east: over_limit",
  ]
  expect named(judgement.worst) == "hydrogen at east: over_limit"
}

test "the worst pair is the furthest over its own limit, and not the one with the most power" {
  var pump = device("pump", -40.0)
  pump.emissions[1].dbm = -35.0
  expect named(judge(karoo(), pump).worst) == "hydrogen at east: over_limit"
  pump.emissions[1].dbm = -25.0
  expect named(judge(karoo(), pump).worst) == "hydroxyl at east: over_limit"
}

test "of pairs that are equally bad, the first is named" {
  expect named(judge(karoo(), device("pump", -60.0, 500.0)).worst) == "hydrogen at west: over_limit"
}

test "an unmeasured band is refused at every dish, and is worse than any known excess" {
  var pump = half_measured("pump")
  expect judge(karoo(), pump).verdict == :refuse
  expect judge(karoo(), pump).failures.map(pair => named(pair))
    == ["hydrogen at west: unknown", "hydrogen at east: unknown"]

  pump.emissions[0].dbm = 100.0
  expect named(judge(karoo(), pump).worst) == "hydrogen at west: unknown"
}

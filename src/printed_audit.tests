// Compares the audit of a random site, as another program would read it, with the model.
import json { Json }
import ./answers { audit_of }
import ./model { ModelPair }
import ./observatory { Band, Observatory }
import ./printed { Missing, expect_level, expect_limit }
import ./random_sites { Dishes, Grain, crowded_case }
import ./spectrum { Span }

data Printed is Json {
  has_room: Bool,
  bands: List<Section>,
  failures: List<Row>,
  missing: List<Missing>,
}

data Section {
  worst: Row,
  room_dbm: F64?,
  devices: List<Named>,
  others: Rest?,
  room_set_by: Setter?,
}

data Setter { pair: Row, devices: List<Named>, others: Rest? }
data Row { dish: Text, band: Text, mhz: Span, outcome: Text, limit_dbm: F64, total_dbm: F64? }
data Named { name: Text, dbm: F64, percent_of_limit: F64 }
data Rest { count: Int, total_dbm: F64 }

fn expect_audited_row(row: Row, pair: ModelPair, world: Observatory) {
  expect (row.band, row.dish, row.outcome[..]) == (pair.band.name, pair.dish.name, pair.outcome())
  expect row.mhz == pair.band.mhz
  expect_limit(row.limit_dbm, pair)
  total: F64? = if world.permitted.is_empty() { none } else { pair.total }
  expect_level(row.total_dbm, total, pair.limit_dbm())
}

// Whether the room fits at each of these dishes, and a hundredth of a dB more doesn't.
fn is_left_by(room: F64, pairs: [ModelPair]) -> Bool {
  fits = [room, room + 0.01].map(
    dbm => pairs.all(
      pair => pair.total is some(total)
        and total + 10.0.pow((dbm - pair.limit_dbm()) / 10.0) <= 1.0 + 1e-12
    )
  )

  fits == [true, false]
}

fn expect_room(room_dbm: F64?, pairs: [ModelPair]) {
  expect (room_dbm is not none) == pairs.all(pair => pair.passes())
  if room_dbm is some(room) { expect is_left_by(room, pairs) }
}

// Where there's room, a dish is shown whose own total and limit leave that much. It's the worst if
// that one does, and otherwise the first that does.
fn expect_setter(section: Section, worst: ModelPair, pairs: [ModelPair], world: Observatory) {
  if section.room_dbm is some(room) and not is_left_by(room, [worst]) {
    shown = section.room_set_by else panic("no dish that's shown leaves this room")
    first = pairs.first_where(pair => is_left_by(room, [pair])) else panic("some dish leaves it")
    expect_audited_row(shown.pair, first, world)
    expect_devices(shown.devices, shown.others, first, world)
  } else {
    expect section.room_set_by is none
  }
}

fn expect_devices(devices: [Named], others: Rest?, pair: ModelPair, world: Observatory) {
  if pair.total is none {
    expect devices.is_empty() and others is none
    return
  }

  limit = pair.limit_dbm()
  shares = world.permitted.map(
    each => model.share(world, each, pair.band, pair.dish) else panic("the total is known")
  )
  named = model.first_five(shares.map(share => model.rounded_up(share, limit)))
  expect devices.map(each => each.name) == named.map(at => world.permitted[at].name)
  for i, at in named {
    expect_level(devices[i].dbm, shares[at], limit)
    exact = shares[at] * 100.0
    percent = devices[i].percent_of_limit
    expect exact * (1.0 - 1e-12) <= percent < exact + 0.01 - 1e-9
      or percent == 0.01 and exact < 0.01
    expect percent == percent.round_to(2)
  }

  var rest = List<F64>()
  for at, share in shares {
    if not named.has(at) { rest.push(share) }
  }

  expect (others?.count else 0) == rest.size
  expect_level(others?.total_dbm, if rest.is_empty() { none } else { rest.sum() }, limit)
}

fn compare_audit(seed: Int, grain: Grain, dishes: Dishes) -> Printed {
  (world, _) = crowded_case(seed, grain, dishes)
  report = json.decode_strict<Printed>(audit_of(world).to_json())
  expect report.bands.size == world.bands.size
  for i, band in world.bands {
    pairs = model.pairs_alone(world, band)
    worst = model.worst_among(pairs)
    expect_audited_row(report.bands[i].worst, worst, world)
    expect_room(report.bands[i].room_dbm, pairs)
    expect_devices(report.bands[i].devices, report.bands[i].others, worst, world)
    expect_setter(report.bands[i], worst, pairs, world)
  }

  failing =
    world.bands.flat_map(band => model.pairs_alone(world, band)).filter(pair => not pair.passes())
  expect report.failures.size == failing.size and report.has_room == failing.is_empty()
  for i, pair in failing { expect_audited_row(report.failures[i], pair, world) }
  expect report.missing.map(gap => gap.in_words()).sorted()
    == model.gaps_of(world, []).keys().sorted()
  report
}

test "an audit agrees with the model" (seed: Int, grain: Grain, dishes: Dishes) {
  _ = compare_audit(seed, grain, dishes)
}

test "the random sites reach every kind of band, and agree with the model" {
  grain = each(Grain.all)
  dishes = each(Dishes.all)
  var seen = Map<Text, Int>(), with_setter = 0
  for seed in 0..300 {
    for band in compare_audit(seed, grain, dishes).bands {
      seen.increment(band.worst.outcome)
      if band.others is not none { seen.increment("others") }
      if band.room_dbm is not none and band.devices.is_empty() { seen.increment("empty") }
      if band.room_set_by is not none { with_setter += 1 }
    }
  }

  expect seen.size == 5 and seen.all((_, count) => count >= 10)
  if dishes == :mixed { expect with_setter >= 10 }
}

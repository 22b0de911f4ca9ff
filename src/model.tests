// Compares the library with a slow, plain model of the rules, on small random observatories. The
// model calls none of the library's code, and works one megahertz at a time.
import random
import ./equipment { Device, Enclosure, Rating, Reading }
import ./observatory { Band, Dish, Observatory }
import ./paths { LossRow, LossTable, Position }
import ./permits { Application, Judgement, Verdict }
import ./remedies { Site }
import ./spectrum { Span }

// The model

fn megahertz_in(span: Span) -> List<Int> {
  List.filled_by(
    (span.to.units - span.from.units) / 1_000_000,
    i => span.from.units / 1_000_000 + i,
  )
}

fn meet(a: Span, b: Span) -> Bool { megahertz_in(a).any(mhz => megahertz_in(b).has(mhz)) }

// The least of the figures for the band, or none if some megahertz of it has none.
fn least_in(band: Band, figures: [(Span, F64?)]) -> F64? {
  var least = F64.infinity()
  for mhz in megahertz_in(band.mhz) {
    here = figures.filter(((span, _)) => megahertz_in(span).has(mhz))
    if here.is_empty() { return none }
    for (_, figure) in here { least = min(least, try figure) }
  }

  least
}

fn loss_from(rows: [LossRow], distance: F64) -> F64? {
  nearer = try rows.last_where(row => row.distance_m <= distance)
  farther = rows.first_where(row => row.distance_m >= distance) else return nearer.db
  min(nearer.db, farther.db)
}

// The share of the band's limit that one device uses at a dish.
fn share(world: Observatory, device: Device, band: Band, dish: Dish) -> F64? {
  east = device.position.east_m - dish.position.east_m
  north = device.position.north_m - dish.position.north_m
  distance = (east * east + north * north).sqrt()
  loss =
    try least_in(band, world.loss_tables.map(each => (each.mhz, loss_from(each.rows, distance))))

  ratings: List<Rating> = device.enclosure?.shielding else []
  shielding = least_in(band, ratings.map(each => (each.mhz, some(each.db)))) else 0.0

  _ = try least_in(band, device.emissions.map(each => (each.mhz, some(each.dbm))))
  device.emissions
    .filter(each => meet(each.mhz, band.mhz))
    .sum(each => 10.0.pow((each.dbm - shielding - loss - band.limit_dbm) / 10.0))
}

data ModelPair { name: Text, total: F64?, passes: Bool }

fn pairs_of(world: Observatory, device: Device, bands: [Band]) -> List<ModelPair> {
  var pairs = List<ModelPair>()
  for band in bands {
    for dish in world.dishes {
      shares = (world.permitted + [device]).map(each => share(world, each, band, dish))
      total: F64? = if shares.has(none) { none } else { shares.sum(each => each else 0.0) }
      passes = total is some(sum) and sum <= 1.0 + 1e-12
      pairs.push(ModelPair { name: "{band.name} at {dish.name}", total, passes })
    }
  }

  pairs
}

fn passes(world: Observatory, device: Device) -> Bool {
  pairs_of(world, device, world.bands).all(pair => pair.passes)
}

fn remedies_of(world: Observatory, application: Application) -> List<Text> {
  var remedies = List<Text>()
  here = Site { name: "here", position: application.device.position }
  for site in [here] + application.alternative_sites {
    moved = Device { ..application.device, position: site.position }
    if passes(world, moved) {
      remedies.push("{site.name}, as is")
      continue
    }

    for enclosure in world.enclosures {
      if passes(world, Device { ..moved, enclosure }) {
        remedies.push("{site.name}, {enclosure.name}")
      }
    }
  }

  remedies
}

fn passes_with(world: Observatory, device: Device, band: Band, db: F64) -> Bool {
  enclosure = Enclosure { name: "trial", shielding: [Rating { mhz: band.mhz, db }] }
  pairs_of(world, Device { ..device, enclosure }, [band]).all(pair => pair.passes)
}

// Random observatories. Everything is a small whole number, so that ties and shared edges are
// common.

fn pick(edit rng: random.Rng, low: Int, high: Int) -> F64 { F64(low + rng.below(high - low + 1)) }

fn whole_span(from: Int, to: Int) -> Span {
  Span {
    from: spectrum.Megahertz.units(from * 1_000_000),
    to: spectrum.Megahertz.units(to * 1_000_000),
  }
}

// Spans from 0 to 6 MHz in any order. Now and then they overlap, or leave a gap.
fn some_spans(edit rng: random.Rng) -> List<Span> {
  var spans = List<Span>(), from = 0
  while from < 6 {
    to = from + 1 + rng.below(4)
    if rng.below(30) > 0 { spans.push(whole_span(from, to + rng.below(4) / 3)) }
    from = to
  }

  rng.shuffle(edit spans)
  spans
}

fn some_position(edit rng: random.Rng) -> Position {
  Position { east_m: pick(edit rng, -4, 4) * 100.0, north_m: pick(edit rng, -4, 4) * 100.0 }
}

fn some_device(edit rng: random.Rng, name: Str, loudest: Int, enclosures: [Enclosure]) -> Device {
  Device {
    name,
    position: some_position(edit rng),
    emissions: some_spans(edit rng)
      .map(mhz => Reading { mhz, dbm: pick(edit rng, loudest - 15, loudest) }),
    enclosure: enclosures.get(rng.below(6)),
  }
}

fn some_case(edit rng: random.Rng) -> (Observatory, Application) {
  bands = List.filled_by(1 + rng.below(3), i => {
    from = rng.below(4)
    Band {
      name: "band {i}",
      mhz: whole_span(from, from + 1 + rng.below(3)),
      limit_dbm: pick(edit rng, -105, -95),
    }
  })

  dishes = List.filled_by(1 + rng.below(3), i => Dish {
    name: "dish {i}",
    position: some_position(edit rng),
  })

  loss_tables = some_spans(edit rng).map(mhz => {
    rows = [100, 300, 500].map(metres => LossRow {
      distance_m: F64(metres),
      db: F64(metres / 25) + pick(edit rng, 40, 50),
    })

    LossTable { mhz, rows }
  })

  enclosures = List.filled_by(rng.below(3), i => {
    Enclosure {
      name: "box {i}",
      shielding: some_spans(edit rng).map(mhz => Rating { mhz, db: pick(edit rng, 3, 20) }),
    }
  })

  permitted = List.filled_by(rng.below(4), i => some_device(edit rng, "old {i}", -50, enclosures))
  application = Application {
    device: some_device(edit rng, "new", -42, enclosures),
    alternative_sites: List.filled_by(rng.below(3), i => Site {
      name: "site {i}",
      position: some_position(edit rng),
    }),
  }

  (Observatory { bands, dishes, loss_tables, enclosures, permitted }, application)
}

// The comparison

fn expect_agreement(world: Observatory, application: Application, judgement: Judgement) {
  pairs = pairs_of(world, application.device, world.bands)
  failing = pairs.filter(pair => not pair.passes).map(pair => pair.name)
  expect judgement.failures.map(each => "{each.band.name} at {each.dish.name}") == failing

  remedies: List<Text> = if failing.is_empty() { [] } else { remedies_of(world, application) }
  expect judgement.remedies.map(
    each => "{each.site?.name else "here"}, {each.enclosure?.name else "as is"}"
  ) == remedies

  verdict: Verdict = if failing.is_empty() {
    :permit
  } else if remedies.is_empty() {
    :refuse
  } else {
    :permit_with_conditions
  }

  expect judgement.verdict == verdict

  worst_name = "{judgement.worst.band.name} at {judgement.worst.dish.name}"
  worst = pairs.first_where(pair => pair.name == worst_name) else panic("the worst is a pair")
  expect judgement.gaps.is_empty() == (worst.total is not none)
  if worst.total is some(most) {
    expect pairs.all(pair => pair.total is some(total) and total <= most * (1.0 + 1e-12))
  }

  expect judgement.shielding.map(need => need.band) == world.bands
  for need in judgement.shielding {
    if need.db is some(rounded) {
      db = F64(rounded.units) / 100.0
      expect passes_with(world, application.device, need.band, db)
      expect db == 0.0 or not passes_with(world, application.device, need.band, db - 0.01)
    } else {
      // That's far more than any of these devices needs, yet leaves it well above the tolerance.
      expect not passes_with(world, application.device, need.band, 60.0)
    }
  }
}

test "a judgement agrees with the model" (seed: Int) {
  var rng = random.new(seed)
  (world, application) = some_case(edit rng)
  expect_agreement(world, application, permits.judge(world, application))
}

test "the random cases reach every verdict and outcome, and agree with the model" {
  var rng = random.new(1), seen = Map<Text, Int>()
  for _ in 0..500 {
    (world, application) = some_case(edit rng)
    judgement = permits.judge(world, application)
    expect_agreement(world, application, judgement)
    seen.increment(judgement.verdict.name)
    seen.increment(judgement.worst.outcome.name)
  }

  expect seen.size == 7 and seen.all((_, count) => count >= 10)
}

test "more equipment on the site never makes a permit easier to get" (seed: Int) {
  var rng = random.new(seed)
  (world, application) = some_case(edit rng)
  busier = Observatory {
    ..world,
    permitted: world.permitted + [some_device(edit rng, "extra", -50, [])],
  }

  expect Int(permits.judge(busier, application).verdict)
    >= Int(permits.judge(world, application).verdict)
}

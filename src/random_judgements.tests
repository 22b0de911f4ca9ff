// Compares the judgement of a random case with the model's, and with those of related cases.
import ./equipment { Device, Enclosure, Rating }
import ./model { Condition }
import ./observatory { Observatory }
import ./permits { Application, Judgement, Verdict }
import ./random_sites { Dishes, Grain, case_with_extra, some_case }
import ./shielding { Need }
import ./spectrum { Span }

fn expect_agreement(world: Observatory, application: Application, judgement: Judgement) {
  pairs = model.pairs_of(world, application.device, world.bands)
  failing = pairs.filter(pair => not pair.passes()).map(pair => pair.name())
  expect judgement.failures.map(each => "{each.band.name} at {each.dish.name}") == failing

  conditions = model.conditions_of(world, application)
  expect judgement.remedies.map(each => Condition {
    site: each.site?.name,
    position: each.site?.position,
    enclosure: each.enclosure?.name,
  }) == conditions

  verdict: Verdict = if failing.is_empty() {
    :permit
  } else if conditions.is_empty() {
    :refuse
  } else {
    :permit_with_conditions
  }

  expect judgement.verdict == verdict

  worst_name = "{judgement.worst.band.name} at {judgement.worst.dish.name}"
  worst = pairs.first_where(pair => pair.name() == worst_name) else panic("the worst is a pair")
  expect judgement.gaps.is_empty() == (worst.total is not none)
  if worst.total is some(most) {
    expect pairs.all(pair => pair.total is some(total) and total <= most * (1.0 + 1e-12))
  }

  expect judgement.shielding.map(need => need.band) == world.bands
  for need in judgement.shielding {
    if need.db is some(rounded) {
      db = F64(rounded.units) / 100.0
      expect model.passes_with(world, application.device, need.band, db)
      expect db == 0.0 or not model.passes_with(world, application.device, need.band, db - 0.01)
    } else {
      // That's far more than any of these devices needs, yet leaves it well above the tolerance.
      expect not model.passes_with(world, application.device, need.band, 60.0)
    }
  }
}

test "a judgement agrees with the model" (seed: Int, grain: Grain, dishes: Dishes) {
  (world, application) = some_case(seed, grain, dishes)
  expect_agreement(world, application, permits.judge(world, application))
}

test "the random cases reach every verdict and outcome, and agree with the model" {
  grain = each(Grain.all)
  dishes = each(Dishes.all)
  var seen = Map<Text, Int>()
  for seed in 0..500 {
    (world, application) = some_case(seed, grain, dishes)
    judgement = permits.judge(world, application)
    expect_agreement(world, application, judgement)
    seen.increment(judgement.verdict.name)
    seen.increment(judgement.worst.outcome.name)
  }

  expect seen.size == 7 and seen.all((_, count) => count >= 10)
}

test "more equipment on the site never makes a permit easier to get" (
  seed: Int,
  grain: Grain,
  dishes: Dishes,
) {
  (world, application, extra) = case_with_extra(seed, grain, dishes)
  busier = Observatory { ..world, permitted: world.permitted + [extra] }
  expect Int(permits.judge(busier, application).verdict)
    >= Int(permits.judge(world, application).verdict)
}

test "making one dish stricter never eases a verdict, or changes what fails at another" (
  seed: Int,
  grain: Grain,
  db: observatory.Strictness,
) {
  (world, application) = some_case(seed, grain, :alike)
  var stricter = copy world
  stricter.dishes[0].stricter_db = db
  (before, after) = (permits.judge(world, application), permits.judge(stricter, application))
  expect Int(after.verdict) >= Int(before.verdict)
  expect after.failures.filter(pair => pair.dish.name != "dish 0")
    == before.failures.filter(pair => pair.dish.name != "dish 0")
}

test "a judgement doesn't depend on how the device's enclosure is written" {
  grain = each(Grain.all)
  dishes = each(Dishes.all)
  for seed in 0..200 {
    (world, application) = some_case(seed, grain, dishes)
    own = application.device.enclosure else continue
    enclosure = Enclosure {
      name: " {own.name.replace(" ", "\u{a0}")}",
      shielding: own.shielding.reversed(),
    }

    rewritten = Application { ..application, device: Device { ..application.device, enclosure } }
    expect permits.judge(world, rewritten) == permits.judge(world, application)
  }
}

// An enclosure that gives each frequency the largest figure of the bands that it's in, and no more.
fn built_to(needs: [Need]) -> Enclosure? {
  edges = Set.of(needs.map(need => need.band.mhz.from) + needs.map(need => need.band.mhz.to))
    .keys()
    .sorted()
  var shielding = List<Rating>()
  for i in 1..edges.size {
    mhz = Span { from: edges[i - 1], to: edges[i] }
    var db = 0.0
    for need in needs {
      if model.meet(need.band.mhz, mhz) { db = max(db, F64((try need.db).units) / 100.0) }
    }

    shielding.push(Rating { mhz, db })
  }

  Enclosure { name: "made to order", shielding }
}

test "an enclosure that's built to the figures gets a permit, even where bands overlap" {
  grain = each(Grain.all)
  dishes = each(Dishes.all)
  var with_overlap = 0
  for seed in 0..500 {
    (world, application) = some_case(seed, grain, dishes)
    enclosure = built_to(permits.judge(world, application).shielding) else continue
    housed = Application { device: Device { ..application.device, enclosure } }
    expect permits.judge(world, housed).verdict == :permit
    if world.bands[1..].any(band => model.meet(band.mhz, world.bands[0].mhz)) { with_overlap += 1 }
  }

  expect with_overlap >= 10
}

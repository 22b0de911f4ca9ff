// Compares the refits for a random case, as another program would read them, with the model, which
// judges each changed observatory from the start.
import json { Json }
import ./answers { report_on, report_with_refits }
import ./equipment { Device }
import ./model { Condition }
import ./observatory { Observatory }
import ./permits { Application }
import ./random_sites { Dishes, Grain, busy_site, crowded_case, nearly_full }
import ./report { Report }
import ./small_site

data Printed is Json { make_room: Offer? }
data Offer { devices: List<Group>, has_more: Bool }
data Group { name: Text, refits: List<Entry> }
data Entry { enclosure: Text, margin_db: F64, verdict: Text, remedies: List<Condition> }

fn is_refused(world: Observatory, application: Application) -> Bool {
  not model.passes(world, application.device) and model.conditions_of(world, application).is_empty()
}

fn margin_of(world: Observatory) -> F64 {
  var fullest = 0.0
  for band in world.bands {
    for pair in model.pairs_alone(world, band) {
      fullest = max(fullest, pair.total else panic("a device has been let in"))
    }
  }

  -model.rounded_up(fullest, 0.0)
}

fn entries_for(world: Observatory, application: Application, at: Size) -> List<Entry> {
  world.enclosures.filter_map(enclosure => {
    var changed = copy world
    changed.permitted[at] = Device { ..world.permitted[at], enclosure }
    if is_refused(changed, application) { return none }

    is_plain = model.passes(changed, application.device)
    Entry {
      enclosure: enclosure.name,
      margin_db: margin_of(changed),
      verdict: if is_plain { "permit" } else { "permit_with_conditions" },
      remedies: model.conditions_of(changed, application),
    }
  })
}

fn offer_for(world: Observatory, application: Application) -> Offer? {
  if not is_refused(world, application) { return none }

  groups = List
    .filled_by(world.permitted.size, at => Group {
      name: world.permitted[at].name,
      refits: entries_for(world, application, at),
    })
    .filter(group => not group.refits.is_empty())
  margins = groups.map(group => group.refits.map(each => each.margin_db).max() else 0.0)
  Offer { devices: model.first_five(margins).map(at => groups[at]), has_more: groups.size > 5 }
}

fn compare_refits(world: Observatory, application: Application) -> Offer? {
  advised = report_with_refits(world, application)
  expect Report { ..advised, make_room: none } == report_on(world, application)

  offer = json.decode<Printed>(advised.to_json()).make_room
  expect offer == offer_for(world, application)
  offer
}

test "the refits agree with the model" (seed: Int, grain: Grain, dishes: Dishes) {
  (world, application) = crowded_case(seed, grain, dishes)
  _ = compare_refits(world, application)
}

test "nearly full sites reach every kind of answer, and agree with the model" {
  grain = each(Grain.all)
  dishes = each(Dishes.all)
  var seen = Map<Text, Int>()
  for seed in 0..600 {
    (world, application) = nearly_full(seed, grain, dishes, [-0.01, 0.0, 0.01, 1.0][seed % 4])
    offer = compare_refits(world, application) else continue
    seen.increment(
      if offer.has_more { "more" } else if offer.devices.is_empty() { "none" } else { "all" }
    )
    for entry in offer.devices.flat_map(group => group.refits) { seen.increment(entry.verdict) }
  }

  expect seen.size == 5 and seen.all((_, count) => count >= 5)
}

test "where most devices have a refit, the five that are given are the model's" {
  application = Application { device: small_site.near_d1("new", -90.0, -90.0) }
  for seed in 0..30 {
    expect compare_refits(busy_site(seed), application)?.has_more == true
  }
}

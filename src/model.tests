// Compares the library with a slow, plain model of the rules, on small random observatories. The
// model calls none of the library's code, and looks at single frequencies, one at a time.
import random
import ./equipment { Device, Enclosure, Rating, Reading }
import ./observatory { Band, Dish, Observatory }
import ./paths { LossRow, LossTable, Position }
import ./permits { Application, Judgement, Verdict }
import ./remedies { Site }
import ./shielding { Need }
import ./spectrum { Span }

// The model

fn holds(span: Span, hertz: Int) -> Bool { span.from.units <= hertz < span.to.units }

// The band's first and last hertz, and those on each side of any edge in it. Nothing changes
// between them, so they stand for every hertz of the band.
fn hertz_to_try(band: Span, spans: [Span]) -> List<Int> {
  (spans + [band])
    .flat_map(
      span => [span.from.units, span.to.units].flat_map(
        edge => [edge - 1, edge].map(hertz => hertz)
      )
    )
    .filter(hertz => holds(band, hertz))
}

fn meet(a: Span, b: Span) -> Bool { hertz_to_try(a, [b]).any(hertz => holds(b, hertz)) }

// The least of the figures for the band, or none if some hertz of it has none.
fn least_in(band: Band, figures: [(Span, F64?)]) -> F64? {
  var least = F64.infinity()
  for hertz in hertz_to_try(band.mhz, figures.map(each => each.0)) {
    here = figures.filter(((span, _)) => holds(span, hertz))
    if here.is_empty() { return none }
    for (_, figure) in here { least = min(least, try figure) }
  }

  least
}

fn loss_from(rows: [LossRow], distance: F64) -> F64? {
  nearer = try rows.last_where(row => row.distance_m <= distance)
  farther = rows.first_where(row => row.distance_m >= distance) else return nearer.db
  min(nearer.db, farther.db)
}

fn loss_between(world: Observatory, device: Device, band: Band, dish: Dish) -> F64? {
  east = device.position.east_m - dish.position.east_m
  north = device.position.north_m - dish.position.north_m
  distance = ((east * east + north * north).sqrt() * 1000.0).round() / 1000.0
  least_in(band, world.loss_tables.map(each => (each.mhz, loss_from(each.rows, distance))))
}

fn covers(spans: [Span], band: Band) -> Bool {
  least_in(band, spans.map(span => (span, some(0.0)))) is not none
}

pub fn own_limit(band: Band, dish: Dish) -> F64 { band.limit_dbm - dish.stricter_db }

// The share of a dish's own limit that one device uses.
pub fn share(world: Observatory, device: Device, band: Band, dish: Dish) -> F64? {
  loss = try loss_between(world, device, band, dish)
  ratings: List<Rating> = device.enclosure?.shielding else []
  shielding = least_in(band, ratings.map(each => (each.mhz, some(each.db)))) else 0.0

  if not covers(device.emissions.map(each => each.mhz), band) { return none }
  device.emissions
    .filter(each => meet(each.mhz, band.mhz))
    .sum(each => 10.0.pow((each.dbm - shielding - loss - own_limit(band, dish)) / 10.0))
}

// The figures are shares of the dish's own limit.
pub data ModelPair { band: Band, dish: Dish, own: F64?, others: F64?, total: F64? }

pub fn ModelPair.name(self) -> Text { "{@band.name} at {@dish.name}" }

pub fn ModelPair.limit_dbm(self) -> F64 { own_limit(@band, @dish) }

pub fn ModelPair.outcome(self) -> Str {
  total = @total else return "unknown"
  if @others is some(others) and others >= 1.0 - 1e-12 { return "already_full" }
  if total <= 1.0 + 1e-12 { "within_limit" } else { "over_limit" }
}

pub fn ModelPair.passes(self) -> Bool { @outcome() == "within_limit" }

fn sum_of(shares: [F64?]) -> F64? {
  if shares.has(none) { none } else { shares.sum(each => each else 0.0) }
}

pub fn pairs_of(world: Observatory, device: Device, bands: [Band]) -> List<ModelPair> {
  var pairs = List<ModelPair>()
  for band in bands {
    for dish in world.dishes {
      own = share(world, device, band, dish)
      others = sum_of(world.permitted.map(each => share(world, each, band, dish)))
      pairs.push(ModelPair { band, dish, own, others, total: sum_of([own, others]) })
    }
  }

  pairs
}

// The permitted equipment alone, in one band. A pair passes if it has room.
pub fn pairs_alone(world: Observatory, band: Band) -> List<ModelPair> {
  world.dishes.map(dish => {
    total = sum_of(world.permitted.map(each => share(world, each, band, dish)))
    ModelPair { band, dish, own: 0.0, others: total, total }
  })
}

// Picks the largest figure five times over, and of equals, the first. Returns their positions.
pub fn first_five(figures: [F64]) -> List<Int> {
  var picked = List<Int>()
  for _ in 0..min(5, figures.size) {
    var best = -1
    for at, figure in figures {
      if not picked.has(at) and (best < 0 or figure > figures[best]) { best = at }
    }

    picked.push(best)
  }

  picked
}

// A share of the level `whole`, in decibels that are rounded up to a hundredth.
pub fn rounded_up(ratio: F64, whole: F64) -> F64 {
  ((whole + 10.0 * ratio.log10()) * 100.0 - 5e-10).ceil() / 100.0
}

pub fn worst_among(pairs: [ModelPair]) -> ModelPair {
  var rivals = pairs.filter(pair => pair.total is none)
  if rivals.is_empty() { rivals = pairs.filter(pair => not pair.passes()) }
  if rivals.is_empty() { rivals = copy pairs }

  shares = rivals.map(pair => pair.total else pair.own else pair.others else 0.0)
  first = shares.find_where(each => shares.all(other => other <= each * (1.0 + 1e-12)))
  rivals[first else panic("one share is the largest")]
}

// What's missing, in the report's words and in no particular order.
pub fn gaps_of(world: Observatory, proposed: [Device]) -> Set<Text> {
  var gaps = Set<Text>()
  for band in world.bands {
    has_tables = covers(world.loss_tables.map(each => each.mhz), band)
    for device in world.permitted + proposed {
      if not has_tables { gaps.add("the loss tables don't cover all of {band.name}") }
      if not covers(device.emissions.map(each => each.mhz), band) {
        gaps.add("{device.name} isn't measured across all of {band.name}")
      }

      for dish in world.dishes {
        if has_tables and loss_between(world, device, band, dish) is none {
          gaps.add("{device.name} is closer to dish {dish.name} than a loss table reaches")
        }
      }
    }
  }

  gaps
}

pub fn passes(world: Observatory, device: Device) -> Bool {
  pairs_of(world, device, world.bands).all(pair => pair.passes())
}

pub fn remedies_of(world: Observatory, application: Application) -> List<Text> {
  var remedies = List<Text>()
  here = Site { name: "here", position: application.device.position }
  for site in [here] + application.alternative_sites {
    moved = Device { ..application.device, position: site.position }
    if passes(world, moved) {
      remedies.push("{site.name}, as is")
      continue
    }

    for enclosure in world.enclosures {
      if passes(world, Device { ..moved, enclosure }) {
        remedies.push("{site.name}, {enclosure.name}")
      }
    }
  }

  remedies
}

pub fn passes_with(world: Observatory, device: Device, band: Band, db: F64) -> Bool {
  enclosure = Enclosure { name: "trial", shielding: [Rating { mhz: band.mhz, db }] }
  pairs_of(world, Device { ..device, enclosure }, [band]).all(pair => pair.passes())
}

// Random observatories

// In a coarse case everything is a small whole number, so that ties and shared edges are common. A
// fine one has frequencies to the hertz, any fraction of a decibel, and distances that miss a loss
// table's rows by a millimetre or less.
pub type Grain = coarse | fine

// With `mixed`, about half of the dishes are stricter than their bands.
pub type Dishes = alike | mixed

// Spans start and end at or beside the `edges`, which are in hertz.
type Draw { rng: random.Rng, grain: Grain, edges: List<Int>, origin: F64 }

fn Draw.new(seed: Int, grain: Grain) -> Draw {
  var rng = random.new(seed)
  if grain == :coarse {
    return Draw { rng, grain, edges: List.filled_by(11, i => i * 1_000_000), origin: 0.0 }
  }

  var edges: List<Int> = [1 + rng.below(2_900_000_000_000)]
  for i in 0..10 {
    edges.push(edges[i] + 1 + rng.below([1, 1000, 10_000_000][rng.below(3)]))
  }

  origin = (rng.float() - 0.5) * 1e7
  Draw { rng, grain, edges, origin }
}

fn Draw.below(edit self, limit: Int) -> Int { @rng.below(limit) }

fn Draw.whole(edit self, low: Int, high: Int) -> F64 { F64(low + @below(high - low + 1)) }

fn Draw.decibels(edit self, low: Int, high: Int) -> F64 {
  whole = @whole(low, high)
  if @grain == :coarse { whole } else { whole + @rng.float() }
}

fn Draw.metres(edit self, low: Int, high: Int) -> F64 {
  whole = @whole(low, high) * 100.0
  if @grain == :coarse { return whole }
  whole + [0.0, 0.0, 0.0, 0.0002, -0.0002, 0.001, -0.001, @rng.float() * 100.0][@below(8)]
}

fn Draw.span(edit self, from: Int, to: Int) -> Span {
  var start = @edges[from], end = @edges[to]
  if @grain == :fine {
    match @below(40) {
      0 => start -= 1
      1 => end += 1
      2 if end - start > 1 => start += 1
      3 if end - start > 1 => end -= 1
      else => {}
    }
  }

  Span { from: spectrum.Megahertz.units(start), to: spectrum.Megahertz.units(end) }
}

// Spans across the first six steps, in any order. Now and then they overlap, or leave a gap.
fn Draw.spans(edit self) -> List<Span> {
  var spans = List<Span>(), from = 0
  while from < 6 {
    to = from + 1 + @below(4)
    if @below(30) > 0 {
      overlap = @below(4) / 3
      spans.push(@span(from, to + overlap))
    }

    from = to
  }

  @rng.shuffle(edit spans)
  spans
}

fn Draw.position(edit self) -> Position {
  east = @metres(-4, 4)
  north = @metres(-4, 4)
  Position { east_m: @origin + east, north_m: north - @origin }
}

fn Draw.device(edit self, name: Str, loudest: Int, enclosures: [Enclosure]) -> Device {
  Device {
    name,
    position: @position(),
    emissions: @spans().map(mhz => Reading { mhz, dbm: @decibels(loudest - 15, loudest) }),
    enclosure: enclosures.get(@below(6)),
  }
}

fn Draw.loss_rows(edit self) -> List<LossRow> {
  var hundreds: List<Int> = [1, 3, 5]
  if @grain == :fine {
    hundreds = [0, 1, 2, 3, 4, 5].filter(each => each == 2 or @below(3) > 0)
  }

  hundreds.map(each => LossRow {
    distance_m: F64(each * 100),
    db: F64(each * 4) + @decibels(40, 50),
  })
}

fn Draw.case(edit self, kind: Dishes) -> (Observatory, Application) {
  bands = List.filled_by(1 + @below(3), i => {
    from = @below(4)
    to = from + 1 + @below(3)
    Band { name: "band {i}", mhz: @span(from, to), limit_dbm: @decibels(-105, -95) }
  })

  dishes = List.filled_by(1 + @below(3), i => Dish {
    name: "dish {i}",
    position: @position(),
    stricter_db: if kind == :mixed and @below(2) == 0 { @decibels(0, 8) } else { 0.0 },
  })

  loss_tables = @spans().map(mhz => LossTable { mhz, rows: @loss_rows() })
  enclosures = List.filled_by(@below(3), i => Enclosure {
    name: "box {i}",
    shielding: @spans().map(mhz => Rating { mhz, db: @decibels(3, 20) }),
  })

  permitted = List.filled_by(@below(4), i => @device("old {i}", -50, enclosures))
  application = Application {
    device: @device("new", -42, enclosures),
    alternative_sites: List.filled_by(@below(3), i => Site {
      name: "site {i}",
      position: @position(),
    }),
  }

  (Observatory { bands, dishes, loss_tables, enclosures, permitted }, application)
}

pub fn some_case(seed: Int, grain: Grain, dishes: Dishes) -> (Observatory, Application) {
  var draw = Draw.new(seed, grain)
  draw.case(dishes)
}

// A case with up to ten more devices. Those have no gaps, or nearly every total would be unknown.
pub fn crowded_case(seed: Int, grain: Grain, dishes: Dishes) -> (Observatory, Application) {
  var draw = Draw.new(seed, grain)
  (world, application) = draw.case(dishes)
  extras = List
    .filled_by(draw.below(11), i => draw.device("extra {i}", -51, world.enclosures))
    .filter(extra => gaps_of(Observatory { ..world, permitted: [] }, [extra]).is_empty())
  (Observatory { ..world, permitted: world.permitted + extras }, application)
}

// The comparison. printed.tests does the same for what's printed.

fn expect_agreement(world: Observatory, application: Application, judgement: Judgement) {
  pairs = pairs_of(world, application.device, world.bands)
  failing = pairs.filter(pair => not pair.passes()).map(pair => pair.name())
  expect judgement.failures.map(each => "{each.band.name} at {each.dish.name}") == failing

  remedies: List<Text> = if failing.is_empty() { [] } else { remedies_of(world, application) }
  expect judgement.remedies.map(
    each => "{each.site?.name else "here"}, {each.enclosure?.name else "as is"}"
  ) == remedies

  verdict: Verdict = if failing.is_empty() {
    :permit
  } else if remedies.is_empty() {
    :refuse
  } else {
    :permit_with_conditions
  }

  expect judgement.verdict == verdict

  worst_name = "{judgement.worst.band.name} at {judgement.worst.dish.name}"
  worst = pairs.first_where(pair => pair.name() == worst_name) else panic("the worst is a pair")
  expect judgement.gaps.is_empty() == (worst.total is not none)
  if worst.total is some(most) {
    expect pairs.all(pair => pair.total is some(total) and total <= most * (1.0 + 1e-12))
  }

  expect judgement.shielding.map(need => need.band) == world.bands
  for need in judgement.shielding {
    if need.db is some(rounded) {
      db = F64(rounded.units) / 100.0
      expect passes_with(world, application.device, need.band, db)
      expect db == 0.0 or not passes_with(world, application.device, need.band, db - 0.01)
    } else {
      // That's far more than any of these devices needs, yet leaves it well above the tolerance.
      expect not passes_with(world, application.device, need.band, 60.0)
    }
  }
}

test "a judgement agrees with the model" (seed: Int, grain: Grain, dishes: Dishes) {
  (world, application) = some_case(seed, grain, dishes)
  expect_agreement(world, application, permits.judge(world, application))
}

test "the random cases reach every verdict and outcome, and agree with the model" {
  grain = each(Grain.all)
  dishes = each(Dishes.all)
  var seen = Map<Text, Int>()
  for seed in 0..500 {
    (world, application) = some_case(seed, grain, dishes)
    judgement = permits.judge(world, application)
    expect_agreement(world, application, judgement)
    seen.increment(judgement.verdict.name)
    seen.increment(judgement.worst.outcome.name)
  }

  expect seen.size == 7 and seen.all((_, count) => count >= 10)
}

test "more equipment on the site never makes a permit easier to get" (
  seed: Int,
  grain: Grain,
  dishes: Dishes,
) {
  var draw = Draw.new(seed, grain)
  (world, application) = draw.case(dishes)
  busier = Observatory { ..world, permitted: world.permitted + [draw.device("extra", -50, [])] }
  expect Int(permits.judge(busier, application).verdict)
    >= Int(permits.judge(world, application).verdict)
}

test "making one dish stricter never eases a verdict, or changes what fails at another" (
  seed: Int,
  grain: Grain,
  db: observatory.Strictness,
) {
  (world, application) = some_case(seed, grain, :alike)
  var stricter = copy world
  stricter.dishes[0].stricter_db = db
  (before, after) = (permits.judge(world, application), permits.judge(stricter, application))
  expect Int(after.verdict) >= Int(before.verdict)
  expect after.failures.filter(pair => pair.dish.name != "dish 0")
    == before.failures.filter(pair => pair.dish.name != "dish 0")
}

test "a judgement doesn't depend on how the device's enclosure is written" {
  grain = each(Grain.all)
  dishes = each(Dishes.all)
  for seed in 0..200 {
    (world, application) = some_case(seed, grain, dishes)
    own = application.device.enclosure else continue
    enclosure = Enclosure {
      name: " {own.name.replace(" ", "\u{a0}")}",
      shielding: own.shielding.reversed(),
    }

    rewritten = Application { ..application, device: Device { ..application.device, enclosure } }
    expect permits.judge(world, rewritten) == permits.judge(world, application)
  }
}

// An enclosure that gives each frequency the largest figure of the bands that it's in, and no more.
fn built_to(needs: [Need]) -> Enclosure? {
  edges = Set.of(needs.map(need => need.band.mhz.from) + needs.map(need => need.band.mhz.to))
    .keys()
    .sorted()
  var shielding = List<Rating>()
  for i in 1..edges.size {
    mhz = Span { from: edges[i - 1], to: edges[i] }
    var db = 0.0
    for need in needs {
      if meet(need.band.mhz, mhz) { db = max(db, F64((try need.db).units) / 100.0) }
    }

    shielding.push(Rating { mhz, db })
  }

  Enclosure { name: "made to order", shielding }
}

test "an enclosure that's built to the figures gets a permit, even where bands overlap" {
  grain = each(Grain.all)
  dishes = each(Dishes.all)
  var with_overlap = 0
  for seed in 0..500 {
    (world, application) = some_case(seed, grain, dishes)
    enclosure = built_to(permits.judge(world, application).shielding) else continue
    housed = Application { device: Device { ..application.device, enclosure } }
    expect permits.judge(world, housed).verdict == :permit
    if world.bands[1..].any(band => meet(band.mhz, world.bands[0].mhz)) { with_overlap += 1 }
  }

  expect with_overlap >= 10
}

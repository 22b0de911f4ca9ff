// A slow, plain model of the rules, for tests to compare the library with. It calls none of the
// library's code, and looks at single frequencies, one at a time.
import ./equipment { Device, Enclosure, Rating }
import ./observatory { Band, Dish, Observatory }
import ./paths { LossRow, Position }
import ./permits { Application }
import ./remedies { Site }
import ./spectrum { Span }

fn holds(span: Span, hertz: Int) -> Bool { span.from.units <= hertz < span.to.units }

// The band's first and last hertz, and those on each side of any edge in it. Nothing changes
// between them, so they stand for every hertz of the band.
fn hertz_to_try(band: Span, spans: [Span]) -> List<Int> {
  (spans + [band])
    .flat_map(
      span => [span.from.units, span.to.units].flat_map(
        edge => [edge - 1, edge].map(hertz => hertz)
      )
    )
    .filter(hertz => holds(band, hertz))
}

pub fn meet(a: Span, b: Span) -> Bool { hertz_to_try(a, [b]).any(hertz => holds(b, hertz)) }

// The least of the figures for the band, or none if some hertz of it has none.
fn least_in(band: Band, figures: [(Span, F64?)]) -> F64? {
  var least = F64.infinity()
  for hertz in hertz_to_try(band.mhz, figures.map(each => each.0)) {
    here = figures.filter(((span, _)) => holds(span, hertz))
    if here.is_empty() { return none }
    for (_, figure) in here { least = min(least, try figure) }
  }

  least
}

fn loss_from(rows: [LossRow], distance: F64) -> F64? {
  nearer = try rows.last_where(row => row.distance_m <= distance)
  farther = rows.first_where(row => row.distance_m >= distance) else return nearer.db
  min(nearer.db, farther.db)
}

fn loss_between(world: Observatory, device: Device, band: Band, dish: Dish) -> F64? {
  east = device.position.east_m - dish.position.east_m
  north = device.position.north_m - dish.position.north_m
  distance = ((east * east + north * north).sqrt() * 1000.0).round() / 1000.0
  least_in(band, world.loss_tables.map(each => (each.mhz, loss_from(each.rows, distance))))
}

fn covers(spans: [Span], band: Band) -> Bool {
  least_in(band, spans.map(span => (span, some(0.0)))) is not none
}

pub fn own_limit(band: Band, dish: Dish) -> F64 { band.limit_dbm - dish.stricter_db }

// The share of a dish's own limit that one device uses.
pub fn share(world: Observatory, device: Device, band: Band, dish: Dish) -> F64? {
  loss = try loss_between(world, device, band, dish)
  ratings: List<Rating> = device.enclosure?.shielding else []
  shielding = least_in(band, ratings.map(each => (each.mhz, some(each.db)))) else 0.0

  if not covers(device.emissions.map(each => each.mhz), band) { return none }
  device.emissions
    .filter(each => meet(each.mhz, band.mhz))
    .sum(each => 10.0.pow((each.dbm - shielding - loss - own_limit(band, dish)) / 10.0))
}

// The figures are shares of the dish's own limit.
pub data ModelPair { band: Band, dish: Dish, own: F64?, others: F64?, total: F64? }

pub fn ModelPair.name(self) -> Text { "{@band.name} at {@dish.name}" }

pub fn ModelPair.limit_dbm(self) -> F64 { own_limit(@band, @dish) }

pub fn ModelPair.outcome(self) -> Str {
  total = @total else return "unknown"
  if @others is some(others) and others >= 1.0 - 1e-12 { return "already_full" }
  if total <= 1.0 + 1e-12 { "within_limit" } else { "over_limit" }
}

pub fn ModelPair.passes(self) -> Bool { @outcome() == "within_limit" }

fn sum_of(shares: [F64?]) -> F64? {
  if shares.has(none) { none } else { shares.sum(each => each else 0.0) }
}

pub fn pairs_of(world: Observatory, device: Device, bands: [Band]) -> List<ModelPair> {
  var pairs = List<ModelPair>()
  for band in bands {
    for dish in world.dishes {
      own = share(world, device, band, dish)
      others = sum_of(world.permitted.map(each => share(world, each, band, dish)))
      pairs.push(ModelPair { band, dish, own, others, total: sum_of([own, others]) })
    }
  }

  pairs
}

// The permitted equipment alone, in one band. A pair passes if it has room.
pub fn pairs_alone(world: Observatory, band: Band) -> List<ModelPair> {
  world.dishes.map(dish => {
    total = sum_of(world.permitted.map(each => share(world, each, band, dish)))
    ModelPair { band, dish, own: 0.0, others: total, total }
  })
}

// Picks the largest figure five times over, and of equals, the first. Returns their positions.
pub fn first_five(figures: [F64]) -> List<Int> {
  var picked = List<Int>()
  for _ in 0..min(5, figures.size) {
    var best = -1
    for at, figure in figures {
      if not picked.has(at) and (best < 0 or figure > figures[best]) { best = at }
    }

    picked.push(best)
  }

  picked
}

// A share of the level `whole`, in decibels that are rounded up to a hundredth.
pub fn rounded_up(ratio: F64, whole: F64) -> F64 {
  ((whole + 10.0 * ratio.log10()) * 100.0 - 5e-10).ceil() / 100.0
}

pub fn worst_among(pairs: [ModelPair]) -> ModelPair {
  var rivals = pairs.filter(pair => pair.total is none)
  if rivals.is_empty() { rivals = pairs.filter(pair => not pair.passes()) }
  if rivals.is_empty() { rivals = copy pairs }

  shares = rivals.map(pair => pair.total else pair.own else pair.others else 0.0)
  first = shares.find_where(each => shares.all(other => other <= each * (1.0 + 1e-12)))
  rivals[first else panic("one share is the largest")]
}

// What's missing, in the report's words and in no particular order.
pub fn gaps_of(world: Observatory, proposed: [Device]) -> Set<Text> {
  var gaps = Set<Text>()
  for band in world.bands {
    has_tables = covers(world.loss_tables.map(each => each.mhz), band)
    for device in world.permitted + proposed {
      if not has_tables { gaps.add("the loss tables don't cover all of {band.name}") }
      if not covers(device.emissions.map(each => each.mhz), band) {
        gaps.add("{device.name} isn't measured across all of {band.name}")
      }

      for dish in world.dishes {
        if has_tables and loss_between(world, device, band, dish) is none {
          gaps.add("{device.name} is closer to dish {dish.name} than a loss table reaches")
        }
      }
    }
  }

  gaps
}

pub fn passes(world: Observatory, device: Device) -> Bool {
  pairs_of(world, device, world.bands).all(pair => pair.passes())
}

// What's none stays as it was proposed. The fields are those of a report's JSON.
pub data Condition { site: Text?, position: Position?, enclosure: Text? }

// There are none for a device that passes as it's proposed.
pub fn conditions_of(world: Observatory, application: Application) -> List<Condition> {
  if passes(world, application.device) { return [] }

  var conditions = List<Condition>(), sites: List<Site?> = [none]
  for site in application.alternative_sites { sites.push(site) }
  for site in sites {
    move = Condition { site: site?.name, position: site?.position, enclosure: none }
    moved = Device {
      ..application.device,
      position: move.position else application.device.position,
    }

    if passes(world, moved) {
      conditions.push(move)
      continue
    }

    for enclosure in world.enclosures {
      if passes(world, Device { ..moved, enclosure }) {
        conditions.push(Condition { ..move, enclosure: enclosure.name })
      }
    }
  }

  conditions
}

pub fn passes_with(world: Observatory, device: Device, band: Band, db: F64) -> Bool {
  enclosure = Enclosure { name: "trial", shielding: [Rating { mhz: band.mhz, db }] }
  pairs_of(world, Device { ..device, enclosure }, [band]).all(pair => pair.passes())
}

// Draws small random observatories and applications, for tests to judge.
import random
import ./equipment { Device, Enclosure, Rating, Reading }
import ./model
import ./observatory { Band, Dish, Observatory }
import ./paths { LossRow, LossTable, Position }
import ./permits { Application }
import ./remedies { Site }
import ./samples
import ./small_site
import ./spectrum { Megahertz, Span }

// In a coarse case everything is a small whole number, so that ties and shared edges are common. A
// fine one has frequencies to the hertz, any fraction of a decibel, and distances that miss a loss
// table's rows by a millimetre or less.
pub type Grain = coarse | fine

// With `mixed`, about half of the dishes are stricter than their bands.
pub type Dishes = alike | mixed

// Spans start and end at or beside the `edges`, which are in hertz.
type Draw { rng: random.Rng, grain: Grain, edges: List<Int>, origin: F64 }

fn Draw.new(seed: Int, grain: Grain) -> Draw {
  var rng = random.new(seed)
  if grain == :coarse {
    return Draw { rng, grain, edges: List.filled_by(11, i => i * 1_000_000), origin: 0.0 }
  }

  var edges: List<Int> = [1 + rng.below(2_900_000_000_000)]
  for i in 0..10 {
    edges.push(edges[i] + 1 + rng.below([1, 1000, 10_000_000][rng.below(3)]))
  }

  origin = (rng.float() - 0.5) * 1e7
  Draw { rng, grain, edges, origin }
}

fn Draw.below(edit self, limit: Int) -> Int { @rng.below(limit) }

fn Draw.whole(edit self, low: Int, high: Int) -> F64 { F64(low + @below(high - low + 1)) }

fn Draw.decibels(edit self, low: Int, high: Int) -> F64 {
  whole = @whole(low, high)
  if @grain == :coarse { whole } else { whole + @rng.float() }
}

fn Draw.metres(edit self, low: Int, high: Int) -> F64 {
  whole = @whole(low, high) * 100.0
  if @grain == :coarse { return whole }
  whole + [0.0, 0.0, 0.0, 0.0002, -0.0002, 0.001, -0.001, @rng.float() * 100.0][@below(8)]
}

fn Draw.span(edit self, from: Int, to: Int) -> Span {
  var start = @edges[from], end = @edges[to]
  if @grain == :fine {
    match @below(40) {
      0 => start -= 1
      1 => end += 1
      2 if end - start > 1 => start += 1
      3 if end - start > 1 => end -= 1
      else => {}
    }
  }

  Span { from: Megahertz.units(start), to: Megahertz.units(end) }
}

// Spans across the first six steps, in any order. Now and then they overlap, or leave a gap.
fn Draw.spans(edit self) -> List<Span> {
  var spans = List<Span>(), from = 0
  while from < 6 {
    to = from + 1 + @below(4)
    if @below(30) > 0 {
      overlap = @below(4) / 3
      spans.push(@span(from, to + overlap))
    }

    from = to
  }

  @rng.shuffle(edit spans)
  spans
}

fn Draw.position(edit self) -> Position {
  east = @metres(-4, 4)
  north = @metres(-4, 4)
  Position { east_m: @origin + east, north_m: north - @origin }
}

fn Draw.device(edit self, name: Str, loudest: Int, enclosures: [Enclosure]) -> Device {
  Device {
    name,
    position: @position(),
    emissions: @spans().map(mhz => Reading { mhz, dbm: @decibels(loudest - 15, loudest) }),
    enclosure: enclosures.get(@below(6)),
  }
}

fn Draw.loss_rows(edit self) -> List<LossRow> {
  var hundreds: List<Int> = [1, 3, 5]
  if @grain == :fine {
    hundreds = [0, 1, 2, 3, 4, 5].filter(each => each == 2 or @below(3) > 0)
  }

  hundreds.map(each => LossRow {
    distance_m: F64(each * 100),
    db: F64(each * 4) + @decibels(40, 50),
  })
}

fn Draw.case(edit self, kind: Dishes) -> (Observatory, Application) {
  bands = List.filled_by(1 + @below(3), i => {
    from = @below(4)
    to = from + 1 + @below(3)
    Band { name: "band {i}", mhz: @span(from, to), limit_dbm: @decibels(-105, -95) }
  })

  dishes = List.filled_by(1 + @below(3), i => Dish {
    name: "dish {i}",
    position: @position(),
    stricter_db: if kind == :mixed and @below(2) == 0 { @decibels(0, 8) } else { 0.0 },
  })

  loss_tables = @spans().map(mhz => LossTable { mhz, rows: @loss_rows() })
  enclosures = List.filled_by(@below(3), i => Enclosure {
    name: "box {i}",
    shielding: @spans().map(mhz => Rating { mhz, db: @decibels(3, 20) }),
  })

  permitted = List.filled_by(@below(4), i => @device("old {i}", -50, enclosures))
  application = Application {
    device: @device("new", -42, enclosures),
    alternative_sites: List.filled_by(@below(3), i => Site {
      name: "site {i}",
      position: @position(),
    }),
  }

  (Observatory { bands, dishes, loss_tables, enclosures, permitted }, application)
}

pub fn some_case(seed: Int, grain: Grain, dishes: Dishes) -> (Observatory, Application) {
  var draw = Draw.new(seed, grain)
  draw.case(dishes)
}

// A case, and one more device that could be permitted there.
pub fn case_with_extra(
  seed: Int,
  grain: Grain,
  dishes: Dishes,
) -> (Observatory, Application, Device) {
  var draw = Draw.new(seed, grain)
  (world, application) = draw.case(dishes)
  (world, application, draw.device("extra", -50, []))
}

// A case with up to ten more devices. Those have no gaps, or nearly every total would be unknown.
pub fn crowded_case(seed: Int, grain: Grain, dishes: Dishes) -> (Observatory, Application) {
  var draw = Draw.new(seed, grain)
  (world, application) = draw.case(dishes)
  extras = List
    .filled_by(draw.below(11), i => draw.device("extra {i}", -51, world.enclosures))
    .filter(extra => model.gaps_of(Observatory { ..world, permitted: [] }, [extra]).is_empty())
  (Observatory { ..world, permitted: world.permitted + extras }, application)
}

// Moves each known band's limit so that the permitted equipment is this many dB over it at its
// fullest, and quietens the applicant. Otherwise a refit would seldom make the difference.
pub fn nearly_full(
  seed: Int,
  grain: Grain,
  dishes: Dishes,
  over_db: F64,
) -> (Observatory, Application) {
  (drawn, application) = crowded_case(seed, grain, dishes)
  var world = drawn, device = copy application.device
  for at, band in drawn.bands {
    fullest = model.worst_among(model.pairs_alone(drawn, band)).total else continue
    if fullest > 0.0 {
      world.bands[at].limit_dbm += 10.0 * fullest.log10() - over_db
    }
  }

  for edit reading in device.emissions { reading.dbm -= 20.0 }
  (world, Application { ..application, device })
}

// Twelve devices just overfill the first of eight bands, and nearly fill the rest. Most have a
// refit, and the band that limits its margin differs from one device to the next.
pub fn busy_site(seed: Int) -> Observatory {
  var rng = random.new(seed), world = small_site.site([])
  world.dishes.truncate(1)
  world.enclosures.retain(enclosure => enclosure.name == "vault")
  world.bands = List.filled_by(8, i => Band {
    name: "b{i}",
    mhz: Span { from: Megahertz(100 + i), to: Megahertz(101 + i) },
    limit_dbm: -100.0,
  })

  world.permitted = List.filled_by(12, i => Device {
    name: "p{i}",
    position: samples.at(0.0),
    emissions: world.bands.map(band => Reading { mhz: band.mhz, dbm: -60.0 - F64(rng.below(8)) }),
  })

  for at, band in copy world.bands {
    fullest = model.worst_among(model.pairs_alone(world, band)).total else panic("it's all known")
    world.bands[at].limit_dbm += 10.0 * fullest.log10() + if at == 0 { -0.01 } else { 0.01 }
  }

  world
}

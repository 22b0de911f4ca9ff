// How much of a signal is lost on its way from a device to a dish.
import ./power { Decibels }
import ./span_index { Spanning }
import ./spectrum { Span }

pub type Coordinate = F64 where -1e8 <= it <= 1e8  // Every map grid on Earth fits.
pub type Metres = F64 where 0.0 <= it <= 1e9

// A place on the observatory's flat survey grid.
pub data Position { east_m: Coordinate, north_m: Coordinate }

pub data LossRow { distance_m: Metres, db: Decibels }

// The least loss anywhere in a span, at each of several distances.
pub data LossTable { mhz: Span, rows: List<LossRow> }
  where rows.size > 0, "needs at least one row",
    every i in 1..rows.size { rows[i - 1].distance_m < rows[i].distance_m },
    "needs its rows in order of distance, with no distance twice"

pub LossTable is Spanning {
  fn span(self) -> Span { @mhz }
}

// The tables that apply to one band, merged into one, since there may be thousands and each path
// has to be looked up. If they left part of the band out, it's none.
pub type BandLoss { least: LossTable? }

// This rounds to the millimetre, so that a float's error can't take a distance off a table's row.
pub fn Position.distance_to(self, other: Position) -> F64 {
  (@east_m - other.east_m).hypot(@north_m - other.north_m).round_to(3)
}

// Whether `row` is the last one that's no farther than `distance`.
spec fn is_last_reached(rows: [LossRow], row: Int, distance: F64) -> Bool {
  0 <= row < rows.size
    and rows[row].distance_m <= distance
    and (row + 1 == rows.size or distance < rows[row + 1].distance_m)
}

// Returns none for a distance that's short of the first row. Between two rows, this takes the
// smaller loss, since a line drawn between them could promise more than the ground gives.
pub fn LossTable.at(self, distance: F64) -> Decibels? {
  claim (result is not none) == (@rows[0].distance_m <= distance)
  claim if result is some(db) {
    any i in 0..@rows.size {
      is_last_reached(@rows, i, distance)
        and db
          == if @rows[i].distance_m == distance or i + 1 == @rows.size {
            @rows[i].db
          } else {
            min(@rows[i].db, @rows[i + 1].db)
          }
    }
  }

  reached = @rows_reached(distance)
  if reached == 0 { none } else { @loss_past(reached, distance) }
}

// How many of the rows are no farther than this.
fn LossTable.rows_reached(self, distance: F64) -> Size {
  @rows.partition_point(row => row.distance_m <= distance)
}

// The loss at a distance that reaches just this many rows.
fn LossTable.loss_past(self, reached: Size, distance: F64) -> Decibels {
  last = @rows[reached - 1]
  if last.distance_m == distance or reached == @rows.size { return last.db }
  min(last.db, @rows[reached].db)
}

// Whether `loss` is the least that any of the tables gives, or none if one of them gives none.
spec fn is_least(loss: Decibels?, tables: [LossTable], distance: F64) -> Bool {
  if loss is some(least) {
    (every each in tables { each.at(distance) is some(db) and least <= db })
      and any each in tables { each.at(distance) == loss }
  } else {
    any each in tables { each.at(distance) is none }
  }
}

// Returns a table with a row wherever either has one, from where both have started. Each table's
// loss between two of those rows is the smaller of its losses at them, so no more rows are needed.
fn lesser_of(a: LossTable, b: LossTable, band: Span) -> LossTable {
  claim every distance: F64 {
    result.at(distance) == lesser(a.at(distance), b.at(distance))
  }

  var distance: Metres = max(a.rows[0].distance_m, b.rows[0].distance_m)
  var in_a = a.rows_reached(distance), in_b = b.rows_reached(distance)
  var rows = List<LossRow>()
  rows.reserve(max(a.rows.size, b.rows.size))
  loop {
    db = min(a.loss_past(in_a, distance), b.loss_past(in_b, distance))
    rows.push(LossRow { distance_m: distance, db })

    next_a = a.rows.get(in_a)?.distance_m else F64.infinity()
    next_b = b.rows.get(in_b)?.distance_m else F64.infinity()
    distance = Metres.of(min(next_a, next_b)) else return LossTable { mhz: band, rows }
    if next_a == distance { in_a += 1 }
    if next_b == distance { in_b += 1 }
  }
}

spec fn lesser(a: Decibels?, b: Decibels?) -> Decibels? { min(try a, try b) }

// It goes by halves, so that a row is only merged a few times even if no two tables share any.
fn least_of(tables: [LossTable], band: Span) -> LossTable {
  require tables.size > 0
  claim every distance: F64 { is_least(result.at(distance), tables, distance) }

  if tables.size == 1 { return tables[0] }
  half = tables.size / 2
  lesser_of(least_of(tables[..half], band), least_of(tables[half..], band), band)
}

pub fn BandLoss.new(tables: [LossTable], band: Span) -> BandLoss {
  spec applying = tables.filter(each => each.mhz.overlaps(band))

  claim result.is_known() == spectrum.is_covered(band, tables.map(each => each.mhz))
  claim if result.is_known() {
    every distance: F64 { is_least(result.at(distance), applying, distance) }
  }

  if not band.is_covered_by(tables.map(each => each.mhz)) { return BandLoss { least: none } }
  BandLoss { least: least_of(tables.filter(each => each.mhz.overlaps(band)), band) }
}

// Whether the tables cover the band.
pub fn BandLoss.is_known(self) -> Bool { @least is not none }

// Returns the least loss that any of the band's tables gives, or none if one of them gives none.
pub fn BandLoss.at(self, distance: F64) -> Decibels? {
  claim if not @is_known() { result is none }

  (try @least).at(distance)
}

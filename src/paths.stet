// How much of a signal is lost on its way from a device to a dish.
import ./power { Decibels }
import ./span_index { Spanning }
import ./spectrum { Span }

pub type Coordinate = F64 where -1e8 <= it <= 1e8  // Every map grid on Earth fits.
pub type Metres = F64 where 0.0 <= it <= 1e9

// A place on the observatory's flat survey grid.
pub data Position { east_m: Coordinate, north_m: Coordinate }

pub data LossRow { distance_m: Metres, db: Decibels }

// The least loss anywhere in a span, at each of several distances.
pub data LossTable { mhz: Span, rows: List<LossRow> }
  where rows.size > 0, "needs at least one row",
    every i in 1..rows.size { rows[i - 1].distance_m < rows[i].distance_m },
    "needs its rows in order of distance, with no distance twice"

pub LossTable is Spanning {
  fn span(self) -> Span { @mhz }
}

// The tables that apply to one band. If they left part of it out, there are none.
pub type BandLoss { pub readonly tables: List<LossTable> }

// This rounds to the millimetre, so that a float's error can't take a distance off a table's row.
pub fn Position.distance_to(self, other: Position) -> F64 {
  (@east_m - other.east_m).hypot(@north_m - other.north_m).round_to(3)
}

// Whether `row` is the last one that's no farther than `distance`.
spec fn is_last_reached(rows: [LossRow], row: Int, distance: F64) -> Bool {
  0 <= row < rows.size
    and rows[row].distance_m <= distance
    and (row + 1 == rows.size or distance < rows[row + 1].distance_m)
}

// Returns none for a distance that's short of the first row. Between two rows, this takes the
// smaller loss, since a line drawn between them could promise more than the ground gives.
pub fn LossTable.at(self, distance: F64) -> Decibels? {
  claim (result is not none) == (@rows[0].distance_m <= distance)
  claim if result is some(db) {
    any i in 0..@rows.size {
      is_last_reached(@rows, i, distance)
        and db
          == if @rows[i].distance_m == distance or i + 1 == @rows.size {
            @rows[i].db
          } else {
            min(@rows[i].db, @rows[i + 1].db)
          }
    }
  }

  next = @rows.partition_point(row => row.distance_m <= distance)
  reached = try @rows[..next].last()
  if reached.distance_m == distance or next == @rows.size { return reached.db }
  min(reached.db, @rows[next].db)
}

pub fn BandLoss.new(tables: [LossTable], band: Span) -> BandLoss {
  claim if spectrum.is_covered(band, tables.map(each => each.mhz)) {
    identical(result.tables, tables.filter(each => each.mhz.overlaps(band)))
  } else {
    result.tables.is_empty()
  }

  if not band.is_covered_by(tables.map(each => each.mhz)) { return BandLoss { tables: [] } }
  BandLoss { tables: tables.filter(each => each.mhz.overlaps(band)) }
}

// Returns the least loss that any of the band's tables gives, or none if one of them gives none.
pub fn BandLoss.at(self, distance: F64) -> Decibels? {
  claim (result is none) == (@tables.is_empty() or @tables.any(each => each.at(distance) is none))
  claim if result is some(least) {
    every each in @tables { each.at(distance) is some(db) and least <= db }
  }

  claim if result is not none {
    any each in @tables { each.at(distance) == result }
  }

  var least = try (try @tables.first()).at(distance)
  for each in @tables[1..] { least = min(least, try each.at(distance)) }
  least
}

// How much of a signal is lost on its way from a device to a dish.
import ./power { Decibels }
import ./span_index { Spanning }
import ./spectrum { Span }

pub type Coordinate = F64 where -1e8 <= it <= 1e8  // Every map grid on Earth fits.
pub type Metres = F64 where 0.0 <= it <= 1e9

// A place on the observatory's flat survey grid.
pub data Position { east_m: Coordinate, north_m: Coordinate }

pub data LossRow { distance_m: Metres, db: Decibels }

// The least loss anywhere in a span, at each of several distances.
pub data LossTable { mhz: Span, rows: List<LossRow> }
  where rows.size > 0, "needs at least one row",
    every i in 1..rows.size { rows[i - 1].distance_m < rows[i].distance_m },
    "needs its rows in order of distance, with no distance twice"

pub LossTable is Spanning {
  fn span(self) -> Span { @mhz }
}

// This rounds to the millimetre, so that a float's error can't take a distance off a table's row.
pub fn Position.distance_to(self, other: Position) -> F64 {
  (@east_m - other.east_m).hypot(@north_m - other.north_m).round_to(3)
}

// Whether `row` is the last one that's no farther than `distance`.
pub spec fn is_last_reached(rows: [LossRow], row: Int, distance: F64) -> Bool {
  0 <= row < rows.size
    and rows[row].distance_m <= distance
    and (row + 1 == rows.size or distance < rows[row + 1].distance_m)
}

// Returns none for a distance that's short of the first row. Between two rows, this takes the
// smaller loss, since a line drawn between them could promise more than the ground gives.
pub fn LossTable.at(self, distance: F64) -> Decibels? {
  claim (result is not none) == (@rows[0].distance_m <= distance)
  claim if result is some(db) {
    any i in 0..@rows.size {
      is_last_reached(@rows, i, distance)
        and db
          == if @rows[i].distance_m == distance or i + 1 == @rows.size {
            @rows[i].db
          } else {
            min(@rows[i].db, @rows[i + 1].db)
          }
    }
  }

  reached = @rows_reached(distance)
  if reached == 0 { none } else { @loss_past(reached, distance) }
}

// How many of the rows are no farther than this.
internal fn LossTable.rows_reached(self, distance: F64) -> Size {
  @rows.partition_point(row => row.distance_m <= distance)
}

// The loss at a distance that reaches just this many rows.
internal fn LossTable.loss_past(self, reached: Size, distance: F64) -> Decibels {
  last = @rows[reached - 1]
  if last.distance_m == distance or reached == @rows.size { return last.db }
  min(last.db, @rows[reached].db)
}

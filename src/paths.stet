// How much of a signal is lost on its way from a device to a dish.
import ./power { Decibels }
import ./span_index { Spanning }
import ./spectrum { Span }

pub type Coordinate = F64 where -1e8 <= it <= 1e8  // Every map grid on Earth fits.
pub type Metres = F64 where 0.0 <= it <= 1e9

// A place on the observatory's flat survey grid.
pub data Position { east_m: Coordinate, north_m: Coordinate }

pub data LossRow { distance_m: Metres, db: Decibels }

// The least loss anywhere in a span, at each of several distances.
pub data LossTable { mhz: Span, rows: List<LossRow> }
  where rows.size > 0, "needs at least one row",
    every i in 1..rows.size { rows[i - 1].distance_m < rows[i].distance_m },
    "needs its rows in order of distance, with no distance twice"

pub LossTable is Spanning {
  fn span(self) -> Span { @mhz }
}

// The tables that apply to one band, merged into one, since there may be thousands and each path
// has to be looked up. If they left part of the band out, it's none.
pub type BandLoss { pub readonly merged: LossTable? }

// This rounds to the millimetre, so that a float's error can't take a distance off a table's row.
pub fn Position.distance_to(self, other: Position) -> F64 {
  (@east_m - other.east_m).hypot(@north_m - other.north_m).round_to(3)
}

// Whether `row` is the last one that's no farther than `distance`.
spec fn is_last_reached(rows: [LossRow], row: Int, distance: F64) -> Bool {
  0 <= row < rows.size
    and rows[row].distance_m <= distance
    and (row + 1 == rows.size or distance < rows[row + 1].distance_m)
}

// Returns none for a distance that's short of the first row. Between two rows, this takes the
// smaller loss, since a line drawn between them could promise more than the ground gives.
pub fn LossTable.at(self, distance: F64) -> Decibels? {
  claim (result is not none) == (@rows[0].distance_m <= distance)
  claim if result is some(db) {
    any i in 0..@rows.size {
      is_last_reached(@rows, i, distance)
        and db
          == if @rows[i].distance_m == distance or i + 1 == @rows.size {
            @rows[i].db
          } else {
            min(@rows[i].db, @rows[i + 1].db)
          }
    }
  }

  reached = @rows_reached(distance)
  if reached == 0 { none } else { @loss_past(reached, distance) }
}

// How many of the rows are no farther than this.
fn LossTable.rows_reached(self, distance: F64) -> Size {
  @rows.partition_point(row => row.distance_m <= distance)
}

// The loss at a distance that reaches just this many rows.
fn LossTable.loss_past(self, reached: Size, distance: F64) -> Decibels {
  last = @rows[reached - 1]
  if last.distance_m == distance or reached == @rows.size { return last.db }
  min(last.db, @rows[reached].db)
}

// Whether `loss` is the least that any of the tables gives, or none if one of them gives none.
spec fn is_least(loss: Decibels?, tables: [LossTable], distance: F64) -> Bool {
  if loss is some(least) {
    (every each in tables { each.at(distance) is some(db) and least <= db })
      and any each in tables { each.at(distance) == loss }
  } else {
    any each in tables { each.at(distance) is none }
  }
}

spec fn lesser(a: Decibels?, b: Decibels?) -> Decibels? { min(try a, try b) }

spec fn has_no_row_between(rows: [LossRow], near: F64, far: F64) -> Bool {
  every row in rows { row.distance_m <= near or far <= row.distance_m }
}

proof fn rows_ascend(each: LossTable) {
  claim every j in 0..each.rows.size {
    every i in 0..j { each.rows[i].distance_m < each.rows[j].distance_m }
  }
}

// This is why merged tables need no rows but their own.
proof fn smaller_end_applies(each: LossTable, near: F64, distance: F64, far: F64) {
  require each.rows[0].distance_m <= near < distance < far
  require has_no_row_between(each.rows, near, far)
  claim each.at(distance) == lesser(each.at(near), each.at(far))

  rows_ascend(each)
}

proof fn last_loss_applies(each: LossTable, near: F64, distance: F64) {
  require each.rows[each.rows.size - 1].distance_m <= near <= distance
  claim each.at(distance) == each.at(near)

  rows_ascend(each)
}

proof fn is_loss_past(each: LossTable, reached: Size, distance: F64) {
  require is_last_reached(each.rows, reached - 1, distance)
  claim each.at(distance) == each.loss_past(reached, distance)
  claim has_no_row_between(each.rows, distance, next_distance(each.rows, reached))

  rows_ascend(each)
}

// Whether each row has the lesser of the two tables' losses, and none of theirs has been skipped.
spec fn is_merge_of(rows: [LossRow], a: LossTable, b: LossTable) -> Bool {
  (every row in rows { lesser(a.at(row.distance_m), b.at(row.distance_m)) == row.db })
    and every i in 1..rows.size {
      rows[i - 1].distance_m < rows[i].distance_m
        and has_no_row_between(a.rows, rows[i - 1].distance_m, rows[i].distance_m)
        and has_no_row_between(b.rows, rows[i - 1].distance_m, rows[i].distance_m)
    }
}

proof fn merge_gives_lesser(merged: LossTable, a: LossTable, b: LossTable, distance: F64) {
  spec rows = merged.rows
  spec last = rows[rows.size - 1].distance_m

  require is_merge_of(rows, a, b)
  require rows[0].distance_m == max(a.rows[0].distance_m, b.rows[0].distance_m)
  require a.rows[a.rows.size - 1].distance_m <= last, b.rows[b.rows.size - 1].distance_m <= last

  claim merged.at(distance) == lesser(a.at(distance), b.at(distance))

  reached = merged.rows_reached(distance)
  if reached > 0 {
    near = rows[reached - 1].distance_m
    prove lesser(a.at(near), b.at(near)) == rows[reached - 1].db
    if reached == rows.size {
      last_loss_applies(a, near, distance)
      last_loss_applies(b, near, distance)
    } else if near < distance {
      far = rows[reached].distance_m
      prove lesser(a.at(far), b.at(far)) == rows[reached].db
      smaller_end_applies(a, near, distance, far)
      smaller_end_applies(b, near, distance, far)
    } else {
      same_loss(a, near, distance)
      same_loss(b, near, distance)
    }
  }
}

proof fn same_loss(each: LossTable, near: F64, distance: F64) {
  require near == distance
  claim each.at(distance) == each.at(near)
}

fn next_distance(rows: [LossRow], reached: Size) -> F64 {
  rows.get(reached)?.distance_m else F64.infinity()
}

// Returns a table with a row wherever either has one, from where both have started.
fn lesser_of(a: LossTable, b: LossTable, band: Span) -> LossTable {
  claim every distance: F64 {
    result.at(distance) == lesser(a.at(distance), b.at(distance))
  }

  start: Metres = max(a.rows[0].distance_m, b.rows[0].distance_m)
  var distance = start, in_a = a.rows_reached(start), in_b = b.rows_reached(start)
  var rows = List<LossRow>()
  rows.reserve(max(a.rows.size, b.rows.size))
  loop {
    // `in_a` and `in_b` count the rows that `distance` has reached, so neither needs a search.
    invariant is_last_reached(a.rows, in_a - 1, distance)
    invariant is_last_reached(b.rows, in_b - 1, distance)
    invariant is_merge_of(rows, a, b)
    invariant if rows.last() is some(last) {
      last.distance_m < distance
        and has_no_row_between(a.rows, last.distance_m, distance)
        and has_no_row_between(b.rows, last.distance_m, distance)
    }

    proof is_loss_past(a, in_a, distance)
    proof is_loss_past(b, in_b, distance)
    db = min(a.loss_past(in_a, distance), b.loss_past(in_b, distance))
    rows.push(LossRow { distance_m: distance, db })
    prove is_merge_of(rows, a, b)
    if in_a == a.rows.size and in_b == b.rows.size { break }

    (next_a, next_b) = (next_distance(a.rows, in_a), next_distance(b.rows, in_b))
    distance = min(next_a, next_b)
    if next_a == distance { in_a += 1 }
    if next_b == distance { in_b += 1 }
  }

  merged = LossTable { mhz: band, rows }
  prove every any_distance: F64 {
    merged.at(any_distance) == lesser(a.at(any_distance), b.at(any_distance))
  } by {
    merge_gives_lesser(merged, a, b, any_distance)
  }

  merged
}

// It goes by halves, so that a row is only merged a few times even if no two tables share any.
fn least_of(tables: [LossTable], band: Span) -> LossTable {
  require tables.size > 0
  claim every distance: F64 { is_least(result.at(distance), tables, distance) }

  if tables.size == 1 { return tables[0] }
  half = tables.size / 2

  // allow(may-not-terminate): each call halves the list, so it goes at most 56 deep
  lesser_of(least_of(tables[..half], band), least_of(tables[half..], band), band)
}

// Returns one table that gives the least loss that any of the band's tables gives, or none if they
// leave part of the band out.
pub fn merged_for(tables: [LossTable], band: Span) -> LossTable? {
  spec applying = tables.filter(each => each.mhz.overlaps(band))

  claim (result is not none) == spectrum.is_covered(band, tables.map(each => each.mhz))
  claim if result is some(merged) {
    every distance: F64 { is_least(merged.at(distance), applying, distance) }
  }

  if not band.is_covered_by(tables.map(each => each.mhz)) { return none }
  least_of(tables.filter(each => each.mhz.overlaps(band)), band)
}

pub fn BandLoss.new(tables: [LossTable], band: Span) -> BandLoss {
  claim identical(result.merged, merged_for(tables, band))

  BandLoss { merged: merged_for(tables, band) }
}

pub fn BandLoss.at(self, distance: F64) -> Decibels? { (try @merged).at(distance) }

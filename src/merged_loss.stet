// Merges the loss tables that apply to one band into one, since there may be thousands and each
// path has to be looked up.
part merged_loss_lemmas

import ./paths { LossRow, LossTable, Metres, is_last_reached }
import ./power { Decibels }
import ./spectrum { Span }

// Whether `loss` is the least that any of the tables gives, or none if one of them gives none.
spec fn is_least(loss: Decibels?, tables: [LossTable], distance: F64) -> Bool {
  if loss is some(least) {
    (every each in tables { each.at(distance) is some(db) and least <= db })
      and any each in tables { each.at(distance) == loss }
  } else {
    any each in tables { each.at(distance) is none }
  }
}

// Returns one table that gives the least loss that any of the band's tables gives, or none if they
// leave part of the band out.
pub fn merged_for(tables: [LossTable], band: Span) -> LossTable? {
  spec applying = tables.filter(each => each.mhz.overlaps(band))

  claim (result is not none) == spectrum.is_covered(band, tables.map(each => each.mhz))
  claim if result is some(merged) {
    every distance: F64 { is_least(merged.at(distance), applying, distance) }
  }

  if not band.is_covered_by(tables.map(each => each.mhz)) { return none }
  least_of(tables.filter(each => each.mhz.overlaps(band)), band)
}

// It goes by halves, so that a row is only merged a few times even if no two tables share any.
fn least_of(tables: [LossTable], band: Span) -> LossTable {
  require tables.size > 0
  claim every distance: F64 { is_least(result.at(distance), tables, distance) }

  if tables.size == 1 { return tables[0] }
  half = tables.size / 2

  // allow(may-not-terminate): each call halves the list, so it goes at most 56 deep
  lesser_of(least_of(tables[..half], band), least_of(tables[half..], band), band)
}

spec fn lesser(a: Decibels?, b: Decibels?) -> Decibels? { min(try a, try b) }

// Returns a table with a row wherever either has one, from where both have started.
fn lesser_of(a: LossTable, b: LossTable, band: Span) -> LossTable {
  claim every distance: F64 {
    result.at(distance) == lesser(a.at(distance), b.at(distance))
  }

  start: Metres = max(a.rows[0].distance_m, b.rows[0].distance_m)
  var distance = start, in_a = a.rows_reached(start), in_b = b.rows_reached(start)
  var rows = List<LossRow>()
  rows.reserve(max(a.rows.size, b.rows.size))
  loop {
    // `in_a` and `in_b` count the rows that `distance` has reached, so neither needs a search.
    invariant is_last_reached(a.rows, in_a - 1, distance)
    invariant is_last_reached(b.rows, in_b - 1, distance)
    invariant is_merge_of(rows, a, b)
    invariant if rows.last() is some(last) {
      last.distance_m < distance
        and has_no_row_between(a.rows, last.distance_m, distance)
        and has_no_row_between(b.rows, last.distance_m, distance)
    }

    proof is_loss_past(a, in_a, distance)
    proof is_loss_past(b, in_b, distance)
    db = min(a.loss_past(in_a, distance), b.loss_past(in_b, distance))
    rows.push(LossRow { distance_m: distance, db })
    prove is_merge_of(rows, a, b)
    if in_a == a.rows.size and in_b == b.rows.size { break }

    (next_a, next_b) = (next_distance(a.rows, in_a), next_distance(b.rows, in_b))
    distance = min(next_a, next_b)
    if next_a == distance { in_a += 1 }
    if next_b == distance { in_b += 1 }
  }

  merged = LossTable { mhz: band, rows }
  prove every any_distance: F64 {
    merged.at(any_distance) == lesser(a.at(any_distance), b.at(any_distance))
  } by {
    merge_gives_lesser(merged, a, b, any_distance)
  }

  merged
}

fn next_distance(rows: [LossRow], reached: Size) -> F64 {
  rows.get(reached)?.distance_m else F64.infinity()
}

// Why a merged table gives the lesser loss at every distance, and not just at its rows.
part of merged_loss

spec fn has_no_row_between(rows: [LossRow], near: F64, far: F64) -> Bool {
  every row in rows { row.distance_m <= near or far <= row.distance_m }
}

proof fn rows_ascend(each: LossTable) {
  claim every j in 0..each.rows.size {
    every i in 0..j { each.rows[i].distance_m < each.rows[j].distance_m }
  }
}

// This is why merged tables need no rows but their own.
proof fn smaller_end_applies(each: LossTable, near: F64, distance: F64, far: F64) {
  require each.rows[0].distance_m <= near < distance < far
  require has_no_row_between(each.rows, near, far)
  claim each.at(distance) == lesser(each.at(near), each.at(far))

  rows_ascend(each)
}

proof fn last_loss_applies(each: LossTable, near: F64, distance: F64) {
  require each.rows[each.rows.size - 1].distance_m <= near <= distance
  claim each.at(distance) == each.at(near)

  rows_ascend(each)
}

proof fn is_loss_past(each: LossTable, reached: Size, distance: F64) {
  require is_last_reached(each.rows, reached - 1, distance)
  claim each.at(distance) == each.loss_past(reached, distance)
  claim has_no_row_between(each.rows, distance, next_distance(each.rows, reached))

  rows_ascend(each)
}

// Whether each row has the lesser of the two tables' losses, and none of theirs has been skipped.
spec fn is_merge_of(rows: [LossRow], a: LossTable, b: LossTable) -> Bool {
  (every row in rows { lesser(a.at(row.distance_m), b.at(row.distance_m)) == row.db })
    and every i in 1..rows.size {
      rows[i - 1].distance_m < rows[i].distance_m
        and has_no_row_between(a.rows, rows[i - 1].distance_m, rows[i].distance_m)
        and has_no_row_between(b.rows, rows[i - 1].distance_m, rows[i].distance_m)
    }
}

proof fn merge_gives_lesser(merged: LossTable, a: LossTable, b: LossTable, distance: F64) {
  spec rows = merged.rows
  spec last = rows[rows.size - 1].distance_m

  require is_merge_of(rows, a, b)
  require rows[0].distance_m == max(a.rows[0].distance_m, b.rows[0].distance_m)
  require a.rows[a.rows.size - 1].distance_m <= last, b.rows[b.rows.size - 1].distance_m <= last

  claim merged.at(distance) == lesser(a.at(distance), b.at(distance))

  reached = merged.rows_reached(distance)
  if reached > 0 {
    near = rows[reached - 1].distance_m
    prove lesser(a.at(near), b.at(near)) == rows[reached - 1].db
    if reached == rows.size {
      last_loss_applies(a, near, distance)
      last_loss_applies(b, near, distance)
    } else if near < distance {
      far = rows[reached].distance_m
      prove lesser(a.at(far), b.at(far)) == rows[reached].db
      smaller_end_applies(a, near, distance, far)
      smaller_end_applies(b, near, distance, far)
    } else {
      same_loss(a, near, distance)
      same_loss(b, near, distance)
    }
  }
}

proof fn same_loss(each: LossTable, near: F64, distance: F64) {
  require near == distance
  claim each.at(distance) == each.at(near)
}

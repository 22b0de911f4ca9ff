import ./samples { hydrogen, loss_table }

// The loss in the hydrogen band.
fn loss_at(tables: [LossTable], distance: F64) -> Decibels? {
  (try merged_for(tables, hydrogen.mhz)).at(distance)
}

test "a band that spans several tables gets the least of their losses" {
  tables: List<LossTable> = [
    loss_table(1410, 2000, [(10.0, 90.0)]),
    loss_table(1000, 1410, [(100.0, 80.0)]),
    loss_table(100, 1000, [(100.0, 20.0)]),
  ]
  expect loss_at(tables, 100.0) == 80.0
  expect loss_at(tables, 50.0) is none
}

test "there's no known loss in a band that the tables only partly cover" {
  expect merged_for([], hydrogen.mhz) is none
  expect merged_for([loss_table(1000, 1426, [(10.0, 90.0)])], hydrogen.mhz) is none
}

// With so few values, rows often share a distance or a loss.
type Small = Int where 0 <= it <= 7

test "merged tables give the least of their losses at, between and beyond their rows" (
  drawn: List<List<(Small, Small)>>,
) {
  tables = drawn.filter(rows => not rows.is_empty()).map(rows => {
    var ordered = rows.sorted_by(row => row.0)
    ordered.dedup_by(row => row.0)
    loss_table(1000, 2000, ordered.map(row => (Metres(F64(row.0)), Decibels(F64(row.1)))))
  })

  for halves in 0..=16 {
    distance = F64(halves) / 2.0
    losses = tables.filter_map(each => each.at(distance))
    expect loss_at(tables, distance) == if losses.size == tables.size { losses.min() } else { none }
  }
}

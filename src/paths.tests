import ./samples { hydrogen, loss_table }

test "a distance is a straight line, to the millimetre" {
  origin = Position { east_m: 0.0, north_m: 0.0 }
  expect origin.distance_to(Position { east_m: -3000.0, north_m: 4000.0 }) == 5000.0

  // As floats, these two are 999.9999999999999 m apart.
  west = Position { east_m: 24.1, north_m: 0.0 }
  expect west.distance_to(Position { east_m: 1024.1, north_m: 0.0 }) == 1000.0
}

test "a distance between two rows gets the smaller loss" {
  uneven = loss_table(1000, 2000, [(100.0, 70.0), (1000.0, 100.0), (5000.0, 95.0)])
  expect uneven.at(100.0) == 70.0 and uneven.at(999.999) == 70.0
  expect uneven.at(1000.0) == 100.0
  expect uneven.at(1000.001) == 95.0
}

test "a table says nothing before its first row, and no more after its last" {
  short = loss_table(1000, 2000, [(100.0, 70.0), (1000.0, 100.0)])
  expect short.at(99.999) is none and short.at(0.0) is none
  expect short.at(1e6) == 100.0
}

test "a band that spans several tables gets the least of their losses" {
  loss = BandLoss.new(
    [
      loss_table(1410, 2000, [(10.0, 90.0)]),
      loss_table(1000, 1410, [(100.0, 80.0)]),
      loss_table(100, 1000, [(100.0, 20.0)]),
    ],
    hydrogen.mhz,
  )
  expect loss.at(100.0) == 80.0
  expect loss.at(50.0) is none
}

test "there's no known loss in a band that the tables only partly cover" {
  expect BandLoss.new([], hydrogen.mhz).at(100.0) is none
  expect BandLoss.new([loss_table(1000, 1426, [(10.0, 90.0)])], hydrogen.mhz).at(100.0) is none
}

// With so few values, rows often share a distance or a loss.
type Small = Int where 0 <= it <= 7

test "merged tables give the least of their losses at, between and beyond their rows" (
  drawn: List<List<(Small, Small)>>,
) {
  tables = drawn.filter(rows => not rows.is_empty()).map(rows => {
    var ordered = rows.sorted_by(row => row.0)
    ordered.dedup_by(row => row.0)
    loss_table(1000, 2000, ordered.map(row => (Metres(F64(row.0)), Decibels(F64(row.1)))))
  })

  merged = BandLoss.new(tables, hydrogen.mhz)
  for halves in 0..=16 {
    distance = F64(halves) / 2.0
    losses = tables.filter_map(each => each.at(distance))
    expect merged.at(distance) == if losses.size == tables.size { losses.min() } else { none }
  }
}

import ./samples { loss_table }

test "a distance is a straight line, to the millimetre" {
  origin = Position { east_m: 0.0, north_m: 0.0 }
  expect origin.distance_to(Position { east_m: -3000.0, north_m: 4000.0 }) == 5000.0

  // As floats, these two are 999.9999999999999 m apart.
  west = Position { east_m: 24.1, north_m: 0.0 }
  expect west.distance_to(Position { east_m: 1024.1, north_m: 0.0 }) == 1000.0
}

test "a distance between two rows gets the smaller loss" {
  uneven = loss_table(1000, 2000, [(100.0, 70.0), (1000.0, 100.0), (5000.0, 95.0)])
  expect uneven.at(100.0) == 70.0 and uneven.at(999.999) == 70.0
  expect uneven.at(1000.0) == 100.0
  expect uneven.at(1000.001) == 95.0
}

test "a table says nothing before its first row, and no more after its last" {
  short = loss_table(1000, 2000, [(100.0, 70.0), (1000.0, 100.0)])
  expect short.at(99.999) is none and short.at(0.0) is none
  expect short.at(1e6) == 100.0
}

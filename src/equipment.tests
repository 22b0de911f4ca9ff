import ./indexed { IndexedDevice }
import ./samples { hydrogen, loss_table }
import ./spectrum { Megahertz }

fn reading(from: Megahertz, to: Megahertz, dbm: Dbm) -> Reading {
  Reading { mhz: Span { from, to }, dbm }
}

fn rating(from: Megahertz, to: Megahertz, db: Decibels) -> Rating {
  Rating { mhz: Span { from, to }, db }
}

fn shielding(ratings: [Rating]) -> Decibels {
  Enclosure { name: "box", shielding: ratings }.shielding_in(hydrogen.mhz)
}

test "the readings in a band add up as power, and those outside it are left out" {
  readings = [reading(1410, 1427, 0.0), reading(1400, 1410, 0.0), reading(1427, 1500, 30.0)]
  expect emitted_in(readings, hydrogen.mhz) == 2.0
}

test "a reading that's wider than the band, or on top of another, counts in full" {
  expect emitted_in([reading(1000, 2000, 0.0)], hydrogen.mhz) == 1.0
  expect emitted_in([reading(1000, 2000, 0.0), reading(1420, 1421, 0.0)], hydrogen.mhz) == 2.0
}

test "a band that's only partly measured has no known power" {
  expect emitted_in([], hydrogen.mhz) is none
  expect emitted_in([reading(1000, 1410, -90.0), reading(1411, 2000, -90.0)], hydrogen.mhz) is none
}

test "an enclosure is as good as its weakest rating in the band" {
  expect shielding([rating(1000, 1410, 60.0), rating(1410, 1427, 40.0), rating(1427, 2000, 5.0)])
    == 40.0
}

test "an enclosure gets no credit in a band that it isn't rated for throughout" {
  expect shielding([]) == 0.0
  expect shielding([rating(1000, 1426, 60.0)]) == 0.0
}

const dish = Position { east_m: 0.0, north_m: 0.0 }

// Loses 10 dB from 100 m, and 20 dB from 1 km.
fn loss() -> LossTable { loss_table(1400, 1427, [(100.0, 10.0), (1000.0, 20.0)]) }

fn source_at(
  east_m: paths.Coordinate,
  emissions: [Reading],
  enclosure: Enclosure? = none,
) -> Source {
  position = Position { east_m, north_m: 0.0 }
  device = Device { name: "pump", position, emissions, enclosure }
  IndexedDevice.new(device).source_in(hydrogen)
}

test "a dish receives each device's power, less its shielding and its own path's loss" {
  loud = [reading(1400, 1427, 30.0)]
  box = Enclosure { name: "box", shielding: [rating(1000, 2000, 10.0)] }
  expect total_at([], dish, loss()) == 0.0
  expect total_at([source_at(100.0, loud)], dish, loss()) == 100.0
  expect total_at([source_at(100.0, loud), source_at(1000.0, loud, box)], dish, loss()) == 101.0
}

test "one device that's unmeasured, or too close for the table, makes the total unknown" {
  quiet = [reading(1400, 1427, -90.0)]
  expect total_at([source_at(100.0, quiet), source_at(100.0, [])], dish, loss()) is none
  expect total_at([source_at(99.0, quiet), source_at(100.0, quiet)], dish, loss()) is none
}

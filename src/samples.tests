// A small observatory with round numbers, for the other tests to build on.
import ./equipment { Device, Enclosure, Rating, Reading }
import ./observatory { Band, Dish, Observatory }
import ./paths { Coordinate, LossRow, LossTable, Metres, Position }
import ./power { Dbm, Decibels }
import ./spectrum { Megahertz, Span }

pub const hydrogen = Band {
  name: "hydrogen",
  mhz: Span { from: 1400, to: 1427 },
  limit_dbm: -150.0,
}

pub const hydroxyl = Band {
  name: "hydroxyl",
  mhz: Span { from: 1660, to: 1670 },
  limit_dbm: -140.0,
}

pub const everywhere = Span { from: 100, to: 2000 }

pub fn at(east_m: Coordinate) -> Position { Position { east_m, north_m: 0.0 } }

pub fn loss_table(from: Megahertz, to: Megahertz, rows: [(Metres, Decibels)]) -> LossTable {
  LossTable {
    mhz: Span { from, to },
    rows: rows.map(((distance_m, db)) => LossRow { distance_m, db }),
  }
}

// The dishes are at 0 and 1 km. The loss is 80 dB from 100 m, 100 dB from 1 km, 110 dB from 2 km
// and 130 dB from 10 km. So at 2 km, a device reaches the east dish's hydrogen limit with -50 dBm.
pub fn karoo(permitted: [Device] = [], enclosures: [Enclosure] = []) -> Observatory {
  rows: List<(Metres, Decibels)> = [
    (100.0, 80.0),
    (1000.0, 100.0),
    (2000.0, 110.0),
    (10_000.0, 130.0),
  ]
  Observatory {
    bands: [hydrogen, hydroxyl],
    dishes: [Dish { name: "west", position: at(0.0) }, Dish { name: "east", position: at(1000.0) }],
    loss_tables: [loss_table(everywhere.from, everywhere.to, rows)],
    enclosures,
    permitted,
  }
}

// A device that gives off `dbm` in each band.
pub fn device(name: Str, dbm: Dbm, east_m: Coordinate = 2000.0) -> Device {
  emissions = [Reading { mhz: hydrogen.mhz, dbm }, Reading { mhz: hydroxyl.mhz, dbm }]
  Device { name, position: at(east_m), emissions }
}

// A very quiet device that was never measured in the hydrogen band.
pub fn half_measured(name: Str) -> Device {
  Device { name, position: at(2000.0), emissions: [Reading { mhz: hydroxyl.mhz, dbm: -200.0 }] }
}

pub fn enclosure(name: Str, db: Decibels, mhz: Span = everywhere) -> Enclosure {
  Enclosure { name, shielding: [Rating { mhz, db }] }
}

// The files that README.md uses.
pub const observatory_json: Str = embed "../example/observatory.json"
pub const pump_json: Str = embed "../example/pump.json"

// The example, with this `stricter_db` at its second dish and this limit in its second band.
pub fn stricter_json(figure: Str, limit: Str = "-170") -> Text {
  observatory_json.replace(`"M002",`, "\"M002\", \"stricter_db\": {figure},").replace("-170", limit)
}

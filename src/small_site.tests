// A site with two bands of one limit, and two dishes 1 km apart, for examples that can be worked
// out by hand. A is 100-200 MHz and B is 200-300 MHz.
import ./equipment { Device, Enclosure, Reading }
import ./observatory { Band, Dish, Observatory, Strictness }
import ./paths { Coordinate, LossRow, LossTable, Position }
import ./permits { Application }
import ./power { Dbm }
import ./remedies { Site }
import ./samples { at, enclosure, loss_table }
import ./spectrum { Span }

const band_a = Band { name: "A", mhz: Span { from: 100, to: 200 }, limit_dbm: -100.0 }
const band_b = Band { name: "B", mhz: Span { from: 200, to: 300 }, limit_dbm: -100.0 }
const both = Span { from: 100, to: 300 }
const box: Enclosure = enclosure("box", 10.0, both)

pub fn site(permitted: [Device]) -> Observatory {
  Observatory {
    bands: [band_a, band_b],
    dishes: [Dish { name: "D1", position: at(0.0) }, Dish { name: "D2", position: at(1000.0) }],
    loss_tables: [loss_table(100, 300, [(0.0, 50.0), (1000.0, 60.0)])],
    enclosures: [enclosure("mesh", 20.0, band_a.mhz), box, enclosure("vault", 30.0, both)],
    permitted,
  }
}

// A bare device that's 50 dB from D1 and 60 dB from D2.
pub fn near_d1(name: Str, in_a: Dbm, in_b: Dbm?) -> Device {
  var emissions: List<Reading> = [Reading { mhz: band_a.mhz, dbm: in_a }]
  if in_b is some(dbm) { emissions.push(Reading { mhz: band_b.mhz, dbm }) }
  Device { name, position: Position { east_m: 0.0, north_m: 100.0 }, emissions }
}

pub fn gate(in_a: Dbm = -52.0, in_b: Dbm? = -53.0) -> Device {
  Device { ..near_d1("gate", in_a, in_b), position: Position { east_m: 1000.0, north_m: 100.0 } }
}

pub fn fence(in_a: Dbm = -41.0) -> Device {
  Device { ..near_d1("fence", in_a, -45.0), enclosure: box }
}

// L1, L2 and so on, which are all alike.
pub fn lamps(count: Size) -> List<Device> {
  List.filled_by(count, i => near_d1("L{i + 1}", -58.0, -70.0))
}

// The site without its mesh, and with 80 dB of loss from 5 km.
pub fn wide_site(permitted: [Device] = []) -> Observatory {
  var observatory = site(permitted)
  observatory.enclosures.retain(each => each.name != "mesh")
  observatory.loss_tables[0].rows.push(LossRow { distance_m: 5000.0, db: 80.0 })
  observatory
}

// The wide site, with D2 stricter.
pub fn strict_site(permitted: [Device] = [], stricter_db: Strictness = 15.0) -> Observatory {
  var observatory = wide_site(permitted)
  observatory.dishes[1].stricter_db = stricter_db
  observatory
}

// The wide site, with two loss tables that share band A and have no distance in common. The second
// starts at 200 m, and falls at its end.
pub fn two_table_site(permitted: [Device] = []) -> Observatory {
  loss_tables: List<LossTable> = [
    loss_table(100, 150, [(0.0, 50.0), (1000.0, 70.0)]),
    loss_table(150, 300, [(200.0, 55.0), (500.0, 65.0), (3000.0, 62.0)]),
  ]
  Observatory { ..wide_site(permitted), loss_tables }
}

// An application for a device near D1 that's quiet in B.
pub fn pump(in_a: Dbm, sites: [Site] = []) -> Application {
  Application { device: near_d1("pump", in_a, -70.0), alternative_sites: sites }
}

pub fn site_at(name: Str, east_m: Coordinate, north_m: Coordinate) -> Site {
  Site { name, position: Position { east_m, north_m } }
}

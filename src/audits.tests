import ./answers { named }
import ./gaps { NoLossTable, TooClose, Unmeasured }
import ./permits
import ./samples { device, karoo }
import ./small_site { fence, gate, lamps, near_d1, pump, site }

fn rooms(audited: Audit) -> List<(Text, Rounded?)> {
  audited.bands.map(band => (named(band.worst), band.room))
}

test "each band has its own worst dish, and the room there" {
  audited = audit(site([gate(), fence()]))
  expect audited.has_room() and audited.failures.is_empty() and audited.gaps.is_empty()
  expect rooms(audited) == [("A at D1: within_limit", -108.46), ("B at D2: within_limit", -103.31)]
}

test "with nothing permitted, the room is the limit" {
  var empty = site([])
  expect rooms(audit(empty)) == [("A at D1: within_limit", -100), ("B at D1: within_limit", -100)]

  // Nothing reaches the dishes, whatever the loss is.
  empty.loss_tables = []
  expect audit(empty) == audit(site([]))
}

test "a full or unknown pair has no room, and is listed once" {
  audited = audit(site([gate(in_b: none), fence(-40.0)]))
  expect not audited.has_room()
  expect rooms(audited) == [("A at D1: already_full", none), ("B at D1: unknown", none)]
  expect audited.failures.map(pair => named(pair))
    == ["A at D1: already_full", "B at D1: unknown", "B at D2: unknown"]
  expect audited.gaps == [:unmeasured(Unmeasured { device: "gate", band: "B" })]
}

test "a band can have room while another is full" {
  expect rooms(audit(site(lamps(7))))
    == [("A at D1: already_full", none), ("B at D1: within_limit", -100.32)]
}

test "equipment that's exactly at the limit fills the band" {
  expect rooms(audit(site([fence(-40.0)])))[0] == ("A at D1: already_full", none)
}

test "a loss that's missing at one dish leaves the band with no room" {
  audited = audit(karoo([device("gate", -200.0, 950.0)]))
  expect rooms(audited)
    == [("hydrogen at east: unknown", none), ("hydroxyl at east: unknown", none)]
  expect audited.gaps == [:too_close(TooClose { device: "gate", dish: "east" })]

  untabled = audit(Observatory { ..site([gate()]), loss_tables: [] })
  expect untabled.bands.all(band => band.room is none)
  expect untabled.gaps[0] == :no_loss_table(NoLossTable { band: "A" })
}

test "room that's exactly a round figure isn't rounded down" {
  nine_tenths = List.filled_by(9, i => near_d1("L{i}", -60.0, -70.0))
  expect audit(site(nine_tenths)).bands[0].room == -110
}

test "a limit that's a hair under a round figure doesn't have that much room" {
  var observatory = site([])
  observatory.bands[0].limit_dbm = -100.000_000_000_004_8
  expect audit(observatory).bands[0].room == -100.01

  at_the_figure = pump(-50.0)
  expect permits.judge(observatory, at_the_figure).failures.size == 1
}

// Each reaches the far dish with a tenth of its power. That leaves about 2.5 trillionths of the
// limit at D1, and 2.1 at D2.
test "where dishes tie as the worst, the room is that of the fuller one" {
  level = -50.0 - 10.0 * 1.1.log10() - 1.1e-11
  audited = audit(site([near_d1("fence", level, -70.0), gate(level + 2e-12)]))
  expect named(audited.bands[0].worst) == "A at D1: within_limit"
  expect audited.bands[0].room is some(room) and -216.9 < room < -216.7
}

test "there can be less room than the quietest reading" {
  var observatory = site([near_d1("gate", -350.01, -70.0)])
  observatory.bands[0].limit_dbm = -400.0
  expect audit(observatory).bands[0].room == -426.39
}

fn largest(band: BandAudit) -> List<Text> {
  band.largest.map(each => "{each.device} {power.to_decibels(each.power)}")
}

test "each band ranks the devices by what they put into its own worst dish" {
  audited = audit(site([gate(), fence()]))
  expect largest(audited.bands[0]) == ["fence -101.00", "gate -112.00"]
  expect largest(audited.bands[1]) == ["gate -103.00", "fence -115.00"]
  expect audited.bands.all(band => band.others is none)
}

test "a full pair names its devices, and an unknown one names none, though some are known" {
  audited = audit(site([gate(in_b: none), fence(-40.0)]))
  expect largest(audited.bands[0]) == ["fence -100.00", "gate -112.00"]
  expect audited.bands[1].largest.is_empty() and audited.bands[1].others is none
}

test "five devices are named, and any others are counted and added up" {
  count = each(5, 6, 7)
  band = audit(site(lamps(count))).bands[0]
  expect largest(band) == List.filled_by(5, i => "L{i + 1} -108.00")
  expect band.others.map(rest => "{rest.count} {power.to_decibels(rest.power)}")
    == [none, some("1 -108.00"), some("2 -104.98")][count - 5]
}

test "devices that are shown alike keep the file's order, though a later one is louder" {
  quiet = List.filled_by(5, i => near_d1("L{i + 1}", -58.009, -70.0))
  band = audit(site(quiet + [near_d1("louder", -58.001, -70.0), fence()])).bands[0]
  expect band.largest.map(each => each.device) == ["fence", "L1", "L2", "L3", "L4"]
}

test "the others aren't lost beside devices that are far louder" {
  band = audit(site(lamps(5) + [near_d1("faint", -400.0, -70.0)])).bands[0]
  expect band.others.map(rest => power.to_decibels(rest.power)) == -450
}

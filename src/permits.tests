import sim
import tasks
import ./answers { named, offered }
import ./equipment { Enclosure, Rating }
import ./observatory { Band }
import ./power
import ./samples { at, device, enclosure, half_measured, hydrogen, karoo }
import ./spectrum { Span }

fn judge_alone(observatory: Observatory, proposed: Device) -> Judgement {
  judge(observatory, Application { device: proposed })
}

test "a quiet device is permitted, and the pair closest to its limit is named" {
  judgement = judge_alone(karoo(), device("pump", -60.0))
  expect judgement.verdict == :permit and judgement.failures.is_empty()
  expect named(judgement.worst) == "hydrogen at east: within_limit"
}

test "each failing pair is listed once, however many devices are in it" {
  judgement =
    judge_alone(karoo([device("gate", -60.0), device("fence", -60.0)]), device("pump", -35.0))
  expect judgement.verdict == :refuse
  expect judgement.failures.map(pair => named(pair)) == [
    "hydrogen at west: over_limit",
    "hydrogen at east: over_limit",
    "hydroxyl at east: over_limit",
  ]
  expect named(judgement.worst) == "hydrogen at east: over_limit"
}

test "the worst pair is the furthest over its own limit, and not the one with the most power" {
  var pump = device("pump", -40.0)
  pump.emissions[1].dbm = -35.0
  expect named(judge_alone(karoo(), pump).worst) == "hydrogen at east: over_limit"
  pump.emissions[1].dbm = -25.0
  expect named(judge_alone(karoo(), pump).worst) == "hydroxyl at east: over_limit"
}

test "of pairs that are equally bad, the first is named" {
  expect named(judge_alone(karoo(), device("pump", -60.0, 500.0)).worst)
    == "hydrogen at west: over_limit"
}

test "of bands that are equally far over different limits, the first is named" {
  over = F64(each(1..30))
  var pump = device("pump", -50.0 + over)
  pump.emissions[1].dbm = -40.0 + over
  expect named(judge_alone(karoo(), pump).worst) == "hydrogen at east: over_limit"
  pump.emissions[1].dbm += 1e-10
  expect named(judge_alone(karoo(), pump).worst) == "hydroxyl at east: over_limit"
}

test "a full band is worse than one that passes with the same share" {
  var gate = device("gate", -200.0), pump = device("pump", -200.0)
  pump.emissions[0].dbm = -50.0
  gate.emissions[1].dbm = -40.0
  expect named(judge_alone(karoo([gate]), pump).worst) == "hydroxyl at east: already_full"
}

test "an unmeasured band is refused at every dish, and is worse than any known excess" {
  var pump = half_measured("pump")
  expect judge_alone(karoo(), pump).verdict == :refuse
  expect judge_alone(karoo(), pump).failures.map(pair => named(pair))
    == ["hydrogen at west: unknown", "hydrogen at east: unknown"]

  pump.emissions[0].dbm = 100.0
  expect named(judge_alone(karoo(), pump).worst) == "hydrogen at west: unknown"
}

const ridge = Site { name: "ridge", position: at(3000.0) }  // 10 dB better than the proposed site
const town = Site { name: "town", position: at(11_000.0) }  // 30 dB better
const catalogue: List<Enclosure> = [enclosure("tin", 10.0), enclosure("steel", 20.0)]

test "each enclosure and site that passes is offered, and both where it takes both" {
  application = Application { device: device("pump", -30.0), alternative_sites: [ridge, town] }
  judgement = judge(karoo([], catalogue), application)
  expect judgement.verdict == :permit_with_conditions
  expect offered(judgement.remedies) == ["here, steel", "ridge, tin", "ridge, steel", "town, as is"]
}

test "a device that passes as it is gets no conditions" {
  application = Application { device: device("pump", -60.0), alternative_sites: [town] }
  judgement = judge(karoo([], catalogue), application)
  expect judgement.verdict == :permit and judgement.remedies.is_empty()
}

test "a remedy has to leave room for the permitted equipment" {
  observatory = karoo([device("gate", -60.0)], catalogue)
  expect judge_alone(observatory, device("pump", -30.0)).verdict == :refuse
}

test "an enclosure that mends the worst band but not another isn't offered" {
  observatory = karoo([], [enclosure("filter", 90.0, hydrogen.mhz)])
  expect judge_alone(observatory, device("pump", -30.0)).verdict == :refuse
  expect offered(judge_alone(observatory, device("pump", -45.0)).remedies) == ["here, filter"]
}

test "a site that's too close to another dish isn't offered" {
  beyond = Site { name: "beyond", position: at(-500.0) }
  application = Application { device: device("pump", -45.0), alternative_sites: [beyond] }
  expect judge(karoo(), application).verdict == :refuse
}

test "an enclosure replaces the proposed one, which moves with the device otherwise" {
  boxed = Device { ..device("pump", -25.0), enclosure: enclosure("tin", 10.0) }
  application = Application { device: boxed, alternative_sites: [ridge] }
  expect offered(judge(karoo([], catalogue), application).remedies) == ["ridge, steel"]

  quieter = Device { ..device("pump", -30.0), enclosure: enclosure("tin", 10.0) }
  expect offered(judge(karoo(), Application { ..application, device: quieter }).remedies)
    == ["ridge, as is"]
}

test "no enclosure or site makes up for an unmeasured band" {
  application = Application { device: half_measured("pump"), alternative_sites: [town] }
  expect judge(karoo([], [enclosure("vault", 1000.0)]), application).verdict == :refuse
}

test "another site can mend a device that's too close for the loss table" {
  application = Application { device: device("pump", -60.0, 50.0), alternative_sites: [ridge] }
  expect offered(judge(karoo([], catalogue), application).remedies) == ["ridge, as is"]
}

test "an enclosure with just the shielding that's asked for gets a permit" {
  observatory = karoo([device("gate", -60.0)])
  pump = device("pump", -30.0)
  expect judge_alone(observatory, pump).shielding.map(need => need.db) == [20.46, 10.05]

  boxed = Device { ..pump, enclosure: enclosure("box", 20.46) }
  expect judge_alone(observatory, boxed).verdict == :permit
}

test "so does any enclosure that's better than that" (extra: power.Decibels) {
  observatory = karoo([device("gate", -60.0)])
  db = each(20.46 + extra / 2.0, 20.46 + extra * 1e-15, 1000.0)
  boxed = Device { ..device("pump", -30.0), enclosure: enclosure("box", db) }
  expect judge_alone(observatory, boxed).verdict == :permit
}

fn is_rejected(attempt: fn() -> Judgement) -> Bool {
  _ = tasks.isolated(() => attempt().verdict) catch _ { return true }
  false
}

test "a device that's already permitted gets no judgement" {
  sim.allow_panics(1)
  observatory = karoo([device("gate", -60.0), device("pump", -52.0)])
  expect is_rejected(() => judge_alone(observatory, device("pump", -52.0)))
  expect not is_rejected(() => judge_alone(observatory, device("second pump", -52.0)))
}

fn judge_with_sites(sites: [Site]) -> Judgement {
  judge(karoo(), Application { device: device("pump", -30.0), alternative_sites: sites })
}

test "two sites with one name get no judgement, since only one of them may pass" {
  sim.allow_panics(1)
  expect is_rejected(() => judge_with_sites([Site { ..ridge, name: "town" }, town]))
  expect not is_rejected(() => judge_with_sites([ridge, town]))
}

fn judge_with_east_stricter(db: F64, limit_dbm: F64) -> Judgement {
  var observatory = karoo()
  observatory.bands[1].limit_dbm = limit_dbm
  observatory.dishes[1].stricter_db = db
  judge_alone(observatory, device("pump", -30.0))
}

test "a dish can't be laxer than its bands, or take a limit below -400 dBm" {
  sim.allow_panics(3)
  expect is_rejected(() => judge_with_east_stricter(-1.0, -140.0))
  expect is_rejected(() => judge_with_east_stricter(100.01, -140.0))
  expect is_rejected(() => judge_with_east_stricter(15.0, -390.0))
  expect not is_rejected(() => judge_with_east_stricter(10.0, -390.0))
}

fn judge_housed_in(own: Enclosure) -> Judgement {
  judge_alone(karoo([], catalogue), Device { ..device("pump", -30.0), enclosure: own })
}

test "a device's own enclosure can't have a listed one's name with other ratings" {
  sim.allow_panics(2)
  expect is_rejected(() => judge_housed_in(enclosure("steel", 5.0)))
  expect is_rejected(() => judge_housed_in(enclosure("tin ", 90.0)))
  expect offered(judge_housed_in(enclosure("tin", 10.0)).remedies) == ["here, steel"]
  expect offered(judge_housed_in(enclosure("home-made", 5.0)).remedies) == ["here, steel"]
}

test "a listed enclosure is still itself with a space after its name" {
  expect offered(judge_housed_in(enclosure("tin ", 10.0)).remedies) == ["here, steel"]
}

// The first of these enclosures fails because the weaker of overlapping ratings counts.
test "where bands overlap, an enclosure needs each one's figure in all the ratings that touch it" {
  line = Band { name: "line", mhz: Span { from: 1420, to: 1421 }, limit_dbm: -160.0 }
  observatory = Observatory { ..karoo(), bands: [hydrogen, line] }
  pump = device("pump", -30.0)
  expect judge_alone(observatory, pump).shielding.map(need => need.db) == [20, 30]

  var box = enclosure("box", 20.0, hydrogen.mhz)
  box.shielding.push(Rating { mhz: line.mhz, db: 30.0 })
  expect judge_alone(observatory, Device { ..pump, enclosure: box }).verdict == :refuse

  box.shielding[0].mhz.to = 1420
  box.shielding.push(Rating { mhz: Span { from: 1421, to: 1427 }, db: 20.0 })
  expect judge_alone(observatory, Device { ..pump, enclosure: box }).verdict == :permit
}

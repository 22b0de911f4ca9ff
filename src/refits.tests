import ./answers { named, offered }
import ./equipment { Device }
import ./samples { at }
import ./small_site { fence, gate, lamps, near_d1, pump, site, strict_site, wide_site }

fn advice_on(permitted: [Device], in_a: power.Dbm, sites: [Site] = []) -> Advice {
  application = pump(in_a, sites)
  advice = make_room(site(permitted), application)
  expect advice.judgement == permits.judge(site(permitted), application)
  advice
}

fn Refit.in_words(self) -> Text {
  conditions = offered(@remedies).map(each => " ({each})")
  "{@enclosure.name} {@margin}: {@verdict}{conditions.join("")}"
}

fn refits_in(advice: Advice) -> List<Text> {
  found = advice.refits else panic("it's a refusal")
  found.devices.flat_map(
    device => device.refits.map(refit => "{device.name} in {refit.in_words()}")
  )
}

fn names(advice: Advice) -> List<Text>? { (try advice.refits).devices.map(device => device.name) }

const no_refits = Refits { devices: [], has_more: false }

// Fence in mesh would mend A, but it would lose its box in B.
test "each refit that would do is offered, by device from the largest margin down" {
  advice = advice_on([gate(), fence()], -27.5)
  expect advice.judgement.verdict == :refuse and advice.refits?.has_more == false
  expect refits_in(advice) == [
    "fence in vault 1.99: permit_with_conditions (here, vault)",
    "gate in mesh 0.99: permit_with_conditions (here, vault)",
    "gate in box 0.96: permit_with_conditions (here, vault)",
    "gate in vault 0.99: permit_with_conditions (here, vault)",
  ]
}

test "only a refusal gets refits" {
  conditional = advice_on([gate(), fence()], -30.0)
  expect conditional.judgement.verdict == :permit_with_conditions and conditional.refits is none

  plain = advice_on([gate(), fence()], -70.0)
  expect plain.judgement.verdict == :permit and plain.refits is none
}

test "no single refit would do where two devices each fill a dish" {
  expect advice_on([gate(-49.0), fence(-39.0)], -70.0).refits == no_refits
}

test "no refit makes up for a gap in a permit" {
  expect advice_on([gate(in_b: none), fence()], -27.5).refits == no_refits
}

test "there's no refit without a permitted device or an enclosure" {
  expect advice_on([], 0.0).refits == no_refits

  bare = Observatory { ..site(lamps(7)), enclosures: [] }
  expect make_room(bare, pump(-70.0)).refits == no_refits
}

test "five devices are given, each with all its refits, and there are said to be more" {
  advice = advice_on(lamps(7), -70.0)
  expect advice.judgement.verdict == :refuse and advice.refits?.has_more == true
  expect refits_in(advice) == lamps(5).flat_map(
    lamp => ["mesh 0.21", "box 0.14", "vault 0.21"].map(refit => "{lamp.name} in {refit}: permit")
  )
}

test "there are only more if a sixth device has a refit" {
  faint = near_d1("faint", -200.0, -200.0)
  five = advice_on(List.filled_by(5, i => near_d1("L{i}", -56.5, -70.0)) + [faint], -70.0)
  expect names(five)?.size == 5 and five.refits?.has_more == false

  six = advice_on(List.filled_by(6, i => near_d1("L{i}", -57.5, -70.0)) + [faint], -70.0)
  expect names(six)?.size == 5 and six.refits?.has_more == true
}

test "devices whose margins are shown alike keep the file's order, though a later one's is larger" {
  advice = advice_on(
    lamps(5) + [near_d1("louder", -57.999, -70.0), near_d1("loudest", -57.0, -70.0)],
    -70.0,
  )
  expect names(advice) == ["loudest", "L1", "L2", "L3", "L4"]
}

test "a refit's conditions include the other sites" {
  advice = advice_on([fence(-40.0)], -45.0, [Site { name: "ridge", position: at(3000.0) }])
  expect refits_in(advice) == [
    "fence in vault 20.00: permit_with_conditions (here, mesh) (here, box) (here, vault) (ridge, as is)",
  ]
}

test "a refit can mend a device that was too loud for the others to show in the total" {
  var observatory = site([gate(), near_d1("radar", 200.0, -70.0)])
  observatory.enclosures = [samples.enclosure("bunker", 400.0)]
  advice = make_room(observatory, pump(-70.0))
  expect refits_in(advice) == ["radar in bunker 2.00: permit"]
}

test "a refit has to bring a stricter dish under its own limit, and its margin is from that" {
  advice = make_room(strict_site([gate(-68.0, -64.0)]), pump(-70.0))
  expect advice.judgement.verdict == :refuse

  found = advice.refits else panic("it's a refusal")
  expect found.devices.map(device => device.name) == ["gate"] and not found.has_more
  expect found.devices[0].refits.map(each => "{each.enclosure.name} {each.margin}: {each.verdict}")
    == ["box 9.00: permit", "vault 29.00: permit"]
}

// In band A alone, all six would have the same margin.
test "a band that doesn't fail can limit a margin, and so decide which devices are given" {
  in_b: List<power.Dbm> = [-70.0, -70.0, -70.0, -70.0, -54.0, -53.0]
  permitted = List.filled_by(6, i => near_d1("L{i + 1}", -57.5, in_b[i]))
  advice = make_room(wide_site(permitted), pump(-70.0))
  expect advice.judgement.verdict == :refuse and advice.refits?.has_more == true
  expect advice.judgement.failures.map(pair => named(pair)) == ["A at D1: already_full"]
  expect refits_in(advice) == [
    "L5 in box 0.42: permit",
    "L5 in vault 0.50: permit",
    "L6 in box 0.42: permit",
    "L6 in vault 0.50: permit",
    "L1 in box 0.31: permit",
    "L1 in vault 0.31: permit",
    "L2 in box 0.31: permit",
    "L2 in vault 0.31: permit",
    "L3 in box 0.31: permit",
    "L3 in vault 0.31: permit",
  ]
}

test "a permitted record's enclosure may have a listed one's name, and be refitted with that one" {
  unrated = Device { ..gate(-49.0, -70.0), enclosure: Enclosure { name: "box", shielding: [] } }
  advice = make_room(wide_site([unrated]), pump(-70.0))
  expect advice.judgement.verdict == :refuse
  expect refits_in(advice) == ["gate in box 9.00: permit", "gate in vault 29.00: permit"]
}

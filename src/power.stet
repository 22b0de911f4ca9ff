// Power is written in decibels, but it only adds up in milliwatts.

// These ranges are far wider than anything that can be measured. They keep every power that's
// worked out from them finite and above zero.
pub type Dbm = F64 where -400.0 <= it <= 200.0
pub type Decibels = F64 where 0.0 <= it <= 1000.0  // How much a path or an enclosure takes away.

pub type Milliwatts = F64

pub fn from_dbm(level: F64) -> Milliwatts { 10.0.pow(level / 10.0) }

pub fn reduced(power: Milliwatts, loss: Decibels) -> Milliwatts { power / 10.0.pow(loss / 10.0) }

// A figure in dB or dBm, as a report gives it.
pub type Rounded = Decimal(2)

// Converts milliwatts to dBm, or a ratio to dB. It rounds up, so that a report doesn't understate a
// level, but first drops the float's own error, so that 20 dB doesn't become 20.01.
pub fn to_decibels(ratio: F64) -> Rounded {
  require ratio > 0.0 and ratio.is_finite()

  hundredths = (1000.0 * ratio.log10()).round_to(9).ceil()
  Rounded.units(hundredths.to_int() else panic("the logarithm of a float is small"))
}

// The same, but rounded down, so that a report doesn't overstate what's left.
pub fn to_decibels_down(ratio: F64) -> Rounded {
  require ratio > 0.0 and ratio.is_finite()

  Rounded.units(-to_decibels(1.0 / ratio).units)
}

pub fn from_rounded(level: Rounded) -> Milliwatts { 10.0.pow(F64(level.units) / 100.0 / 10.0) }

// Rounds up to two places, once the float's own error is dropped. The result is a float because a
// device can be too far over a limit for a Decimal to hold its percentage.
pub fn to_percent(ratio: F64) -> F64 {
  hundredths = ratio * 10_000.0
  nearest = hundredths.round()
  is_exact = (hundredths - nearest).abs() <= hundredths * 1e-13
  (if is_exact { nearest } else { hundredths.ceil() }) / 100.0
}

test "a percentage is rounded up only if it has more places, and never to nothing" {
  expect [0.07, 1.0, 1.000_000_1, 0.123_41, 1e-260].map(ratio => to_percent(ratio))
    == [7.0, 100.0, 100.01, 12.35, 0.01]

  for limit in -400..=150 {
    share = reduced(from_dbm(F64(limit) + 50.0), 60.0) / from_dbm(F64(limit))
    expect to_percent(share) == 10.0
  }
}

test "a level is reported as it was given, and rounded up only if it has more places" {
  for hundredths in -40_000..=20_000 {
    expect to_decibels(from_dbm(F64(hundredths) / 100.0)) == Rounded.units(hundredths)
  }

  expect to_decibels(2.0) == 3.02 and to_decibels(0.5) == -3.01
}

test "room is reported as it was given, and rounded down only if it has more places" {
  for hundredths in -52_000..=20_000 {
    expect to_decibels_down(from_rounded(Rounded.units(hundredths))) == Rounded.units(hundredths)
  }

  expect to_decibels_down(2.0) == 3.01 and to_decibels_down(0.5) == -3.02
}

test "decibels are a power ratio" {
  expect from_dbm(0.0) == 1.0
  expect from_dbm(30.0).is_near(1000.0, 1e-9)
  expect reduced(1000.0, 20.0).is_near(10.0, 1e-12)
  expect reduced(1.0, 3.0).is_near(0.501187, 1e-6)
}

test "the faintest device behind the most shielding and loss still isn't silent" {
  expect reduced(reduced(from_dbm(-400.0), 1000.0), 1000.0) > 0.0
}

// The proofs can't see inside `pow`, so these two are only tested.
test "more shielding or loss never lets more through" (level: Dbm, a: Decibels, b: Decibels) {
  bare = from_dbm(level)
  expect 0.0 < reduced(bare, max(a, b)) <= reduced(bare, min(a, b)) <= bare
}

test "a reported level is never too low, nor a hundredth too high" (level: Dbm, loss: Decibels) {
  reported = F64(to_decibels(reduced(from_dbm(level), loss)).units) / 100.0
  expect level - loss - 1e-11 <= reported < level - loss + 0.01
}

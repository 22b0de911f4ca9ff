// Power is written in decibels, but it only adds up in milliwatts.

// These ranges are far wider than anything that can be measured. They keep every power that's
// worked out from them finite and above zero.
pub type Dbm = F64 where -400.0 <= it <= 200.0
pub type Decibels = F64 where 0.0 <= it <= 1000.0  // How much a path or an enclosure takes away.

pub type Milliwatts = F64

pub fn from_dbm(level: Dbm) -> Milliwatts { 10.0.pow(level / 10.0) }

pub fn reduced(power: Milliwatts, loss: Decibels) -> Milliwatts { power / 10.0.pow(loss / 10.0) }

test "decibels are a power ratio" {
  expect from_dbm(0.0) == 1.0
  expect from_dbm(30.0).is_near(1000.0, 1e-9)
  expect reduced(1000.0, 20.0).is_near(10.0, 1e-12)
  expect reduced(1.0, 3.0).is_near(0.501187, 1e-6)
}

test "the faintest device behind the most shielding and loss still isn't silent" {
  expect reduced(reduced(from_dbm(-400.0), 1000.0), 1000.0) > 0.0
}

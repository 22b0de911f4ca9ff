// Judges whether a device may operate near radio telescopes. This is all that another program sees
// of the library. Each type and rule is described where it's defined, in src/.
pub module

import json
import ./src/audit_report
import ./src/audit_text
import ./src/audits
import ./src/checks
import ./src/equipment
import ./src/gaps
import ./src/input
import ./src/judgement_text
import ./src/observatory as observatories
import ./src/paths
import ./src/permits
import ./src/power
import ./src/refits
import ./src/remedies
import ./src/report as reports
import ./src/shielding
import ./src/spectrum

// Panics if the device is already permitted, or if its enclosure has a listed one's name with other
// ratings. `read_application` rules out both.
pub fn judge(observatory: Observatory, application: Application) -> Judgement {
  permits.judge(observatory, application)
}

// Judges as `judge` does, and adds to a refusal the refits that would let the device in.
pub fn make_room(observatory: Observatory, application: Application) -> Advice {
  refits.make_room(observatory, application)
}

// Judges the permitted equipment alone.
pub fn audit(observatory: Observatory) -> Audit { audits.audit(observatory) }

pub fn read_observatory(source: [u8]) -> Observatory fails Problem | json.Error {
  input.read_observatory(source)
}

pub fn read_application(source: [u8], observatory: Observatory) -> Application
    fails Problem | json.Error {
  input.read_application(source, observatory)
}

// The report as the command prints it.
pub fn to_plain_text(report: Report) -> Text { judgement_text.write(report) }
pub fn audit_to_plain_text(report: AuditReport) -> Text { audit_text.write(report) }

// What staff supply.
pub type Observatory = observatories.Observatory
pub type Band = observatories.Band
pub type Dish = observatories.Dish
pub type LossTable = paths.LossTable
pub type LossRow = paths.LossRow
pub type Application = permits.Application
pub type Site = remedies.Site
pub type Device = equipment.Device
pub type Reading = equipment.Reading
pub type Enclosure = equipment.Enclosure
pub type Rating = equipment.Rating
pub type Position = paths.Position
pub type Span = spectrum.Span
pub type Problem = input.Problem

// What they get back.
pub type Judgement = permits.Judgement
pub type Verdict = permits.Verdict
pub type Check = checks.Check
pub type Outcome = checks.Outcome
pub type Remedy = remedies.Remedy
pub type Need = shielding.Need
pub type Gap = gaps.Gap
pub type Unmeasured = gaps.Unmeasured
pub type NoLossTable = gaps.NoLossTable
pub type TooClose = gaps.TooClose
pub type Advice = refits.Advice
pub type Refits = refits.Refits
pub type DeviceRefits = refits.DeviceRefits
pub type Refit = refits.Refit
pub type Audit = audits.Audit
pub type BandAudit = audits.BandAudit
pub type DishAudit = audits.DishAudit
pub type Contribution = audits.Contribution
pub type Others = audits.Others

// The same, in names and decibels.
pub type Report = reports.Report
pub type ReportedPair = reports.Pair
pub type ReportedRemedy = reports.Remedy
pub type ReportedShielding = reports.Shielding
pub type ReportedRefits = reports.Refits
pub type ReportedDeviceRefits = reports.DeviceRefits
pub type ReportedRefit = reports.Refit
pub type AuditReport = audit_report.AuditReport
pub type AuditedBand = audit_report.Band
pub type AuditedDish = audit_report.Dish
pub type AuditedPair = audit_report.Pair
pub type AuditedDevice = audit_report.Device
pub type AuditedOthers = audit_report.Others

// Units.
pub type Megahertz = spectrum.Megahertz
pub type Coordinate = paths.Coordinate
pub type Metres = paths.Metres
pub type Dbm = power.Dbm
pub type Decibels = power.Decibels
pub type Strictness = observatories.Strictness
pub type Milliwatts = power.Milliwatts
pub type Needed = shielding.Needed
pub type Rounded = power.Rounded

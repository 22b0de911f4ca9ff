// Says what's missing when a check's outcome is unknown, so that staff can go and measure it.
import json { Json }
import ./checks { Check }
import ./indexed { IndexedDevice, IndexedObservatory }
import ./paths { LossTable }

// Each of these holds names.
pub type Gap =
  | unmeasured(Unmeasured)
  | no_loss_table(NoLossTable)
  | too_close(TooClose)  // The device is nearer to the dish than a loss table's first row.

pub data Unmeasured { device: Text, band: Text }
pub data NoLossTable { band: Text }
pub data TooClose { device: Text, dish: Text }

pub Gap is Json { tag = :member("type") }

// Lists each gap once, however many pairs it spoils. `failures` has to be grouped by band. An
// audit has no applicant.
pub fn find(
  indexed: IndexedObservatory,
  applicant: IndexedDevice?,
  failures: [Check],
) -> List<Gap> {
  var found = Set<Gap>()
  unknown = failures.filter(pair => pair.outcome == :unknown)
  for pairs in unknown.chunks_by(pair => pair.band.name[..]) {
    band = pairs[0].band
    loss = indexed.loss_in(band)
    if loss is none { found.add(:no_loss_table(NoLossTable { band: band.name })) }

    if applicant is some(proposed) { add_gaps_of(edit found, proposed, pairs, loss) }
    for device in indexed.permitted { add_gaps_of(edit found, device, pairs, loss) }
  }

  found.keys()
}

fn add_gaps_of(edit found: Set<Gap>, suspect: IndexedDevice, pairs: [Check], loss: LossTable?) {
  device = suspect.device
  band = pairs[0].band
  if suspect.source_in(band).emitted is none {
    found.add(:unmeasured(Unmeasured { device: device.name, band: band.name }))
  }

  merged = loss else return
  for pair in pairs {
    if merged.at(device.position.distance_to(pair.dish.position)) is none {
      found.add(:too_close(TooClose { device: device.name, dish: pair.dish.name }))
    }
  }
}

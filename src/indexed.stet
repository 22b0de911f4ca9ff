// Devices and observatories, made ready to be looked up in many bands. A site may protect tens of
// thousands of channels, with a reading, a rating and a loss table for each.
//
// Each lookup is given only the items that touch its band, and is proved to get the same answer as
// from the whole list.
import ./equipment { Device, Enclosure, Rating, Reading, Source }
import ./merged_loss { merged_for }
import ./observatory { Band, Observatory }
import ./paths { LossTable }
import ./power { Decibels }
import ./rules { source_of }
import ./span_index { SpanIndex }

// An enclosure, or the lack of one, in which case `ratings` is empty.
pub type Housing { pub readonly enclosure: read Enclosure?, ratings: SpanIndex<Rating> }
  claim identical(@ratings.items, ratings_of(@enclosure))

fn ratings_of(enclosure: read Enclosure?) -> [Rating] {
  if enclosure is some(own) { own.shielding } else { [] }
}

pub fn Housing.new(enclosure: read Enclosure?) -> Housing {
  claim identical(result.enclosure, enclosure)

  Housing { enclosure, ratings: SpanIndex.new(ratings_of(enclosure)) }
}

pub fn Housing.shielding_in(self, band: Band) -> Decibels {
  claim identical(result, rules.shielding_of(@enclosure, band))

  own = @enclosure else return 0.0
  Enclosure { name: own.name, shielding: @ratings.touching(band.mhz) }.shielding_in(band.mhz)
}

pub type IndexedDevice {
  pub readonly device: read Device,
  readings: SpanIndex<Reading>,
  housing: Housing,
}
  claim identical(@readings.items, @device.emissions)
  claim identical(@housing.enclosure, @device.enclosure)

pub fn IndexedDevice.new(device: Device) -> IndexedDevice {
  claim identical(result.device, device)

  IndexedDevice {
    device,
    readings: SpanIndex.new(device.emissions),
    housing: Housing.new(device.enclosure),
  }
}

pub fn IndexedDevice.source_in(self, band: Band) -> Source {
  claim identical(result, source_of(@device, band))
  claim (result.emitted is not none) == equipment.is_measured(@device, band.mhz)

  Source {
    position: @device.position,
    emitted: equipment.emitted_in(@readings.touching(band.mhz), band.mhz),
    shielding: @housing.shielding_in(band),
  }
}

pub type IndexedObservatory {
  pub readonly observatory: read Observatory,
  pub readonly permitted: List<IndexedDevice>,
  loss_tables: SpanIndex<LossTable>,
}
  claim identical(@loss_tables.items, @observatory.loss_tables)
  claim @permitted.size == @observatory.permitted.size
  claim every i, device in @observatory.permitted { identical(@permitted[i].device, device) }

pub fn IndexedObservatory.new(observatory: Observatory) -> IndexedObservatory {
  claim identical(result.observatory, observatory)

  IndexedObservatory {
    observatory,
    permitted: observatory.permitted.map(device => IndexedDevice.new(device)),
    loss_tables: SpanIndex.new(observatory.loss_tables),
  }
}

// Returns the band's tables as one, or none if they leave part of it out.
pub fn IndexedObservatory.loss_in(self, band: Band) -> LossTable? {
  claim identical(result, merged_for(@observatory.loss_tables, band.mhz))

  merged_for(@loss_tables.touching(band.mhz), band.mhz)
}

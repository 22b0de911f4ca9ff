// The permitted equipment and the loss, as one band sees them. Surveys, breakdowns and audits all
// start from this.
import ./equipment { Source }
import ./indexed { IndexedObservatory }
import ./merged_loss { merged_for }
import ./observatory { Band, Observatory }
import ./paths { LossTable }
import ./rules { source_of }

pub type BandView {
  pub readonly observatory: read Observatory,
  pub readonly band: Band,
  pub readonly loss: LossTable?,
  pub readonly sources: List<Source>,  // There's one for each permitted device, in order.
}
  claim identical(@loss, merged_for(@observatory.loss_tables, @band.mhz))
  claim @sources.size == @observatory.permitted.size
  claim every i, device in @observatory.permitted {
    identical(@sources[i], source_of(device, @band))
  }

pub fn BandView.new(indexed: IndexedObservatory, band: Band) -> BandView {
  claim identical(result.observatory, indexed.observatory) and identical(result.band, band)

  observatory = indexed.observatory
  loss = indexed.loss_in(band)
  var sources = List<Source>()
  sources.reserve(indexed.permitted.size)
  for device in indexed.permitted { sources.push(device.source_in(band)) }
  BandView { observatory, band, loss, sources }
}

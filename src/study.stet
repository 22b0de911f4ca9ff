// One device against a whole observatory. What doesn't depend on the device's site or enclosure is
// worked out once.
import ./band_view { BandView }
import ./checks { Check, Survey }
import ./equipment { Device, Enclosure, Source }
import ./indexed { Housing, IndexedDevice, IndexedObservatory }
import ./observatory { Band, Observatory }
import ./paths { Position }
import ./power { Rounded }
import ./rules { pairs_in, protects, source_of }
import ./shielding { Need }

// `surveys` and `sources` each have an item for every band. The listed enclosures are frozen, so
// that conditions and refits share them. One may have tens of thousands of ratings.
pub type Study {
  pub readonly observatory: ProofOnly<Observatory>,
  pub readonly device: read Device,
  pub readonly enclosures: List<Frozen<Enclosure>>,
  surveys: List<Survey>,
  sources: List<Source>,
}
  claim @enclosures.size == @observatory.enclosures.size
  claim every i, enclosure in @observatory.enclosures { identical(@enclosures[i].value, enclosure) }
  claim @surveys.size == @observatory.bands.size and @sources.size == @observatory.bands.size
  claim every i, band in @observatory.bands {
    identical(@surveys[i].observatory, @observatory)
      and identical(@surveys[i].band, band)
      and identical(@sources[i], source_of(@device, band))
  }

// A pair, by the indexes of its band and its dish.
pub data PairIndex { band_index: Size, dish_index: Size }

// The pair at which the permitted equipment alone is known to have the largest share of the limit.
pub data Fullest { pair: PairIndex, share: F64 }

// Whether every band is protected at every dish.
pub spec fn is_quiet_enough(observatory: Observatory, device: Device) -> Bool {
  opaque

  every band in observatory.bands { protects(observatory, source_of(device, band), band) }
}

pub spec fn are_needs_of(
  needs: [Need],
  observatory: Observatory,
  bands: [Band],
  device: Device,
) -> Bool {
  opaque

  needs.size == bands.size and every i, band in bands {
    identical(needs[i].band, band)
      and shielding.is_just_enough(needs[i], observatory, source_of(device, band))
  }
}

// A device that's housed in an enclosure with just the shielding that it was told to fit gets a
// permit, whatever enclosure it had before.
pub proof fn needs_are_enough(
  needs: [Need],
  observatory: Observatory,
  device: Device,
  enclosure: Enclosure,
) {
  require are_needs_of(needs, observatory, observatory.bands, device)
  require every need in needs {
    need.db is some(db) and identical(enclosure.shielding_in(need.band.mhz), F64(db.units) / 100.0)
  }

  claim is_quiet_enough(observatory, Device { ..device, enclosure })
}

// Whether this device, and each permitted one, has readings for every hertz of every band.
pub spec fn is_all_measured(observatory: Observatory, device: Device) -> Bool {
  every band in observatory.bands {
    equipment.is_measured(device, band.mhz)
      and every other in observatory.permitted { equipment.is_measured(other, band.mhz) }
  }
}

pub proof fn quiet_means_measured(observatory: Observatory, device: Device) {
  claim if is_quiet_enough(observatory, device) { is_all_measured(observatory, device) }

  prove every band in observatory.bands {
    if protects(observatory, source_of(device, band), band) {
      equipment.is_measured(device, band.mhz)
        and every other in observatory.permitted { equipment.is_measured(other, band.mhz) }
    }
  } by {
    checks.protected_means_measured(observatory, device, band, observatory.dishes[0])
  }
}

pub fn Study.new(indexed: IndexedObservatory, device: Device) -> Study {
  claim identical(result.observatory, indexed.observatory) and identical(result.device, device)

  observatory = indexed.observatory
  proposed = IndexedDevice.new(device)
  surveys = observatory.bands.map(band => Survey.new(BandView.new(indexed, band)))
  sources = observatory.bands.map(band => proposed.source_in(band))
  enclosures = observatory.enclosures.map(enclosure => Frozen.of(enclosure))
  Study { observatory: proof_only(observatory), device, enclosures, surveys, sources }
}

// The same device, against other surveys of the same bands.
pub fn Study.with_surveys(
  self,
  changed: ProofOnly<Observatory>,
  take surveys: List<Survey>,
) -> Study {
  proved require identical(changed.bands, @observatory.bands)
  proved require identical(changed.enclosures, @observatory.enclosures)
  proved require surveys.size == changed.bands.size and every i, band in changed.bands {
    identical(surveys[i].observatory, changed) and identical(surveys[i].band, band)
  }

  claim identical(result.observatory, changed) and identical(result.device, @device)

  Study {
    observatory: changed,
    device: @device,
    enclosures: @enclosures,
    surveys,
    sources: @sources,
  }
}

pub fn Study.fullest(self) -> Fullest {
  shares = @surveys.flat_map(survey => survey.known_shares())
  at = shares.find_max_by(share => share) else panic("there's a band and a dish")
  dishes = shares.size / @surveys.size
  Fullest {
    pair: PairIndex { band_index: at / dishes, dish_index: at % dishes },
    share: shares[at],
  }
}

// How many dB under the limit the permitted equipment alone is, at its fullest band and dish. There
// has to be some, and its totals have to be known.
pub fn Study.margin(self) -> Rounded { margin_left_by(@fullest().share) }

// How many dB under its limit this share of it is, rounded down. The share has to be above zero.
pub fn margin_left_by(share: F64) -> Rounded { -power.to_decibels(share) }

// Checks the device as it is, in every band at every dish.
pub fn Study.checks(self) -> List<Check> {
  claim result.size == @observatory.bands.size * @observatory.dishes.size
  claim result.all(each => each.passes()) == is_quiet_enough(@observatory, @device)
  claim identical(result, pairs_in(@observatory, @device, @observatory.bands))

  var all = List<Check>()
  for at in 0..@surveys.size {
    invariant all.all(each => each.passes()) == every done in @observatory.bands[..at] {
      protects(@observatory, source_of(@device, done), done)
    }

    all.append(@surveys[at].checks(@sources[at]))
  }

  all
}

// Whether the device would pass at another site, or in another enclosure.
pub fn Study.passes(self, position: Position, enclosure: read Enclosure?) -> Bool {
  claim result == is_quiet_enough(@observatory, Device { ..@device, position, enclosure })

  @first_failure(position, Housing.new(enclosure)) is none
}

pub fn Study.first_failure(self, position: Position, housing: Housing) -> PairIndex? {
  claim (result is none)
    == is_quiet_enough(@observatory, Device { ..@device, position, enclosure: housing.enclosure })

  for band_index, survey in @surveys {
    source = Source {
      ..@sources[band_index],
      position,
      shielding: housing.shielding_in(survey.band),
    }

    if survey.first_failure(source) is some(dish_index) {
      return PairIndex { band_index, dish_index }
    }
  }

  none
}

// The shielding that the device needs in each band.
pub fn Study.needs(self) -> List<Need> {
  claim are_needs_of(result, @observatory, @observatory.bands, @device)

  var needs = List<Need>()
  for at in 0..@surveys.size {
    invariant needs.size == at
    invariant every i, band in @observatory.bands[..at] {
      identical(needs[i].band, band)
        and shielding.is_just_enough(needs[i], @observatory, source_of(@device, band))
    }

    needs.push(shielding.need_in(@surveys[at], @sources[at]))
  }

  needs
}

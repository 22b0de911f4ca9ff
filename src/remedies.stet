// Finds the enclosures and sites that would let a device pass.
import ./equipment { Device, Enclosure }
import ./indexed { Housing }
import ./observatory { Observatory }
import ./paths { Position }
import ./study { Study, is_quiet_enough }

pub data Site { name: Text, position: Position }

// A change that would let the device pass. What's none stays as it was proposed. An enclosure takes
// the place of the proposed one, and isn't added to it. It's shared with the other remedies that
// name it.
pub data Remedy { site: Site?, enclosure: Frozen<Enclosure>? }

// Returns the device as it would be with this remedy.
pub fn Remedy.applied_to(self, device: Device) -> Device {
  claim identical(result.emissions, device.emissions)
  claim identical(
    result.position,
    if @site is some(site) { site.position } else { device.position },
  )
  claim identical(
    result.enclosure,
    if @enclosure is some(listed) { some(listed.value) } else { device.enclosure },
  )

  Device {
    ..device,
    position: @site?.position else device.position,
    enclosure: @enclosure?.value else device.enclosure,
  }
}

pub spec fn works(observatory: Observatory, device: Device, remedy: Remedy) -> Bool {
  opaque

  is_quiet_enough(observatory, remedy.applied_to(device))
}

// Whether anything would pass at a site, where none stands for the proposed one.
spec fn has_remedy_at(observatory: Observatory, device: Device, site: Site?) -> Bool {
  works(observatory, device, Remedy { site, enclosure: none })
    or any enclosure in observatory.enclosures {
      works(observatory, device, Remedy { site, enclosure: Frozen.of(enclosure) })
    }
}

pub spec fn has_remedy(observatory: Observatory, device: Device, sites: [Site]) -> Bool {
  opaque

  has_remedy_at(observatory, device, none)
    or any site in sites { has_remedy_at(observatory, device, site) }
}

// `judge` is proved to refuse exactly when this is false.
pub spec fn lets_in(observatory: Observatory, device: Device, sites: [Site]) -> Bool {
  is_quiet_enough(observatory, device) or has_remedy(observatory, device, sites)
}

// Nothing lets a device in unless it passes at one of these positions, in one of these enclosures.
pub proof fn nothing_else_lets_in(
  observatory: Observatory,
  device: Device,
  sites: [Site],
  positions: [Position],
  housings: [Housing],
) {
  require are_positions_of(positions, device, sites)
  require are_housings_of(housings, device, observatory.enclosures)
  require every position in positions {
    every housing in housings {
      not is_quiet_enough(observatory, Device { ..device, position, enclosure: housing.enclosure })
    }
  }

  claim not lets_in(observatory, device, sites)

  prove every j, site in sites {
    identical(positions[j], site.position) and not has_remedy_at(observatory, device, site)
  }
}

// The other sites' positions, and then the proposed one.
pub spec fn are_positions_of(positions: [Position], device: Device, sites: [Site]) -> Bool {
  positions.size == sites.size + 1
    and identical(positions[sites.size], device.position)
    and every i, site in sites { identical(positions[i], site.position) }
}

// The listed enclosures, and then the device's own or none.
pub spec fn are_housings_of(housings: [Housing], device: Device, listed: [Enclosure]) -> Bool {
  housings.size == listed.size + 1
    and identical(housings[listed.size].enclosure, device.enclosure)
    and every i, each in listed { identical(housings[i].enclosure, some(each)) }
}

// Each of these enclosures that would pass at a site.
spec fn housings_at(
  observatory: Observatory,
  device: Device,
  site: Site?,
  enclosures: [Enclosure],
) -> [Remedy] {
  enclosures
    .map(enclosure => Remedy { site, enclosure: Frozen.of(enclosure) })
    .filter(remedy => works(observatory, device, remedy))
}

spec fn all_at(observatory: Observatory, device: Device, site: Site?) -> [Remedy] {
  opaque

  move = Remedy { site, enclosure: none }
  if works(observatory, device, move) {
    [move]
  } else {
    housings_at(observatory, device, site, observatory.enclosures)
  }
}

// All that there is to offer, at the proposed site and then at each of the others.
pub spec fn all_of(observatory: Observatory, device: Device, sites: [Site]) -> [Remedy] {
  all_at(observatory, device, none) + sites.flat_map(site => all_at(observatory, device, site))
}

fn Remedy.passes(self, studied: Study) -> Bool {
  claim result == works(studied.observatory, studied.device, self)

  position = @site?.position else studied.device.position
  listed = @enclosure else return studied.passes(position, studied.device.enclosure)
  studied.passes(position, listed.value)
}

// If the move is enough, there's no need to list enclosures with it.
fn find_at(studied: Study, site: Site?) -> List<Remedy> {
  claim every remedy in result { works(studied.observatory, studied.device, remedy) }
  claim result.is_empty() == not has_remedy_at(studied.observatory, studied.device, site)
  claim identical(result, all_at(studied.observatory, studied.device, site))

  move = Remedy { site, enclosure: none }
  if move.passes(studied) { return [move] }

  var found = List<Remedy>()
  for at, enclosure in studied.enclosures {
    invariant found.is_empty() == not any tried in studied.observatory.enclosures[..at] {
      works(studied.observatory, studied.device, Remedy { site, enclosure: Frozen.of(tried) })
    }

    invariant identical(
      found,
      housings_at(studied.observatory, studied.device, site, studied.observatory.enclosures[..at]),
    )

    remedy = Remedy { site, enclosure }
    if remedy.passes(studied) { found.push(remedy) }
  }

  found
}

// Tries the proposed site, and then each of the others.
pub fn find(studied: Study, sites: [Site]) -> List<Remedy> {
  claim every remedy in result { works(studied.observatory, studied.device, remedy) }
  claim result.is_empty() == not has_remedy(studied.observatory, studied.device, sites)
  claim identical(result, all_of(studied.observatory, studied.device, sites))

  var found = find_at(studied, none)
  for site in sites { found.append(find_at(studied, site)) }

  found
}

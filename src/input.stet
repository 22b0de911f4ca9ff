// Reads an observatory and an application from JSON.
//
// A field that isn't known is refused, since a misspelled one would leave something out unnoticed.
import json { Json }
import ./equipment { Device, Enclosure, Reading }
import ./observatory { Band, Dish, Observatory, is_same_name, repeated_name, too_strict }
import ./paths { LossTable, Position }
import ./permits { Application }
import ./remedies { Site }

pub type Problem =
  | empty(list: Text)
  | repeated(list: Text, name: Text)
  | no_such_enclosure(device: Text, enclosure: Text)
  | already_permitted(device: Text)
  | too_strict(dish_index: Size, band: Text)

pub Problem is Shown {
  fn text(self) -> Text {
    match self {
      :empty(list) => "\"{list}\" is empty, so nothing would be protected"
      :repeated(list, name) => "\"{list}\" has the name \"{name}\" twice"
      :no_such_enclosure(device, enclosure) =>
        "\"{device}\" is in the enclosure \"{enclosure}\", which the observatory doesn't list"
      :already_permitted(device) =>
        "\"{device}\" is already permitted, so it would be counted twice"
      :too_strict(dish_index, band) =>
        "\"dishes[{dish_index}].stricter_db\": takes the limit of \"{band}\" below -400 dBm"
    }
  }
}

// `permitted` has no default, so that leaving it out can't pass for an empty site.
data ObservatoryFile is Json {
  bands: List<Band>,
  dishes: List<Dish>,
  loss_tables: List<LossTable>,
  enclosures: List<Enclosure> = [],
  permitted: List<DeviceEntry>,
}

data ApplicationFile is Json { device: DeviceEntry, alternative_sites: List<Site> = [] }

// In a file, a device gives only the name of its enclosure.
data DeviceEntry { name: Text, position: Position, emissions: List<Reading>, enclosure: Text? }

// Whether the device is as its entry says, in a listed enclosure of the name that it gives or in
// none.
spec fn is_as_entered(device: Device, entry: DeviceEntry, enclosures: [Enclosure]) -> Bool {
  device.name == entry.name
    and identical(device.position, entry.position)
    and identical(device.emissions, entry.emissions)
    and if device.enclosure is some(own) {
      entry.enclosure is some(wanted)
        and is_same_name(own.name, wanted)
        and any listed in enclosures { identical(listed, own) }
    } else {
      entry.enclosure is none
    }
}

pub fn read_observatory(source: [u8]) -> Observatory {
  observatory_from(json.decode_strict<ObservatoryFile>(source))
}

pub fn read_application(source: [u8], observatory: Observatory) -> Application {
  application_from(json.decode_strict<ApplicationFile>(source), observatory)
}

fn observatory_from(file: ObservatoryFile) -> Observatory {
  claim if succeeds {
    identical(result.bands, file.bands)
      and identical(result.dishes, file.dishes)
      and identical(result.loss_tables, file.loss_tables)
      and identical(result.enclosures, file.enclosures)
  }

  claim if succeeds {
    result.permitted.size == file.permitted.size and every i, entry in file.permitted {
      is_as_entered(result.permitted[i], entry, file.enclosures)
    }
  }

  if file.bands.is_empty() { fail Problem.empty("bands") }
  if file.dishes.is_empty() { fail Problem.empty("dishes") }
  refuse_repeats("bands", file.bands.map(band => band.name))
  refuse_repeats("dishes", file.dishes.map(dish => dish.name))
  refuse_repeats("enclosures", file.enclosures.map(enclosure => enclosure.name))
  refuse_repeats("permitted", file.permitted.map(entry => entry.name))
  if too_strict(file.bands, file.dishes) is some((dish, band)) {
    fail Problem.too_strict(dish, file.bands[band].name)
  }

  Observatory {
    bands: file.bands,
    dishes: file.dishes,
    loss_tables: file.loss_tables,
    enclosures: file.enclosures,
    permitted: file.permitted.map(entry => entry.resolve(file.enclosures)),
  }
}

fn application_from(file: ApplicationFile, observatory: Observatory) -> Application {
  claim if succeeds {
    is_as_entered(result.device, file.device, observatory.enclosures)
      and identical(result.alternative_sites, file.alternative_sites)
  }

  // These are what `judge` requires, so a file can't make it panic there.
  claim if succeeds { not observatory.has_permitted(result.device.name) }
  claim if succeeds and result.device.enclosure is some(own) {
    not observatory.lists_a_different(own)
  }

  refuse_repeats("alternative_sites", file.alternative_sites.map(site => site.name))
  if observatory.has_permitted(file.device.name) {
    fail Problem.already_permitted(file.device.name)
  }

  Application {
    device: file.device.resolve(observatory.enclosures),
    alternative_sites: file.alternative_sites,
  }
}

fn refuse_repeats(list: Str, names: [Text]) {
  if repeated_name(names) is some(name) { fail Problem.repeated(list, name) }
}

fn DeviceEntry.resolve(self, enclosures: [Enclosure]) -> Device {
  claim fails
    == (@enclosure is some(wanted)
      and every listed in enclosures { not is_same_name(listed.name, wanted) })
  claim if succeeds { is_as_entered(result, self, enclosures) }

  var device = Device { name: @name, position: @position, emissions: @emissions }
  if @enclosure is some(wanted) {
    device.enclosure = enclosures.first_where(enclosure => is_same_name(enclosure.name, wanted))
      else fail Problem.no_such_enclosure(@name, wanted)
  }

  device
}

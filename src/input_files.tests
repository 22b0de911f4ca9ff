// Writes records as the files that staff would supply.
import json { Json }
import ./equipment { Device, Enclosure, Reading }
import ./observatory { Band, Dish, Observatory }
import ./paths { LossTable, Position }
import ./permits { Application }
import ./remedies { Site }

data Entry { name: Text, position: Position, emissions: List<Reading>, enclosure: Text? }

data ObservatoryFile is Json {
  bands: List<Band>,
  dishes: List<Dish>,
  loss_tables: List<LossTable>,
  enclosures: List<Enclosure>,
  permitted: List<Entry>,
}

data ApplicationFile is Json { device: Entry, alternative_sites: List<Site> }

fn entry_for(device: Device) -> Entry {
  Entry {
    name: device.name,
    position: device.position,
    emissions: device.emissions,
    enclosure: device.enclosure?.name,
  }
}

pub fn observatory_file(world: Observatory) -> Text {
  json.encode(ObservatoryFile {
    bands: world.bands,
    dishes: world.dishes,
    loss_tables: world.loss_tables,
    enclosures: world.enclosures,
    permitted: world.permitted.map(device => entry_for(device)),
  })
}

pub fn application_file(application: Application) -> Text {
  json.encode(ApplicationFile {
    device: entry_for(application.device),
    alternative_sites: application.alternative_sites,
  })
}

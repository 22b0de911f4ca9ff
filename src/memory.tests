// Finely rated enclosures mustn't multiply the memory that an answer takes.
import tasks
import ./answers { report_with_refits }
import ./equipment { Device, Enclosure, Rating }
import ./judgement_text
import ./observatory { Observatory }
import ./permits { Application }
import ./remedies { Site }
import ./samples { at, device, karoo }
import ./spectrum { Megahertz, Span }

// Three enclosures, each with this many ratings across both bands.
fn enclosures(ratings: Size) -> List<Enclosure> {
  edges =
    List.filled_by(ratings + 1, i => Megahertz.units(1400_000_000 + 270_000_000 * i / ratings))
  List.filled_by(3, n => Enclosure {
    name: "e{n}",
    shielding: List.filled_by(ratings, i => Rating {
      mhz: Span { from: edges[i], to: edges[i + 1] },
      db: F64(30 + 10 * n),
    }),
  })
}

// Ten devices just fill the hydrogen band, and each has a refit in each enclosure.
fn full_site(ratings: Size) -> Observatory {
  karoo(List.filled_by(10, i => device("p{i}", -59.9)), enclosures(ratings))
}

// It needs an enclosure at any of its sites, and any enclosure will do.
fn pump_with_sites(sites: Size) -> Application {
  Application {
    device: device("pump", -40.0),
    alternative_sites: List.filled_by(sites, i => Site { name: "s{i}", position: at(2000.0) }),
  }
}

fn advice_text(observatory: Observatory, application: Application) -> Text {
  judgement_text.write(report_with_refits(observatory, application))
}

// That's about 50 kB for each enclosure. The limit is on what the work adds to its inputs.
const fine = 2048
const limits = tasks.Limits { memory: 1_500_000 }

test "making room with finely rated enclosures gives the same report, in little memory" {
  observatory = full_site(fine)
  text = tasks.isolated(limits, f: () => advice_text(observatory, pump_with_sites(5)))
  expect text == advice_text(full_site(1), pump_with_sites(5)) and text.count("house it in") == 270
}

// Who is in an enclosure already.
type Housed = nobody | applicant | permitted

fn case_of(housed: Housed, is_full: Bool, sites: Size) -> (Observatory, Application) {
  var observatory = full_site(fine), application = pump_with_sites(sites)
  if not is_full { observatory.permitted.truncate(5) }
  match housed {
    :nobody => {}
    :applicant => {
      application.device = device("pump", -15.0)
      application.device.enclosure = observatory.enclosures[0]
    }
    :permitted => for i in 0..40 {
      enclosure = observatory.enclosures[i % 3]
      observatory.permitted.push(Device { ..device("boxed {i}", -100.0), enclosure })
    }
  }

  (observatory, application)
}

test "no answer takes memory for an enclosure's ratings each time that it's used" {
  (observatory, application) = case_of(each(Housed.all), each(false, true), each(0, 12))
  text = tasks.isolated(limits, f: () => advice_text(observatory, application))
  expect text.contains("house it in")
}

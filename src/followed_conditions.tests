// Does just what each condition in a text report says, as staff would, and has the model judge the
// result. The sites have names that are chosen to mislead.
import ./answers { report_with_refits }
import ./equipment { Device, Enclosure }
import ./judgement_text
import ./model
import ./observatory { Observatory }
import ./paths { Position }
import ./permits { Application }
import ./random_sites { Dishes, Grain, nearly_full, some_case }

fn listed(world: Observatory, name: Str) -> Enclosure {
  world.enclosures.first_where(each => each.name == name) else panic("no such enclosure")
}

fn metres(figure: Str) -> F64 {
  expect not figure.has('e') and not (figure.has('.') and figure.ends_with("0"))
  figure.to_float() else panic("it isn't a number")
}

// Reads up to the first quote that has no backslash before it, which has to end the line.
fn unquoted(rest: Str) -> Text {
  var name = List<u8>(), at = 0
  while rest[at] != '"' {
    if rest[at] == '\\' { at += 1 }
    name.push(rest[at])
    at += 1
  }

  expect rest.bytes[at..] == "\")".bytes
  name.into_text() else panic("it's still text")
}

// Returns the device as it is once a condition that moves it has been met.
fn moved(condition: Str, world: Observatory, application: Application) -> Device {
  steps = condition.strip_prefix("move it to east ") else panic("it doesn't say where")
  (east, some(after_east)) = steps.cut_text(" m, north ") else panic("it has no north")
  (north, some(after_north)) = after_east.cut_text(" m") else panic("it has no unit")
  (housing, some(name)) = after_north.cut_text(" (site \"") else panic("it names no site")

  position = Position { east_m: metres(east), north_m: metres(north) }
  site = application.alternative_sites.first_where(each => each.name == unquoted(name))
  expect site?.position == position

  var device = Device { ..application.device, position }
  if housing != "" {
    device.enclosure = listed(world, housing.trim_prefix(" and house it in "))
  }

  device
}

// Returns how many moves it tried.
fn follow(world: Observatory, application: Application) -> Int {
  text = judgement_text.write(report_with_refits(world, application))
  var changed = copy world, refitted = 0, moves = 0
  for indented in text.lines() {
    line = indented.trim_start()
    if line.strip_prefix("Refit ") is some(rest) {
      refitted = world.permitted.find_where(each => rest.starts_with("{each.name},"))
        else panic("no such device")
    } else if line.strip_prefix("in ") is some(rest) {
      changed = copy world
      changed.permitted[refitted].enclosure = listed(world, rest.cut_text(" (margin").0)
    } else if line.strip_prefix("house it in ") is some(name) {
      expect model.passes(changed, Device { ..application.device, enclosure: listed(world, name) })
    } else if line.starts_with("move it to") {
      expect model.passes(changed, moved(line, world, application))
      moves += 1
    }
  }

  moves
}

const pieces: List<Text> = [
  " and house it in box 0",
  "east 0 m, north 0 m",
  ` (site "`,
  `")`,
  `"`,
  `\`,
  "ridge",
  "r\u{456}dge",
  "\u{2800}",
]

// Each name starts with the one before it.
fn renamed(application: Application, picks: [Int]) -> Application {
  stem = picks.map(pick => pieces[pick.floor_mod(pieces.size)]).join("")
  var sites = copy application.alternative_sites
  for at, edit site in sites { site.name = stem + pieces[0].repeat(at) }
  Application { ..application, alternative_sites: sites }
}

test "doing what a condition says passes, whatever the sites are called" (
  seed: Int,
  grain: Grain,
  dishes: Dishes,
  picks: List<Int>,
) {
  (world, application) = some_case(seed, grain, dishes)
  _ = follow(world, renamed(application, picks))
}

test "that holds in cases that are known to have moves, with and without a refit" {
  grain = each(Grain.all)
  var plain = 0, under_refits = 0
  for seed in 0..400 {
    picks = [seed, seed / pieces.size]
    (world, application) = some_case(seed, grain, :mixed)
    plain += follow(world, renamed(application, picks))

    (full, quiet) = nearly_full(seed, grain, :mixed, 0.01)
    under_refits += follow(full, renamed(quiet, picks))
  }

  expect plain >= 20 and under_refits >= 20
}

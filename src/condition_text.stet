// Writes a condition, of a permit or of a refit, as a line that staff can follow.
import ./paths { Coordinate }
import ./report { Remedy }

// The applicant chooses a site's name, so it comes last and in quotes, where it can't read as a
// step.
pub fn line(remedy: Remedy) -> Text {
  var steps = List<Text>()
  if remedy.position is some(to) {
    steps.push("move it to east {metres(to.east_m)}, north {metres(to.north_m)}")
  } else if remedy.site is not none {
    steps.push("move it")  // A report that was saved as JSON by an older version has no position.
  }

  if remedy.enclosure is some(enclosure) { steps.push("house it in {enclosure}") }
  site = remedy.site else return steps.join(" and ")
  "{steps.join(" and ")} (site {quoted(site)})"
}

// It isn't rounded, since a millimetre can change the loss.
fn metres(along: Coordinate) -> Text {
  if along == 0.0 { "0 m" } else { "{along.without_exponent()} m" }  // Zero has no sign.
}

fn quoted(name: Str) -> Text { `"` + name.replace(`\`, `\\`).replace(`"`, `\"`) + `"` }

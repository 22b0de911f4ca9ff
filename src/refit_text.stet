// Writes the refits that follow a refusal, for a person to read.
import ./condition_text
import ./plain_text { add_section }
import ./report { Refit, Refits }

pub fn add_refits(edit lines: List<Text>, refits: Refits, applicant: Str) {
  if refits.devices.is_empty() {
    lines += ["", "No single refit of a permitted device would do."]
    return
  }

  lines += ["", "Any one of these refits would make room."]
  for device in refits.devices {
    items = device.refits.flat_map(refit => refit_lines(refit, applicant))
    add_section(edit lines, "Refit {device.name}, where it stands:", items)
  }

  lines += [
    "",
    if refits.has_more {
      "Other devices have a refit too."
    } else {
      "No other device has a refit."
    },
    "The application stays refused until a refit has been made and recorded.",
  ]
}

fn refit_lines(refit: Refit, applicant: Str) -> List<Text> {
  lead = "in {refit.enclosure} (margin {refit.margin_db} dB), which would permit {applicant}"
  if refit.verdict == :permit { return [lead] }

  ["{lead} on any one of these conditions:"]
    + refit.remedies.map(remedy => "  {condition_text.line(remedy)}")
}

import ./answers { report_on, report_with_refits }
import ./equipment { Device }
import ./judgement_text
import ./power { Dbm }
import ./small_site { fence, gate, lamps, pump, site, site_at, two_table_site, wide_site }

// Returns what making room adds to the refusal's report.
fn refits_for(permitted: [Device], in_a: Dbm) -> Text {
  refusal = judgement_text.write(report_on(site(permitted), pump(in_a)))
  advised = judgement_text.write(report_with_refits(site(permitted), pump(in_a)))
  advised.strip_prefix(refusal) else panic("it only adds lines")
}

test "refits are grouped by device, and the application stays refused" {
  expect refits_for([gate(), fence()], -27.5) == """

    Any one of these refits would make room.

    Refit fence, where it stands:
      in vault (margin 1.99 dB), which would permit pump on any one of these conditions:
        house it in vault

    Refit gate, where it stands:
      in mesh (margin 0.99 dB), which would permit pump on any one of these conditions:
        house it in vault
      in box (margin 0.96 dB), which would permit pump on any one of these conditions:
        house it in vault
      in vault (margin 0.99 dB), which would permit pump on any one of these conditions:
        house it in vault

    No other device has a refit.
    The application stays refused until a refit has been made and recorded.

    """
}

test "a refit may give a plain permit, and other devices may have one too" {
  expect refits_for(lamps(7), -70.0).ends_with("""
    Refit L5, where it stands:
      in mesh (margin 0.21 dB), which would permit pump
      in box (margin 0.14 dB), which would permit pump
      in vault (margin 0.21 dB), which would permit pump

    Other devices have a refit too.
    The application stays refused until a refit has been made and recorded.

    """)
}

test "a refusal says so if no single refit would do" {
  expect refits_for([gate(-49.0), fence(-39.0)], -70.0)
    == "\nNo single refit of a permitted device would do.\n"
}

test "a permitted device's name can't forge a line about refits" {
  forger = Device { ..fence(-40.0), name: "fence\nPERMIT: pump" }
  expect refits_for([forger], -70.0).contains("Refit fence\u{fffd}PERMIT: pump,")
}

test "a refit counts though the applicant is too close to a dish, if it can be moved" {
  var permitted = gate(-49.0, -70.0)
  permitted.position.north_m = 300.0
  judged =
    report_with_refits(two_table_site([permitted]), pump(-35.0, [site_at("ridge", 0.0, 9000.0)]))
  expect judged.verdict == :refuse
  expect judged.failures.map(pair => "{pair.band} at {pair.dish}: {pair.outcome}")
    == ["A at D1: unknown", "A at D2: already_full", "B at D1: unknown"]

  text = judgement_text.write(judged)
  expect text.contains("Missing data:\n  pump is closer to dish D1 than a loss table reaches\n\n")
  expect text.contains("""
    would make room.

    Refit gate, where it stands:
      in box (margin 9.00 dB), which would permit pump on any one of these conditions:
        move it to east 0 m, north 9000 m and house it in box (site "ridge")
        move it to east 0 m, north 9000 m and house it in vault (site "ridge")
      in vault (margin 29.00 dB), which would permit pump on any one of these conditions:
        move it to east 0 m, north 9000 m and house it in box (site "ridge")
        move it to east 0 m, north 9000 m and house it in vault (site "ridge")

    No other device has a refit.
    """)
}

test "under a refit, an applicant that's moved keeps its own enclosure" {
  observatory = wide_site([gate(-49.0, -70.0)])
  var application = pump(-15.0, [site_at("ridge", 0.0, 9000.0)])
  application.device.enclosure = observatory.enclosures[0]
  judged = report_with_refits(observatory, application)
  expect judged.verdict == :refuse
  expect judgement_text.write(judged).contains("""
    would make room.

    Refit gate, where it stands:
      in box (margin 9.00 dB), which would permit pump on any one of these conditions:
        move it to east 0 m, north 9000 m (site "ridge")
      in vault (margin 29.00 dB), which would permit pump on any one of these conditions:
        move it to east 0 m, north 9000 m (site "ridge")

    No other device has a refit.
    """)
}

import ./answers { report_on, report_with_refits }
import ./equipment { Device }
import ./judgement_text
import ./power { Dbm }
import ./small_site { fence, gate, lamps, pump, site }

// Returns what making room adds to the refusal's report.
fn refits_for(permitted: [Device], in_a: Dbm) -> Text {
  refusal = judgement_text.write(report_on(site(permitted), pump(in_a)))
  advised = judgement_text.write(report_with_refits(site(permitted), pump(in_a)))
  advised.strip_prefix(refusal) else panic("it only adds lines")
}

test "refits are grouped by device, and the application stays refused" {
  expect refits_for([gate(), fence()], -27.5) == """

    Any one of these refits would make room.

    Refit fence, where it stands:
      in vault (margin 1.99 dB), which would permit pump on any one of these conditions:
        house it in vault

    Refit gate, where it stands:
      in mesh (margin 0.99 dB), which would permit pump on any one of these conditions:
        house it in vault
      in box (margin 0.96 dB), which would permit pump on any one of these conditions:
        house it in vault
      in vault (margin 0.99 dB), which would permit pump on any one of these conditions:
        house it in vault

    No other device has a refit.
    The application stays refused until a refit has been made and recorded.

    """
}

test "a refit may give a plain permit, and other devices may have one too" {
  expect refits_for(lamps(7), -70.0).ends_with("""
    Refit L5, where it stands:
      in mesh (margin 0.21 dB), which would permit pump
      in box (margin 0.14 dB), which would permit pump
      in vault (margin 0.21 dB), which would permit pump

    Other devices have a refit too.
    The application stays refused until a refit has been made and recorded.

    """)
}

test "a refusal says so if no single refit would do" {
  expect refits_for([gate(-49.0), fence(-39.0)], -70.0)
    == "\nNo single refit of a permitted device would do.\n"
}

test "a permitted device's name can't forge a line about refits" {
  forger = Device { ..fence(-40.0), name: "fence\nPERMIT: pump" }
  expect refits_for([forger], -70.0).contains("Refit fence\u{fffd}PERMIT: pump,")
}

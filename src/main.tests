// These tests run the real main on a simulated machine.
import json
import tasks
import server/scenarios { CommandResult, run_command, start_command, write_file }
import ./answers { audit_of, report_on }
import ./input_files { application_file, observatory_file }
import ./judgement_text
import ./permits { Application }
import ./samples { observatory_json, pump_json }
import ./small_site { near_d1, strict_site, two_table_site }

fn with_tool(scene: fn()) {
  files = [("site.json", observatory_json), ("pump.json", pump_json)]
  scenarios.run(main, autostart: false, files: files.map(x => (x.0, x.1.bytes)), scene)
}

// Runs the command on the example, with `from` replaced by `to` in the application.
fn run_with(from: Str, to: Str) -> CommandResult {
  write_file("changed.json", pump_json.replace(from, to))
  run_command("site.json changed.json")
}

test "each verdict has its own exit code" with scenarios {
  with_tool(() => {
    as_proposed = run_command("site.json pump.json")
    expect as_proposed.exit_code == 3 and as_proposed.stderr == ""
    expect as_proposed.stdout.starts_with("PERMIT WITH CONDITIONS: pump controller\n")

    boxed = run_with(`"emissions"`, `"enclosure": "welded box", "emissions"`)
    expect boxed.exit_code == 0 and boxed.stdout.starts_with("PERMIT: pump controller\n")

    unmeasured = run_with(`"from": 1415`, `"from": 1416`)
    expect unmeasured.exit_code == 1 and unmeasured.stdout.starts_with("REFUSE: pump controller\n")
  })
}

test "--json prints the report for a program to read" with scenarios {
  with_tool(() => {
    printed = run_command("site.json pump.json --json")
    expect printed.exit_code == 3

    document = json.parse(printed.stdout)
    expect document.at("verdict").text() == "permit_with_conditions"
    expect document.at("worst").at("dish").text() == "M002"
  })
}

test "bad input gets no verdict, and its file is named" with scenarios {
  with_tool(() => {
    expect run_command("site.json x")
      == CommandResult { exit_code: 2, stderr: "radio-quiet: x: no such file or folder\n" }
    expect run_with(`"dbm": -72`, `"dbm": 720`) == CommandResult {
      exit_code: 2,
      stderr: "radio-quiet: changed.json: \"device.emissions[0].dbm\": must be -400.0 to 200.0\n",
    }

    expect run_command("site.json").exit_code == 2
    expect run_command("--help").stdout.contains("usage")
  })
}

table complaint_about(figure: Str) -> Str {
  "15" or "10.01" => `takes the limit of "hydrogen" below -400 dBm`
  `"15"`          => "must be a number"
  "null"          => "is null"
  else            => "must be 0.0 to 100.0"
}

test "a bad stricter_db gets no report, and the message says where it is" with scenarios {
  (figure, limit) = each(
    ("-1", "-170"),
    ("100.01", "-170"),
    (`"15"`, "-170"),
    (`"NaN"`, "-170"),
    ("null", "-170"),
    ("15", "-390"),
    ("10.01", "-390"),
  )

  with_tool(() => {
    write_file("bad.json", samples.stricter_json(figure, limit))
    stderr = "radio-quiet: bad.json: \"dishes[1].stricter_db\": {complaint_about(figure)}\n"
    for arguments in ["pump.json", "pump.json --make-room --json", "--audit"] {
      expect run_command("bad.json {arguments}") == CommandResult { exit_code: 2, stderr }
    }
  })
}

test "an audit exits with 0 only if every pair has room" with scenarios {
  with_tool(() => {
    roomy = run_command("site.json --audit")
    expect roomy.exit_code == 0 and roomy.stdout.starts_with("AUDIT: every band has room")
    expect json.parse(run_command("site.json --audit --json").stdout).at("has_room").bool()

    for (from, to) in [(`"dbm": -60`, `"dbm": 0`), (`"to": 1000}, "dbm"`, `"to": 610}, "dbm"`)] {
      write_file("changed.json", observatory_json.replace(from, to))
      failing = run_command("changed.json --audit")
      expect failing.exit_code == 1 and failing.stdout.contains("Full or unknown:")
    }
  })
}

fn usage_error(message: Str) -> CommandResult {
  CommandResult { exit_code: 2, stderr: "radio-quiet: {message} (see --help)\n" }
}

test "an application is needed unless it's an audit, which takes none" with scenarios {
  with_tool(() => {
    expect run_command("site.json") == usage_error("expected an APPLICATION, or --audit")
    expect run_command("site.json pump.json --audit") == usage_error("--audit takes no APPLICATION")
  })
}

test "--make-room needs an application, and isn't for an audit" with scenarios {
  with_tool(() => {
    expect run_command("site.json --make-room")
      == usage_error("expected an APPLICATION, or --audit")
    expect run_command("site.json --audit --make-room")
      == usage_error("--audit can't be used with --make-room")
  })
}

test "--make-room adds nothing to a permit of either kind" with scenarios {
  with_tool(() => {
    write_file(
      "boxed.json",
      pump_json.replace(`"emissions"`, `"enclosure": "welded box", "emissions"`),
    )
    for arguments in ["pump.json", "pump.json --json", "boxed.json", "boxed.json --json"] {
      expect run_command("site.json {arguments} --make-room")
        == run_command("site.json {arguments}")
    }
  })
}

test "--make-room adds refits to a refusal, which is still one" with scenarios {
  with_tool(() => {
    full = observatory_json.replace(`"dbm": -60`, `"dbm": -50`)
    write_file("full.json", full)
    refused = run_command("full.json pump.json")
    advised = run_command("full.json pump.json --make-room")
    expect refused.exit_code == 1 and advised.exit_code == 1
    expect not refused.stdout.contains("refit") and advised.stdout.starts_with(refused.stdout)
    expect advised.stdout.contains("Refit weather station, where it stands:\n  in welded box")
    expect scenarios.read_file("full.json") == full

    expect not run_command("full.json pump.json --json").stdout.contains("make_room")
    document = json.parse(run_command("full.json pump.json --make-room --json").stdout)
    expect document.at("verdict").text() == "refuse"
    expect document.at("make_room").at("devices").item(0).at("name").text() == "weather station"
  })
}

// Changes one byte of a file, or truncates it there.
fn damaged(text: Str, position: u16, new_byte: u8?) -> List<u8> {
  var bytes = copy text.bytes
  index = Int(position) % bytes.size
  if new_byte is some(byte) { bytes[index] = byte } else { bytes.truncate(index) }
  bytes
}

fn report_or_complaint(observatory_file: [u8], application_file: [u8]) -> Text {
  observatory = input.read_observatory(observatory_file) catch e { return "{e}" }
  application = input.read_application(application_file, observatory) catch e { return "{e}" }
  judgement_text.write(report_on(observatory, application))
}

test "damaged input doesn't hang or crash the program" (position: u16, new_byte: u8?) {
  _ = tasks.isolated(limits: tasks.Limits { cpu: :total(1s), memory: 1 << 28 }, () => {
    report_or_complaint(damaged(observatory_json, position, new_byte), pump_json).size
      + report_or_complaint(observatory_json, damaged(pump_json, position, new_byte)).size
  })
}

test "a reader that goes away ends the tool with 141" with scenarios {
  with_tool(() => {
    process = start_command("site.json pump.json")
    process.close_output()
    expect process.wait_for_exit(1m) == 141
  })
}

fn write_site(observatory: Observatory) { write_file("small.json", observatory_file(observatory)) }

test "each path gets the least loss of its band's tables" with scenarios {
  var device = near_d1("pump", -35.0, -35.0)
  device.position.north_m = 700.0
  with_tool(() => {
    write_site(two_table_site())
    write_file("loud.json", application_file(Application { device }))
    stdout = """
      PERMIT WITH CONDITIONS: pump
      Worst: dish D1, A (100-200 MHz), 15.00 dB over the limit

      Failing as proposed:
        Dish  Band  Device dBm  Total dBm  Limit dBm  Excess dB  Why
        D1    A         -85.00     -85.00    -100.00      15.00  over the limit
        D2    A         -97.00     -97.00    -100.00       3.00  over the limit
        D1    B         -97.00     -97.00    -100.00       3.00  over the limit
        D2    B         -97.00     -97.00    -100.00       3.00  over the limit

      Shielding needed at the proposed site, in all:
        A (100-200 MHz): 15.00 dB
        B (200-300 MHz): 3.00 dB

      Permitted on any one of these conditions:
        house it in vault

      """
    expect run_command("small.json loud.json") == CommandResult { exit_code: 3, stdout }
  })
}

test "an audit fails for one full band, and still says which dish sets another's room"
    with scenarios {
  observatory = strict_site([near_d1("fence", -52.0, -49.0)], 8.0)
  report = audit_of(observatory)
  expect report.bands.map(band => band.worst.dish) == ["D1", "D1"]
  expect report.failures.map(pair => "{pair.band} at {pair.dish}: {pair.outcome}")
    == ["B at D1: already_full"]
  expect json.encode(report.bands[1]).ends_with(`"room_set_by":null}`)

  with_tool(() => {
    write_site(observatory)
    audited = run_command("small.json --audit")
    expect audited.exit_code == 1 and audited.stdout.contains("""

      A (100-200 MHz), worst at dish D1:
        Total -102.00 dBm; limit -100.00 dBm; room -110.21 dBm, set by dish D2
        Device      dBm  Of the limit
        fence   -102.00        63.10%
        At dish D2: total -112.00 dBm; limit -108.00 dBm
        Device      dBm  Of the limit
        fence   -112.00        39.82%

      B (200-300 MHz), worst at dish D1:
      """)
  })
}

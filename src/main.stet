// radio-quiet OBSERVATORY APPLICATION [--make-room] [--json]
// radio-quiet OBSERVATORY --audit [--json]
//
// Reads the files, has the library judge the application or audit the site, and prints its report.
import cli
import io
import system
import ./audit_report { AuditReport }
import ./audit_text
import ./audits
import ./input
import ./judgement_text
import ./observatory { Observatory }
import ./permits { Verdict }
import ./refits
import ./report { Report }

// Judges whether a device may operate near the dishes. Exits with 0 for a permit, 1 for a refusal
// and 3 for a permit with conditions. An audit exits with 0 if there's room everywhere, or else 1.
data Options {
  observatory: cli.File,   // bands, dishes, loss tables, enclosures and permitted devices
  application: cli.File?,  // the proposed device, and other sites for it
  audit: Bool,             // show who fills each band and the room that's left, with no application
  make_room: Bool,         // if it's refused, show which permitted device to rehouse
  json: Bool,              // print the report as JSON
}
  where audit or application is not none, "expected an APPLICATION, or --audit",
    not audit or application is none, "--audit takes no APPLICATION",
    not (audit and make_room), "--audit can't be used with --make-room"

Options is cli.Cli { observatory as "OBSERVATORY", application as "APPLICATION" }

type Answer { output: Text, exit_code: u8 }
type BadInput { message: Text }

// Only a plain permit gives 0, so that a script can't overlook the conditions.
table exit_code(verdict: Verdict) -> u8 {
  :permit                 => 0
  :refuse                 => 1
  :permit_with_conditions => 3
}

const bad_input: u8 = 2
const output_lost: u8 = 4

fn read_file<T: Owned, E: Shown>(file: cli.File, parse: fn([u8]) -> T fails E) -> T {
  source = io.read(file.path()) catch e { fail BadInput { message: "{e.unquoted()}" } }
  parse(source) catch e { fail BadInput { message: "{file.text()}: {e}" } }
}

fn answer_for(options: Options) -> Answer {
  observatory = read_file(options.observatory, source => input.read_observatory(source))
  file = options.application else return audit(observatory, options)
  application = read_file(file, source => input.read_application(source, observatory))
  judged = if options.make_room {
    Report.of_advice(application.device.name, refits.make_room(observatory, application))
  } else {
    Report.new(application.device.name, permits.judge(observatory, application))
  }

  Answer {
    output: if options.json { judged.to_json() } else { judgement_text.write(judged) },
    exit_code: exit_code(judged.verdict),
  }
}

fn audit(observatory: Observatory, options: Options) -> Answer {
  audited = AuditReport.new(audits.audit(observatory))
  Answer {
    output: if options.json { audited.to_json() } else { audit_text.write(audited) },
    exit_code: if audited.has_room { 0 } else { 1 },
  }
}

fn complain(code: u8, message: Str) -> u8 {
  io.report(code, "radio-quiet: {system.unquoted_line(message)}")
}

fn main() -> u8 {
  options = cli.read<Options>("radio-quiet") catch e { return cli.report(e) }
  answer = answer_for(options) catch e { return complain(bad_input, e.message) }
  io.with_stdout(printer => printer(answer.output)) catch e {
    return complain(output_lost, "the report is incomplete: {e.text()}")
  }

  answer.exit_code
}

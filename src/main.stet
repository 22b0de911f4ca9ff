// radio-quiet OBSERVATORY APPLICATION [--json]
//
// Reads the two files, has the library judge the application, and prints its report.
import cli
import io
import system
import ./input
import ./permits { Verdict }
import ./plain_text
import ./report { Report }

// Judges whether a device may operate near the dishes. Exits with 0 for a permit, 1 for a refusal
// and 3 for a permit with conditions.
data Options {
  observatory: cli.File,  // bands, dishes, loss tables, enclosures and permitted devices
  application: cli.File,  // the proposed device, and other sites for it
  json: Bool,             // print the report as JSON
}

Options is cli.Cli { observatory as "OBSERVATORY", application as "APPLICATION" }

type BadInput { message: Text }

// Only a plain permit gives 0, so that a script can't overlook the conditions.
table exit_code(verdict: Verdict) -> u8 {
  :permit                 => 0
  :refuse                 => 1
  :permit_with_conditions => 3
}

const bad_input: u8 = 2
const output_lost: u8 = 4

fn read_file<T: Owned, E: Shown>(file: cli.File, parse: fn([u8]) -> T fails E) -> T {
  source = io.read(file.path()) catch e { fail BadInput { message: "{e.unquoted()}" } }
  parse(source) catch e { fail BadInput { message: "{file.text()}: {e}" } }
}

fn judge_files(options: Options) -> Report {
  observatory = read_file(options.observatory, source => input.read_observatory(source))
  application =
    read_file(options.application, source => input.read_application(source, observatory))
  Report.new(application.device.name, permits.judge(observatory, application))
}

fn complain(code: u8, message: Str) -> u8 {
  io.report(code, "radio-quiet: {system.unquoted_line(message)}")
}

fn main() -> u8 {
  options = cli.read<Options>("radio-quiet") catch e { return cli.report(e) }
  judged = judge_files(options) catch e { return complain(bad_input, e.message) }
  output = if options.json { judged.to_json() } else { plain_text.write(judged) }
  io.with_stdout(printer => printer(output)) catch e {
    return complain(output_lost, "the report is incomplete: {e.text()}")
  }

  exit_code(judged.verdict)
}

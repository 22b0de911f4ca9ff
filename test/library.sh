#!/bin/sh
# Adds the library to a program of someone else's, and has that program judge the example.
set -eu
. "$(dirname "$0")/tools.sh"

project=$(dirname "$tests")

stet new caller tool empty > /dev/null
cd caller
stet add "$project" karoo/radio_quiet
cp "$project/example/observatory.json" "$project/example/pump.json" src/

readme_blocks stet > src/main.stet
test "$(stet run src/main.stet)" = 'permit_with_conditions: 1400-1427 MHz at M002'

cat > src/main.stet <<'END'
import karoo/radio_quiet

const observatory_json: Str = embed "observatory.json"
const pump_json: Str = embed "pump.json"

fn main() {
  observatory = radio_quiet.read_observatory(observatory_json)
  application = radio_quiet.read_application(pump_json, observatory)
  judgement = radio_quiet.judge(observatory, application)
  Console.print("{judgement.verdict}: {judgement.worst.band.mhz} at {judgement.worst.dish.name}")

  // The same device, moved to the farmhouse by a caller who builds the records.
  position = radio_quiet.Position { east_m: 9000.0, north_m: 0.0 }
  moved = radio_quiet.Application { device: radio_quiet.Device { ..application.device, position } }
  report = radio_quiet.Report.new(moved.device.name, radio_quiet.judge(observatory, moved))
  Console.print(radio_quiet.to_plain_text(report).lines()[0])

  audited = radio_quiet.AuditReport.new(radio_quiet.audit(observatory))
  Console.print(radio_quiet.audit_to_plain_text(audited).lines()[0])

  // A dish is built with or without `stricter_db`.
  plain = radio_quiet.Dish { name: "plain", position: observatory.dishes[1].position }
  sensitive = radio_quiet.Dish { ..plain, name: "sensitive", stricter_db: 3.0 }
  both = radio_quiet.Observatory { ..observatory, dishes: [plain, sensitive] }
  worst = radio_quiet.Report.new("pump", radio_quiet.judge(both, application)).worst
  Console.print("{worst.dish}: {worst.limit_dbm}")

  // With a louder weather station, the pump is refused.
  full = radio_quiet.read_observatory(observatory_json.replace("-60", "-50"))
  advice = radio_quiet.make_room(full, application)
  advised = radio_quiet.Report.of_advice("pump", advice)
  if advised.make_room is some(refits) { Console.print("refit {refits.devices[0].name}") }

  // Making that refit and meeting its first condition gets a permit.
  if advice.refits is some(found) {
    refit = found.devices[0].refits[0]
    var refitted = copy full
    refitted.permitted[found.devices[0].index].enclosure = refit.enclosure
    housed = radio_quiet.Application { device: refit.remedies[0].applied_to(application.device) }
    Console.print("{radio_quiet.judge(refitted, housed).verdict}")
  }
}
END

stet run src/main.stet > out
diff - out <<'END'
permit_with_conditions: 1400-1427 MHz at M002
PERMIT: pump controller
AUDIT: every band has room at every dish
sensitive: -173
refit weather station
permit
END

#!/bin/sh
# Makes room at a site of 200 dishes, 40 bands, 500 permitted devices, 5 enclosures and 10 other
# sites. Each answer has to take under ten seconds, which rules out judging all 2,500 refits in full.
set -eu

# The arguments set awk's variables:
#   top, dbm: where the pump's reading ends, and the level of a second one in the last band
#   loud, also_loud: permitted devices that fill the last band, and the one before it
#   short: a permitted device that isn't measured in the last band
#   extra, rise: a second reading for each permitted device in the last band, and how much it
#     rises from one device to the next
#   apart, sites_apart: the metres between dishes and between devices, and between the other sites
write_site() {
  awk -v top=500 -v dbm=0 -v loud=-1 -v also_loud=-1 -v short=-1 -v extra=0 -v rise=0 -v apart=1 -v sites_apart=1 "$@" '
  function span(from, to) { return sprintf("\"mhz\":{\"from\":%d,\"to\":%d}", from, to) }
  function reading(from, to, level) { return "{" span(from, to) ",\"dbm\":" level "}" }
  function at(name, east, north) { return sprintf("\"name\":\"%s\",\"position\":{\"east_m\":%d,\"north_m\":%d}", name, east, north) }
  function put(i, item) { printf "%s%s", (i ? "," : ""), item > file }
  BEGIN {
    file = "observatory.json"
    put(0, "{\"bands\":[")
    for (i = 0; i < 40; i++) put(i, "{\"name\":\"b" i "\"," span(100 + 10 * i, 110 + 10 * i) ",\"limit_dbm\":-150}")
    put(0, "],\"dishes\":[")
    for (i = 0; i < 200; i++) put(i, "{" at("d" i, i * apart, 0) "}")
    put(0, "],\"loss_tables\":[{" span(100, 500) ",\"rows\":[")
    for (i = 0; i < 40; i++) put(i, "{\"distance_m\":" 500 * i ",\"db\":" 100 + i "}")
    put(0, "]}],\"enclosures\":[")
    for (i = 0; i < 5; i++) put(i, "{\"name\":\"e" i "\",\"shielding\":[{" span(100, 500) ",\"db\":" 30 + i "}]}")
    put(0, "],\"permitted\":[")
    for (i = 0; i < 500; i++) {
      put(i, "{" at("p" i, i * apart, -1000) ",\"emissions\":[" reading(100, i == short ? 490 : 500, -80))
      if (i == loud) put(1, reading(490, 500, -40))
      if (i == also_loud) put(1, reading(480, 490, -40))
      if (extra) put(1, reading(490, 500, extra + rise * i))
      put(0, "]}")
    }
    put(0, "]}")

    file = "application.json"
    put(0, "{\"device\":{" at("pump", 0, 1000) ",\"emissions\":[" reading(100, top, -80) (dbm ? "," reading(490, 500, dbm) : "") "]},\"alternative_sites\":[")
    for (i = 0; i < 10; i++) put(i, "{" at("s" i, i * sites_apart, 2000) "}")
    put(0, "]}")
  }'
}

# The limit is on processor time, so that a busy machine doesn't fail the test.
make_room() {
  write_site "$@"
  code=0
  (ulimit -t 10; "$PROGRAM" observatory.json application.json --make-room > out) || code=$?
  test "$code" = 1 || { echo "$*: expected exit code 1, but got $code"; exit 1; }
}

expect_no_refit() {
  make_room "$@"
  test "$(tail -n 1 out)" = 'No single refit of a permitted device would do.'
}

# Takes the devices that have to be named, and whether there are others.
expect_refits() {
  devices=$1
  others=$2
  shift 2
  make_room "$@"
  test "$(sed -n 's/^Refit \(.*\), where it stands:$/\1/p' out | tr '\n' ' ')" = "$devices "
  grep -q "^$others" out
}

expect_no_refit -v top=490

make_room -v loud=0
sed -n '/^Refit/,$p' out > refits
diff - refits <<'END'
Refit p0, where it stands:
  in e0 (margin 4.93 dB), which would permit pump
  in e1 (margin 4.95 dB), which would permit pump
  in e2 (margin 4.96 dB), which would permit pump
  in e3 (margin 4.97 dB), which would permit pump
  in e4 (margin 4.98 dB), which would permit pump

No other device has a refit.
The application stays refused until a refit has been made and recorded.
END

# It has to be as quick whatever stands in the way, and however many devices have a refit. In each
# of these the trouble is in the last bands, where a search in order comes to it last.
expect_no_refit -v short=499
expect_no_refit -v loud=0 -v also_loud=499
expect_no_refit -v dbm=-5
expect_no_refit -v dbm=-5 -v apart=200 -v sites_apart=4000
expect_refits p499 'No other device' -v loud=499
expect_refits 'p0 p1 p2 p3 p4' 'Other devices' -v extra=-76.625 -v dbm=-60
expect_refits 'p491 p492 p493 p494 p495' 'Other devices' -v extra=-100.79 -v rise=0.066 -v dbm=-60

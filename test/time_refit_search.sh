#!/bin/sh
# Makes room at a site of 200 dishes, 40 bands, 500 permitted devices, 5 enclosures and 10 other
# sites. Each answer has to take under ten seconds, which rules out judging all 2,500 refits in full.
set -eu
. "$(dirname "$0")/tools.sh"

# The arguments set awk's variables:
#   top, dbm: where the pump's reading ends, and the level of a second one in the last band
#   loud, also_loud: permitted devices that fill the last band, and the one before it
#   short: a permitted device that isn't measured in the last band
#   extra, rise: a second reading for each permitted device in the last band, and how much it
#     rises from one device to the next
#   apart, sites_apart: the metres between dishes and between devices, and between the other sites
write_site() {
  write_json 'BEGIN {
    file = "observatory.json"
    put("{\"bands\":[")
    for (i = 0; i < 40; i++) item(i, band("b" i, span(100 + 10 * i, 110 + 10 * i), -150))
    put("],\"dishes\":[")
    for (i = 0; i < 200; i++) item(i, place("d" i, i * apart, 0))
    put("],\"loss_tables\":[" open_table(span(100, 500)))
    for (i = 0; i < 40; i++) item(i, row(500 * i, 100 + i))
    put("]}],\"enclosures\":[")
    for (i = 0; i < 5; i++) item(i, open_enclosure("e" i) rating(span(100, 500), 30 + i) "]}")
    put("],\"permitted\":[")
    for (i = 0; i < 500; i++) {
      item(i, open_device("p" i, i * apart, -1000) reading(span(100, i == short ? 490 : 500), -80))
      if (i == loud) put("," reading(span(490, 500), -40))
      if (i == also_loud) put("," reading(span(480, 490), -40))
      if (extra) put("," reading(span(490, 500), extra + rise * i))
      put("]}")
    }
    put("]}")

    file = "application.json"
    put("{\"device\":" open_device("pump", 0, 1000) reading(span(100, top), -80))
    if (dbm) put("," reading(span(490, 500), dbm))
    put("]},\"alternative_sites\":[")
    for (i = 0; i < 10; i++) item(i, place("s" i, i * sites_apart, 2000))
    put("]}")
  }' -v top=500 -v dbm=0 -v loud=-1 -v also_loud=-1 -v short=-1 -v extra=0 -v rise=0 \
    -v apart=1 -v sites_apart=1 "$@"
}

make_room() {
  write_site "$@"
  echo "making room with $*"  # It says which site a failure is about.
  expect_exit 1 within 10 "$PROGRAM" observatory.json application.json --make-room
}

expect_no_refit() {
  make_room "$@"
  test "$(tail -n 1 out)" = 'No single refit of a permitted device would do.'
}

# Takes the devices that have to be named, and whether there are others.
expect_refits() {
  devices=$1
  others=$2
  shift 2
  make_room "$@"
  test "$(sed -n 's/^Refit \(.*\), where it stands:$/\1/p' out | tr '\n' ' ')" = "$devices "
  grep -q "^$others" out
}

expect_no_refit -v top=490

make_room -v loud=0
sed -n '/^Refit/,$p' out > refits
diff - refits <<'END'
Refit p0, where it stands:
  in e0 (margin 4.93 dB), which would permit pump
  in e1 (margin 4.95 dB), which would permit pump
  in e2 (margin 4.96 dB), which would permit pump
  in e3 (margin 4.97 dB), which would permit pump
  in e4 (margin 4.98 dB), which would permit pump

No other device has a refit.
The application stays refused until a refit has been made and recorded.
END

# It has to be as quick whatever stands in the way, and however many devices have a refit. In each
# of these the trouble is in the last bands, where a search in order comes to it last.
expect_no_refit -v short=499
expect_no_refit -v loud=0 -v also_loud=499
expect_no_refit -v dbm=-5
expect_no_refit -v dbm=-5 -v apart=200 -v sites_apart=4000
expect_refits p499 'No other device' -v loud=499
expect_refits 'p0 p1 p2 p3 p4' 'Other devices' -v extra=-76.625 -v dbm=-60
expect_refits 'p491 p492 p493 p494 p495' 'Other devices' -v extra=-100.79 -v rise=0.066 -v dbm=-60

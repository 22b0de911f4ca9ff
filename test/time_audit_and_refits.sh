#!/bin/sh
# Audits, and makes room at, a site of the size that has to be answered within two seconds: 64
# dishes, 4 bands, 150 permitted devices, 3 enclosures and 5 alternative sites. It's laid out so that
# all 450 refits count, each on many conditions, and the applicant has a sweep of 40,000 readings.
set -eu
. "$(dirname "$0")/tools.sh"

write_json 'BEGIN {
  file = "observatory.json"
  put("{\"bands\":[")
  for (i = 0; i < 4; i++) item(i, band("b" i, span(i * 100, i * 100 + 100), i == 3 ? -138.25 : -130))
  put("],\"dishes\":[")
  for (i = 0; i < 64; i++) item(i, place("d" i, i, 0))
  put("],\"loss_tables\":[" open_table(span(0, 400)))
  for (i = 0; i < 100; i++) item(i, row((i + 1) * 1000, 100 + i))
  put("]}],\"enclosures\":[")
  for (i = 0; i < 3; i++) item(i, open_enclosure("e" i) rating(span(0, 400), 30 + i) "]}")
  put("],\"permitted\":[")
  for (i = 0; i < 150; i++) { item(i, open_device("p" i, i, -1000)); sweep(400, 400, -80); put("]}") }
  put("]}")

  file = "application.json"
  put("{\"device\":" open_device("pump", 0, 1000))
  sweep(40000, 400, -95)
  put("]},\"alternative_sites\":[")
  for (i = 0; i < 5; i++) item(i, place("s" i, i, 2000))
  put("]}")
}'

# Each device puts -160 dBm into every pair. The last band has room for 149.6 of them.
expect_exit 1 within 2 "$PROGRAM" observatory.json --audit
test "$(grep -c 'and 145 others, with -138.38 dBm in all$' out)" = 4
test "$(grep -c 'room -130.71 dBm$' out)" = 3
test "$(grep -c ' b3 .*leaves no room$' out)" = 64

# The pump is as loud as 3.2 of them, so after any refit it needs any enclosure at any of 6 sites.
expect_exit 1 within 2 "$PROGRAM" observatory.json application.json --make-room
test "$(grep '^Refit' out | cut -c 7-8 | tr -d '\n')" = p0p1p2p3p4
test "$(grep -c '(margin 0.01 dB)' out)" = 15
test "$(grep -c 'house it in' out)" = 270
grep -q '^Other devices have a refit too.$' out

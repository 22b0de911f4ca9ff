#!/bin/sh
# Audits, and makes room at, a site of the size that has to be answered within two seconds: 64
# dishes, 4 bands, 150 permitted devices, 3 enclosures and 5 alternative sites. It's laid out so that
# all 450 refits count, each on many conditions, and the applicant has a sweep of 40,000 readings.
set -eu

awk 'function span(from, to) { return sprintf("\"mhz\":{\"from\":%.2f,\"to\":%.2f}", from, to) }
function place(east, north) { return sprintf("\"position\":{\"east_m\":%d,\"north_m\":%d}", east, north) }
function put(i, item) { printf "%s%s", (i ? "," : ""), item > file }
function sweep(per_mhz, dbm,   i) {
  put(0, "\"emissions\":[")
  for (i = 0; i < 400 * per_mhz; i++) put(i, "{" span(i / per_mhz, (i + 1) / per_mhz) ",\"dbm\":" dbm "}")
  put(0, "]}")
}
BEGIN {
  file = "observatory.json"
  put(0, "{\"bands\":[")
  for (i = 0; i < 4; i++) put(i, "{\"name\":\"b" i "\"," span(i * 100, i * 100 + 100) ",\"limit_dbm\":" (i == 3 ? -138.25 : -130) "}")
  put(0, "],\"dishes\":[")
  for (i = 0; i < 64; i++) put(i, "{\"name\":\"d" i "\"," place(i, 0) "}")
  put(0, "],\"loss_tables\":[{" span(0, 400) ",\"rows\":[")
  for (i = 0; i < 100; i++) put(i, "{\"distance_m\":" (i + 1) * 1000 ",\"db\":" 100 + i "}")
  put(0, "]}],\"enclosures\":[")
  for (i = 0; i < 3; i++) put(i, "{\"name\":\"e" i "\",\"shielding\":[{" span(0, 400) ",\"db\":" 30 + i "}]}")
  put(0, "],\"permitted\":[")
  for (i = 0; i < 150; i++) { put(i, "{\"name\":\"p" i "\"," place(i, -1000) ","); sweep(1, -80) }
  put(0, "]}")

  file = "application.json"
  put(0, "{\"device\":{\"name\":\"pump\"," place(0, 1000) ",")
  sweep(100, -95)
  put(0, ",\"alternative_sites\":[")
  for (i = 0; i < 5; i++) put(i, "{\"name\":\"s" i "\"," place(i, 2000) "}")
  put(0, "]}")
}'

# The limit is on processor time, so that a busy machine doesn't fail the test.
expect_exit_1() {
  code=0
  (ulimit -t 2; "$PROGRAM" observatory.json "$@" > out) || code=$?
  test "$code" = 1 || { echo "$*: expected exit code 1, but got $code"; exit 1; }
}

# Each device puts -160 dBm into every pair. The last band has room for 149.6 of them.
expect_exit_1 --audit
test "$(grep -c 'and 145 others, with -138.38 dBm in all$' out)" = 4
test "$(grep -c 'room -130.71 dBm$' out)" = 3
test "$(grep -c ' b3 .*leaves no room$' out)" = 64

# The pump is as loud as 3.2 of them, so after any refit it needs any enclosure at any of 6 sites.
expect_exit_1 application.json --make-room
test "$(grep '^Refit' out | cut -c 7-8 | tr -d '\n')" = p0p1p2p3p4
test "$(grep -c '(margin 0.01 dB)' out)" = 15
test "$(grep -c 'house it in' out)" = 270
grep -q '^Other devices have a refit too.$' out

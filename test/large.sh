#!/bin/sh
# Judges a site that's larger than the real one: 200 dishes, 200 bands, 500 permitted devices, 20
# enclosures, and a sweep of 20,000 readings with 50 other sites to try.
set -eu

awk 'function span(from, to) { return sprintf("\"mhz\":{\"from\":%.1f,\"to\":%.1f}", from, to) }
function place(east, north) { return sprintf("\"position\":{\"east_m\":%d,\"north_m\":%d}", east, north) }
function put(i, item) { printf "%s%s", (i ? "," : ""), item > file }
function sweep(count, dbm,   i, step) {
  step = 2000 / count
  put(0, "\"emissions\":[")
  for (i = 0; i < count; i++) put(i, "{" span(i * step, (i + 1) * step) ",\"dbm\":" dbm "}")
  put(0, "]}")
}
BEGIN {
  file = "observatory.json"
  put(0, "{\"bands\":[")
  for (i = 0; i < 200; i++) put(i, "{\"name\":\"b" i "\"," span(i * 10, i * 10 + 10) ",\"limit_dbm\":-150}")
  put(0, "],\"dishes\":[")
  for (i = 0; i < 200; i++) put(i, "{\"name\":\"d" i "\"," place(i, 0) "}")
  put(0, "],\"loss_tables\":[{" span(0, 2000) ",\"rows\":[")
  for (i = 0; i < 100; i++) put(i, "{\"distance_m\":" (i + 1) * 1000 ",\"db\":" 100 + i "}")
  put(0, "]}],\"enclosures\":[")
  for (i = 0; i < 20; i++) put(i, "{\"name\":\"e" i "\",\"shielding\":[{" span(0, 2000) ",\"db\":" 30 + i "}]}")
  put(0, "],\"permitted\":[")
  for (i = 0; i < 500; i++) { put(i, "{\"name\":\"p" i "\"," place(i, -1000) ","); sweep(200, -80) }
  put(0, "]}")

  file = "application.json"
  put(0, "{\"device\":{\"name\":\"pump\"," place(0, 1000) ",")
  sweep(20000, -50)
  put(0, ",\"alternative_sites\":[")
  for (i = 0; i < 50; i++) put(i, "{\"name\":\"s" i "\"," place(i, 2000) "}")
  put(0, "]}")
}'

code=0
"$PROGRAM" observatory.json application.json > out || code=$?
test "$code" = 3

# The permitted devices use half of each limit, and the pump is 100 times it. So every pair fails,
# the pump needs a factor of 200, and every enclosure gives that at every site.
test "$(grep -c '^  d[0-9].*over the limit$' out)" = 40000
test "$(grep -c ' MHz): 23.02 dB$' out)" = 200
test "$(grep -c 'house it in' out)" = 1020

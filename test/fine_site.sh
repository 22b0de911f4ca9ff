#!/bin/sh
# Makes room at a site of 64 dishes, 4 bands, 150 permitted devices, 3 enclosures and 5 other sites,
# whose figures are given channel by channel. The report has to be the one that coarse figures give.
set -eu

# Takes the number of loss tables, and of ratings in each enclosure.
write_site() {
  awk -v tables="$1" -v ratings="$2" '
  function span(i, n) { return sprintf("\"mhz\":{\"from\":%.6f,\"to\":%.6f}", 856 + 819.2 * i / n, 856 + 819.2 * (i + 1) / n) }
  function at(name, east, north) { return sprintf("\"name\":\"%s\",\"position\":{\"east_m\":%d,\"north_m\":%d}", name, east, north) }
  function put(i, item) { printf "%s%s", (i ? "," : ""), item > file }
  function device(name, east, north, dbm) { return "{" at(name, east, north) ",\"emissions\":[{" span(0, 1) ",\"dbm\":" dbm "}]}" }
  function row(t, i) { return sprintf("{\"distance_m\":%d,\"db\":%d}", 500 * i, 100 + i) }
  BEGIN {
    file = "observatory.json"
    put(0, "{\"bands\":[")
    for (i = 0; i < 4; i++) put(i, "{\"name\":\"b" i "\"," span(i, 4) ",\"limit_dbm\":-150}")
    put(0, "],\"dishes\":[")
    for (i = 0; i < 64; i++) put(i, "{" at("d" i, i, 0) "}")
    put(0, "],\"loss_tables\":[")
    for (t = 0; t < tables; t++) {
      put(t, "{" span(t, tables) ",\"rows\":[")
      for (i = 0; i < 10; i++) put(i, row(t, i))
      put(0, "]}")
    }
    put(0, "],\"enclosures\":[")
    for (e = 0; e < 3; e++) {
      put(e, "{\"name\":\"e" e "\",\"shielding\":[")
      for (i = 0; i < ratings; i++) put(i, "{" span(i, ratings) ",\"db\":" 30 + 10 * e "}")
      put(0, "]}")
    }
    put(0, "],\"permitted\":[")
    for (i = 0; i < 150; i++) put(i, device("p" i, i, -1000, -69.75))
    put(0, "]}")

    file = "application.json"
    put(0, "{\"device\":" device("pump", 0, 1000, -50) ",\"alternative_sites\":[")
    for (i = 0; i < 5; i++) put(i, "{" at("s" i, i, 2000) "}")
    put(0, "]}")
  }'
}

# The limit is on processor time, so that a busy machine doesn't fail the test.
make_room_within() {
  code=0
  (ulimit -t "$1"; "$PROGRAM" observatory.json application.json --make-room > out) || code=$?
  test "$code" = 1 || { echo "$2: expected exit code 1, but got $code"; exit 1; }
}

write_site 1 1
make_room_within 2 'coarse figures'
test "$(grep '^Refit' out | cut -c 7-8 | tr -d '\n')" = p0p1p2p3p4
test "$(grep -c '^  in e[012] (margin 0.01 dB)' out)" = 15
grep -q '^Other devices have a refit too.$' out
mv out expected

write_site 32768 1
make_room_within 10 'a loss table for each channel'
cmp expected out

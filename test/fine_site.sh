#!/bin/sh
# Makes room at a site of 64 dishes, 4 bands, 150 permitted devices, 3 enclosures and 5 other sites,
# whose figures are given channel by channel. The report has to be the one that coarse figures give.
set -eu

# Takes the number of loss tables, the number of ratings in each enclosure, the kind of table and the
# number of dishes. Tables are alike, or else each has its own distances and losses, and the least
# loss in a band is the same as if they were alike.
write_site() {
  awk -v tables="$1" -v ratings="$2" -v kind="${3:-alike}" -v dishes="${4:-64}" '
  function span(i, n) { return sprintf("\"mhz\":{\"from\":%.6f,\"to\":%.6f}", 856 + 819.2 * i / n, 856 + 819.2 * (i + 1) / n) }
  function at(name, east, north) { return sprintf("\"name\":\"%s\",\"position\":{\"east_m\":%d,\"north_m\":%d}", name, east, north) }
  function put(i, item) { printf "%s%s", (i ? "," : ""), item > file }
  function device(name, east, north, dbm) { return "{" at(name, east, north) ",\"emissions\":[{" span(0, 1) ",\"dbm\":" dbm "}]}" }
  function row(t, i,   own) {
    own = kind == "unlike" && t % 8192 != 4000 ? (t * 7919 % tables + 1) / tables : 0
    return sprintf("{\"distance_m\":%.3f,\"db\":%.6f}", 500 * i + (i ? 400 * own : 0), 100 + i + (own ? 2 - own : 0))
  }
  BEGIN {
    file = "observatory.json"
    put(0, "{\"bands\":[")
    for (i = 0; i < 4; i++) put(i, "{\"name\":\"b" i "\"," span(i, 4) ",\"limit_dbm\":-150}")
    put(0, "],\"dishes\":[")
    for (i = 0; i < dishes; i++) put(i, "{" at("d" i, i, 0) "}")
    put(0, "],\"loss_tables\":[")
    for (t = 0; t < tables; t++) {
      put(t, "{" span(t, tables) ",\"rows\":[")
      for (i = 0; i < 10; i++) put(i, row(t, i))
      put(0, "]}")
    }
    put(0, "],\"enclosures\":[")
    for (e = 0; e < 3; e++) {
      put(e, "{\"name\":\"e" e "\",\"shielding\":[")
      for (i = 0; i < ratings; i++) put(i, "{" span(i, ratings) ",\"db\":" 30 + 10 * e "}")
      put(0, "]}")
    }
    put(0, "],\"permitted\":[")
    for (i = 0; i < 150; i++) put(i, device("p" i, i, -1000, -69.75))
    put(0, "]}")

    file = "application.json"
    put(0, "{\"device\":" device("pump", 0, 1000, -50) ",\"alternative_sites\":[")
    for (i = 0; i < 5; i++) put(i, "{" at("s" i, i, 2000) "}")
    put(0, "]}")
  }'
}

# The limit is on processor time, so that a busy machine doesn't fail the test.
run_within() {
  seconds=$1
  shift
  code=0
  (ulimit -t "$seconds"; "$PROGRAM" observatory.json "$@" > out) || code=$?
  test "$code" = 1 || { echo "$*: expected exit code 1, but got $code"; exit 1; }
}

write_site 1 1
run_within 2 application.json --make-room
test "$(grep '^Refit' out | cut -c 7-8 | tr -d '\n')" = p0p1p2p3p4
test "$(grep -c '^  in e[012] (margin 0.01 dB)' out)" = 15
grep -q '^Other devices have a refit too.$' out
mv out expected

write_site 1 32768
run_within 2 application.json --make-room
cmp expected out

for kind in alike unlike; do
  write_site 32768 1 "$kind"
  run_within 10 application.json --make-room
  cmp expected out
done

# No answer may go through all the tables for each path, so it takes little longer with more dishes.
for arguments in application.json --audit; do
  write_site 1 1 alike 1000
  run_within 2 "$arguments"
  mv out expected
  write_site 32768 1 unlike 1000
  run_within 10 "$arguments"
  cmp expected out
done

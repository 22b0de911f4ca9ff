#!/bin/sh
# Makes room at a site of 64 dishes, 4 bands, 150 permitted devices, 3 enclosures and 5 other sites,
# whose figures are given channel by channel. The report has to be the one that coarse figures give.
set -eu
. "$(dirname "$0")/tools.sh"

# Takes the number of loss tables, the number of ratings in each enclosure, the kind of table and the
# number of dishes. Tables are alike, or else each has its own distances and losses, and the least
# loss in a band is the same as if they were alike.
write_site() {
  write_json '
  function part(i, n) { return span(856 + 819.2 * i / n, 856 + 819.2 * (i + 1) / n) }
  function device(name, east, north, dbm) { return open_device(name, east, north) reading(part(0, 1), dbm) "]}" }
  function table_row(t, i,   own) {
    own = kind == "unlike" && t % 8192 != 4000 ? (t * 7919 % tables + 1) / tables : 0
    return row(sprintf("%.3f", 500 * i + (i ? 400 * own : 0)), sprintf("%.6f", 100 + i + (own ? 2 - own : 0)))
  }
  BEGIN {
    file = "observatory.json"
    put("{\"bands\":[")
    for (i = 0; i < 4; i++) item(i, band("b" i, part(i, 4), -150))
    put("],\"dishes\":[")
    for (i = 0; i < dishes; i++) item(i, place("d" i, i, 0))
    put("],\"loss_tables\":[")
    for (t = 0; t < tables; t++) {
      item(t, open_table(part(t, tables)))
      for (i = 0; i < 10; i++) item(i, table_row(t, i))
      put("]}")
    }
    put("],\"enclosures\":[")
    for (e = 0; e < 3; e++) {
      item(e, open_enclosure("e" e))
      for (i = 0; i < ratings; i++) item(i, rating(part(i, ratings), 30 + 10 * e))
      put("]}")
    }
    put("],\"permitted\":[")
    for (i = 0; i < 150; i++) item(i, device("p" i, i, -1000, -69.75))
    put("]}")

    file = "application.json"
    put("{\"device\":" device("pump", 0, 1000, -50) ",\"alternative_sites\":[")
    for (i = 0; i < 5; i++) item(i, place("s" i, i, 2000))
    put("]}")
  }' -v tables="$1" -v ratings="$2" -v kind="${3:-alike}" -v dishes="${4:-64}"
}

write_site 1 1
expect_exit 1 within 2 "$PROGRAM" observatory.json application.json --make-room
test "$(grep '^Refit' out | cut -c 7-8 | tr -d '\n')" = p0p1p2p3p4
test "$(grep -c '^  in e[012] (margin 0.01 dB)' out)" = 15
grep -q '^Other devices have a refit too.$' out
mv out expected

write_site 1 32768
expect_exit 1 within 2 "$PROGRAM" observatory.json application.json --make-room
cmp expected out

for kind in alike unlike; do
  write_site 32768 1 "$kind"
  expect_exit 1 within 10 "$PROGRAM" observatory.json application.json --make-room
  cmp expected out
done

# No answer may go through all the tables for each path, so it takes little longer with more dishes.
for arguments in application.json --audit; do
  write_site 1 1 alike 1000
  expect_exit 1 within 2 "$PROGRAM" observatory.json "$arguments"
  mv out expected
  write_site 32768 1 unlike 1000
  expect_exit 1 within 10 "$PROGRAM" observatory.json "$arguments"
  cmp expected out
done

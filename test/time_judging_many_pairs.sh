#!/bin/sh
# Judges a site that's larger than the real one: 200 dishes, 200 bands, 500 permitted devices, 20
# enclosures, and a sweep of 20,000 readings with 50 other sites to try.
set -eu
. "$(dirname "$0")/tools.sh"

write_json 'BEGIN {
  file = "observatory.json"
  put("{\"bands\":[")
  for (i = 0; i < 200; i++) item(i, band("b" i, span(i * 10, i * 10 + 10), -150))
  put("],\"dishes\":[")
  for (i = 0; i < 200; i++) item(i, place("d" i, i, 0))
  put("],\"loss_tables\":[" open_table(span(0, 2000)))
  for (i = 0; i < 100; i++) item(i, row((i + 1) * 1000, 100 + i))
  put("]}],\"enclosures\":[")
  for (i = 0; i < 20; i++) item(i, open_enclosure("e" i) rating(span(0, 2000), 30 + i) "]}")
  put("],\"permitted\":[")
  for (i = 0; i < 500; i++) { item(i, open_device("p" i, i, -1000)); sweep(200, 2000, -80); put("]}") }
  put("]}")

  file = "application.json"
  put("{\"device\":" open_device("pump", 0, 1000))
  sweep(20000, 2000, -50)
  put("]},\"alternative_sites\":[")
  for (i = 0; i < 50; i++) item(i, place("s" i, i, 2000))
  put("]}")
}'

expect_exit 3 "$PROGRAM" observatory.json application.json

# The permitted devices use half of each limit, and the pump is 100 times it. So every pair fails,
# the pump needs a factor of 200, and every enclosure gives that at every site.
test "$(grep -c '^  d[0-9].*over the limit$' out)" = 40000
test "$(grep -c ' MHz): 23.02 dB$' out)" = 200
test "$(grep -c 'house it in' out)" = 1020

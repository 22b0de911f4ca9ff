#!/bin/sh
# Protects each of a receiver's 32,768 channels as a band, with 20 permitted devices. The
# readings, the ratings and the loss tables are all given channel by channel. That takes seconds,
# unless one of those lists is read through for every band.
set -eu

awk 'function channel(i) { return sprintf("\"mhz\":{\"from\":%.3f,\"to\":%.3f}", 856 + i / 40, 856 + (i + 1) / 40) }
function place(east) { return sprintf("\"position\":{\"east_m\":%d,\"north_m\":0}", east) }
function put(i, item) { printf "%s%s", (i ? "," : ""), item > file }
function nth(i, order) { return order == 0 ? i : order == 1 ? n - 1 - i : i * 2 % n + int(i * 2 / n) }
# The order is 0 for upward, 1 for downward, and 2 for the even channels and then the odd ones.
function sweep(figure, order,   i) { for (i = 0; i < n; i++) put(i, "{" channel(nth(i, order)) "," figure "}") }
BEGIN {
  n = 32768
  file = "observatory.json"
  put(0, "{\"bands\":[")
  for (i = 0; i < n; i++) put(i, "{\"name\":\"c" i "\"," channel(i) ",\"limit_dbm\":-150}")
  put(0, "],\"dishes\":[{\"name\":\"d\"," place(0) "}],\"loss_tables\":[")
  sweep("\"rows\":[{\"distance_m\":100,\"db\":100}]", 0)
  put(0, "],\"enclosures\":[{\"name\":\"box\",\"shielding\":[")
  sweep("\"db\":30", 0)
  put(0, "]}],\"permitted\":[")
  for (i = 0; i < 20; i++) {
    put(i, "{\"name\":\"p" i "\"," place(1000) ",\"enclosure\":\"box\",\"emissions\":[")
    sweep("\"dbm\":-40", i % 3)
    put(0, "]}")
  }
  put(0, "]}")

  file = "application.json"
  put(0, "{\"device\":{\"name\":\"pump\"," place(1000) ",\"emissions\":[")
  sweep("\"dbm\":-30", 0)
  put(0, "]}}")
}'

# The limit is on processor time, so that a busy machine doesn't fail the test.
judge() {
  code=0
  (ulimit -t 25; "$PROGRAM" observatory.json "$1" > out) || code=$?
  test "$code" = "$2" || { echo "$1: expected exit code $2, but got $code"; exit 1; }
}

# The permitted devices use a fifth of each limit, and the pump is 100 times it. So it needs a factor
# of 125.
judge application.json 3
test "$(grep -c ' MHz): 20.97 dB$' out)" = 32768
test "$(tail -n 1 out)" = '  house it in box'

# Looking for what's missing goes through every device again.
echo '{"device":{"name":"pump","position":{"east_m":1000,"north_m":0},"emissions":[]}}' > unmeasured.json
judge unmeasured.json 1
test "$(grep -c "isn't measured" out)" = 32768

#!/bin/sh
# Protects each of a receiver's 32,768 channels as a band, with 20 permitted devices. The
# readings, the ratings and the loss tables are all given channel by channel. That takes seconds,
# unless one of those lists is read through for every band.
set -eu
. "$(dirname "$0")/tools.sh"

write_json '
function channel(i) { return span(856 + i / 40, 856 + (i + 1) / 40) }
# The order is 0 for upward, 1 for downward, and 2 for the even channels and then the odd ones.
function nth(i, order) { return order == 0 ? i : order == 1 ? n - 1 - i : i * 2 % n + int(i * 2 / n) }
BEGIN {
  n = 32768
  file = "observatory.json"
  put("{\"bands\":[")
  for (i = 0; i < n; i++) item(i, band("c" i, channel(i), -150))
  put("],\"dishes\":[" place("d", 0, 0) "],\"loss_tables\":[")
  for (i = 0; i < n; i++) item(i, open_table(channel(i)) row(100, 100) "]}")
  put("],\"enclosures\":[" open_enclosure("box"))
  for (i = 0; i < n; i++) item(i, rating(channel(i), 30))
  put("]}],\"permitted\":[")
  for (p = 0; p < 20; p++) {
    item(p, open_device("p" p, 1000, 0, "box"))
    for (i = 0; i < n; i++) item(i, reading(channel(nth(i, p % 3)), -40))
    put("]}")
  }
  put("]}")

  file = "application.json"
  put("{\"device\":" open_device("pump", 1000, 0))
  for (i = 0; i < n; i++) item(i, reading(channel(i), -30))
  put("]}}")
}'

# The permitted devices use a fifth of each limit, and the pump is 100 times it. So it needs a factor
# of 125.
expect_exit 3 within 25 "$PROGRAM" observatory.json application.json
test "$(grep -c ' MHz): 20.97 dB$' out)" = 32768
test "$(tail -n 1 out)" = '  house it in box'

# Looking for what's missing goes through every device again.
echo '{"device":{"name":"pump","position":{"east_m":1000,"north_m":0},"emissions":[]}}' > unmeasured.json
expect_exit 1 within 25 "$PROGRAM" observatory.json unmeasured.json
test "$(grep -c "isn't measured" out)" = 32768

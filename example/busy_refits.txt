REFUSE: pump controller
Worst: dish M002, hydrogen (1400-1427 MHz), 16.85 dB over the limit

Failing as proposed:
  Dish  Band      Device dBm  Total dBm  Limit dBm  Excess dB  Why
  M001  UHF          -167.00    -163.67    -165.00       1.33  over the limit
  M002  UHF          -158.00    -157.62    -165.00       7.38  over the limit
  M001  hydrogen     -162.23    -161.23    -170.00       8.77  permitted equipment leaves no room
  M002  hydrogen     -153.23    -153.15    -170.00      16.85  over the limit

Shielding needed at the proposed site, in all:
  UHF (606-614 MHz): 9.60 dB
  hydrogen (1400-1427 MHz): no shielding would pass

No listed enclosure or site would pass.

Any one of these refits would make room.

Refit gate motor, where it stands:
  in steel cabinet (margin 1.09 dB), which would permit pump controller on any one of these conditions:
    house it in welded box
    move it to east 3000 m, north 2500 m and house it in steel cabinet (site "north borehole")
    move it to east 3000 m, north 2500 m and house it in welded box (site "north borehole")
    move it to east 9000 m, north 0 m (site "farmhouse")
  in welded box (margin 1.23 dB), which would permit pump controller on any one of these conditions:
    house it in welded box
    move it to east 3000 m, north 2500 m and house it in steel cabinet (site "north borehole")
    move it to east 3000 m, north 2500 m and house it in welded box (site "north borehole")
    move it to east 9000 m, north 0 m (site "farmhouse")

No other device has a refit.
The application stays refused until a refit has been made and recorded.

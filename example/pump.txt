PERMIT WITH CONDITIONS: pump controller
Worst: dish M002, hydrogen (1400-1427 MHz), 16.81 dB over the limit

Failing as proposed:
  Dish  Band      Device dBm  Total dBm  Limit dBm  Excess dB  Why
  M002  UHF          -158.00    -157.78    -165.00       7.22  over the limit
  M001  hydrogen     -162.23    -161.88    -170.00       8.12  over the limit
  M002  hydrogen     -153.23    -153.19    -170.00      16.81  over the limit

Shielding needed at the proposed site, in all:
  UHF (606-614 MHz): 8.26 dB
  hydrogen (1400-1427 MHz): 19.79 dB

Permitted on any one of these conditions:
  house it in welded box
  move it to east 3000 m, north 2500 m and house it in steel cabinet (site "north borehole")
  move it to east 3000 m, north 2500 m and house it in welded box (site "north borehole")
  move it to east 9000 m, north 0 m (site "farmhouse")

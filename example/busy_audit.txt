AUDIT: not every band has room at every dish

UHF (606-614 MHz), worst at dish M001:
  Total -166.39 dBm; limit -165.00 dBm; room -170.63 dBm
  Device               dBm  Of the limit
  gate motor       -170.00        31.63%
  weather station  -171.00        25.12%
  fence charger    -173.00        15.85%

hydrogen (1400-1427 MHz), worst at dish M001:
  Total -168.10 dBm; limit -170.00 dBm; full, with no room
  Device               dBm  Of the limit
  gate motor       -171.00        79.44%
  weather station  -173.00        50.12%
  fence charger    -176.00        25.12%

Full or unknown:
  Dish  Band      Total dBm  Limit dBm  Why
  M001  hydrogen    -168.10    -170.00  permitted equipment leaves no room

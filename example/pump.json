{
  "device": {
    "name": "pump controller",
    "position": {"east_m": 3000, "north_m": 0},
    "emissions": [
      {"mhz": {"from": 600, "to": 620}, "dbm": -72},
      {"mhz": {"from": 1400, "to": 1415}, "dbm": -63},
      {"mhz": {"from": 1415, "to": 1430}, "dbm": -66}
    ]
  },
  "alternative_sites": [
    {"name": "north borehole", "position": {"east_m": 3000, "north_m": 2500}},
    {"name": "farmhouse", "position": {"east_m": 9000, "north_m": 0}}
  ]
}

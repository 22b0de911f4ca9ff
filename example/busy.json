{
  "bands": [
    {"name": "UHF", "mhz": {"from": 606, "to": 614}, "limit_dbm": -165},
    {"name": "hydrogen", "mhz": {"from": 1400, "to": 1427}, "limit_dbm": -170}
  ],
  "dishes": [
    {"name": "M001", "position": {"east_m": 0, "north_m": 0}},
    {"name": "M002", "position": {"east_m": 1500, "north_m": 0}}
  ],
  "loss_tables": [
    {"mhz": {"from": 500, "to": 1000}, "rows": [
      {"distance_m": 100, "db": 66}, {"distance_m": 1000, "db": 86},
      {"distance_m": 2000, "db": 95}, {"distance_m": 5000, "db": 110},
      {"distance_m": 10000, "db": 128}
    ]},
    {"mhz": {"from": 1000, "to": 2000}, "rows": [
      {"distance_m": 100, "db": 72}, {"distance_m": 1000, "db": 92},
      {"distance_m": 2000, "db": 101}, {"distance_m": 5000, "db": 117},
      {"distance_m": 10000, "db": 136}
    ]}
  ],
  "enclosures": [
    {"name": "steel cabinet", "shielding": [
      {"mhz": {"from": 100, "to": 1000}, "db": 25}, {"mhz": {"from": 1000, "to": 3000}, "db": 15}
    ]},
    {"name": "welded box", "shielding": [{"mhz": {"from": 100, "to": 3000}, "db": 60}]}
  ],
  "permitted": [
    {
      "name": "weather station",
      "position": {"east_m": 1500, "north_m": 1200},
      "enclosure": "steel cabinet",
      "emissions": [
        {"mhz": {"from": 500, "to": 1000}, "dbm": -60},
        {"mhz": {"from": 1000, "to": 2000}, "dbm": -66}
      ]
    },
    {
      "name": "gate motor",
      "position": {"east_m": -1200, "north_m": 0},
      "emissions": [
        {"mhz": {"from": 500, "to": 1000}, "dbm": -84},
        {"mhz": {"from": 1000, "to": 2000}, "dbm": -79}
      ]
    },
    {
      "name": "fence charger",
      "position": {"east_m": 0, "north_m": 2200},
      "emissions": [
        {"mhz": {"from": 500, "to": 1000}, "dbm": -78},
        {"mhz": {"from": 1000, "to": 2000}, "dbm": -75}
      ]
    }
  ]
}

{
  "bands": [{"name": "A", "mhz": {"from": 100, "to": 200}, "limit_dbm": -100}],
  "dishes": [
    {"name": "D1", "position": {"east_m": 0, "north_m": 0}},
    {"name": "D2", "position": {"east_m": 1000, "north_m": 0}, "stricter_db": 8}
  ],
  "loss_tables": [
    {"mhz": {"from": 100, "to": 200}, "rows": [
      {"distance_m": 0, "db": 50}, {"distance_m": 1000, "db": 60}
    ]}
  ],
  "permitted": [
    {
      "name": "fence",
      "position": {"east_m": 0, "north_m": 100},
      "emissions": [{"mhz": {"from": 100, "to": 200}, "dbm": -52}]
    },
    {
      "name": "gate",
      "position": {"east_m": 1000, "north_m": 100},
      "emissions": [{"mhz": {"from": 100, "to": 200}, "dbm": -66}]
    }
  ]
}

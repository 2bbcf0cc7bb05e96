{"links": [
  {"name": "library-core", "capacity_kbps": 10000, "up": true},
  {"name": "core-dorms", "capacity_kbps": 4500, "up": true},
  {"name": "core-gym", "capacity_kbps": 1000, "up": true}
]}

{
  "columns": 48,
  "rows": 32,
  "terrain": {"invented": 2027},
  "seed": 2027,
  "seasons": 12,
  "brush": 36,
  "fields": [
    {"name": "Amina's millet", "from": [8, 18], "to": [17, 25]},
    {"name": "Issa's millet", "from": [20, 25], "to": [27, 30]}
  ],
  "places": [
    {"name": "the well", "from": [20, 19]},
    {"name": "the school", "from": [2, 27], "to": [4, 29], "buried_at": 4}
  ],
  "plans": [
    {"name": "Close hook", "fences": [
      {"from": [10, 15], "to": [21, 15]}, {"from": [21, 15], "to": [21, 22]},
      {"from": [21, 22], "to": [30, 22]}, {"from": [30, 22], "to": [30, 28]}
    ]},
    {"name": "Long slant", "fences": [{"from": [14, 11], "to": [32, 28]}]},
    {"name": "North wall", "fences": [{"from": [8, 13], "to": [30, 13]}]},
    {"name": "Field's edge", "fences": [
      {"from": [20, 24], "to": [28, 24]}, {"from": [28, 24], "to": [28, 30]}
    ]},
    {"name": "Great wall", "fences": [
      {"from": [6, 13], "to": [31, 13]}, {"from": [31, 13], "to": [31, 31]}
    ]}
  ]
}

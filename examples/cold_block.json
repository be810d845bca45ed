{
  "blocks": [
    {"name": "entry", "size": 4},
    {"name": "rare", "size": 3},
    {"name": "rest", "size": 5},
    {"name": "inner_catch", "size": 2},
    {"name": "outer_catch", "size": 2}
  ],
  "regions": [
    {"start": 1, "end": 14, "handler": 14, "depth": 0},
    {"start": 3, "end": 9, "handler": 12, "depth": 2}
  ],
  "order": ["entry", "rest", "outer_catch", "inner_catch", "rare"]
}

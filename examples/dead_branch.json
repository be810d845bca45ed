{
  "blocks": [
    {"name": "test", "size": 2, "jumps_to": "else"},
    {"name": "then", "size": 3, "jumps_to": "join", "dead": true},
    {"name": "else", "size": 2, "falls": true},
    {"name": "join", "size": 2},
    {"name": "catch", "size": 2, "jumps_to": "join"}
  ],
  "regions": [{"start": 2, "end": 7, "handler": 9, "depth": 1}],
  "order": ["test", "then", "else", "join", "catch"]
}

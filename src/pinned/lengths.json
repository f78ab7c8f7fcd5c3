{"name": "people", "rows": 500, "columns": [
  {"name": "first", "type": "first_name", "max_length": 6},
  {"name": "last", "type": "last_name", "max_length": 8, "null_percent": 10},
  {"name": "full", "type": "full_name", "max_length": 16},
  {"name": "short", "type": "full_name", "max_length": 10, "unique": true},
  {"name": "email", "type": "email", "max_length": 33},
  {"name": "login", "type": "email", "max_length": 24, "unique": true},
  {"name": "status", "type": "choice", "values": ["paid", "returned", "new", "paid"], "max_length": 4}
]},
{"name": "drawn", "rows": 14, "columns": [
  {"name": "first", "type": "first_name", "max_length": 3},
  {"name": "status", "type": "choice", "values": ["paid", "returned", "new", "paid"], "max_length": 4}
], "unique_together": [["first", "status"]]}

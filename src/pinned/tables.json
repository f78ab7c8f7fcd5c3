{"name": "people", "rows": 64, "columns": [
  {"name": "id", "type": "serial", "start": -3},
  {"name": "first", "type": "first_name", "unique": true},
  {"name": "last", "type": "last_name", "unique": true}
]},
{"name": "plain", "rows": 999999999999999999, "columns": [
  {"name": "integer", "type": "integer", "min": -999999999999999999, "max": 999999999999999999},
  {"name": "decimal", "type": "decimal", "min": "-1.500", "max": "1.500"},
  {"name": "boolean", "type": "boolean", "null_percent": 30},
  {"name": "date", "type": "date", "min": "0000-01-01", "max": "9999-12-31"},
  {"name": "timestamp", "type": "timestamp", "min": "0000-01-01T00:00:00Z", "max": "9999-12-31T23:59:59Z"},
  {"name": "choice", "type": "choice", "values": ["a", "é\n\"", "a", "</\u0001\u2028"]},
  {"name": "pattern", "type": "pattern", "pattern": "\\#é\"??-####################"},
  {"name": "uuid", "type": "uuid"},
  {"name": "first", "type": "first_name"},
  {"name": "last", "type": "last_name"},
  {"name": "full", "type": "full_name"},
  {"name": "email", "type": "email"}
]},
{"name": "unique", "rows": 4096, "columns": [
  {"name": "integer", "type": "integer", "min": -2048, "max": 2047, "unique": true},
  {"name": "decimal", "type": "decimal", "min": "-99.99", "max": "0.00", "unique": true},
  {"name": "date", "type": "date", "min": "1960-01-01", "max": "1980-01-01", "unique": true, "null_percent": 10},
  {"name": "timestamp", "type": "timestamp", "min": "1969-12-31T00:00:00Z", "max": "1970-01-02T00:00:00+05:30", "unique": true},
  {"name": "pattern", "type": "pattern", "pattern": "?###", "unique": true},
  {"name": "uuid", "type": "uuid", "unique": true},
  {"name": "full", "type": "full_name", "unique": true},
  {"name": "email", "type": "email", "unique": true}
]},
{"name": "pairs", "rows": 5, "columns": [
  {"name": "choice", "type": "choice", "values": ["f", "b", "f", "e", "a", "b", "d", "c"], "unique": true},
  {"name": "person", "type": "reference", "table": "people", "column": "first", "unique": true},
  {"name": "last", "type": "lookup", "via": "person", "column": "last"},
  {"name": "partner", "type": "reference", "table": "pairs", "column": "person", "unique": true}
]},
{"name": "links", "rows": 999999999999999999, "columns": [
  {"name": "id", "type": "serial", "unique": true},
  {"name": "any", "type": "reference", "table": "unique", "column": "email", "null_percent": 25},
  {"name": "date", "type": "lookup", "via": "any", "column": "date"},
  {"name": "grouped", "type": "reference", "table": "pairs", "column": "partner", "grouped": true},
  {"name": "last", "type": "lookup", "via": "grouped", "column": "last"},
  {"name": "twin", "type": "reference", "table": "links", "column": "id", "unique": true}
]}

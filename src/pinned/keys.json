{"name": "parents", "rows": 70, "columns": [
  {"name": "id", "type": "serial"},
  {"name": "first", "type": "first_name"},
  {"name": "boolean", "type": "boolean"}
], "unique_together": [["first", "boolean"]]},
{"name": "children", "rows": 400, "columns": [
  {"name": "parent", "type": "reference", "table": "parents", "column": "id", "grouped": true, "null_percent": 10},
  {"name": "number", "type": "ordinal", "via": "parent"},
  {"name": "choice", "type": "choice", "values": ["b", "a", "b", "c"]},
  {"name": "decimal", "type": "decimal", "min": "0.0", "max": "0.1", "null_percent": 10},
  {"name": "friend", "type": "reference", "table": "parents", "column": "id"},
  {"name": "name", "type": "lookup", "via": "friend", "column": "first"}
], "unique_together": [["parent", "number"], ["parent", "decimal", "choice"], ["friend", "parent"]]},
{"name": "vast", "rows": 999999999999999999, "columns": [
  {"name": "part", "type": "reference", "table": "parents", "column": "first", "grouped": true},
  {"name": "rest", "type": "lookup", "via": "part", "column": "boolean"},
  {"name": "number", "type": "ordinal", "via": "part"},
  {"name": "date", "type": "date", "min": "2026-01-01", "max": "2026-12-31"},
  {"name": "integer", "type": "integer", "min": -999999999999999999, "max": 999999999999999999},
  {"name": "email", "type": "email"},
  {"name": "uuid", "type": "uuid"}
], "unique_together": [["uuid", "date", "integer", "email"]]}

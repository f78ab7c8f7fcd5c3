{"seed": 42, "tables": [
  {"name": "students", "rows": 1000, "columns": [
    {"name": "id", "type": "serial"},
    {"name": "name", "type": "full_name"}
  ]},
  {"name": "courses", "rows": 50, "columns": [
    {"name": "code", "type": "pattern", "pattern": "???-###", "unique": true}
  ]},
  {"name": "enrolments", "rows": 5000, "columns": [
    {"name": "student_id", "type": "reference", "table": "students", "column": "id"},
    {"name": "course", "type": "reference", "table": "courses", "column": "code"}
  ], "unique_together": [["student_id", "course"]]},
  {"name": "lessons", "rows": 620, "columns": [
    {"name": "course", "type": "reference", "table": "courses", "column": "code", "grouped": true},
    {"name": "lesson_no", "type": "ordinal", "via": "course"},
    {"name": "day", "type": "choice", "values": ["Mon", "Tue", "Wed", "Thu", "Fri"]},
    {"name": "hour", "type": "integer", "min": 9, "max": 16}
  ], "unique_together": [["course", "lesson_no"], ["course", "day", "hour"]]},
  {"name": "marks", "rows": 20000, "columns": [
    {"name": "student_id", "type": "reference", "table": "enrolments", "column": "student_id"},
    {"name": "course", "type": "lookup", "via": "student_id", "column": "course"},
    {"name": "score", "type": "integer", "min": 0, "max": 100}
  ]}
]}

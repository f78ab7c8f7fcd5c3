{"seed": 42, "tables": [
  {"name": "customers", "rows": 1000000, "columns": [
    {"name": "id", "type": "serial"},
    {"name": "name", "type": "full_name"},
    {"name": "email", "type": "email", "unique": true},
    {"name": "born", "type": "date", "min": "1950-01-01", "max": "2005-12-31", "null_percent": 20},
    {"name": "subscribed", "type": "boolean"}
  ]},
  {"name": "products", "rows": 5000, "columns": [
    {"name": "sku", "type": "pattern", "pattern": "??-####", "unique": true},
    {"name": "price", "type": "decimal", "min": "0.99", "max": "249.99"}
  ]},
  {"name": "orders", "rows": 2000000, "columns": [
    {"name": "id", "type": "uuid", "unique": true},
    {"name": "customer_id", "type": "reference", "table": "customers", "column": "id"},
    {"name": "placed", "type": "timestamp", "min": "2026-01-01T00:00:00Z", "max": "2026-12-31T23:59:59Z"},
    {"name": "status", "type": "choice", "values": ["shipped", "shipped", "shipped", "paid", "returned"]}
  ]},
  {"name": "order_lines", "rows": 5000000, "columns": [
    {"name": "id", "type": "serial"},
    {"name": "order_id", "type": "reference", "table": "orders", "column": "id", "grouped": true},
    {"name": "sku", "type": "reference", "table": "products", "column": "sku"},
    {"name": "price", "type": "lookup", "via": "sku", "column": "price"},
    {"name": "quantity", "type": "integer", "min": 1, "max": 5}
  ]}
]}

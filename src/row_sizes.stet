// Estimates how long a Dataset's rows can be, which decides whether they have to wait for memory.
part of dataset

// For each table, a size that no row's text is over. It takes each cell to be its column's longest.
pub fn Dataset.max_row_sizes(self) -> List<Int> {
  claim result.size == @table_count()

  // These are measured once, since thousands of lookups may share one long list of values.
  value_sizes = @tables.map(table => table.columns.map(column => {
    if column.source is :values(own) { own.max_size() } else { 0 }
  }))

  List.filled_by(@tables.size, table => {
    var size: Int = `{}`.size
    for at, column in @tables[table].columns {
      origin = @origin(Place { table, column: at })
      value_size = if origin is some(place) { value_sizes[place.table][place.column] } else { 0 }
      size += column.name.size + `"":,`.size + max(value_size, "null".size)
    }

    size
  })
}

// The column whose own values end up in the cells at `start`, or none if those are all null.
fn Dataset.origin(self, start: Place) -> Place? {
  var place = start
  while not @column(place).is_all_null() {
    :parent(parent) = @column(place).source else return place
    place = parent
  }

  none
}

// The possible values of a column, numbered from 0. Different numbers always give different values,
// which is what lets a unique column be a shuffle of the numbers.
import ./chance { Count }
import ./schema { Number }

pub type Values = integers(min: Number, max: Number)

pub fn Values.count(self) -> Count {
  match self {
    :integers(min, max) => max - min + 1
  }
}

// Appends the value with the number `index`, as JSON.
pub fn Values.write(self, index: Count, edit out: Text) {
  require index < @count()

  match self {
    :integers(min, _) => out.add_int(min + index)
  }
}

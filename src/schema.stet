// A schema as the client writes it, in JSON. dataset.stet checks that its parts fit together.
import format { Flat }
import json { Json }
import ./name { Name }

// Numbers have up to 18 digits, so that the sum or difference of any two fits in an Int.
pub const max_number = 999_999_999_999_999_999

pub type Number = Int where -max_number <= it <= max_number
pub type RowCount = Int where 0 <= it <= max_number

pub data Schema is Json { seed: Int, tables: List<Table> where it.size <= 1000 }

pub data Table is Json {
  name: Name,
  rows: RowCount,
  columns: List<Column> where 1 <= it.size <= 1000,
}

pub data Column is Json { name: Name, kind: Flat<Kind>, unique: Bool = false }

pub type Kind = serial(Serial) | integer(Integer)
pub Kind is Json { tag = :member("type") }

pub data Serial { start: Number = 1 }
pub data Integer { min: Number, max: Number } where min <= max, "min can't be over max"

// Why a schema was refused. `message` is one line, for the person who wrote the schema.
pub data BadSchema { message: Text }

pub fn parse(line: [u8]) -> Schema {
  json.decode_strict<Schema>(line) catch e { fail BadSchema { message: "{e}" } }
}

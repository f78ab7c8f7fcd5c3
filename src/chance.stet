// Numbers that look random, but follow from a key and a position. Users rely on getting the same
// rows from every release, so no result here may ever change.
import siphash
import splitmix

pub const max_count = 1 << 61

// A number of possible values, or a position among them.
pub type Count = Int where 0 <= it <= max_count

// A key comes from names and not from positions, so adding a column leaves the others as they were.
pub fn column_key(seed: Int, table: Str, column: Str) -> u64 {
  siphash.siphash([0; 16], "{seed} {table}.{column}")
}

// Returns the number at `position` in the SplitMix64 sequence that starts at `key`.
pub inline fn bits(key: u64, position: Count) -> u64 {
  splitmix.mix(key +% u64(position) *% splitmix.increment)
}

// Like `bits`, but scaled to be below `limit`.
pub fn below(key: u64, position: Count, limit: Count) -> Count {
  claim if limit > 0 { result < limit }

  Int(bits(key, position).mul_high(u64(limit)))
}

// Data for the tests.
import random

// Each is a key and a value.
pub type Rows = List<(List<u8>, List<u8>)>

// Bytes that won't compress.
pub fn noise(size: Size, seed: Int = 1) -> List<u8> {
  var rng = random.new(seed)
  List.filled_by(size, _ => u8(rng.below(256)))
}

// Bytes that compress well.
pub fn repetitive(size: Size, seed: Int = 1) -> List<u8> {
  pattern = "order {seed} is shipped;"
  List.filled_by(size, i => pattern.bytes[i % pattern.size])
}

// How far a change had got that was left in its journal. It's unapplied if its writer was killed
// just after the commit, and partly applied if the table's file then had no room to grow.
pub type Progress = unapplied | partly_applied

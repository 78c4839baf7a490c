import ./samples { noise, repetitive }

test "the format, worked by hand" {
  expect compress([]) == [0]
  expect compress("abc") == [0, 'a', 'b', 'c']
  expect compress("abcabcabcx") == [1, 2, 'a', 'b', 'c', 0b1_00010_00, 2, 0, 'x']
  expect compress(List.filled(61, u8(7))) == [1, 0, 7, 0b01_111000, 0, 0]
}

test "bytes from a small alphabet come back" (bits: List<Bool>) {
  input = bits.flat_map(bit => if bit { copy "ab".bytes } else { copy "aaa".bytes })
  expect expand(compress(input), input.size) == input
}

test "a repeat comes back at the edges of each token's range" {
  distance = each(70, 1023, 1024, 1025, 65_000)
  for size in [3, 4, 35, 36, 67, 68] {
    repeated = noise(size)
    input = concat([repeated, List.filled(distance - size, u8(0)), repeated])
    expect expand(compress(input), input.size) == input
  }
}

test "the largest inputs come back, and noise grows by one byte" {
  (random_bytes, orders) = (noise(max_input_size), repetitive(max_input_size))
  expect compress(random_bytes).size == max_input_size + 1
  expect compress(orders).size < max_input_size / 20
  for input in [random_bytes, orders] { expect expand(compress(input), max_input_size) == input }
}

test "a malformed block is refused" {
  expect expand([], 9) is none
  expect expand([2], 9) is none                  // an unknown mark
  expect expand([1, 2, 'a'], 9) is none          // too few literals
  expect expand([1, 0, 'a', 64, 0], 9) is none   // half a distance
  expect expand([1, 0, 'a', 128, 1], 9) is none  // a copy from before the start
  expect expand([1, 0, 'a', 128, 0], 4) is none  // too much output
  expect expand([0, 'a', 'b'], 1) is none
}

test "no tokens expand past the limit" (tokens: List<u8>, max_size: u8) {
  if expand(concat([[tokens_mark], tokens]), max_size) is some(output) {
    expect output.size <= max_size
  }
}

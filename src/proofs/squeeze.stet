// Lemmas for the proof that each token the compressor writes carries on from the last.
part of squeeze

// Whether these tokens produce the first `done` bytes of the input.
spec fn starts(tokens: [u8], input: [u8], done: Int) -> Bool {
  every rest: List<u8> {
    if finishes(rest, input, done) { finishes(tokens + rest, input, 0) }
  }
}

proof fn copy_is_right(input: [u8], at: Int, distance: Int, size: Int) {
  require repeats(input, at, distance, size),
    distance <= max_input_size,
    min_copy <= size <= max_copy
  claim every rest: List<u8> {
    if finishes(rest, input, at + size) { finishes(copy_token(distance, size) + rest, input, at) }
  }
}

// The compression scheme. A block begins with a byte that says whether the rest is the input as it
// was (0) or a series of tokens (1). Each token adds to the output:
//
//   00nnnnnn                    the next n + 1 bytes
//   01nnnnnn dddddddd dddddddd  n + 4 bytes, copied from d + 1 bytes back
//   1nnnnndd dddddddd           the same, for a short copy from nearby
//
// A copy may overlap what it writes, which is how a run of one byte is stored.

// Distances have 16 bits.
pub const max_input_size = 1 << 16

const stored_mark: u8 = 0
const tokens_mark: u8 = 1
const max_literals = 64
const min_copy = 4
const max_copy = min_copy + 63
const max_near_copy = min_copy + 31
const max_near_distance = 1024
const hash_bits = 12

// The same input always gives the same block. The tree relies on that, since it tries a row in a
// page of its own to learn whether splitting can ever make it fit.
pub fn compress(input: [u8]) -> List<u8> {
  require input.size <= max_input_size
  tested claim expand(result, input.size) == input
  tested claim result.size <= input.size + 1

  tokens = tokens_for(input)
  if tokens.size < input.size {
    concat([[tokens_mark], tokens])
  } else {
    concat([[stored_mark], input])
  }
}

// Returns none if the block is malformed, or stands for more than `max_size` bytes.
pub fn expand(block: [u8], max_size: Size) -> List<u8>? {
  require max_size <= max_input_size

  mark = try block.first()
  if mark == tokens_mark { return expand_tokens(block[1..], max_size) }
  if mark != stored_mark or block.size - 1 > max_size { return none }
  copy block[1..]
}

fn tokens_for(input: [u8]) -> List<u8> {
  require input.size <= max_input_size

  // Where each hash of four bytes was last seen, and the time before that.
  var latest = [u16(0); 1 << hash_bits], earlier = [u16(0); 1 << hash_bits]
  var tokens = List<u8>(), done = 0, at = 0
  tokens.reserve(input.size)
  while at + min_copy <= input.size {
    hash = hash_at(input, at)
    (first, second) = (Int(latest[hash]), Int(earlier[hash]))
    earlier[hash] = latest[hash]
    latest[hash] = u16(at)

    first_size = match_size(input, first, at)
    second_size = match_size(input, second, at)
    (from, size) = if second_size > first_size {
      (second, second_size)
    } else {
      (first, first_size)
    }

    if size < min_copy {
      at += 1
      continue
    }

    put_literals(edit tokens, input[done..at])
    put_copy(edit tokens, at - from, size)
    at += size
    done = at
  }

  put_literals(edit tokens, input[done..])
  tokens
}

fn hash_at(input: [u8], at: Size) -> Int {
  require at + 4 <= input.size

  Int((input.load_le32(at) *% 0x9e37_79b1) >> (32 - hash_bits))
}

// Returns how many of the bytes at `at` one token could copy from `from`, or 0 if it's too few.
inline fn match_size(input: [u8], from: Size, at: Size) -> Size {
  require at + min_copy <= input.size

  if from >= at or input.load_le32(from) != input.load_le32(at) { return 0 }
  most = min(max_copy, input.size - at)
  input[from..from + most].common_prefix(input[at..at + most]).size
}

fn put_literals(edit tokens: List<u8>, literals: [u8]) {
  for run in literals.chunks(max_literals) {
    tokens.push(u8(run.size - 1))
    tokens.extend(run)
  }
}

fn put_copy(edit tokens: List<u8>, distance: Int, size: Int) {
  require 1 <= distance <= max_input_size, min_copy <= size <= max_copy

  if distance <= max_near_distance and size <= max_near_copy {
    tokens.push(u8(128 + (size - min_copy) * 4 + (distance - 1) / 256))
  } else {
    tokens.push(u8(64 + size - min_copy))
    tokens.push(u8((distance - 1) / 256))
  }

  tokens.push(u8((distance - 1) % 256))
}

fn expand_tokens(tokens: [u8], max_size: Size) -> List<u8>? {
  require max_size <= max_input_size

  var output = List.filled(max_size, u8(0)), done = 0, at = 0
  while at < tokens.size {
    head = Int(tokens[at])
    if head < 64 {
      size = head + 1
      if at + 1 + size > tokens.size or done + size > max_size { return none }
      output[done..done + size].copy_from(tokens[at + 1..at + 1 + size])
      at += 1 + size
      done += size
    } else {
      is_far = head < 128
      end = at + if is_far { 3 } else { 2 }
      if end > tokens.size { return none }
      size = min_copy + if is_far { head - 64 } else { (head - 128) / 4 }
      high = if is_far { Int(tokens[at + 1]) } else { head % 4 }
      distance = high * 256 + Int(tokens[end - 1]) + 1
      if distance > done or done + size > max_size { return none }
      copy_back(edit output, done, distance, size)
      at = end
      done += size
    }
  }

  output.truncate(done)
  output
}

inline fn copy_back(edit output: [u8], at: Size, distance: Size, size: Size) {
  require 1 <= distance <= at, at + size <= output.size

  if distance >= size {
    output.copy_items(at - distance, at, size)
  } else {
    for i in at..at + size { output[i] = output[i - distance] }
  }
}

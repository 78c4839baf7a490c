// The compression scheme. A block begins with a byte that says whether the rest is the input as it
// was (0) or a series of tokens (1). Each token adds to the output:
//
//   00nnnnnn                    the next n + 1 bytes
//   01nnnnnn dddddddd dddddddd  n + 4 bytes, copied from d + 1 bytes back
//   1nnnnndd dddddddd           the same, for a short copy from nearby
//
// A copy may overlap what it writes, which is how a run of one byte is stored.

part proofs/squeeze

must not panic

// Distances have 16 bits.
pub const max_input_size = 1 << 16

const stored_mark: u8 = 0
const tokens_mark: u8 = 1
const max_literals = 64
const min_copy = 4
const max_copy = min_copy + 63
const max_near_copy = min_copy + 31
const max_near_distance = 1024
const hash_bits = 12

// The same input always gives the same block. The tree relies on that, since it tries a row in a
// page of its own to learn whether splitting can ever make it fit.
pub fn compress(input: [u8]) -> List<u8> {
  require input.size <= max_input_size
  claim stands_for(result, input)
  claim result.size <= input.size + 1

  tokens = tokens_for(input)
  if tokens.size < input.size {
    concat([[tokens_mark], tokens])
  } else {
    concat([[stored_mark], input])
  }
}

// Returns none if the block is malformed, or stands for more than `max_size` bytes.
pub fn expand(block: [u8], max_size: Size) -> List<u8>? {
  require max_size <= max_input_size
  claim if result is some(output) { output.size <= max_size }

  claim every input: List<u8> {
    if stands_for(block, input) and input.size <= max_size { result == input }
  }

  mark = try block.first()
  if mark == tokens_mark { return expand_tokens(block[1..], max_size) }
  if mark != stored_mark or block.size - 1 > max_size { return none }
  copy block[1..]
}

// Whatever is compressed comes back byte for byte.
pub proof fn comes_back(input: [u8], max_size: Size) {
  require input.size <= max_size <= max_input_size
  claim expand(compress(input), max_size) == input
}

pub spec fn stands_for(block: [u8], input: [u8]) -> Bool {
  block.size >= 1
    and ((block[0] == 0 and block[1..] == input)
      or (block[0] == 1 and finishes(block[1..], input, 0)))
}

// Whether these tokens produce the rest of the input, after its first `done` bytes.
spec fn finishes(tokens: [u8], input: [u8], done: Int) -> Bool {
  claim if result { 0 <= done and tokens.size <= 2 * (input.size - done) }

  if done < 0 or done > input.size { return false }
  if tokens.size == 0 { return done == input.size }
  head = Int(tokens[0])
  if head < 64 {
    tokens.size >= head + 2
      and done + head + 1 <= input.size
      and tokens[1..head + 2] == input[done..done + head + 1]
      and finishes(tokens[head + 2..], input, done + head + 1)
  } else if head < 128 {
    tokens.size >= 3
      and repeats(input, done, Int(tokens[1]) * 256 + Int(tokens[2]) + 1, head - 60)
      and finishes(tokens[3..], input, done + head - 60)
  } else {
    tokens.size >= 2
      and repeats(input, done, head % 4 * 256 + Int(tokens[1]) + 1, head / 4 - 28)
      and finishes(tokens[2..], input, done + head / 4 - 28)
  }
}

// Whether the `size` bytes at `at` are the same as those `distance` before them.
spec fn repeats(input: [u8], at: Int, distance: Int, size: Int) -> Bool {
  1 <= distance <= at
    and at + size <= input.size
    and every i in at..at + size { input[i] == input[i - distance] }
}

fn tokens_for(input: [u8]) -> List<u8> {
  require input.size <= max_input_size
  claim finishes(result, input, 0)

  // Where each hash of four bytes was last seen, and the time before that.
  var latest = [u16(0); 1 << hash_bits], earlier = [u16(0); 1 << hash_bits]
  var tokens = List<u8>(), done = 0, at = 0
  tokens.reserve(input.size)
  while at + min_copy <= input.size {
    invariant 0 <= done <= at <= input.size and starts(tokens, input, done)

    hash = hash_at(input, at)
    (first, second) = (Int(latest[hash]), Int(earlier[hash]))
    earlier[hash] = latest[hash]
    latest[hash] = u16(at)

    first_size = match_size(input, first, at)
    second_size = match_size(input, second, at)
    (from, size) = if second_size > first_size {
      (second, second_size)
    } else {
      (first, first_size)
    }

    if size < min_copy {
      at += 1
      continue
    }

    put_literals(edit tokens, input, done, at)
    put_copy(edit tokens, at - from, size)
    proof copy_is_right(input, at, at - from, size)
    at += size
    done = at
  }

  put_literals(edit tokens, input, done, input.size)
  tokens
}

fn hash_at(input: [u8], at: Size) -> Int {
  require at + 4 <= input.size

  Int((input.load_le32(at) *% 0x9e37_79b1) >> (32 - hash_bits))
}

// Returns how many of the bytes at `at` one token could copy from `from`, or 0 if it's too few.
inline fn match_size(input: [u8], from: Size, at: Size) -> Size {
  require at + min_copy <= input.size
  claim result <= max_copy and (result == 0 or repeats(input, at, at - from, result))

  if from >= at or input.load_le32(from) != input.load_le32(at) { return 0 }
  most = min(max_copy, input.size - at)
  input[from..from + most].common_prefix(input[at..at + most]).size
}

fn put_literals(edit tokens: List<u8>, input: [u8], from: Size, to: Size) {
  require from <= to <= input.size <= max_input_size
  claim if starts(old tokens, input, from) { starts(tokens, input, to) }

  var at = from
  while at < to {
    size = min(to - at, max_literals)
    tokens.push(u8(size - 1))
    tokens.extend(input[at..at + size])
    spec token = [u8(size - 1)] + input[at..at + size]
    prove every rest: List<u8> {
      if finishes(rest, input, at + size) { finishes(token + rest, input, at) }
    }

    at += size
  }
}

spec fn copy_token(distance: Int, size: Int) -> [u8] {
  (high, low) = (u8.wrap((distance - 1) / 256), u8.wrap((distance - 1) % 256))
  if distance <= 1024 and size <= 35 {
    [u8.wrap(112 + size * 4 + high), low]
  } else {
    [u8.wrap(60 + size), high, low]
  }
}

fn put_copy(edit tokens: List<u8>, distance: Int, size: Int) {
  require 1 <= distance <= max_input_size, min_copy <= size <= max_copy
  claim tokens == old tokens + copy_token(distance, size)

  if distance <= max_near_distance and size <= max_near_copy {
    tokens.push(u8(128 + (size - min_copy) * 4 + (distance - 1) / 256))
  } else {
    tokens.push(u8(64 + size - min_copy))
    tokens.push(u8((distance - 1) / 256))
  }

  tokens.push(u8((distance - 1) % 256))
}

fn expand_tokens(tokens: [u8], max_size: Size) -> List<u8>? {
  require max_size <= max_input_size

  claim every input: List<u8> {
    if finishes(tokens, input, 0) and input.size <= max_size { result == input }
  }

  var output = List.filled(max_size, u8(0)), done = 0, at = 0
  while at < tokens.size {
    invariant every input: List<u8> {
      if finishes(tokens, input, 0) and input.size <= max_size {
        finishes(tokens[at..], input, done) and output[..done] == input[..done]
      }
    }

    head = Int(tokens[at])
    if head < 64 {
      size = head + 1
      if at + 1 + size > tokens.size or done + size > max_size { return none }
      output[done..done + size].copy_from(tokens[at + 1..at + 1 + size])
      at += 1 + size
      done += size
    } else {
      is_far = head < 128
      end = at + if is_far { 3 } else { 2 }
      if end > tokens.size { return none }
      size = min_copy + if is_far { head - 64 } else { (head - 128) / 4 }
      high = if is_far { Int(tokens[at + 1]) } else { head % 4 }
      distance = high * 256 + Int(tokens[end - 1]) + 1
      if distance > done or done + size > max_size { return none }
      copy_back(edit output, done, distance, size)
      at = end
      done += size
    }
  }

  output.truncate(done)
  output
}

inline fn copy_back(edit output: [u8], at: Size, distance: Size, size: Size) {
  require 1 <= distance <= at, at + size <= output.size
  claim every input: List<u8> {
    if repeats(input, at, distance, size) and (old output)[..at] == input[..at] {
      output[..at + size] == input[..at + size]
    }
  }

  if distance >= size {
    output.copy_items(at - distance, at, size)
  } else {
    for i in at..at + size { output[i] = output[i - distance] }
  }
}

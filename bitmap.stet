// A set of indexes, kept as a bit for each in a list of words.

part proofs/bitmap

pub inline fn has(words: [u64], index: Size) -> Bool {
  claim result == is_set(words, index)

  (words[index / 64] & mask(index)) != 0
}

pub inline fn add(edit words: [u64], index: Size) {
  claim every other: Int {
    is_set(words, other) == (other == index or is_set(old words, other))
  }

  claim count(words) == count(old words) + Int(not is_set(old words, index))

  words[index / 64] |= mask(index)

  proof one_more_bit(old words, words, index, 64 * words.size)
}

// How many bits are set before each word.
pub inline fn word_starts(words: [u64]) -> List<Size> {
  proved require words.size <= max_words
  claim are_starts(result, words)

  var starts = List.filled(words.size, Size(0)), total: Size = 0
  for at, word in words {
    invariant total == count_below(words, 64 * at) and starts.size == words.size

    proof count_of_word(words, at)
    starts[at] = total
    total += word.count_ones()
  }

  starts
}

// How many bits are set before this one.
pub inline fn rank(words: [u64], starts: [Size], index: Size) -> Size {
  proved require are_starts(starts, words) and index < 64 * words.size
  claim result == count_below(words, index)

  proof count_in_word(words, index / 64, index % 64)
  starts[index / 64] + (words[index / 64] & (mask(index) - 1)).count_ones()
}

inline fn mask(index: Size) -> u64 { u64(1) << (index % 64) }

// The claims above are written in terms of these definitions, which are never compiled.

// This many words have a bit for every Size.
pub const max_words = 1 << 50

pub spec fn is_set(words: [u64], index: Int) -> Bool {
  opaque

  claim if result { 0 <= index < 64 * words.size }

  0 <= index < 64 * words.size and has_bit(words[index / 64], index % 64)
}

pub spec fn count_below(words: [u64], end: Int) -> Int {
  claim 0 <= result <= max(end, 0)

  if end <= 0 { 0 } else { count_below(words, end - 1) + Int(is_set(words, end - 1)) }
}

pub spec fn count(words: [u64]) -> Int { count_below(words, 64 * words.size) }

pub spec fn are_starts(starts: [Size], words: [u64]) -> Bool {
  opaque

  starts.size == words.size and every at, start in starts { start == count_below(words, 64 * at) }
}

// Whether `bits` is what's left of one word, once the bits below `start` have been taken off.
pub spec fn is_rest_of_word(bits: u64, words: [u64], word_at: Int, start: Int) -> Bool {
  opaque

  0 <= word_at < words.size and 64 * word_at <= start <= 64 * word_at + 64 and every k in 0..64 {
    has_bit(bits, k) == (64 * word_at + k >= start and has_bit(words[word_at], k))
  }
}

// Whether `bits` has those of one word that are below `end`, and are in `words` but not in
// `others`.
pub spec fn is_extra_in_word(
  bits: u64,
  words: [u64],
  others: [u64],
  word_at: Int,
  end: Int,
) -> Bool {
  opaque

  0 <= word_at < words.size
    and words.size == others.size
    and 64 * word_at <= end <= 64 * word_at + 64
    and every k in 0..64 {
      has_bit(bits, k)
        == (64 * word_at + k < end
          and has_bit(words[word_at], k)
          and not has_bit(others[word_at], k))
    }
}

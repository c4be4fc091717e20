part of bitmap

proof fn count_in_word(words: [u64], word_at: Int, bit: Int) {
  require 0 <= word_at < words.size, 0 <= bit < 64
  decreases bit
  claim count_below(words, 64 * word_at + bit)
    == count_below(words, 64 * word_at) + (words[word_at] & ((u64(1) << bit) - 1)).count_ones()

  if bit > 0 {
    count_in_word(words, word_at, bit - 1)
    ones_up_to(words[word_at], bit - 1)
  }
}

proof fn count_of_word(words: [u64], word_at: Int) {
  require 0 <= word_at < words.size
  claim count_below(words, 64 * word_at + 64)
    == count_below(words, 64 * word_at) + words[word_at].count_ones()

  word = words[word_at]
  count_in_word(words, word_at, 63)
  prove word.count_ones()
    == (word & ((u64(1) << 63) - 1)).count_ones() + Int(has_bit(word, 63)) by bits
}

proof fn ones_up_to(word: u64, bit: Int) {
  require 0 <= bit < 63
  claim (word & ((u64(1) << (bit + 1)) - 1)).count_ones()
    == (word & ((u64(1) << bit) - 1)).count_ones() + Int(has_bit(word, bit)) by bits
}

proof fn one_more_bit(before: [u64], after: [u64], index: Int, end: Int) {
  require 0 <= index
  require every other in 0..end {
    is_set(after, other) == (other == index or is_set(before, other))
  }

  decreases end
  claim count_below(after, end)
    == count_below(before, end) + Int(index < end and not is_set(before, index))

  if end > 0 { one_more_bit(before, after, index, end - 1) }
}

pub proof fn count_across_gap(words: [u64], start: Int, end: Int) {
  require 0 <= start <= end, every index in start..end { not is_set(words, index) }
  decreases end - start
  claim count_below(words, end) == count_below(words, start)

  if start < end { count_across_gap(words, start, end - 1) }
}

// A set bit's rank is below that of every later one.
pub proof fn count_grows(words: [u64], start: Int, end: Int) {
  require 0 <= start <= end
  decreases end - start
  claim count_below(words, start) + Int(start < end and is_set(words, start))
    <= count_below(words, end)

  if start < end { count_grows(words, start, end - 1) }
}

pub proof fn ranks_differ(words: [u64], index: Int) {
  require is_set(words, index)
  claim count_below(words, index) < count(words)
  claim every other: Int {
    if is_set(words, other) and other != index {
      count_below(words, other) != count_below(words, index)
    }
  }
}

// How many more bits one bitmap has than a part of it can only grow, and only where they differ.
pub proof fn extra_bits_grow(words: [u64], some_of: [u64], start: Int, end: Int) {
  require 0 <= start <= end
  require every index in start..end {
    if is_set(some_of, index) { is_set(words, index) }
  }

  decreases end - start
  claim count_below(words, start) - count_below(some_of, start)
    <= count_below(words, end) - count_below(some_of, end)

  if start < end { extra_bits_grow(words, some_of, start, end - 1) }
}

pub proof fn counts_keep_pace(a: [u64], b: [u64], start: Int, end: Int) {
  require 0 <= start <= end, every index in start..end { is_set(a, index) == is_set(b, index) }
  claim count_below(a, start) - count_below(b, start) == count_below(a, end) - count_below(b, end)
}

pub proof fn highest_extra_bit(bits: u64, words: [u64], others: [u64], word_at: Int, end: Int) {
  spec bit = 63 - bits.leading_zeros()
  spec index = 64 * word_at + bit

  require is_extra_in_word(bits, words, others, word_at, end), bits != 0

  claim 0 <= bit < 64 and index < end and is_set(words, index) and not is_set(others, index)
  claim every later in index + 1..end {
    if is_set(words, later) { is_set(others, later) }
  }

  claim is_extra_in_word(bits ^ (u64(1) << bit), words, others, word_at, index)

  highest_bit(bits)
}

proof fn highest_bit(bits: u64) {
  spec bit = 63 - bits.leading_zeros()

  require bits != 0

  claim 0 <= bit < 64 and has_bit(bits, bit)
  claim every k in 0..64 {
    if k > bit { not has_bit(bits, k) }
  }

  claim every k in 0..64 {
    has_bit(bits ^ (u64(1) << bit), k) == (has_bit(bits, k) and k != bit)
  }
}

pub proof fn no_extra_bits(words: [u64], others: [u64], word_at: Int, end: Int) {
  require is_extra_in_word(0, words, others, word_at, end)
  claim 64 * word_at <= end
  claim every index in 64 * word_at..end {
    if is_set(words, index) { is_set(others, index) }
  }
}

pub proof fn whole_word(words: [u64], word_at: Int) {
  require 0 <= word_at < words.size
  claim is_rest_of_word(words[word_at], words, word_at, 64 * word_at)
}

pub proof fn lowest_bit_is_next(bits: u64, words: [u64], word_at: Int, start: Int) {
  spec index = 64 * word_at + bits.trailing_zeros()

  require is_rest_of_word(bits, words, word_at, start), bits != 0

  claim 0 <= start <= index and is_set(words, index)
  claim every earlier in start..index { not is_set(words, earlier) }

  claim is_rest_of_word(bits & (bits - 1), words, word_at, index + 1)
}

pub proof fn word_is_done(words: [u64], word_at: Int, start: Int) {
  require is_rest_of_word(0, words, word_at, start)
  claim 0 <= start <= 64 * word_at + 64
  claim every index in start..64 * word_at + 64 { not is_set(words, index) }
}

// A set of small numbers, with a second level of bits so that a search takes constant time.

const word_count = 14

pub const capacity = 64 * word_count

pub type Member = Int where 0 <= it < capacity

pub type Bitmap { words: [u64; word_count], used_words: u64 }
  claim every word in 0..64 {
    has_bit(@used_words, word) == (word < word_count and @words[word] != 0)
  }

pub fn Bitmap.new() -> Bitmap {
  claim every member in 0..capacity { not result.has(member) }

  Bitmap { words: [u64(0); word_count], used_words: 0 }
}

pub fn Bitmap.add(edit self, member: Member) {
  claim every other in 0..capacity { @has(other) == (other == member or (old self).has(other)) }

  @words[member >> 6] = with_bit(@words[member >> 6], member & 63)
  @used_words = with_bit(@used_words, member >> 6)
}

pub fn Bitmap.remove(edit self, member: Member) {
  claim every other in 0..capacity { @has(other) == (other != member and (old self).has(other)) }

  @words[member >> 6] = without_bit(@words[member >> 6], member & 63)
  if @words[member >> 6] == 0 { @used_words = without_bit(@used_words, member >> 6) }
}

// Returns the lowest member that's above `after`.
pub fn Bitmap.next(self, after: Member) -> Member? {
  claim if result is some(member) { member > after and @has(member) }
  claim every skipped in after + 1..(result else capacity) { not @has(skipped) }

  word = after >> 6
  if lowest_bit_above(@words[word], after & 63) is some(bit) { return word * 64 + bit }
  next_word = try lowest_bit_above(@used_words, word)
  next_word * 64 + lowest_bit(@words[next_word])
}

pub fn Bitmap.highest(self) -> Member? {
  claim if result is some(member) { @has(member) }
  claim every above in (result else -1) + 1..capacity { not @has(above) }

  if @used_words == 0 { return none }
  word = highest_bit(@used_words)
  word * 64 + highest_bit(@words[word])
}

pub spec fn Bitmap.has(self, member: Int) -> Bool {
  0 <= member < capacity and has_bit(@words[member / 64], member % 64)
}

spec fn has_bit(bits: u64, position: Int) -> Bool {
  0 <= position < 64 and (bits >> position) & 1 == 1
}

fn with_bit(bits: u64, position: Int) -> u64 {
  claim result != 0
  claim every at in 0..64 { has_bit(result, at) == (at == position or has_bit(bits, at)) }

  bits | (u64(1) << position)
}

fn without_bit(bits: u64, position: Int) -> u64 {
  claim if bits == 0 { result == 0 }
  claim every at in 0..64 {
    has_bit(result, at) == (at != position and has_bit(bits, at))
  }

  bits & ~(u64(1) << position)
}

fn lowest_bit_above(bits: u64, position: Int) -> Int? {
  require 0 <= position < 64
  claim if result is some(found) { found > position and has_bit(bits, found) }
  claim every at in 0..64 {
    if position < at < (result else 64) { not has_bit(bits, at) }
  }

  later = bits & (~u64(1) <<% position)
  if later == 0 { none } else { lowest_bit(later) }
}

fn lowest_bit(bits: u64) -> Int {
  claim if bits != 0 { has_bit(bits, result) }
  claim every at in 0..64 {
    if at < result { not has_bit(bits, at) }
  }

  Int(bits.trailing_zeros())
}

fn highest_bit(bits: u64) -> Int {
  claim if bits != 0 { has_bit(bits, result) }
  claim every at in 0..64 {
    if at > result { not has_bit(bits, at) }
  }

  Int(bits.bit_width()) - 1
}

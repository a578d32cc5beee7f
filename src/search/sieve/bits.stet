// A set of small numbers, with a bit for each. Unlike lib's BitSet, it can be shifted, and is never
// allocated.

const word_count = 16

// The numbers are below this.
pub const capacity = 64 * word_count

pub type Bits { words: [u64; word_count] }

pub fn Bits.empty() -> Bits { Bits { words: [0; word_count] } }

pub fn Bits.of(is_in: pure fn(Size) -> Bool) -> Bits {
  claim every number in 0..capacity {
    if is_in(number) { result.has(number) }
  }

  var bits = Bits.empty()
  for number in 0..capacity {
    if is_in(number) { bits.words[number / 64] |= u64(1) << (number % 64) }
  }

  bits
}

pub fn Bits.has(self, number: Int) -> Bool {
  0 <= number < capacity and (@words[number / 64] >> (number % 64)) & 1 == 1
}

pub fn Bits.is_empty(self) -> Bool {
  claim if result {
    every number: Int { not @has(number) }
  }

  self == Bits.empty()
}

pub fn Bits.first(self) -> Int? {
  at = try @words.find_where(word => word != 0)
  64 * at + @words[at].trailing_zeros()
}

pub fn Bits.union(self, other: Bits) -> Bits {
  claim every number: Int { result.has(number) == (@has(number) or other.has(number)) }

  var words = copy @words
  for at in 0..word_count { words[at] |= other.words[at] }
  Bits { words }
}

pub fn Bits.common(self, other: Bits) -> Bits {
  claim every number: Int { result.has(number) == (@has(number) and other.has(number)) }

  var words = copy @words
  for at in 0..word_count { words[at] &= other.words[at] }
  Bits { words }
}

// Takes this much from each number, and drops those that no longer fit. It may be negative.
pub fn Bits.lowered(self, amount: Int) -> Bits {
  require -capacity <= amount < capacity
  claim every number in 0..capacity { result.has(number) == @has(number + amount) }

  var padded = [u64(0); 3 * word_count], words = [u64(0); word_count]
  for at in 0..word_count { padded[word_count + at] = @words[at] }
  (first, shift) = ((capacity + amount) / 64, (capacity + amount) % 64)
  for at in 0..word_count {
    // The next word moves up by 64 - shift. That's done in two steps because `shift` can be 0, and
    // shifting a u64 by 64 panics.
    words[at] = (padded[first + at] >> shift) | (padded[first + at + 1] <<% 1 <<% (63 - shift))
  }

  Bits { words }
}

type Number = Int where 0 <= it < capacity

test "agrees with a list of numbers" (numbers: List<Number>, others: List<Number>, amount: Number) {
  (set, other) = (Bits.of(number => numbers.has(number)), Bits.of(number => others.has(number)))
  expect set.is_empty() == numbers.is_empty() and set.first() == numbers.min()
  for number in -1..=capacity {
    is_in = numbers.any(listed => listed == number)
    expect set.has(number) == is_in
    expect set.union(other).has(number) == (is_in or other.has(number))
    expect set.common(other).has(number) == (is_in and other.has(number))
    if 0 <= number < capacity {
      expect set.lowered(amount).has(number) == set.has(number + amount)
      expect set.lowered(-amount).has(number) == set.has(number - amount)
    }
  }
}

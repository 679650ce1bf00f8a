// What's known of a word without running the code: its bounds, and how many of its low bits are 0.
// A range may hold values that the word never has, but never leaves one out. Its bounds end in
// its zeros too, so a warning that quotes one names a value that hasn't been ruled out.
part proofs/range

import ./word { Comparison, Op, Width }

pub type Zeros = Int where 0 <= it <= 64

pub data Range { low: Int, high: Int, zeros: Zeros = 0 }

pub fn Range.has(self, word: Int) -> Bool {
  @low <= word <= @high and word.trailing_zeros() >= @zeros
}

pub fn Range.exactly(word: Int) -> Range {
  Range { low: word, high: word, zeros: word.trailing_zeros() }
}

pub fn Range.full(width: Width) -> Range { Range { low: width.min, high: width.max } }

// The words from `low` to `high` that end in these zeros. Returns none if there aren't any.
fn aligned(low: i128, high: i128, zeros: Zeros) -> Range? {
  claim if result is some(range) {
    low <= range.low <= range.high <= high and range.zeros == zeros
  }

  claim every word: Int {
    if low <= word <= high and word.trailing_zeros() >= zeros {
      result is some(range) and range.has(word)
    }
  } by {
    rounding_passes_no_multiple(word, high, 1 << zeros)
    rounding_passes_no_multiple(-word, -low, 1 << zeros)
  }

  unit = i128(1) << zeros
  (first, last) = (low + (-low).floor_mod(unit), high - high.floor_mod(unit))
  if first > last { return none }
  Range { low: Int(first), high: Int(last), zeros }
}

// All the words that end in these zeros.
pub fn Range.multiples(width: Width, zeros: Zeros) -> Range {
  claim every word: Int {
    if width.has(word) and word.trailing_zeros() >= zeros { result.has(word) }
  }

  aligned(width.min, width.max, zeros) else panic("0 is one of them")
}

pub fn Range.constant(self) -> Int? {
  if @low == @high { @low } else { none }
}

pub fn Range.join(self, other: Range) -> Range {
  claim every word: Int {
    if @has(word) or other.has(word) { result.has(word) }
  }

  Range { low: min(@low, other.low), high: max(@high, other.high), zeros: min(@zeros, other.zeros) }
}

// Like `join`, but a bound that moves goes all the way, so that a loop's analysis soon ends.
pub fn Range.widen(self, width: Width, other: Range) -> Range {
  claim every word: Int {
    if width.has(word) and (@has(word) or other.has(word)) { result.has(word) }
  }

  widest = Range.multiples(width, min(@zeros, other.zeros))
  Range {
    low: if other.low < @low { widest.low } else { @low },
    high: if other.high > @high { widest.high } else { @high },
    zeros: widest.zeros,
  }
}

// Keeps the words for which `word comparison other` may hold. Returns none if there aren't any.
pub fn Range.narrow(self, comparison: Comparison, other: Range) -> Range? {
  claim every left: Int, right: Int {
    if @has(left) and other.has(right) and comparison.holds(left, right) {
      result is some(narrowed) and narrowed.has(left)
    }
  }

  var low = i128(@low), high = i128(@high)
  match comparison {
    :eq => (low, high) = (max(low, other.low), min(high, other.high))
    :ne => if other.constant() is some(excluded) {
      if low == excluded { low += 1 }
      if high == excluded { high -= 1 }
    }
    :lt => high = min(high, i128(other.high) - 1)
    :le => high = min(high, other.high)
    :gt => low = max(low, i128(other.low) + 1)
    :ge => low = max(low, other.low)
  }

  aligned(low, high, @zeros)
}

// The words that another range has too. If there are none, the word is never computed, and the
// other range is as true of it as this one.
pub fn Range.within(self, other: Range) -> Range {
  claim every word: Int {
    if @has(word) and other.has(word) { result.has(word) }
  }

  aligned(max(@low, other.low), min(@high, other.high), max(@zeros, other.zeros)) else other
}

// Returns the answer to a comparison, if it's the same for all the words of both ranges.
pub fn decide(comparison: Comparison, left: Range, right: Range) -> Bool? {
  claim every a: Int, b: Int {
    if left.has(a) and right.has(b) and result is some(answer) { answer == comparison.holds(a, b) }
  }

  if left.narrow(comparison, right) is none { return false }
  if left.narrow(comparison.negated(), right) is none { return true }
  none
}

// The range of an operation's result, when it has one.
pub fn apply(op: Op, width: Width, left: Range, right: Range) -> Range {
  // No operation has a result that its range leaves out.
  claim every a: Int, b: Int {
    if width.has(a) and width.has(b) and left.has(a) and right.has(b) {
      result.has(width.word_for(op.exact(width, a, b)))
    }
  } by {
    if left.low >= 0 and right.low > 0 { quotient_bounds(left, right, a, b) }
    word.product_wraps(width, a, 1 << b.floor_mod(width.bits))
    word.machine_arithmetic_wraps(width, 1, b)
  }

  if left.constant() is some(a) and right.constant() is some(b) {
    if op.apply(width, a, b) is some(word) { return Range.exactly(word) }
  }

  match op {
    :add => sum(width, left, right)
    :sub => difference(width, left, right)
    :mul => product(width, left, right)
    :div | :udiv if left.low >= 0 and right.low > 0 and right.high > 0 => {
      Range { low: left.low / right.high, high: left.high / right.low }
    }
    :rem if right.low > 0 and right.high > 0 => {
      Range { low: if left.low >= 0 { 0 } else { 1 - right.high }, high: right.high - 1 }
    }
    :bit_and => masked(width, left, right)
    :shl if right.constant() is some(distance) => {
      product(width, left, Range.exactly(width.wrap(1 <<% distance.floor_mod(width.bits))))
    }
    :shr if right.constant() is some(distance) => {
      shifted_right(width, left, distance.floor_mod(width.bits))
    }
    else => Range.full(width)
  }
}

// The range of a word that's added to itself. That's even, which a sum of two may not be.
pub fn doubled(width: Width, range: Range) -> Range {
  claim every a: Int {
    if width.has(a) and range.has(a) { result.has(width.word_for(a + a)) }
  }

  apply(:mul, width, range, Range.exactly(2))
}

// The range of a word whose exact value, before it wraps, is from `low` to `high`.
fn wrapped(width: Width, low: i128, high: i128, zeros: Zeros) -> Range {
  if width.has(low) and width.has(high) { return Range { low: Int(low), high: Int(high), zeros } }
  Range.multiples(width, zeros)
}

fn sum(width: Width, left: Range, right: Range) -> Range {
  claim every a: Int, b: Int {
    if left.has(a) and right.has(b) { result.has(width.word_for(a + b)) }
  } by {
    sum_keeps_zeros(a, b, min(left.zeros, right.zeros))
    wrapped_word(width, a + b, min(left.zeros, right.zeros))
  }

  zeros = min(left.zeros, right.zeros)
  wrapped(width, i128(left.low) + right.low, i128(left.high) + right.high, zeros)
}

fn difference(width: Width, left: Range, right: Range) -> Range {
  claim every a: Int, b: Int {
    if left.has(a) and right.has(b) { result.has(width.word_for(a - b)) }
  } by {
    sum_keeps_zeros(a, b, min(left.zeros, right.zeros))
    wrapped_word(width, a - b, min(left.zeros, right.zeros))
  }

  zeros = min(left.zeros, right.zeros)
  wrapped(width, i128(left.low) - right.high, i128(left.high) - right.low, zeros)
}

fn product(width: Width, left: Range, right: Range) -> Range {
  claim every a: Int, b: Int {
    if left.has(a) and right.has(b) { result.has(width.word_for(a * b)) }
  } by {
    scaled_bounds(left.low, a, left.high, b)
    scaled_bounds(right.low, b, right.high, left.low)
    scaled_bounds(right.low, b, right.high, left.high)
    product_adds_zeros(a, b, left.zeros, right.zeros)
    wrapped_word(width, a * b, min(left.zeros + right.zeros, 64))
  }

  (a, b) = (i128(left.low) * right.low, i128(left.low) * right.high)
  (c, d) = (i128(left.high) * right.low, i128(left.high) * right.high)
  zeros = min(left.zeros + right.zeros, 64)
  wrapped(width, min(min(a, b), min(c, d)), max(max(a, b), max(c, d)), zeros)
}

fn masked(width: Width, left: Range, right: Range) -> Range {
  claim every a: Int, b: Int {
    if width.has(a) and width.has(b) and left.has(a) and right.has(b) {
      width.has(a & b) and result.has(a & b)
    }
  } by {
    mask_facts(width, a, b)
  }

  var low = width.min, high = width.max
  if left.low >= 0 { (low, high) = (0, left.high) }
  if right.low >= 0 { (low, high) = (0, min(high, right.high)) }
  aligned(low, high, max(left.zeros, right.zeros)) else panic("0 is one of them")
}

fn shifted_right(width: Width, range: Range, distance: Int) -> Range {
  require 0 <= distance < width.bits
  claim every a: Int {
    if width.has(a) and range.has(a) {
      result.has(width.word_for(width.magnitude(a) / (1 << distance)))
    }
  }

  if distance == 0 { return range }
  if range.low >= 0 {
    return Range { low: range.low >> distance, high: range.high >> distance }
  }

  Range { low: 0, high: width.max >> (distance - 1) }
}

// The same rule, in terms of the machine's own operation.
pub proof fn apply_is_sound(op: Op, width: Width, left: Range, right: Range, a: Int, b: Int) {
  require width.has(a), width.has(b), left.has(a), right.has(b)
  claim if op.apply(width, a, b) is some(word) { apply(op, width, left, right).has(word) }
}

// Why the arithmetic on ranges never leaves a result out.
part of range

pub proof fn zeros_are_a_factor(word: Int, zeros: Int) {
  require Width.i64.min <= word <= Width.i64.max, 0 <= zeros <= 64
  claim (word.trailing_zeros() >= zeros) == (word % (1 << zeros) == 0)
}

// Returns `number` over 2^zeros.
spec fn cofactor(number: Int, zeros: Int) -> Int {
  opaque

  require 0 <= zeros
  claim if number % (1 << zeros) == 0 { number == result * (1 << zeros) }

  number / (1 << zeros)
}

proof fn multiple_has_factor(times: Int, zeros: Int, fewer: Int) {
  require 0 <= fewer <= zeros
  claim (times * (1 << zeros)) % (1 << fewer) == 0
}

proof fn rounding_passes_no_multiple(multiple: Int, bound: Int, unit: Int) {
  require unit > 0, multiple % unit == 0, multiple <= bound
  claim multiple <= bound - bound.floor_mod(unit)
}

pub proof fn wrapping_keeps_zeros(width: Width, exact: Int, zeros: Int) {
  require 0 <= zeros <= 64, exact % (1 << zeros) == 0
  claim width.word_for(exact) % (1 << zeros) == 0

  if zeros >= width.bits {
    multiple_has_factor(cofactor(exact, zeros), zeros, width.bits)
  } else {
    multiple_has_factor(width.laps(exact), width.bits, zeros)
  }
}

proof fn wrapped_word(width: Width, exact: Int, zeros: Int) {
  require 0 <= zeros <= 64, exact % (1 << zeros) == 0
  claim width.word_for(exact).trailing_zeros() >= zeros
  claim Range.multiples(width, zeros).has(width.word_for(exact))

  wrapping_keeps_zeros(width, exact, zeros)
  zeros_are_a_factor(width.word_for(exact), zeros)
}

proof fn sum_keeps_zeros(a: Int, b: Int, zeros: Int) {
  require Width.i64.min <= a <= Width.i64.max, Width.i64.min <= b <= Width.i64.max
  require 0 <= zeros <= 64, a.trailing_zeros() >= zeros, b.trailing_zeros() >= zeros
  claim (a + b) % (1 << zeros) == 0 and (a - b) % (1 << zeros) == 0
}

pub proof fn steps_keep_zeros(start: Int, step: Int, passes: Int, word: Int, zeros: Int) {
  require Width.i64.min <= start <= Width.i64.max, Width.i64.min <= step <= Width.i64.max
  require word == start + passes * step, Width.i64.min <= word <= Width.i64.max
  require 0 <= zeros <= 64, start.trailing_zeros() >= zeros, step.trailing_zeros() >= zeros
  claim word.trailing_zeros() >= zeros

  zeros_are_a_factor(start, zeros)
  zeros_are_a_factor(step, zeros)
  multiple_has_factor(cofactor(start, zeros) + passes * cofactor(step, zeros), zeros, zeros)
  zeros_are_a_factor(word, zeros)
}

proof fn product_adds_zeros(a: Int, b: Int, left: Int, right: Int) {
  require Width.i64.min <= a <= Width.i64.max, Width.i64.min <= b <= Width.i64.max
  require 0 <= left <= a.trailing_zeros(), 0 <= right <= b.trailing_zeros()
  claim (a * b) % (1 << min(left + right, 64)) == 0

  zeros_are_a_factor(a, left)
  zeros_are_a_factor(b, right)
  (x, y) = (cofactor(a, left), cofactor(b, right))
  multiple_has_factor(x * y, left + right, min(left + right, 64))
}

proof fn scaled_bounds(low: Int, a: Int, high: Int, factor: Int) {
  require low <= a <= high
  claim min(low * factor, high * factor) <= a * factor <= max(low * factor, high * factor)
}

proof fn mask_facts(width: Width, a: Int, b: Int) {
  require width.min <= a <= width.max, width.min <= b <= width.max
  claim width.min <= a & b <= width.max
  claim (a & b).trailing_zeros() >= max(a.trailing_zeros(), b.trailing_zeros())
  claim if a >= 0 { 0 <= a & b <= a }
  claim if b >= 0 { 0 <= a & b <= b }
}

proof fn quotient_bounds(left: Range, right: Range, a: Int, b: Int) {
  require 0 <= left.low <= a <= left.high, 0 < right.low <= b <= right.high
  claim 0 <= left.low / right.high <= a / b <= left.high / right.low and a / b <= a
}

pub proof fn decision_holds(comparison: Comparison, left: Range, right: Range, a: Int, b: Int) {
  require left.has(a), right.has(b)
  claim if decide(comparison, left, right) is some(answer) { answer == comparison.holds(a, b) }
}

pub proof fn narrowing_keeps(range: Range, comparison: Comparison, other: Range, a: Int, b: Int) {
  require Width.i64.min <= a <= Width.i64.max, Width.i64.min <= b <= Width.i64.max
  require range.has(a), other.has(b), comparison.holds(a, b)
  claim range.narrow(comparison, other) is some(narrowed) and narrowed.has(a)
}

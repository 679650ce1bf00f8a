// The laws of arithmetic that wraps.
part of word

// How many times a number wraps around on the way to its word.
pub spec fn Width.laps(self, exact: Int) -> Int {
  opaque

  claim exact == @word_for(exact) + result * @modulus() by { unfold @word_for(exact) }

  (exact - @min).floor_div(@modulus())
}

pub proof fn laps_are_lost(width: Width, exact: Int, laps: Int) {
  claim width.word_for(exact + laps * width.modulus()) == width.word_for(exact)
}

// It makes no difference to a sum or a difference whether its terms have wrapped already.
pub proof fn sum_wraps(width: Width, a: Int, b: Int) {
  claim width.word_for(width.word_for(a) + b) == width.word_for(a + b)
  claim width.word_for(a + width.word_for(b)) == width.word_for(a + b)
  claim width.word_for(width.word_for(a) + width.word_for(b)) == width.word_for(a + b)

  laps_are_lost(width, width.word_for(a) + b, width.laps(a))
}

pub proof fn difference_wraps(width: Width, a: Int, b: Int) {
  claim width.word_for(width.word_for(a) - b) == width.word_for(a - b)
  claim width.word_for(a - width.word_for(b)) == width.word_for(a - b)
  claim width.word_for(width.word_for(a) - width.word_for(b)) == width.word_for(a - b)

  laps_are_lost(width, width.word_for(a) - b, width.laps(a))
  laps_are_lost(width, a - b, width.laps(b))
}

proof fn factor_wraps(width: Width, a: Int, b: Int) {
  claim width.word_for(width.word_for(a) * b) == width.word_for(a * b)

  multiply_both_sides(a, width.word_for(a) + width.laps(a) * width.modulus(), b)
  laps_are_lost(width, width.word_for(a) * b, width.laps(a) * b)
}

pub proof fn product_wraps(width: Width, a: Int, b: Int) {
  claim width.word_for(width.word_for(a) * b) == width.word_for(a * b)
  claim width.word_for(a * width.word_for(b)) == width.word_for(a * b)
  claim width.word_for(width.word_for(a) * width.word_for(b)) == width.word_for(a * b)

  factor_wraps(width, a, b)
}

pub proof fn regroups(width: Width, a: Int, b: Int, c: Int) {
  claim width.word_for(width.word_for(a + b) + c) == width.word_for(a + width.word_for(b + c))
  claim width.word_for(width.word_for(a * b) * c) == width.word_for(a * width.word_for(b * c))

  sum_wraps(width, a + b, c)
  sum_wraps(width, a, b + c)
  product_wraps(width, a * b, c)
}

// Multiplying by an inverse divides a multiple exactly, even if that has wrapped.
pub proof fn inverse_divides(width: Width, quotient: Int, divisor: Int, inverse: Int) {
  require width.word_for(divisor * inverse) == 1
  claim width.word_for(width.word_for(quotient * divisor) * inverse) == width.word_for(quotient)

  product_wraps(width, quotient, divisor * inverse)
}

// Wrapping at 64 bits first makes no difference to any width.
pub proof fn wraps_twice(width: Width, exact: Int) {
  claim width.word_for(Width.i64.word_for(exact)) == width.word_for(exact)

  spec ratio = match width {
    :i8 => 1 << 56
    :i16 => 1 << 48
    :i32 => 1 << 32
    :i64 => 1
  }

  laps_are_lost(width, Width.i64.word_for(exact), Width.i64.laps(exact) * ratio)
}

pub proof fn int_arithmetic_wraps(a: Int, b: Int) {
  require Width.i64.min <= a <= Width.i64.max, Width.i64.min <= b <= Width.i64.max
  claim a +% b == Width.i64.word_for(a + b)
  claim a -% b == Width.i64.word_for(a - b)
  claim a *% b == Width.i64.word_for(a * b)
}

pub proof fn int_shift_wraps(a: Int, distance: Int) {
  require Width.i64.min <= a <= Width.i64.max, 0 <= distance < 64
  claim a <<% distance == Width.i64.word_for(a * (1 << distance))
}

pub proof fn machine_arithmetic_wraps(width: Width, a: Int, b: Int) {
  require Width.i64.min <= a <= Width.i64.max, Width.i64.min <= b <= Width.i64.max
  claim width.word_for(a +% b) == width.word_for(a + b)
  claim width.word_for(a -% b) == width.word_for(a - b)
  claim width.word_for(0 -% a) == width.word_for(-a)
  claim width.word_for(a *% b) == width.word_for(a * b)
  claim width.word_for(a <<% b.floor_mod(width.bits))
    == width.word_for(a * (1 << b.floor_mod(width.bits)))

  int_arithmetic_wraps(a, b)
  int_shift_wraps(a, b.floor_mod(width.bits))
  wraps_twice(width, a + b)
}

pub proof fn unsigned_wraps(width: Width, number: u64) {
  claim width.word_for(Int.wrap(number)) == width.word_for(number)
}

pub proof fn unsigned_shift(width: Width, number: u64, distance: Int) {
  require 0 <= distance < 64
  claim number >> distance == number / (1 << distance)
  claim width.word_for(Int.wrap(number >> distance)) == width.word_for(number >> distance)
}

// After this many of Newton's steps, an inverse is right up to multiples of this.
spec fn newton_unit(round: Int) -> Int {
  match round {
    0 => 1 << 2
    1 => 1 << 4
    2 => 1 << 8
    3 => 1 << 16
    4 => 1 << 32
    else => 1 << 64
  }
}

// A step squares the error.
proof fn newton_step(odd: Int, inverse: Int, round: Int) {
  require Width.i64.min <= odd <= Width.i64.max, Width.i64.min <= inverse <= Width.i64.max
  require 0 <= round < 5, (1 - odd * inverse) % newton_unit(round) == 0
  claim (1 - odd * (inverse *% (2 -% odd *% inverse))) % newton_unit(round + 1) == 0

  (width, error) = (Width.i64, 1 - odd * inverse)
  (exact, next) = (inverse * (2 - odd * inverse), inverse *% (2 -% odd *% inverse))

  // The new error is the square of the old one, apart from what wrapping lost.
  prove 1 - odd * next == error * error + (1 << 64) * (odd * width.laps(exact))

  unit = newton_unit(round)
  times = error / unit
  multiply_both_sides(error, times * unit, error)
  multiply_both_sides(error, times * unit, times * unit)
  prove error * error == times * times * newton_unit(round + 1)
}

proof fn inverse_wraps(width: Width, odd: Int, inverse: Int) {
  require (1 - odd * inverse) % (1 << 64) == 0
  claim width.word_for(odd * width.word_for(inverse)) == 1

  wraps_twice(width, odd * inverse)
  product_wraps(width, odd, inverse)
}

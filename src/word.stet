// The machine's arithmetic. A word is kept in an Int, sign-extended from its function's width.
part proofs/word

pub table Width | bits: Bits | min: Int               | max: Int {
  i8            | 8          | -0x80                  | 0x7f
  i16           | 16         | -0x8000                | 0x7fff
  i32           | 32         | -0x8000_0000           | 0x7fff_ffff
  i64           | 64         | -0x8000_0000_0000_0000 | 0x7fff_ffff_ffff_ffff
}

pub type Bits = Int where 8 <= it <= 64

pub fn Width.has(self, number: i128) -> Bool { @min <= number <= @max }

// How many words there are.
pub spec fn Width.modulus(self) -> Int {
  opaque

  claim result == @max - @min + 1 and result == 2 * (@max + 1) and result >= 256

  1 << @bits
}

// The word that an exact number wraps around to.
pub spec fn Width.word_for(self, exact: Int) -> Int {
  opaque

  claim @min <= result <= @max
  claim if @min <= exact <= @max { result == exact }
  claim if @max < exact <= @max + @modulus() { result == exact - @modulus() }
  claim if @min - @modulus() <= exact < @min { result == exact + @modulus() }

  (exact - @min).floor_mod(@modulus()) + @min
}

// What a word stands for when it's read as unsigned.
pub spec fn Width.magnitude(self, word: Int) -> Int {
  if word < 0 { word + @modulus() } else { word }
}

// Keeps the low bits of a number.
pub inline fn Width.wrap(self, number: Int) -> Int {
  claim @has(result)
  claim (result - number) % (1 << @bits) == 0
  claim result == @word_for(number)

  spare_bits = 64 - @bits
  (number <<% spare_bits) >> spare_bits
}

// Reads the same bits as a number that isn't negative.
pub inline fn Width.unsigned(self, word: Int) -> u64 {
  claim result == @magnitude(@word_for(word))

  u64.wrap(word) & (u64.max_value() >> (64 - @bits))
}

// Returns the word that gives 1 when it's multiplied by `odd`. Multiplying by it divides any
// multiple of `odd` exactly, even one that has wrapped around.
pub fn Width.inverse(self, odd: Int) -> Int {
  require odd % 2 != 0
  claim @has(result) and @word_for(odd * result) == 1

  // An odd number is its own inverse in the lowest 3 bits, and each Newton step doubles that.
  var inverse = odd
  for _round in 0..5 {
    // Two right bits are enough to start from, since they come to 64.
    invariant (1 - odd * inverse) % newton_unit(_round) == 0

    proof newton_step(odd, inverse, _round)
    inverse = inverse *% (2 -% odd *% inverse)
  }

  proof inverse_wraps(self, odd, inverse)
  @wrap(inverse)
}

pub table Op | mnemonic: Str | can_trap: Bool {
  add        | "add"         | false
  sub        | "sub"         | false
  mul        | "mul"         | false
  div        | "div"         | true
  rem        | "rem"         | true
  udiv       | "udiv"        | true
  bit_and    | "and"         | false
  bit_or     | "or"          | false
  bit_xor    | "xor"         | false
  shl        | "shl"         | false
  shr        | "shr"         | false
}

// What an operation makes of two words, before that wraps. A division by zero has no result, and
// its 0 is only here so that proofs needn't make a case of it.
pub spec fn Op.exact(self, width: Width, left: Int, right: Int) -> Int {
  match self {
    :add => left + right
    :sub => left - right
    :mul => left * right
    :div => if right == 0 { 0 } else { left / right }
    :rem => if right == 0 { 0 } else { left % right }
    :udiv => if width.magnitude(right) <= 0 {
      0
    } else {
      width.magnitude(left) / width.magnitude(right)
    }
    :bit_and => left & right
    :bit_or => left | right
    :bit_xor => left ^ right
    :shl => left * (1 << right.floor_mod(width.bits))
    :shr => width.magnitude(left) / (1 << right.floor_mod(width.bits))
  }
}

// Returns none for a division by zero.
pub inline fn Op.apply(self, width: Width, left: Int, right: Int) -> Int? {
  claim (result is none) == (@can_trap and right == 0)
  claim if width.has(left) and width.has(right) and result is some(word) {
    word == width.word_for(@exact(width, left, right))
  } by {
    if right != 0 and width.has(right) {
      unsigned_wraps(width, width.unsigned(left) / width.unsigned(right))
    }

    unsigned_shift(width, width.unsigned(left), right.floor_mod(width.bits))
  }

  proof machine_arithmetic_wraps(width, left, right)
  if @can_trap and right == 0 { return none }
  width.wrap(match self {
    :add => left +% right
    :sub => left -% right
    :mul => left *% right
    :div => if right == -1 { 0 -% left } else { left / right }
    :rem => if right == -1 { 0 } else { left % right }
    :udiv => Int.wrap(width.unsigned(left) / width.unsigned(right))
    :bit_and => left & right
    :bit_or => left | right
    :bit_xor => left ^ right
    :shl => left <<% right.floor_mod(width.bits)
    :shr => Int.wrap(width.unsigned(left) >> right.floor_mod(width.bits))
  })
}

// Comparisons are signed.
pub table Comparison | symbol: Str {
  eq                 | "=="
  ne                 | "!="
  lt                 | "<"
  le                 | "<="
  gt                 | ">"
  ge                 | ">="
}

pub inline fn Comparison.holds(self, left: Int, right: Int) -> Bool {
  match self {
    :eq => left == right
    :ne => left != right
    :lt => left < right
    :le => left <= right
    :gt => left > right
    :ge => left >= right
  }
}

pub fn Comparison.negated(self) -> Comparison {
  claim every left: Int, right: Int { result.holds(left, right) != @holds(left, right) }

  match self {
    :eq => :ne
    :ne => :eq
    :lt => :ge
    :le => :gt
    :gt => :le
    :ge => :lt
  }
}

// The same comparison, for operands that have changed places.
pub fn Comparison.swapped(self) -> Comparison {
  claim every left: Int, right: Int { result.holds(right, left) == @holds(left, right) }

  match self {
    :eq | :ne => self
    :lt => :gt
    :le => :ge
    :gt => :lt
    :ge => :le
  }
}

// The machine's arithmetic. A word is kept in an Int, sign-extended from its function's width.

pub table Width | bits: Bits | min: Int               | max: Int {
  i8            | 8          | -0x80                  | 0x7f
  i16           | 16         | -0x8000                | 0x7fff
  i32           | 32         | -0x8000_0000           | 0x7fff_ffff
  i64           | 64         | -0x8000_0000_0000_0000 | 0x7fff_ffff_ffff_ffff
}

pub type Bits = Int where 8 <= it <= 64

pub fn Width.has(self, number: i128) -> Bool { @min <= number <= @max }

// Keeps the low bits of a number.
pub inline fn Width.wrap(self, number: Int) -> Int {
  claim @has(result)
  claim (result - number) % (1 << @bits) == 0

  spare_bits = 64 - @bits
  (number <<% spare_bits) >> spare_bits
}

// Reads the same bits as a number that isn't negative.
pub inline fn Width.unsigned(self, word: Int) -> u64 {
  u64.wrap(word) & (u64.max_value() >> (64 - @bits))
}

// Returns the word that gives 1 when it's multiplied by `odd`. Multiplying by it divides any
// multiple of `odd` exactly, even one that has wrapped around.
pub fn Width.inverse(self, odd: Int) -> Int {
  require odd % 2 != 0

  // An odd number is its own inverse in the lowest 3 bits, and each Newton step doubles that.
  var inverse = odd
  for _ in 0..5 { inverse = inverse *% (2 -% odd *% inverse) }
  @wrap(inverse)
}

pub table Op | mnemonic: Str | can_trap: Bool {
  add        | "add"         | false
  sub        | "sub"         | false
  mul        | "mul"         | false
  div        | "div"         | true
  rem        | "rem"         | true
  udiv       | "udiv"        | true
  bit_and    | "and"         | false
  bit_or     | "or"          | false
  bit_xor    | "xor"         | false
  shl        | "shl"         | false
  shr        | "shr"         | false
}

// Returns none for a division by zero.
pub inline fn Op.apply(self, width: Width, left: Int, right: Int) -> Int? {
  claim (result is none) == (@can_trap and right == 0)

  if @can_trap and right == 0 { return none }
  width.wrap(match self {
    :add => left +% right
    :sub => left -% right
    :mul => left *% right
    :div => if right == -1 { 0 -% left } else { left / right }
    :rem => if right == -1 { 0 } else { left % right }
    :udiv => Int.wrap(width.unsigned(left) / width.unsigned(right))
    :bit_and => left & right
    :bit_or => left | right
    :bit_xor => left ^ right
    :shl => left <<% right.floor_mod(width.bits)
    :shr => Int.wrap(width.unsigned(left) >> right.floor_mod(width.bits))
  })
}

// Comparisons are signed.
pub table Comparison | symbol: Str {
  eq                 | "=="
  ne                 | "!="
  lt                 | "<"
  le                 | "<="
  gt                 | ">"
  ge                 | ">="
}

pub inline fn Comparison.holds(self, left: Int, right: Int) -> Bool {
  match self {
    :eq => left == right
    :ne => left != right
    :lt => left < right
    :le => left <= right
    :gt => left > right
    :ge => left >= right
  }
}

pub fn Comparison.negated(self) -> Comparison {
  claim every left: Int, right: Int { result.holds(left, right) != @holds(left, right) }

  match self {
    :eq => :ne
    :ne => :eq
    :lt => :ge
    :le => :gt
    :gt => :le
    :ge => :lt
  }
}

// The same comparison, for operands that have changed places.
pub fn Comparison.swapped(self) -> Comparison {
  claim every left: Int, right: Int { result.holds(right, left) == @holds(left, right) }

  match self {
    :eq | :ne => self
    :lt => :gt
    :le => :ge
    :gt => :lt
    :ge => :le
  }
}

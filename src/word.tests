import ./fuzz { Fuzzer }
import ./plain

expect Op.add.apply(:i8, 127, 1) == -128
expect Op.sub.apply(:i16, -32768, 1) == 32767
expect Op.mul.apply(:i32, 65536, 65536) == 0
expect Op.add.apply(:i64, Int.max_value(), 1) == Int.min_value()

test "division rounds toward zero, wraps, and traps only on zero" {
  expect Op.div.apply(:i8, -7, 2) == -3 and Op.rem.apply(:i8, -7, 2) == -1
  expect Op.udiv.apply(:i8, -2, 2) == 127 and Op.udiv.apply(:i8, 100, -1) == 0
  width = each(Width.all)
  expect Op.div.apply(width, width.min, -1) == width.min
  expect Op.rem.apply(width, width.min, -1) == 0
  expect each(Op.div, Op.rem, Op.udiv).apply(width, 1, 0) is none
}

test "shifts fill with zeros, and take their distance modulo the width" {
  expect Op.shr.apply(:i8, -1, 1) == 127 and Op.shr.apply(:i64, -1, 63) == 1
  expect Op.shl.apply(:i8, 1, 7) == -128 and Op.shl.apply(:i8, 1, 9) == 2
  expect Op.shl.apply(:i8, 1, -1) == -128 and Op.shr.apply(:i32, -1, 32) == -1
}

expect Op.bit_and.apply(:i8, 12, 10) == 8 and Op.bit_or.apply(:i8, 12, 10) == 14
expect Op.bit_xor.apply(:i8, 12, -1) == -13

test "an odd number times its inverse is 1" (width: Width, number: Int) {
  odd = width.wrap(number | 1)
  expect Op.mul.apply(width, odd, width.inverse(odd)) == 1
}

test "each operation agrees with exact arithmetic" (seed: Int, width: Width) {
  var fuzzer = Fuzzer.new(seed, width)
  (left, right) = (fuzzer.word(), fuzzer.word())
  for op in Op.all {
    expect op.apply(width, left, right) == plain.compute(op, width.bits, left, right)
  }
}

import ./fuzz { Fuzzer }
import ./plain

fn between(low: Int, high: Int) -> Range { Range { low, high } }

test "a result has tight bounds, unless it may wrap" {
  expect apply(:add, :i8, between(0, 100), between(1, 27)) == between(1, 127)
  expect apply(:add, :i8, between(0, 100), between(1, 28)) == Range.full(:i8)
  expect apply(:mul, :i8, between(-3, 2), between(-5, 4)) == between(-12, 15)
  expect apply(:bit_and, :i8, Range.full(:i8), Range.exactly(15)) == between(0, 15)
  expect apply(:rem, :i8, Range.full(:i8), Range.exactly(10)) == between(-9, 9)
  expect apply(:shr, :i8, Range.full(:i8), Range.exactly(2)) == between(0, 63)
}

test "a doubled word is even, however it wraps" {
  even = Range { low: -128, high: 126, zeros: 1 }
  expect apply(:mul, :i8, Range.full(:i8), Range.exactly(2)) == even
  expect apply(:shl, :i8, Range.full(:i8), Range.exactly(1)) == even
}

test "a comparison narrows a range, or rules it out" {
  expect between(0, 9).narrow(:lt, between(3, 5)) == between(0, 4)
  expect between(0, 9).narrow(:ne, Range.exactly(0)) == between(1, 9)
  expect Range.full(:i64).narrow(:gt, Range.exactly(Int.max_value())) is none
  expect decide(:le, between(0, 3), between(3, 5)) == true
  expect decide(:lt, between(0, 3), between(3, 5)) is none
}

test "a result is in its range" (seed: Int, width: Width) {
  var fuzzer = Fuzzer.new(seed, width)
  for round in 0..50 {
    (a, b) = (fuzzer.word(), fuzzer.word())
    left = Range.exactly(a).join(Range.exactly(fuzzer.word()))
    right = Range.exactly(b).join(Range.exactly(if round % 2 == 0 { b } else { fuzzer.word() }))
    for op in Op.all {
      if plain.compute(op, width.bits, a, b) is some(word) {
        expect apply(op, width, left, right).has(word)
      }
    }
  }
}

// A bound that the range itself rules out would end up in a warning, as a value that can't occur.
test "however a range is made, it has its own bounds" (seed: Int, width: Width) {
  var fuzzer = Fuzzer.new(seed, width), made: List<Range> = [Range.full(width)]
  for _ in 0..200 {
    (left, right) = (made[fuzzer.below(made.size)], made[fuzzer.below(made.size)])
    range = match fuzzer.below(8) {
      0 => Range.exactly(width.wrap(fuzzer.word() <<% fuzzer.below(width.bits)))
      1 => left.join(right)
      2 => left.widen(width, right)
      3 => left.narrow(Comparison.all[fuzzer.below(6)], right) else continue
      else => apply(Op.all[fuzzer.below(Op.all.size)], width, left, right)
    }

    expect range.has(range.low) and range.has(range.high)
    made.push(range)
  }
}

test "every 8-bit result is in its range" {
  set_time_limit(120s)
  op = each(Op.all)
  ranges = [
    Range.full(:i8),
    Range { low: -128, high: 127, zeros: 1 },
    Range { low: -100, high: 127, zeros: 4 },
    between(-128, -120),
    between(-9, -1),
    between(-3, 11),
    between(0, 11),
    between(1, 12),
    between(116, 127),
  ] + [-128, -1, 0, 1, 3, 7, 8, 127].map(word => Range.exactly(word))
  words = List.filled_by(256, i => i - 128)
  for left in ranges {
    for right in ranges {
      result = apply(op, :i8, left, right)
      right_words = words.filter(b => right.has(b))
      for a in words.filter(a => left.has(a)) {
        for b in right_words {
          if plain.compute(op, 8, a, b) is some(word) { expect result.has(word) }
        }
      }
    }
  }
}

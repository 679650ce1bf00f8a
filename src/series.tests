import ./fuzz { Fuzzer }
import ./graph
import ./range { Range }
import ./word { Width }

// With a constant count, the graph folds the whole formula.
fn value_at(edit words: Graph, series: Series, count: Int) -> Int {
  words.constant(series.at(edit words, words.number(count))) else panic("every term is a number")
}

fn random_series(edit fuzzer: Fuzzer, edit words: Graph) -> Series {
  terms = List.filled_by(1 + fuzzer.below(5), _ => words.number(fuzzer.word()))
  Series.new(words, terms)
}

test "every 8-bit count has the binomials of Pascal's triangle" {
  var words = Graph.new(:i8), row = List.filled(21, u8(0))
  row[0] = 1
  formulas = binomials(edit words, words.input(0, Range.full(:i8)), 20)
  for n in 0..256 {
    values = graph.evaluate(words, [i8.wrap(n)])
    for j, formula in formulas { expect values[formula] == Int(i8.wrap(row[j])) }
    for j in reverse 1..row.size { row[j] = row[j] +% row[j - 1] }
  }
}

// These two rules define the binomials, and can be tried at counts that no loop could reach.
test "the binomials start at 0, and follow Pascal's rule" (seed: Int, width: Width) {
  var fuzzer = Fuzzer.new(seed, width), words = Graph.new(width)
  n = fuzzer.word()
  zero = words.number(0)
  expect binomials(edit words, zero, 12)[1..].all(binomial => binomial == zero)
  if n == -1 { return }  // This is the largest count.
  row = binomials(edit words, words.number(n), 12)
  next_row = binomials(edit words, words.number(n +% 1), 12)
  for j in 1..=12 { expect next_row[j] == words.binary(:add, row[j], row[j - 1]) }
}

test "arithmetic on series is arithmetic on their values" (seed: Int, width: Width) {
  var fuzzer = Fuzzer.new(seed, width), words = Graph.new(width)
  (left, right) = (random_series(edit fuzzer, edit words), random_series(edit fuzzer, edit words))
  count = fuzzer.word()
  (a, b) = (value_at(edit words, left, count), value_at(edit words, right, count))
  for op in [Op.add, Op.sub, Op.mul] {
    result = apply(edit words, op, left, right) else panic("the degrees are small")
    expect value_at(edit words, result, count) == op.apply(width, a, b)
  }

  if count != -1 {
    expect value_at(edit words, left.delayed(edit words), count +% 1) == a
  }
}

test "products stop at the largest degree" {
  var words = Graph.new(:i64)
  var power = Series { terms: [words.number(0), words.number(1)] }
  for _ in 0..6 {
    power = apply(edit words, :mul, power, power) else panic("the degree is at most 64")
  }

  expect value_at(edit words, power, 3) == 8733086111712066817  // This is 3^64, wrapped.
  expect apply(edit words, :mul, power, power) is none
}

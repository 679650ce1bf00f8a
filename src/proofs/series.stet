// Why the code for a binomial is exact, even when its products wrap.
part of series

pub proof fn choose_one(n: Int) {
  about choose(n, 1)

  require n >= 0

  claim choose(n, 1) == n
}

proof fn next_binomial(n: Int, j: Int) {
  require n >= 0, j >= 0
  decreases n
  claim choose(n, j + 1) * (j + 1) == choose(n, j) * (n - j)

  if n > 0 and j > 0 {
    next_binomial(n - 1, j)
    next_binomial(n - 1, j - 1)
  }
}

spec fn largest_odd(n: Int) -> Int {
  if n % 2 == 0 { n - 1 } else { n }
}

// The product of `count` numbers that go from `first` by `step`.
spec fn run_product(first: Int, step: Int, count: Int) -> Int {
  if count <= 0 {
    1
  } else {
    run_product(first, step, count - 1) * (first + step * (count - 1))
  }
}

// The step of `halving`, with a letter for each product.
proof fn halving_step(c0: Int, c1: Int, c2: Int, h0: Int, h1: Int, d: Int, f: Int, n: Int, m: Int) {
  require n >= 0, m >= 0, c0 * d == h0 * f
  require c1 * (2 * m + 1) == c0 * (n - 2 * m), c2 * (2 * m + 2) == c1 * (n - 2 * m - 1)
  require h1 * (m + 1) == h0 * (n / 2 - m)
  claim c2 * (d * (1 + 2 * m)) == h1 * (f * (largest_odd(n) - 2 * m))

  (even, odd) = (n / 2 - m, largest_odd(n) - 2 * m)

  // Of the two new factors, one is even, and its 2 cancels against 2 * m + 2.
  prove (n - 2 * m) * (n - 2 * m - 1) == 2 * even * odd
  multiply_both_sides(c2 * (2 * m + 2), c1 * (n - 2 * m - 1), d * (2 * m + 1))
  multiply_both_sides((n - 2 * m) * (n - 2 * m - 1), 2 * even * odd, c0 * d)
  multiply_both_sides(c0 * d, h0 * f, 2 * even * odd)
  multiply_both_sides(h1 * (m + 1), h0 * even, 2 * f * odd)
}

// The identity that the comment on `binomials` gives.
proof fn halving(n: Int, m: Int) {
  require n >= 0, m >= 0
  decreases m
  claim choose(n, 2 * m) * run_product(1, 2, m)
    == choose(n / 2, m) * run_product(largest_odd(n), -2, m)

  if m > 0 {
    k = m - 1
    halving(n, k)

    // Two steps along n's row match one along the row of n / 2.
    next_binomial(n, 2 * k)
    next_binomial(n, 2 * k + 1)
    next_binomial(n / 2, k)
    (divisor, factors) = (run_product(1, 2, k), run_product(largest_odd(n), -2, k))
    (c0, c1, c2) = (choose(n, 2 * k), choose(n, 2 * k + 1), choose(n, 2 * m))
    halving_step(c0, c1, c2, choose(n / 2, k), choose(n / 2, m), divisor, factors, n, k)
  }
}

proof fn first_odd_factor(width: Width, n: Int) {
  require width.min <= n <= width.max
  claim width.word_for(width.word_for(n - 1) | 1) == width.word_for(largest_odd(width.magnitude(n)))
}

// The words have the first m odd factors of n's product, and of the divisor.
spec fn has_odd_parts(width: Width, n: Int, m: Int, factors: Int, divisor: Int) -> Bool {
  factors == width.word_for(run_product(largest_odd(width.magnitude(n)), -2, m))
    and width.word_for(divisor) == width.word_for(run_product(1, 2, m))
}

proof fn odd_parts_grow(width: Width, n: Int, j: Size, factors: Int, divisor: Int) {
  require j >= 2, j % 2 == 0, has_odd_parts(width, n, (j - 1) / 2, factors, divisor)
  require Width.i64.min <= divisor <= Width.i64.max

  spec first = largest_odd(width.magnitude(n))
  spec factor = width.word_for(width.word_for(first) - width.word_for(j - 2))
  claim has_odd_parts(width, n, j / 2, width.word_for(factors * factor), divisor *% (j - 1))

  m = (j - 1) / 2
  word.difference_wraps(width, first, j - 2)
  word.product_wraps(width, run_product(first, -2, m), first - (j - 2))
  prove run_product(first, -2, j / 2) == run_product(first, -2, m) * (first - (j - 2))
  word.machine_arithmetic_wraps(width, divisor, j - 1)
  word.product_wraps(width, divisor, j - 1)
  word.product_wraps(width, run_product(1, 2, m), j - 1)
  prove run_product(1, 2, j / 2) == run_product(1, 2, m) * (j - 1)
}

proof fn even_binomial(
  width: Width,
  n: Int,
  j: Int,
  half: Int,
  factors: Int,
  divisor: Int,
  inverse: Int,
) {
  require width.min <= n <= width.max,
    j >= 2,
    j % 2 == 0,
    width.magnitude(half) == width.magnitude(n) / 2
  require has_odd_parts(width, n, j / 2, factors, divisor), width.word_for(divisor * inverse) == 1

  spec multiple = width.word_for(binomial_word(width, half, j / 2) * factors)
  claim width.word_for(multiple * inverse) == binomial_word(width, n, j)

  (count, m) = (width.magnitude(n), j / 2)
  halving(count, m)
  word.product_wraps(width, choose(count / 2, m), run_product(largest_odd(count), -2, m))
  word.product_wraps(width, divisor, inverse)
  word.product_wraps(width, run_product(1, 2, m), inverse)
  word.inverse_divides(width, choose(count, j), run_product(1, 2, m), inverse)
}

proof fn odd_binomial(width: Width, n: Int, j: Int, inverse: Int) {
  require width.min <= n <= width.max, j >= 1, width.word_for(j * inverse) == 1

  spec factor = width.word_for(n - width.word_for(j - 1))
  spec multiple = width.word_for(binomial_word(width, n, j - 1) * factor)
  claim width.word_for(multiple * inverse) == binomial_word(width, n, j)

  count = width.magnitude(n)
  next_binomial(count, j - 1)
  word.difference_wraps(width, count, j - 1)
  word.product_wraps(width, choose(count, j - 1), count - (j - 1))
  word.inverse_divides(width, choose(count, j), j, inverse)
}

proof fn adds_a_term(width: Width, terms: [NodeId], count: NodeId, j: Int) {
  require 0 <= j < terms.size
  claim every words: Words {
    passes = width.magnitude(words.of(count))
    term = width.word_for(words.of(terms[j]) * binomial_word(width, words.of(count), j))
    width.word_for(width.word_for(sum_of(terms, words, passes, j)) + term)
      == width.word_for(sum_of(terms, words, passes, j + 1))
  } by {
    passes = width.magnitude(words.of(count))
    word.product_wraps(width, words.of(terms[j]), choose(passes, j))
    word.sum_wraps(width, sum_of(terms, words, passes, j), words.of(terms[j]) * choose(passes, j))
  }
}

pub proof fn starts_at_first_term(terms: [NodeId], words: Words, count: Int) {
  require count >= 1
  claim sum_of(terms, words, 0, count) == term_at(terms, words, 0)
}

proof fn zeros_add_nothing(terms: [NodeId], words: Words, passes: Int, count: Int) {
  require count >= terms.size
  claim sum_of(terms, words, passes, count) == sum_of(terms, words, passes, terms.size)
}

// Pascal's rule, applied to each term.
proof fn gains_later_terms(
  terms: [NodeId],
  later: [NodeId],
  words: Words,
  passes: Int,
  count: Int,
) {
  require passes >= 0, count >= 0
  require every j in 0..count { term_at(terms, words, j + 1) == term_at(later, words, j) }
  decreases count
  claim sum_of(terms, words, passes + 1, count + 1)
    == sum_of(terms, words, passes, count + 1) + sum_of(later, words, passes, count)

  if count > 0 { gains_later_terms(terms, later, words, passes, count - 1) }
}

// Each of the first `count` terms is the sum or the difference of the left's and the right's.
spec fn are_combined(
  width: Width,
  op: Op,
  left: [NodeId],
  right: [NodeId],
  terms: [NodeId],
  words: Words,
  count: Int,
) -> Bool {
  every j in 0..count {
    (a, b) = (term_at(left, words, j), term_at(right, words, j))
    width.word_for(term_at(terms, words, j))
      == width.word_for(if op is :add { a + b } else { a - b })
  }
}

proof fn sums_combine(
  width: Width,
  op: Op,
  left: [NodeId],
  right: [NodeId],
  terms: [NodeId],
  words: Words,
  passes: Int,
  count: Int,
) {
  require count >= 0, are_combined(width, op, left, right, terms, words, count)
  decreases count

  spec a = sum_of(left, words, passes, count)
  spec b = sum_of(right, words, passes, count)
  claim width.word_for(sum_of(terms, words, passes, count))
    == width.word_for(if op is :add { a + b } else { a - b })

  if count > 0 {
    j = count - 1
    sums_combine(width, op, left, right, terms, words, passes, j)
    (x, y, binomial) = (term_at(left, words, j), term_at(right, words, j), choose(passes, j))
    (before_a, before_b) = (sum_of(left, words, passes, j), sum_of(right, words, passes, j))
    (before, term) = (sum_of(terms, words, passes, j), term_at(terms, words, j))
    if op is :add {
      same_words_add_up(width, before, before_a + before_b, term, x + y, binomial)
    } else {
      same_words_add_up(width, before, before_a - before_b, term, x - y, binomial)
    }
  }
}

proof fn same_words_add_up(width: Width, a: Int, other_a: Int, b: Int, other_b: Int, factor: Int) {
  require width.word_for(a) == width.word_for(other_a), width.word_for(b) == width.word_for(other_b)
  claim width.word_for(a + b * factor) == width.word_for(other_a + other_b * factor)

  word.product_wraps(width, other_b, factor)
  word.sum_wraps(width, a, b * factor)
  word.sum_wraps(width, other_a, other_b * factor)
}

pub proof fn short_series(series: Series, width: Width, words: Words, passes: Int) {
  require passes >= 0

  spec start = words.of(series.terms[0])
  claim if series.terms.size == 1 { series.after(passes, width, words) == width.word_for(start) }
  claim if series.terms.size == 2 {
    series.after(passes, width, words) == width.word_for(start + passes * words.of(series.terms[1]))
  }
}

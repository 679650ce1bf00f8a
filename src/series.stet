// Values that are polynomials in K, the number of passes made, written with binomial coefficients:
//
//     terms[0] + terms[1] * C(K, 1) + terms[2] * C(K, 2) + ...
//
// In this form no term needs a fraction, so it stays exact when words wrap. And by Pascal's rule,
// C(K + 1, j) - C(K, j) = C(K, j - 1), so what a series gains in a pass is its terms from the
// second.
part proofs/series

import ./graph { Graph, NodeId, Words, word_is_in_range }
import ./word { Op, Width }

// The last term isn't the number 0, unless it's the only one.
pub type Series { pub readonly terms: List<NodeId> } where terms.size > 0

// C(n, j), by Pascal's rule.
pub spec fn choose(n: Int, j: Int) -> Int {
  if j == 0 { 1 } else if n <= 0 or j < 0 { 0 } else { choose(n - 1, j - 1) + choose(n - 1, j) }
}

// The exact sum of the first `count` terms, each times its binomial. A missing term is 0.
pub spec fn sum_of(terms: [NodeId], words: Words, passes: Int, count: Int) -> Int {
  if count <= 0 { return 0 }
  sum_of(terms, words, passes, count - 1)
    + term_at(terms, words, count - 1) * choose(passes, count - 1)
}

pub spec fn term_at(terms: [NodeId], words: Words, j: Int) -> Int {
  if 0 <= j < terms.size { words.of(terms[j]) } else { 0 }
}

// The word that a series stands for after some passes.
pub spec fn Series.after(self, passes: Int, width: Width, words: Words) -> Int {
  width.word_for(sum_of(@terms, words, passes, @terms.size))
}

// Each squaring doubles a degree, so a few instructions could otherwise ask for billions of terms.
const max_product_degree = 64

pub fn Series.fixed(value: NodeId) -> Series { Series { terms: [value] } }

fn Series.new(graph: Graph, take terms: List<NodeId>) -> Series {
  claim result.terms.is_prefix_of(terms)
  claim every words: Words {
    if graph.allows(words) {
      every j in result.terms.size..terms.size { words.of(terms[j]) == 0 }
    }
  }

  var trimmed = terms
  while trimmed.size > 1 and graph.constant(trimmed[trimmed.size - 1]) == 0 { _ = trimmed.pop() }

  Series { terms: trimmed }
}

pub fn Series.degree(self) -> Size { @terms.size - 1 }
pub fn Series.start(self) -> NodeId { @terms[0] }

// The series of a variable that begins at `start`, and gains `step` in each pass.
pub fn Series.growing(graph: Graph, start: NodeId, step: Series) -> Series {
  claim every words: Words {
    if graph.allows(words) {
      result.after(0, graph.width, words) == graph.width.word_for(words.of(start))
    }
  } by {
    starts_at_first_term(result.terms, words, result.terms.size)
  }

  claim every words: Words, passes: u64 {
    if graph.allows(words) {
      (before, gain) =
        (result.after(passes, graph.width, words), step.after(passes, graph.width, words))
      result.after(passes + 1, graph.width, words) == graph.width.word_for(before + gain)
    }
  } by {
    count = step.terms.size
    zeros_add_nothing(result.terms, words, passes, count + 1)
    gains_later_terms(result.terms, step.terms, words, passes, count)
    word.sum_wraps(
      graph.width,
      sum_of(result.terms, words, passes, count + 1),
      sum_of(step.terms, words, passes, count),
    )
  }

  Series.new(graph, [start] + step.terms)
}

// Returns none if the result isn't a series.
pub fn apply(edit graph: Graph, op: Op, left: Series, right: Series) -> Series? {
  if op is :add | :sub { return termwise(edit graph, op, left, right) }
  if op is :mul { return product(edit graph, left, right) }
  if left.degree() > 0 or right.degree() > 0 { return none }
  Series.fixed(graph.binary(op, left.start(), right.start()))
}

pub fn termwise(edit graph: Graph, op: Op, left: Series, right: Series) -> Series {
  require op is :add | :sub
  claim graph.extends(old graph)
  claim every words: Words, passes: u64 {
    if graph.allows(words) {
      (a, b) = (left.after(passes, graph.width, words), right.after(passes, graph.width, words))
      result.after(passes, graph.width, words) == graph.width.word_for(op.exact(graph.width, a, b))
    }
  } by {
    count = max(left.terms.size, right.terms.size)
    sums_combine(graph.width, op, left.terms, right.terms, result.terms, words, passes, count)
    zeros_add_nothing(right.terms, words, passes, count)
    (a, b) = (sum_of(left.terms, words, passes, count), sum_of(right.terms, words, passes, count))
    word.sum_wraps(graph.width, a, b)
    word.difference_wraps(graph.width, a, b)
  }

  var terms = left.terms
  terms.grow_to(max(terms.size, right.terms.size), graph.number(0))
  spec (start, padded) = (graph, terms)
  for j, term in right.terms {
    invariant graph.extends(start) and terms.size == padded.size and terms[j..] == padded[j..]

    terms[j] = graph.binary(op, terms[j], term)
  }

  Series.new(graph, terms)
}

// C(K, a) * C(K, b) counts the pairs of subsets of K things. Counting them by m, the size of their
// union, gives the sum of C(m, a) * C(a, m - b) * C(K, m).
fn product(edit graph: Graph, left: Series, right: Series) -> Series? {
  if left.degree() == 0 { return scaled(edit graph, right, left.start()) }
  if right.degree() == 0 { return scaled(edit graph, left, right.start()) }
  degree = left.degree() + right.degree()
  if degree > max_product_degree { return none }

  var terms = List.filled(degree + 1, graph.number(0))
  for a, left_term in left.terms {
    for b, right_term in right.terms {
      both = graph.binary(:mul, left_term, right_term)
      for m in max(a, b)..=a + b {
        term = graph.with_number(:mul, both, pascal[m][a] *% pascal[a][m - b])
        terms[m] = graph.binary(:add, terms[m], term)
      }
    }
  }

  Series.new(graph, terms)
}

fn scaled(edit graph: Graph, series: Series, factor: NodeId) -> Series {
  terms = series.terms.map(term => graph.binary(:mul, term, factor))
  Series.new(graph, terms)
}

const pascal: List<List<Int>> = pascal_triangle()

fn pascal_triangle() -> List<List<Int>> {
  var rows: List<List<Int>> = [[1]]
  for n in 1..=max_product_degree {
    above = rows[n - 1]
    row = List.filled_by(n + 1, j => if j == 0 or j == n { 1 } else { above[j - 1] + above[j] })
    rows.push(row)
  }

  rows
}

// The series whose value at K is this one's at K - 1.
pub fn Series.delayed(self, edit graph: Graph) -> Series {
  var terms = @terms
  for j in reverse 0..@degree() { terms[j] = graph.binary(:sub, terms[j], terms[j + 1]) }
  Series { terms }
}

// The value after `count` passes, in a number of nodes that depends only on the degree.
pub fn Series.at(self, edit graph: Graph, count: NodeId) -> NodeId {
  claim graph.extends(old graph)
  claim every words: Words {
    if graph.allows(words) {
      words.of(result) == @after(graph.width.magnitude(words.of(count)), graph.width, words)
    }
  }

  var total = graph.number(0)
  row = binomials(edit graph, count, @degree())
  spec start = graph
  for j, binomial in row {
    invariant graph.extends(start)
    invariant every words: Words {
      if graph.allows(words) {
        words.of(total)
          == graph.width.word_for(sum_of(@terms, words, graph.width.magnitude(words.of(count)), j))
      }
    }

    proof adds_a_term(graph.width, @terms, count, j)
    total = graph.binary(:add, total, graph.binary(:mul, @terms[j], binomial))
  }

  total
}

// C(n, j) as a word, where n is a word that's read as unsigned.
spec fn binomial_word(width: Width, n: Int, j: Int) -> Int {
  width.word_for(choose(width.magnitude(n), j))
}

spec fn are_binomials(row: [NodeId], width: Width, words: Words, n: NodeId) -> Bool {
  every j, id in row { words.of(id) == binomial_word(width, words.of(n), j) }
}

// Returns C(n, 0) to C(n, last), for an unsigned n.
//
// C(n, j) is n(n - 1)...(n - j + 1) / j!, but that product may wrap, and then it can't be divided
// by an even number. So the even factors are halved first. When j is 2m, they come to C(n / 2, m),
// and what's left is the m odd factors over 1 * 3 * ... * (j - 1). An odd divisor has an inverse.
fn binomials(edit graph: Graph, n: NodeId, last: Size) -> List<NodeId> {
  require n < graph.nodes.size
  claim graph.extends(old graph) and result.size == last + 1
  claim every words: Words {
    if graph.allows(words) { are_binomials(result, graph.width, words, n) }
  }

  var row: List<NodeId> = [graph.number(1), n]
  prove every words: Words {
    if graph.allows(words) { are_binomials(row, graph.width, words, n) }
  } by {
    word_is_in_range(old graph, words, n)
  }

  if last < 2 { return row[..last + 1] }

  half = graph.with_number(:shr, n, 1)
  of_half = binomials(edit graph, half, last / 2)
  first_odd = graph.with_number(:bit_or, graph.with_number(:sub, n, 1), 1)
  var odd_factors = graph.number(1), odd_divisor = 1
  spec start = graph
  prove every words: Words {
    if graph.allows(words) {
      are_binomials(of_half, graph.width, words, half)
        and graph.width.magnitude(words.of(half)) == graph.width.magnitude(words.of(n)) / 2
        and words.of(first_odd)
          == graph.width.word_for(largest_odd(graph.width.magnitude(words.of(n))))
    }
  } by {
    word_is_in_range(old graph, words, n)
    first_odd_factor(graph.width, words.of(n))
  }

  for j in 2..last + 1 {
    invariant graph.extends(start) and row.size == j
    invariant every words: Words {
      if graph.allows(words) {
        are_binomials(row, graph.width, words, n)
          and has_odd_parts(
            graph.width,
            words.of(n),
            (j - 1) / 2,
            words.of(odd_factors),
            odd_divisor,
          )
      }
    }

    if j % 2 == 0 {
      spec (factors_before, divisor_before) = (odd_factors, odd_divisor)
      odd_factors = graph.binary(:mul, odd_factors, graph.with_number(:sub, first_odd, j - 2))
      odd_divisor = odd_divisor *% (j - 1)
      multiple = graph.binary(:mul, of_half[j / 2], odd_factors)
      row.push(graph.with_number(:mul, multiple, graph.width.inverse(odd_divisor)))
      prove every words: Words {
        if graph.allows(words) {
          has_odd_parts(graph.width, words.of(n), j / 2, words.of(odd_factors), odd_divisor)
            and words.of(row[j]) == binomial_word(graph.width, words.of(n), j)
        }
      } by {
        word_is_in_range(old graph, words, n)
        odd_parts_grow(graph.width, words.of(n), j, words.of(factors_before), divisor_before)
        even_binomial(
          graph.width,
          words.of(n),
          j,
          words.of(half),
          words.of(odd_factors),
          odd_divisor,
          graph.width.inverse(odd_divisor),
        )
      }
    } else {
      multiple = graph.binary(:mul, row[j - 1], graph.with_number(:sub, n, j - 1))
      row.push(graph.with_number(:mul, multiple, graph.width.inverse(j)))
      prove every words: Words {
        if graph.allows(words) {
          words.of(row[j]) == binomial_word(graph.width, words.of(n), j)
        }
      } by {
        word_is_in_range(old graph, words, n)
        odd_binomial(graph.width, words.of(n), j, graph.width.inverse(j))
      }
    }
  }

  row
}

import ./fuzz { Fuzzer }
import ./graph
import ./range { Range }
import ./reader
import ./word { Comparison, Op, Width }

const names: List<Text> = ["a", "b"]
const unchanging = Set<Register>()

fn with_inputs() -> (Graph, NodeId, NodeId) {
  var graph = Graph.new(:i8)
  (a, b) = (graph.input(0, Range.full(:i8)), graph.input(1, Range.full(:i8)))
  (graph, a, b)
}

fn written(graph: Graph, id: NodeId) -> Text {
  var notation = Notation.new(graph, names, unchanging)
  notation.node(id)
}

fn series_of(graph: Graph, terms: [NodeId]) -> Piecewise {
  var series = Series.fixed(terms[terms.size - 1])
  for term in reverse terms[..terms.size - 1] { series = Series.growing(graph, term, series) }
  Piecewise.of(series)
}

test "parentheses go just where they're needed" {
  var (graph, a, b) = with_inputs()
  (sum, product) = (graph.binary(:add, a, b), graph.binary(:mul, a, b))
  choice = graph.select(:lt, a, sum, b, graph.number(-1))
  ids = [
    graph.binary(:sub, product, sum),
    graph.binary(:mul, sum, graph.negative(a)),
    graph.negative(sum),
    graph.with_number(:add, choice, -128),
    graph.with_number(:udiv, sum, 3),
  ]
  expect ids.map(id => written(graph, id)) == [
    "a * b - (a + b)",
    "(a + b) * (-a)",
    "-(a + b)",
    "(if a < a + b then b else -1) - 128",
    "udiv(a + b, 3)",
  ]
}

test "a series leaves out zeros and ones, and subtracts what's negative" {
  var (graph, a, b) = with_inputs()
  (zero, one, minus_one) = (graph.number(0), graph.number(1), graph.number(-1))
  long = [a, graph.negative(b), zero, graph.number(-128), one, graph.binary(:add, a, b)]
  var notation = Notation.new(graph, names, unchanging)
  expect notation.formula(:series(series_of(graph, long)), "K")
    == "a - b * K - 128 * C(K, 3) + C(K, 4) + (a + b) * C(K, 5)"
  expect notation.formula(:overwritten(b, series_of(graph, [zero, minus_one])), "N")
    == "if N == 0 then b else -N"
  expect notation.formula(:series(Piecewise.fixed(zero)), "K") == "0"
}

test "a bend says from which pass it counts, as an unsigned number" {
  var (graph, a, b) = with_inputs()
  var value = Piecewise.fixed(graph.number(0))
  for last in [graph.number(-2), a, graph.with_number(:bit_and, a, 7)] {
    value.bend(edit graph, last, :sub, series_of(graph, [b, a]).base)
  }

  var notation = Notation.new(graph, names, unchanging)
  expect notation.formula(:series(value), "K")
    == ["254", "unsigned(a)", "and(a, 7)"]
      .map(last => "(if K > {last} then -b - a * K else 0)")
      .join(" + ")
}

test "a deep formula with shared parts stays small" {
  var (graph, power, _) = with_inputs()
  for _ in 0..20_000 { power = graph.binary(:mul, power, power) }
  var notation = Notation.new(graph, names, unchanging)
  expect notation.node(power).size < 200
  expect notation.definitions[0] == "T1 = a{" * a".repeat(15)}"
  expect notation.definitions.all(definition => definition.size < 200)
}

test "the code for C(n, 2) is written as that" {
  var (graph, a, b) = with_inputs()
  terms = [graph.number(0), graph.number(0), graph.number(1)]
  pairs = series_of(graph, terms)
  half_of_a = graph.with_number(:shr, a, 1)
  ids = [
    pairs.at(edit graph, a),
    pairs.at(edit graph, graph.with_number(:add, a, 1)),
    graph.binary(:mul, half_of_a, graph.with_number(:bit_or, graph.with_number(:sub, b, 1), 1)),
  ]
  expect ids.map(id => written(graph, id)) == ["C(a, 2)", "C(a + 1, 2)", "shr(a, 1) * or(b - 1, 1)"]
}

// Adds a node that's made from earlier ones. Negations, sums and C(n, 2) have notations of their
// own, so they're drawn often.
fn random_node(edit fuzzer: Fuzzer, edit words: Graph) -> NodeId {
  ids = List<NodeId>.filled_by(4, _ => fuzzer.below(words.nodes.size))
  match fuzzer.below(8) {
    0 => words.number(fuzzer.word())
    1 => words.negative(ids[0])
    2 => words.select(Comparison.all[fuzzer.below(6)], ids[0], ids[1], ids[2], ids[3])
    3 => {
      terms = [words.number(0), words.number(0), words.number(1)]
      series_of(words, terms).at(edit words, ids[0])
    }
    4 => words.binary(Op.all[fuzzer.below(Op.all.size)], ids[0], ids[1])
    else => words.binary(Op.all[fuzzer.below(3)], ids[0], ids[1])
  }
}

test "a formula's text has the value that its code computes" {
  set_time_limit(120s)
  width = each(Width.all)
  var fuzzer = Fuzzer.new(1, width), named_count = 0
  for _ in 0..2000 {
    var words = Graph.new(width)
    for register in 0..2 { _ = words.input(register, Range.full(width)) }
    nodes = List.filled_by(12, _ => random_node(edit fuzzer, edit words))
    series = series_of(words, nodes.last_items(1 + fuzzer.below(4)))
    formula: Formula = if fuzzer.below(4) == 0 {
      :overwritten(nodes[7], series)
    } else {
      :series(series)
    }

    changing = Set<Register>.of([1])
    var notation = Notation.new(words, names, changing)
    text = notation.formula(formula, "N")
    definitions = copy notation.definitions
    named_count += Int(not definitions.is_empty())

    (a, b, count) = (fuzzer.word(), fuzzer.word(), fuzzer.word())
    node = formula.at(edit words, words.number(count))
    expected = graph.evaluate(words, [a, b])[node] else continue  // It divides by zero.
    var known = reader.Names.of_pairs([("a", a), ("b₀", b), ("N", width.unsigned(count))])
    reader.define(edit known, definitions, width.bits)
    expect reader.value(text, width.bits, known) == expected
  }

  expect named_count > 100
}

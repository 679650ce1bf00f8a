import ./fuzz { Fuzzer }
import ./plain

// Computes every node of a graph that has only inputs and arithmetic.
pub fn evaluate(graph: Graph, inputs: [Int]) -> List<Int?> {
  var values = List<Int?>()
  for node in graph.nodes {
    values.push(evaluate_node(graph.width, node, inputs, values))
  }

  values
}

fn evaluate_node(width: Width, node: Node, inputs: [Int], values: [Int?]) -> Int? {
  match node {
    :number(number) => number
    :input(register) => inputs[register]
    :current(_) | :unknown(_) => none
    :binary(op, left, right) => plain.compute(op, width.bits, try values[left], try values[right])
    :select(comparison, left, right, yes, no) => {
      values[if comparison.holds(try values[left], try values[right]) { yes } else { no }]
    }
  }
}

test "constants fold, and equal expressions share a node" {
  var graph = Graph.new(:i8)
  x = graph.input(0, Range.full(:i8))
  expect graph.with_number(:add, graph.number(127), 1) == graph.number(-128)
  expect graph.with_number(:add, graph.with_number(:sub, x, 1), 1) == x
  expect graph.with_number(:shl, x, 2) == graph.binary(:mul, graph.number(4), x)
  expect graph.with_number(:mul, x, 0) == graph.binary(:sub, x, x)
  expect graph.negative(graph.negative(x)) == x
  expect graph.unknown() != graph.unknown()
}

test "ranges settle a select" {
  var graph = Graph.new(:i8)
  (n, zero) = (graph.input(0, Range { low: 1, high: 9 }), graph.number(0))
  expect graph.select(:lt, zero, n, n, zero) == n
  expect graph.needed_for([graph.with_number(:bit_xor, n, 0)]).size == 3
}

test "simplifying never changes a value" (seed: Int, width: Width) {
  var fuzzer = Fuzzer.new(seed, width), graph = Graph.new(width)
  inputs = [fuzzer.word(), fuzzer.word()]
  var made = List<(NodeId, Int)>()
  made.push((graph.input(0, Range.full(width)), inputs[0]))
  made.push((graph.input(1, Range.exactly(inputs[1]).join(Range.exactly(2))), inputs[1]))
  for number in [0, 1, -1, fuzzer.word()] { made.push((graph.number(number), number)) }
  for _ in 0..100 {
    ((left, a), (right, b)) = (made[fuzzer.below(made.size)], made[fuzzer.below(made.size)])
    op = Op.all[fuzzer.below(if made.size % 2 == 0 { 3 } else { Op.all.size })]
    word = plain.compute(op, width.bits, a, b) else continue
    made.push((graph.binary(op, left, right), word))
  }

  values = evaluate(graph, inputs)
  for (id, word) in made { expect values[id] == word }
}

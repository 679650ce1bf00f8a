import ./fuzz { Fuzzer }
import ./graph
import ./listing
import ./parser
import ./plain
import ./range { Range }

fn empty_function() -> Function {
  functions = parser.parse("func f(a, b, t1) i8\nret a, b, t1\nend") catch _ { panic("it parses") }
  functions[0]
}

fn with_results(words: Graph, results: Map<Register, NodeId>) -> Function {
  var function = empty_function(), scratch = Scratch.new(function)
  code = assignments(edit function, edit scratch, words, results)
  function.blocks[0].body = code
  function
}

test "a register is only written once its old value is finished with" {
  var words = Graph.new(:i8)
  (a, b) = (words.input(0, Range.full(:i8)), words.input(1, Range.full(:i8)))
  results =
    Map<Register, NodeId>.of_pairs([(0, words.binary(:add, a, b)), (1, words.binary(:mul, a, b))])
  expect listing.text(with_results(words, results)) == """
    func f(a, b, t1) i8
        add t1_, a, b
        mul b, a, b
        set a, t1_
        ret a, b, t1
    end

    """
}

test "results are assigned as if all at once" (seed: Int) {
  var fuzzer = Fuzzer.new(seed, :i8), words = Graph.new(:i8)
  for register in 0..3 { _ = words.input(register, Range.full(:i8)) }
  for _ in 0..fuzzer.below(4) {
    _ = words.binary(:sub, fuzzer.below(words.nodes.size), fuzzer.below(words.nodes.size))
  }

  nodes = List<NodeId>.filled_by(3, _ => fuzzer.below(words.nodes.size))
  function = with_results(words, Map.of_pairs([(0, nodes[0]), (1, nodes[1]), (2, nodes[2])]))
  inputs = [fuzzer.word(), fuzzer.word(), fuzzer.word()]
  values = graph.evaluate(words, inputs)
  expect plain.behavior(function, inputs, 1).outcome
    == :returned(nodes.filter_map(id => values[id]))
}

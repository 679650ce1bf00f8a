import ./graph
import ./range { Range }

// Each series is a + b * K, and each bend has its last pass first.
data Drawn { base: [i8; 2], bends: [(u8, [i8; 2])?; 2] }

fn line(edit graph: Graph, terms: [i8; 2]) -> Series {
  (start, step) = (graph.number(terms[0]), graph.number(terms[1]))
  Series.growing(graph, start, Series.fixed(step))
}

fn Drawn.built(self, edit graph: Graph) -> Piecewise {
  var built = Piecewise.of(line(edit graph, @base))
  for bend in @bends {
    (last, terms) = bend else continue
    built.bend(edit graph, graph.number(last), :add, line(edit graph, terms))
  }

  built
}

fn Drawn.value(self, passes: Int) -> Int {
  var total = @base[0] + passes * @base[1]
  for bend in @bends {
    if bend is some((last, terms)) and passes > last { total += terms[0] + passes * terms[1] }
  }

  total
}

// Tries every K that an 8-bit loop could get to.
fn expect_values(edit words: Graph, formula: Piecewise, first: Int, expected: fn(Int) -> Int) {
  node = formula.at(edit words, words.input(0, Range.full(:i8)))
  for passes in first..256 {
    expect graph.evaluate(words, [Int(i8.wrap(passes))])[node] == Int(i8.wrap(expected(passes)))
  }
}

test "a variable gains just its step in each pass, and a delay is by one pass" (step: Drawn) {
  var words = Graph.new(:i8), sums: List<Int> = [7]
  for passes in 0..255 { sums.push(sums[passes] + step.value(passes)) }
  total = Piecewise.growing(edit words, words.number(7), step.built(edit words))
  expect_values(edit words, total, 0, passes => sums[passes])
  expect_values(edit words, total.delayed(edit words), 1, passes => sums[passes - 1])
}

test "a bend that no pass gets to stays out of reach when it's delayed" {
  var words = Graph.new(:i8)
  drawn = Drawn { base: [1, 2], bends: [(254, [3, 4]), (255, [5, 6])] }
  later = drawn.built(edit words).delayed(edit words)
  expect_values(edit words, later, 1, passes => drawn.value(passes - 1))
}

test "sums and differences are exact, and so is a product with a series" (
  left: Drawn,
  right: Drawn,
) {
  var words = Graph.new(:i8)
  (a, b) = (left.built(edit words), right.built(edit words))
  for op in [Op.add, :sub, :mul] {
    if apply(edit words, op, a, b) is some(formula) {
      expect_values(edit words, formula, 0, passes => {
        op.apply(:i64, left.value(passes), right.value(passes)) else panic("nothing is divided")
      })
    } else {
      expect op is :mul and a.series() is none and b.series() is none
    }
  }
}

test "no other operation has a formula for a value that bends" {
  var words = Graph.new(:i8)
  bent = Drawn { base: [1, 0], bends: [(3, [1, 0]), none] }.built(edit words)
  (op, two) = (each(Op.udiv, :bit_xor, :shr), Piecewise.fixed(words.number(2)))
  expect apply(edit words, op, bent, two) is none and apply(edit words, op, two, bent) is none
}

import ./graph
import ./trace { trace_text }

// The values of a register after 0 to 4 passes of an endless loop, when a, b and c start as 1,
// 2, 3.
fn first_values(body: Str, register: Register) -> List<Int>? {
  var pass = trace_text("top:\n{body}\nprint a\nprint b\nprint c\njump top")
  formula = try solve(edit pass).formulas.get(register)
  nodes = List.filled_by(5, count => formula.at(edit pass.graph, pass.graph.number(count)))
  values = graph.evaluate(pass.graph, [1, 2, 3])
  nodes.filter_map(node => values[node])
}

test "a variable grows by a fixed step" {
  expect first_values("add a, a, 2", 0) == [1, 3, 5, 7, 9]
  expect first_values("sub a, a, c", 0) == [1, -2, -5, -8, -11]
  expect first_values("xor t, b, 7\nadd t, t, a\nset a, t", 0) == [1, 6, 11, 16, 21]
  expect first_values("iflt t, b, c, 100, 0\nadd a, a, t", 0) == [1, 101, -55, 45, -111]
}

test "a variable grows by another, before or after that one's step" {
  expect first_values("add b, b, a\nadd a, a, 1", 1) == [2, 3, 5, 8, 12]
  expect first_values("add a, a, 1\nadd b, b, a", 1) == [2, 4, 7, 11, 16]
  expect first_values("add c, c, b\nadd b, b, a\nadd a, a, 1", 2) == [3, 5, 8, 13, 21]
  expect first_values("mul t, a, a\nadd b, b, t\nadd a, a, 1", 1) == [2, 3, 7, 16, 32]
}

test "an overwritten variable keeps its first value until there's been a pass" {
  expect first_values("print b\nmul b, a, 10\nadd a, a, 1", 1) == [2, 10, 20, 30, 40]
}

test "other variables get no formula" {
  expect first_values("add a, a, a", 0) is none
  expect first_values("sub a, 5, a", 0) is none
  expect first_values("add a, a, b\nadd b, b, a", 0) is none
  expect first_values("set t, a\nset a, b\nset b, t", 0) is none
  expect first_values("add a, a, 1\nxor b, b, a", 1) is none
  expect first_values("add c, c, b\nset b, a\nadd a, a, 1", 2) is none
}

import ./facts
import ./flow { Flow }
import ./inner { InnerLoop }
import ./loops
import ./parser

// Traces the outermost loop of a function of a, b and c, which are registers 0, 1 and 2.
pub fn trace_text(body: Str, width: Str = "i8") -> Pass {
  functions = parser.parse("func f(a, b, c) {width}\n{body}\ndone:\nret a, b, c\nend") catch e {
    panic("line {e.line}: {e.message}")
  }

  function = functions[0]
  flow = Flow.new(function)
  liveness = Liveness.new(function, flow)
  var found = loops.find(flow)
  outer = found.pop() else panic("the test has a loop")
  inner = Map.of(found, inner => (inner.header, InnerLoop.kept(inner.written_registers(function))))
  entry = facts.Facts.new(function, flow, liveness).on_entry[outer.header]
  Tracer.new(function, outer, liveness, entry, Inner { loops: inner }).as_written()
}

test "a pass gives each carried register in terms of the last" {
  var pass = trace_text("set a, 3\ntop:\njge a, b, done\nadd t, a, 2\nsub a, t, 1\njump top")
  a = pass.graph.current(0)
  expect pass.inputs == Map.of_pairs([(0, pass.graph.number(3))])
  expect pass.next == Map.of_pairs([(0, pass.graph.with_number(:add, a, 1))])
  expect pass.exits.size == 1 and pass.exits[0].comparison == :lt and pass.exits[0].left == a
  expect pass.effect is none and not pass.has_inner_loop
}

test "a value is unknown if it depends on the path, or on an inner loop" {
  middle = each("jeq c, 0, skip\nadd b, b, 1\nskip:", "inner:\nadd b, b, 1\njlt b, c, inner")
  pass = trace_text("top:\nadd a, a, 1\n{middle}\njlt a, c, top")
  expect pass.graph.nodes[pass.next[0]] is :binary(:add, _, _)
  expect pass.graph.nodes.any(node => node is :unknown(_))
  expect pass.has_inner_loop == middle.starts_with("inner")
}

test "an exit that a pass can avoid isn't on every pass" {
  pass = trace_text("top:\njeq a, 0, done\njeq b, 0, skip\njeq a, 1, done\nskip:\njlt a, c, top")
  expect pass.exits.map(exit => exit.is_on_every_pass) == [true, false, true]
}

test "printing is an effect, and so is dividing by what might be zero" {
  expect trace_text("top:\nprint a\njump top").effect == :prints
  expect trace_text("top:\nrem t, a, b\njump top").effect == :might_divide_by_zero
  expect trace_text("jle b, 0, done\ntop:\nrem t, a, b\njump top").effect is none
}

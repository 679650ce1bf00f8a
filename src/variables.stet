// Turns what one pass does to each variable into a formula for its value after K passes.
import ./bytecode { Register }
import ./graph { Condition, Graph, NodeId }
import ./piecewise { Piecewise }
import ./series { Series }
import ./sweep { Sweep }
import ./trace { Exit, Pass }
import ./triangle
import ./trips { Side }

pub type Formula =
  | series(Piecewise)
  // The variable is set afresh in each pass, so `later` only holds once there has been one.
  | overwritten(first: NodeId, later: Piecewise)

// How a node changes from pass to pass, as far as the variables that are solved so far can tell.
type Shape =
  | known(Piecewise)
  | offset(Register, Piecewise)  // An unsolved variable's current value, plus a series.
  | other

pub type Solution {
  pub readonly formulas: Map<Register, Formula> = Map(),
  shapes: List<Shape>,
  sweep: Sweep?,
  // For a node that's a variable plus something: the variable, and that much in the first pass.
  offsets: Map<NodeId, (Register, NodeId)> = Map(),
}

// The first round solves the variables that grow by a fixed step, the second those that grow by
// one of them, and so on. With a sweep, the formulas only hold until that has ended.
pub fn solve(edit pass: Pass, sweep: Sweep? = none) -> Solution {
  var solution = Solution { shapes: List.filled(pass.graph.nodes.size, Shape.other), sweep }
  loop {
    for id in 0..solution.shapes.size {
      if solution.shapes[id] is :known(_) { continue }
      shape = solution.shape_of(edit pass.graph, id, pass.inner_choices)
      if shape is :offset(base, added) { solution.offsets[id] = (base, added.start()) }
      solution.shapes[id] = shape
    }

    solved_before = solution.formulas.size
    for register, input in pass.inputs {
      if solution.formulas.has(register) { continue }
      next = solution.shapes[pass.next[register]]
      solution.formulas[register] = recurrence(edit pass.graph, register, input, next) else continue
    }

    if solution.formulas.size == solved_before { return solution }
  }
}

// Solves a variable that starts as `input`, and becomes `next` in each pass.
fn recurrence(edit graph: Graph, register: Register, input: NodeId, next: Shape) -> Formula? {
  match next {
    :offset(base, step) if base == register => :series(Piecewise.growing(edit graph, input, step))
    :known(assigned) => {
      later = assigned.delayed(edit graph)
      if later.start() == input { :series(later) } else { :overwritten(input, later) }
    }
    else => none
  }
}

fn Solution.shape_of(self, edit graph: Graph, id: NodeId, inner_choices: Set<NodeId>) -> Shape {
  match graph.nodes[id] {
    :number(_) | :input(_) => :known(Piecewise.fixed(id))
    :unknown(_) => :other
    :current(register) => match @formulas.get(register) {
      some(:series(solved)) => :known(solved)
      else => :offset(register, Piecewise.fixed(graph.number(0)))
    }
    :binary(op, left, right) => match (op, @shapes[left], @shapes[right]) {
      (_, :known(a), :known(b)) => :known(piecewise.apply(edit graph, op, a, b) else return :other)
      (:add | :sub, :offset(base, a), :known(b)) | (:add, :known(b), :offset(base, a)) => {
        :offset(base, piecewise.termwise(edit graph, op, a, b))
      }
      else => :other
    }
    :select(comparison, left, right, yes, no) => {
      if [left, right, yes, no].filter_map(operand => @fixed_value(operand))[..] is [a, b, c, d] {
        return :known(Piecewise.fixed(graph.select(comparison, a, b, c, d)))
      }

      if not inner_choices.has(id) { return :other }
      (some(sweep), some(a), some(b)) =
        (@sweep, @series_of(left), @series_of(right)) else return :other
      :known(triangle.inner_count(sweep, edit graph, id, a, b) else return :other)
    }
  }
}

// Solves the pass again, now that the loop is known to end by this exit without a skip. That may
// give a formula to an inner count that follows the counter.
pub fn Solution.bounded_by(take self, edit pass: Pass, exit: Exit) -> Solution {
  if pass.inner_choices.all(id => @shapes[id] is :known(_)) { return self }
  sweep = @sweep_to(pass.graph, exit) else return self
  solve(edit pass, sweep)
}

// The counter of a loop that's known to end by this exit without a skip.
pub fn Solution.sweep_to(self, graph: Graph, exit: Exit) -> Sweep? {
  (left, right) = (try @series_of(exit.left), try @series_of(exit.right))
  Sweep.of(graph, exit.comparison, left, right, exit.node_count)
}

fn Solution.fixed_value(self, id: NodeId) -> NodeId? {
  known = try @series_of(id)
  if known.degree() == 0 { known.start() } else { none }
}

// Returns a condition in terms of the values on entry, if its sides are the same in every pass.
pub fn Solution.fixed_condition(self, condition: Condition) -> Condition? {
  Condition {
    ..condition,
    left: try @fixed_value(condition.left),
    right: try @fixed_value(condition.right),
  }
}

// The nodes before this one have all that the pass computes.
pub fn Solution.node_count(self) -> Size { @shapes.size }

// A node's value in the pass that follows K others, if that has no bend.
pub fn Solution.series_of(self, id: NodeId) -> Series? {
  if @shapes[id] is :known(known) { known.series() } else { none }
}

// The same, where it may bend, or the node may be an overwritten variable.
pub fn Solution.formula_of(self, graph: Graph, id: NodeId) -> Formula? {
  if graph.nodes[id] is :current(register) { return @formulas.get(register) }
  if @shapes[id] is :known(known) { :series(known) } else { none }
}

// Returns none if what's tested has no series.
pub fn Solution.side_of(self, pass: Pass, exit: Exit, tested: NodeId) -> Side? {
  series = try @series_of(tested)
  if series.degree() > 0 and @offsets.get(tested) is some((counter, gain)) {
    // A sum that's only made for the test, as in `i + 2 < n`, isn't a step.
    is_step = exit.values.get(counter) == tested or pass.next[counter] == tested
    if is_step { return Side { series, from: pass.inputs[counter], gain } }
  }

  Side { series, from: series.start() }
}

pub fn Formula.at(self, edit graph: Graph, count: NodeId) -> NodeId {
  match self {
    :series(known) => known.at(edit graph, count)
    :overwritten(first, later) => {
      graph.select(:eq, count, graph.number(0), first, later.at(edit graph, count))
    }
  }
}

// A series that may change course at some passes, as an inner count does where it gets down to 0:
//
//     base + (if K > last then bend else 0) + ...
//
// K is below 2^bits, and each `last` is read as unsigned.
import ./graph { Graph, NodeId, Words, word_is_in_range }
import ./series { Series }
import ./word { Op }

// Each bend is listed by the last pass that it leaves alone.
pub type Piecewise { pub readonly base: Series, pub readonly bends: Map<NodeId, Series> = Map() }

pub fn Piecewise.of(base: Series) -> Piecewise { Piecewise { base } }
pub fn Piecewise.fixed(value: NodeId) -> Piecewise { Piecewise.of(Series.fixed(value)) }

pub fn Piecewise.start(self) -> NodeId { @base.start() }

// Returns none if it has a bend.
pub fn Piecewise.series(self) -> Series? {
  if @bends.is_empty() { @base } else { none }
}

// Adds or subtracts a series, in the passes after `last`.
pub fn Piecewise.bend(edit self, edit graph: Graph, last: NodeId, op: Op, change: Series) {
  before = @bends.get(last) else Series.fixed(graph.number(0))
  @bends[last] = series.termwise(edit graph, op, before, change)
}

// The value of a variable that begins at `start`, and gains `step` in each pass.
pub fn Piecewise.growing(edit graph: Graph, start: NodeId, step: Piecewise) -> Piecewise {
  var total = Piecewise.of(Series.growing(graph, start, step.base))
  for last, bend in step.bends {
    // The sum of a bend leaves out the passes as far as `last`.
    zero = graph.number(0)
    sum = Series.growing(graph, zero, bend)
    left_out = graph.binary(:add, sum.at(edit graph, last), bend.at(edit graph, last))
    first_term = graph.negative(left_out)
    total.bends[last] = Series.growing(graph, first_term, bend)
  }

  total
}

// Returns none if the result has no formula. Of a product's factors, only one may have bends.
pub fn apply(edit graph: Graph, op: Op, left: Piecewise, right: Piecewise) -> Piecewise? {
  if op is :add | :sub { return termwise(edit graph, op, left, right) }
  if op is :mul and left.bends.is_empty() and not right.bends.is_empty() {
    return apply(edit graph, op, right, left)
  }

  if not right.bends.is_empty() or op is not :mul and not left.bends.is_empty() { return none }
  var product = Piecewise.of(try series.apply(edit graph, op, left.base, right.base))
  for last, bend in left.bends {
    product.bends[last] = try series.apply(edit graph, op, bend, right.base)
  }

  product
}

pub fn termwise(edit graph: Graph, op: Op, left: Piecewise, right: Piecewise) -> Piecewise {
  var total = Piecewise { ..left, base: series.termwise(edit graph, op, left.base, right.base) }
  for last, bend in right.bends { total.bend(edit graph, last, op, bend) }
  total
}

// From K = 1 on, its value at K is this one's at K - 1.
pub fn Piecewise.delayed(self, edit graph: Graph) -> Piecewise {
  var later = Piecewise.of(@base.delayed(edit graph))
  for last, bend in @bends {
    // No K gets past the largest unsigned word, so a bend that's there stays there.
    next = graph.select(:eq, last, graph.number(-1), last, graph.with_number(:add, last, 1))
    later.bend(edit graph, next, :add, bend.delayed(edit graph))
  }

  later
}

// The value after `count` passes.
pub fn Piecewise.at(self, edit graph: Graph, count: NodeId) -> NodeId {
  var total = @base.at(edit graph, count)
  for last, bend in @bends {
    total = graph.binary(:add, total, if_past(edit graph, count, last, bend.at(edit graph, count)))
  }

  total
}

// The value if `count > last` as unsigned words, and otherwise 0. Flipping their top bits lets a
// signed comparison tell.
fn if_past(edit graph: Graph, count: NodeId, last: NodeId, value: NodeId) -> NodeId {
  claim graph.extends(old graph)
  claim every words: Words {
    if graph.allows(words) {
      is_past = graph.width.magnitude(words.of(count)) > graph.width.magnitude(words.of(last))
      words.of(result) == if is_past { words.of(value) } else { 0 }
    }
  }

  top_bit = graph.width.min
  (left, right) = (graph.with_number(:add, count, top_bit), graph.with_number(:add, last, top_bit))
  graph.select(:gt, left, right, value, graph.number(0))
}

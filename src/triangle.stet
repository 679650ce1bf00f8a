// Finds the count of an inner loop that follows the outer loop's counter, as a formula in K.
import ./graph { Graph, NodeId }
import ./piecewise { Piecewise }
import ./range { Range }
import ./series { Series }
import ./word { Comparison, Op }

// The counter of an outer loop that ends without a skip, so that it never gets back to its start.
// The loop goes on while `counter comparison limit`.
pub data Sweep {
  comparison: Comparison,
  start: NodeId,
  step: NodeId,
  limit: NodeId,
  is_rising: Bool,
  first_tested: NodeId,  // The nodes from here on are only computed once the test has passed.
}

// Returns none unless a counter that's known to go up, or down, is tested against a fixed limit.
pub fn Sweep.of(
  graph: Graph,
  comparison: Comparison,
  left: Series,
  right: Series,
  first_tested: NodeId,
) -> Sweep? {
  (order, start, step, limit) = match (left.terms[..], right.terms[..]) {
    ([start, step], [limit]) => (comparison, start, step, limit)
    ([limit], [start, step]) => (comparison.swapped(), start, step, limit)
    else => return none
  }

  // Under an ordering, a counter that goes the wrong way can only end cleanly at its first test.
  steps = graph.ranges[step]
  if order is :eq | :ne and steps.low <= 0 <= steps.high { return none }
  is_rising = if order is :eq | :ne { steps.low > 0 } else { order is :lt | :le }

  // A counter that starts short of a `!=` limit lands on it without wrapping.
  toward: Comparison = if is_rising { :lt } else { :gt }
  is_short = order is :ne and graph.decide(toward, limit, start) == false
  Sweep {
    comparison: if is_short { toward } else { order },
    start,
    step,
    limit,
    is_rising,
    first_tested,
  }
}

// An inner loop that steps by 1 or -1 between `low` and `high`. It runs `high - low` times, and
// once more if it's inclusive, unless that's negative.
data Span { low: Series, high: Series, is_inclusive: Bool }

// Returns none unless the node is such a count, with the outer counter at one end or both.
pub fn Sweep.inner_count(
  self,
  edit graph: Graph,
  id: NodeId,
  left: Series,
  right: Series,
) -> Piecewise? {
  if not is_unit_count(edit graph, id) { return none }
  :select(comparison, _, _, _, _) = graph.nodes[id] else return none
  (low, high) = if comparison is :lt | :le { (left, right) } else { (right, left) }
  if not [low, high].all(end => end.degree() == 0 or end.terms[1..] == [@step]) { return none }

  span = Span { low, high, is_inclusive: comparison is :le | :ge }
  (distance, is_tested) = (Piecewise.of(span.distance(edit graph)), id >= @first_tested)
  if @is_never_negative(graph, span, is_tested) { return distance }
  is_entered = @entries(edit graph, span, @counter_range(graph, is_tested))
  piecewise.apply(edit graph, :mul, is_entered, distance)
}

// This is 1 in the passes in which the inner loop's first test lets it go on, and 0 in the others.
// It changes where one end passes the other, and where an end wraps around. The counter never gets
// back to its start, so each of those happens at most once.
fn Sweep.entries(self, edit graph: Graph, span: Span, counters: Range?) -> Piecewise {
  (zero, one) = (graph.number(0), graph.number(1))
  (low, high) = (span.low.start(), span.high.start())
  order: Comparison = if span.is_inclusive { :le } else { :lt }
  var entries = Piecewise.fixed(graph.select(order, low, high, one, zero))

  // Each change comes once the counter has moved further than some unsigned amount.
  var changes = List<(NodeId, Op)>()
  (behind, ahead) = @ends(span)
  distance = graph.with_number(:add, graph.binary(:sub, high, low), Int(span.is_inclusive))
  if behind.degree() > ahead.degree() { changes.push((graph.with_number(:sub, distance, 1), :sub)) }
  if behind.degree() < ahead.degree() { changes.push((graph.negative(distance), :add)) }
  if @may_wrap(graph, behind, counters) { changes.push((@room(edit graph, behind.start()), :add)) }
  if @may_wrap(graph, ahead, counters) { changes.push((@room(edit graph, ahead.start()), :sub)) }

  stride = @stride(edit graph)
  for (amount, op) in changes {
    if counters is some(range) and is_out_of_reach(graph, amount, range) { continue }
    last = graph.binary(:udiv, amount, stride)
    entries.bend(edit graph, last, op, Series.fixed(one))
  }

  entries
}

// Whether a counter that stays in this range never moves further than the amount.
fn is_out_of_reach(graph: Graph, amount: NodeId, counters: Range) -> Bool {
  graph.constant(amount) is some(word)
    and graph.width.unsigned(word) >= i128(counters.high) - counters.low
}

// The end that's behind, the way that the counter goes, and then the one that's ahead.
fn Sweep.ends(self, span: Span) -> (Series, Series) {
  if @is_rising { (span.low, span.high) } else { (span.high, span.low) }
}

fn Sweep.may_wrap(self, graph: Graph, end: Series, counters: Range?) -> Bool {
  end.degree() > 0 and not (counters is some(range) and @range_of(graph, end, range) is not none)
}

// How far a word can move with the counter before it wraps around.
fn Sweep.room(self, edit graph: Graph, word: NodeId) -> NodeId {
  edge = graph.number(if @is_rising { graph.width.max } else { graph.width.min })
  if @is_rising { graph.binary(:sub, edge, word) } else { graph.binary(:sub, word, edge) }
}

// A loop whose step is 0 only ends at its first test, and then any stride will do.
fn Sweep.stride(self, edit graph: Graph) -> NodeId {
  stride = if @is_rising { @step } else { graph.negative(@step) }
  if graph.ranges[@step].has(0) { graph.nonzero(stride) } else { stride }
}

// Whether a node has the shape that the solver gives to the count of a step of 1 or -1.
fn is_unit_count(edit graph: Graph, id: NodeId) -> Bool {
  :select(comparison, left, right, yes, no) = graph.nodes[id] else return false
  if comparison is :eq | :ne or graph.constant(no) != 0 { return false }
  (low, high) = if comparison is :lt | :le { (left, right) } else { (right, left) }
  yes == graph.with_number(:add, graph.binary(:sub, high, low), Int(comparison is :le | :ge))
}

fn Span.distance(self, edit graph: Graph) -> Series {
  gap = series.termwise(edit graph, :sub, @high, @low)
  series.termwise(edit graph, :add, gap, Series.fixed(graph.number(Int(@is_inclusive))))
}

// Whether the exact distance is at least 0 in every pass, with neither end wrapping around.
fn Sweep.is_never_negative(self, graph: Graph, span: Span, is_tested: Bool) -> Bool {
  counters = @counter_range(graph, is_tested) else return false
  lows = @range_of(graph, span.low, counters) else return false
  highs = @range_of(graph, span.high, counters) else return false
  least_gap = -Int(span.is_inclusive)
  if i128(highs.low) - lows.high >= least_gap { return true }

  // If the end that's ahead moves, the gap is never less than at first.
  (behind, ahead) = @ends(span)
  if ahead.degree() > 0 {
    low = span.low.start()
    return exact_offset(graph, span.high.start(), low, graph.ranges[low]) is some(gap)
      and gap >= least_gap
  }

  // Otherwise it closes, but only as far as the outer test allows.
  if not is_tested or @comparison is :eq | :ne or behind.degree() == 0 { return false }
  from_counter = exact_offset(graph, behind.start(), @start, counters) else return false
  from_limit = exact_offset(graph, ahead.start(), @limit, graph.ranges[@limit]) else return false
  lead = i128(from_limit) - from_counter
  (if @is_rising { lead } else { -lead }) + Int(@comparison is :lt | :gt) >= least_gap
}

// The counter's values at the test, or just those that pass it. Returns none if it may wrap, which
// isn't a skip under `!=`, or if none passes.
fn Sweep.counter_range(self, graph: Graph, is_tested: Bool) -> Range? {
  if @comparison is :eq | :ne { return none }
  (starts, onward) = (graph.ranges[@start], if @is_rising { Comparison.ge } else { Comparison.le })
  reached = try Range.full(graph.width).narrow(onward, starts)
  passing = try reached.narrow(@comparison, graph.ranges[@limit])
  if is_tested { return passing }
  starts.join(range.apply(:add, graph.width, passing, graph.ranges[@step])).narrow(onward, starts)
}

// The values of one end of a span. Returns none if it may wrap around as the counter moves.
fn Sweep.range_of(self, graph: Graph, end: Series, counters: Range) -> Range? {
  if end.degree() == 0 { return graph.ranges[end.start()] }
  offset = try exact_offset(graph, end.start(), @start, counters)
  Range { low: counters.low + offset, high: counters.high + offset }
}

// Returns c if the node is `base + c`, and adding c wraps no word of the range around.
fn exact_offset(graph: Graph, id: NodeId, base: NodeId, words: Range) -> Int? {
  ((part, number), (base_part, base_number)) = (split(graph, id), split(graph, base))
  if part != base_part { return none }
  offset = graph.width.wrap(number -% base_number)
  fits = graph.width.has(i128(words.low) + offset) and graph.width.has(i128(words.high) + offset)
  if fits { offset } else { none }
}

// Takes a node apart into what isn't known, and a number that's added to that.
fn split(graph: Graph, id: NodeId) -> (NodeId?, Int) {
  if graph.constant(id) is some(number) { return (none, number) }
  if graph.nodes[id] is :binary(:add, left, right) and graph.constant(right) is some(number) {
    return (left, number)
  }

  (id, 0)
}

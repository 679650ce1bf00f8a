// Finds the condition under which a loop ends without a skip, for one that isn't sure to.
part of trips

// The count is right if all the conditions hold.
pub data Checked { count: NodeId, check: List<Condition> }

// Returns none unless a counter with a fixed step is tested against a fixed limit, and there's
// something left to find out when the loop is reached.
pub fn solve_with_check(
  edit graph: Graph,
  comparison: Comparison,
  left: Side,
  right: Side,
) -> Checked? {
  (order, counter, limit) = match (left.series.degree(), right.series.degree()) {
    (1, 0) => (comparison, left, right.series.start())
    (0, 1) => (comparison.swapped(), right, left.series.start())
    else => return none
  }

  (start, step) = (counter.series.start(), counter.series.terms[1])
  if [counter.from, start, step, limit].all(id => graph.constant(id) is not none) { return none }
  if goes_wrong_way(order, graph.ranges[step]) { return none }
  match order {
    :eq => check_parting(edit graph, start, step, limit)
    :ne => check_landing(edit graph, counter, limit)
    else => check_passing(edit graph, order, counter, limit)
  }
}

// A counter that goes on while it equals its limit only has to differ from it, or move.
fn check_parting(edit graph: Graph, start: NodeId, step: NodeId, limit: NodeId) -> Checked {
  (zero, one) = (graph.number(0), graph.number(1))
  count = graph.select(:eq, start, limit, one, zero)
  moved = graph.select(:eq, start, limit, step, one)
  Checked { count, check: [Condition { comparison: :ne, left: moved, right: zero }] }
}

// A counter that goes on while it differs from its limit has to be a whole number of strides away.
fn check_landing(edit graph: Graph, counter: Side, limit: NodeId) -> Checked {
  (start, step) = (counter.series.start(), counter.series.terms[1])
  zero = graph.number(0)
  (ahead, behind) = (graph.binary(:sub, limit, start), graph.binary(:sub, start, limit))
  distance = graph.select(:ge, step, zero, ahead, behind)
  stride = graph.select(:ge, step, zero, step, graph.negative(step))
  count = graph.binary(:udiv, distance, divisor_for(edit graph, step, stride))
  covered = graph.binary(:mul, count, stride)
  var check: List<Condition> = [Condition { comparison: :eq, left: covered, right: distance }]
  if counter.gain is some(gain) {
    check.append(stops_short(edit graph, graph.binary(:sub, limit, counter.from), gain))
  }

  Checked { count, check }
}

// The conditions for a first step not to cross a limit that's `gap` away, either up or down.
fn stops_short(edit graph: Graph, gap: NodeId, gain: NodeId) -> List<Condition> {
  zero = graph.number(0)
  var check = List<Condition>()
  if graph.ranges[gain].high > 1 {
    above = graph.select(:gt, gap, zero, gap, gain)
    check.push(Condition { comparison: :ge, left: above, right: gain })
  }

  if graph.ranges[gain].low < -1 {
    below = graph.select(:lt, gap, zero, gap, gain)
    check.push(Condition { comparison: :le, left: below, right: gain })
  }

  check
}

// Under an ordering, the test has to fail by the counter's edge: the furthest that it gets toward
// its limit before it wraps.
fn check_passing(
  edit graph: Graph,
  comparison: Comparison,
  counter: Side,
  limit: NodeId,
) -> Checked {
  require comparison is not :eq | :ne

  (start, step) = (counter.series.start(), counter.series.terms[1])
  stride = if comparison is :lt | :le { step } else { graph.negative(step) }
  divisor = divisor_for(edit graph, step, stride)
  count = passes_until_past(edit graph, comparison, start, divisor, limit)
  later = edge_from(edit graph, comparison, start, step, divisor)
  edge = edge_with_first_step(edit graph, comparison, counter, later, limit)
  Checked { count, check: [fails_at(edit graph, comparison, edge, limit)] }
}

// A check and its count are worked out for a step of 0 too, and mustn't divide by it.
fn divisor_for(edit graph: Graph, step: NodeId, stride: NodeId) -> NodeId {
  if graph.ranges[step].has(0) { graph.nonzero(stride) } else { stride }
}

// A counter that stands still, or goes the wrong way, gets no further than its start.
fn edge_from(
  edit graph: Graph,
  comparison: Comparison,
  start: NodeId,
  step: NodeId,
  divisor: NodeId,
) -> NodeId {
  is_rising = comparison is :lt | :le
  end = graph.number(if is_rising { graph.width.max } else { graph.width.min })
  furthest = if graph.constant(divisor) == 1 {
    end  // This way the check doesn't read the start, which an outer loop may change.
  } else {
    room = if is_rising { graph.binary(:sub, end, start) } else { graph.binary(:sub, start, end) }
    graph.binary(:add, start, graph.binary(:mul, graph.binary(:udiv, room, divisor), step))
  }

  graph.select(if is_rising { :gt } else { :lt }, step, graph.number(0), furthest, start)
}

// If a step before the first test wraps, the value on entry is an edge too, and the nearer counts.
fn edge_with_first_step(
  edit graph: Graph,
  comparison: Comparison,
  counter: Side,
  later: NodeId,
  limit: NodeId,
) -> NodeId {
  require comparison is not :eq | :ne

  from = counter.from
  gain = counter.gain else return later
  limits = graph.ranges[limit].narrow(comparison.negated().swapped(), graph.ranges[later])
    else return later
  if first_wrap(graph.width, comparison, graph.ranges[from], graph.ranges[gain], limits) is none {
    return later
  }

  nearer = graph.select(comparison, from, later, from, later)
  stepped = graph.binary(:add, from, gain)
  after_fall = graph.select(:gt, stepped, from, nearer, later)
  after_rise = graph.select(:lt, stepped, from, nearer, later)
  graph.select(:lt, gain, graph.number(0), after_fall, after_rise)
}

// The condition that the test fails at the edge. For a number, it's worded with <= or >=.
fn fails_at(edit graph: Graph, comparison: Comparison, edge: NodeId, limit: NodeId) -> Condition {
  (order, bound): (Comparison, NodeId) = match (comparison, graph.constant(edge)) {
    (:le, some(word)) if word > graph.width.min => (:le, graph.number(word - 1))
    (:ge, some(word)) if word < graph.width.max => (:ge, graph.number(word + 1))
    else => (comparison.negated().swapped(), edge)
  }

  Condition { comparison: order, left: limit, right: bound }
}

// Solves for when an exit is taken, and decides whether it surely is.
import ./graph { Graph, NodeId }
import ./range { Range }
import ./series { Series }
import ./word { Comparison, Width }

// A count is how many times the test lets the loop go on, as an unsigned word.
pub type Trips =
  | certain(count: NodeId)
  // The counter may skip past its limit, but then wraps around until it lands on it exactly.
  | certain_after_laps(count: NodeId)
  // It may skip, and perhaps never stop. The count is only right if it doesn't.
  | might_skip(count_if_not: NodeId, Skip)
  | unknown(Doubt)

pub type Skip = wraps(Overshoot) | steps_over

pub type Doubt = no_counter | unsure_step | wrong_way

// With this limit, the counter goes on at `from`, and its next step wraps around to `to`.
pub data Overshoot { limit: Int, from: Int, to: Int }

// The loop goes on while `left comparison right`.
pub fn solve(edit graph: Graph, comparison: Comparison, left: Series, right: Series) -> Trips {
  if graph.decide(comparison, left.start(), right.start()) == false {
    return :certain(graph.number(0))
  }

  if comparison is :eq | :ne {
    [gap, step] =
      series.termwise(edit graph, :sub, left, right).terms else return :unknown(:no_counter)
    if comparison is :ne { return until_equal(edit graph, left, right, step) }
    if graph.ranges[step].has(0) { return :unknown(:unsure_step) }
    return :certain(graph.select(:eq, gap, graph.number(0), graph.number(1), graph.number(0)))
  }

  match (left.terms[..], right.terms[..]) {
    ([start, step], [limit]) => until_past(edit graph, comparison, start, step, limit)
    ([limit], [start, step]) => until_past(edit graph, comparison.swapped(), start, step, limit)
    else => :unknown(:no_counter)
  }
}

// The loop goes on while `counter comparison limit`, for one of <, <=, > and >=.
fn until_past(
  edit graph: Graph,
  comparison: Comparison,
  start: NodeId,
  step: NodeId,
  limit: NodeId,
) -> Trips {
  is_rising = comparison is :lt | :le
  steps = graph.ranges[step]
  if (if is_rising { steps.high < 0 } else { steps.low > 0 }) { return :unknown(:wrong_way) }
  if steps.low <= 0 <= steps.high { return :unknown(:unsure_step) }

  // Once the loop is entered, the distance fits in an unsigned word, and so does the stride.
  (low, high) = if is_rising { (start, limit) } else { (limit, start) }
  stride = if is_rising { step } else { graph.negative(step) }
  distance = graph.with_number(:sub, graph.binary(:sub, high, low), Int(comparison is :lt | :gt))
  once_entered = graph.with_number(:add, graph.binary(:udiv, distance, stride), 1)
  count = graph.select(comparison, start, limit, once_entered, graph.number(0))
  match overshoot(graph.width, comparison, graph.ranges[start], steps, graph.ranges[limit]) {
    some(example) => :might_skip(count, :wraps(example))
    none => :certain(count)
  }
}

// Looks for a way that a counter could wrap around before its test stops it.
fn overshoot(
  width: Width,
  comparison: Comparison,
  starts: Range,
  steps: Range,
  limits: Range,
) -> Overshoot? {
  require comparison is :lt | :le and steps.low > 0 or comparison is :gt | :ge and steps.high < 0
  require steps.low <= steps.high

  // The worst case has the furthest limit and the longest step.
  (limit, step, last_allowed) = match comparison {
    :lt => (limits.high, steps.high, i128(limits.high) - 1)
    :le => (limits.high, steps.high, i128(limits.high))
    :gt => (limits.low, steps.low, i128(limits.low) + 1)
    else => (limits.low, steps.low, i128(limits.low))
  }

  // With a known start and step, the counter only has some of the values before that.
  last = match (starts.constant(), steps.constant()) {
    (some(start), some(_)) => last_allowed - (last_allowed - start) % step
    else => last_allowed
  }

  if width.has(last + step) { return none }
  Overshoot { limit, from: Int(last), to: width.wrap(Int(last) +% step) }
}

// The loop goes on while left != right, and left gains `step` on right in each pass. So the count
// solves count * step = right - left, in wrapping arithmetic.
fn until_equal(edit graph: Graph, left: Series, right: Series, step: NodeId) -> Trips {
  signed_step = graph.constant(step) else return :unknown(:unsure_step)
  (low, high) = if signed_step > 0 { (left, right) } else { (right, left) }
  distance = graph.binary(:sub, high.start(), low.start())
  stride = if signed_step > 0 { signed_step } else { 0 -% signed_step }

  // Multiples of the stride all end in its zero bits, so they never equal a distance that doesn't.
  zeros = stride.trailing_zeros()
  if graph.ranges[distance].zeros < zeros {
    return :might_skip(graph.with_number(:udiv, distance, stride), :steps_over)
  }

  width = graph.width
  halved = graph.with_number(:shr, distance, zeros)
  odd = Int(width.unsigned(stride) >> zeros)
  if odd == 1 { return :certain(halved) }

  // The counter repeats after 2^(bits - zeros) passes, and the mask picks the first solution.
  solution = graph.with_number(:mul, halved, width.inverse(odd))
  count = graph.with_number(:bit_and, solution, Int.wrap(width.unsigned(-1) >> zeros))
  lands_directly =
    graph.constant(distance) is some(known) and width.unsigned(known) % width.unsigned(stride) == 0
  if lands_directly { :certain(count) } else { :certain_after_laps(count) }
}

// If no overshoot is found, then no step that the test allows can wrap the counter around.
pub proof fn no_skip_goes_unreported(
  width: Width,
  comparison: Comparison,
  starts: Range,
  steps: Range,
  limits: Range,
  start: Int,
  step: Int,
  limit: Int,
  passes: Int,
  counter: Int,
) {
  require comparison is :lt | :le and steps.low > 0 or comparison is :gt | :ge and steps.high < 0
  require starts.has(start), steps.has(step), limits.has(limit)
  require passes >= 0, counter == start + passes * step, width.has(counter)
  require comparison.holds(counter, limit)
  claim if overshoot(width, comparison, starts, steps, limits) is none {
    width.min <= counter + step <= width.max
  }
}

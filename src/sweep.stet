// Finds how far a loop's counter goes, and so the range of each value that moves with it.
part proofs/sweep

import ./graph { Graph, NodeId, Words, word_is_in_range }
import ./range { Range }
import ./series { Series }
import ./word { Comparison, Width }

// The counter of an outer loop that ends without a skip, so that it never gets back to its start.
// The loop goes on while `counter comparison limit`.
pub data Sweep {
  comparison: Comparison,
  start: NodeId,
  step: NodeId,
  limit: NodeId,
  is_rising: Bool,
  first_tested: NodeId,  // The nodes from here on are only computed once the test has passed.
}

// Returns none unless a counter that's known to go up, or down, is tested against a fixed limit.
pub fn Sweep.of(
  graph: Graph,
  comparison: Comparison,
  left: Series,
  right: Series,
  first_tested: NodeId,
) -> Sweep? {
  (order, start, step, limit) = match (left.terms[..], right.terms[..]) {
    ([start, step], [limit]) => (comparison, start, step, limit)
    ([limit], [start, step]) => (comparison.swapped(), start, step, limit)
    else => return none
  }

  // Under an ordering, a counter that goes the wrong way can only end cleanly at its first test.
  steps = graph.ranges[step]
  if order is :eq | :ne and steps.low <= 0 <= steps.high { return none }
  is_rising = if order is :eq | :ne { steps.low > 0 } else { order is :lt | :le }

  // A counter that starts short of a `!=` limit lands on it without wrapping.
  toward: Comparison = if is_rising { :lt } else { :gt }
  is_short = order is :ne and graph.decide(toward, limit, start) == false
  Sweep {
    comparison: if is_short { toward } else { order },
    start,
    step,
    limit,
    is_rising,
    first_tested,
  }
}

// The counter's values at the test, or just those that pass it. Returns none if it may wrap, which
// isn't a skip under `!=`, or if none passes.
pub fn Sweep.counter_range(self, graph: Graph, is_tested: Bool) -> Range? {
  claim if result is not none { @comparison is not :eq | :ne }
  claim every words: Words, travel: u64 {
    moved = @along(travel)
    if graph.allows(words) and @gets_to(graph.width, words, moved, is_tested) {
      @stays_in(result, words, moved)
    }
  } by {
    if result is not none { word_is_in_range(graph, words, @start) }
  }

  if @comparison is :eq | :ne { return none }
  (starts, onward) = (graph.ranges[@start], if @is_rising { Comparison.ge } else { Comparison.le })
  reached = try Range.full(graph.width).narrow(onward, starts)
  passing = try reached.narrow(@comparison, graph.ranges[@limit])
  if is_tested { return passing }

  stepped = starts.join(range.apply(:add, graph.width, passing, graph.ranges[@step]))
  prove every words: Words, travel: u64 {
    moved = @along(travel)
    if graph.allows(words) and @gets_to(graph.width, words, moved, is_tested) {
      @stays_in(stepped.narrow(onward, starts), words, moved)
    }
  } by {
    (start, step, counter) = (words.of(@start), words.of(@step), words.of(@start) + @along(travel))
    word_is_in_range(graph, words, @start)
    word_is_in_range(graph, words, @step)
    word_is_in_range(graph, words, @limit)
    if travel > 0 {
      range.narrowing_keeps(Range.full(graph.width), onward, starts, counter - step, start)
      range.narrowing_keeps(
        reached,
        @comparison,
        graph.ranges[@limit],
        counter - step,
        words.of(@limit),
      )
      range.apply_is_sound(:add, graph.width, passing, graph.ranges[@step], counter - step, step)
    }

    range.narrowing_keeps(stepped, onward, starts, start, start)
    range.narrowing_keeps(stepped, onward, starts, counter, start)
  }

  stepped.narrow(onward, starts)
}

// The values of a series that's the counter plus a number. Returns none for any other, or if it may
// wrap around.
pub fn Sweep.range_beside(self, graph: Graph, series: Series, is_tested: Bool) -> Range? {
  if series.terms[1..] != [@step] { return none }
  @range_of(graph, series, try @stops(graph, is_tested))
}

// Like `counter_range`, but it ends at a value where the counter can stop. One that passes the test
// has room for its next step.
fn Sweep.stops(self, graph: Graph, is_tested: Bool) -> Range? {
  claim every words: Words, passes: u64 {
    moved = passes * words.of(@step)
    if graph.allows(words)
        and @gets_to(graph.width, words, moved, is_tested)
        and (not is_tested or @steps_on(graph.width, words, moved)) {
      @stays_in(result, words, moved)
    }
  } by {
    if result is not none { word_is_in_range(graph, words, @step) }
  }

  counters = try @counter_range(graph, is_tested)
  steps = graph.ranges[@step]
  var edge = if @is_rising { counters.high } else { counters.low }
  if is_tested {
    edge = if @is_rising {
      min(edge, graph.width.max - max(steps.low, 1))
    } else {
      max(edge, graph.width.min - min(steps.high, -1))
    }
  }

  if graph.constant(@start) is some(start) and graph.constant(@step) is some(step) {
    edge = last_stop(start, step, edge)
  }

  (low, high) = if @is_rising { (counters.low, edge) } else { (edge, counters.high) }
  if low <= high { Range { low, high } } else { none }
}

// How far a counter gets from its start toward an edge, without passing that.
fn last_stop(start: Int, step: Int, edge: Int) -> Int {
  claim min(start, edge) <= result <= max(start, edge)
  claim every passes: u64 {
    value = start + passes * step
    if min(start, edge) <= value <= max(start, edge) {
      min(start, result) <= value <= max(start, result)
    }
  }

  if step == 0 { start } else { Int(edge - (i128(edge) - start) % step) }
}

// The values of a series that's fixed, or moves with the counter. Returns none if it may wrap
// around.
pub fn Sweep.range_of(self, graph: Graph, value: Series, counters: Range) -> Range? {
  claim every words: Words, travel: u64 {
    moved = @along(travel)
    if graph.allows(words) and @stays_in(counters, words, moved) and result is some(range) {
      is_within(range, value_after(value, graph.width, words, moved))
        and laps_of(value, graph.width, words, moved) == 0
    }
  }

  if value.degree() == 0 { return graph.ranges[value.start()] }
  offset = try exact_offset(graph, value.start(), @start, counters)
  Range { low: counters.low + offset, high: counters.high + offset }
}

// Returns c if the node is `base + c`, and adding c wraps no word of the range around.
pub fn exact_offset(graph: Graph, id: NodeId, base: NodeId, bases: Range) -> Int? {
  claim if result is some(offset) {
    graph.width.min <= bases.low + offset and bases.high + offset <= graph.width.max
  }

  claim every words: Words {
    if graph.allows(words) and is_within(bases, words.of(base)) and result is some(offset) {
      words.of(id) == words.of(base) + offset
    }
  }

  ((part, number), (base_part, base_number)) = (split(graph, id), split(graph, base))
  if part != base_part { return none }
  offset = graph.width.wrap(number -% base_number)
  fits = graph.width.has(i128(bases.low) + offset) and graph.width.has(i128(bases.high) + offset)
  if fits { offset } else { none }
}

// Takes a node apart into what isn't known, and a number that's added to that.
fn split(graph: Graph, id: NodeId) -> (NodeId?, Int) {
  claim every words: Words {
    if graph.allows(words) {
      rest = if result.0 is some(part) { words.of(part) } else { 0 }
      graph.width.has(result.1)
        and graph.width.min <= rest <= graph.width.max
        and words.of(id) == graph.width.word_for(rest + result.1)
    }
  }

  if graph.constant(id) is some(number) { return (none, number) }
  if graph.nodes[id] is :binary(:add, left, right) and graph.constant(right) is some(number) {
    return (left, number)
  }

  (id, 0)
}

// The last pass in which the counter has gone no further than an unsigned amount. A loop whose step
// is 0 can only end at its first test, and then any stride will do.
pub fn Sweep.last_pass_within(self, edit graph: Graph, amount: NodeId) -> NodeId {
  claim graph.extends(old graph)
  claim every words: Words, passes: u64 {
    (width, stride) = (graph.width, @along(words.of(@step)))
    if graph.allows(words) and stride > 0 {
      (passes > width.magnitude(words.of(result)))
        == (passes * stride > width.magnitude(words.of(amount)))
    }
  }

  may_stand_still = graph.ranges[@step].has(0)
  stride = if @is_rising { @step } else { graph.negative(@step) }
  divisor = if may_stand_still { graph.nonzero(stride) } else { stride }
  graph.binary(:udiv, amount, divisor)
}

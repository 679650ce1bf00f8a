// Finds the count of an inner loop that follows the outer loop's counter, as a formula in K.
part proofs/triangle

import ./graph { Graph, NodeId, Words, word_is_in_range }
import ./piecewise { Piecewise }
import ./range { Range }
import ./series { Series }
import ./word { Comparison, Width }

// The counter of an outer loop that ends without a skip, so that it never gets back to its start.
// The loop goes on while `counter comparison limit`.
pub data Sweep {
  comparison: Comparison,
  start: NodeId,
  step: NodeId,
  limit: NodeId,
  is_rising: Bool,
  first_tested: NodeId,  // The nodes from here on are only computed once the test has passed.
}

// Returns none unless a counter that's known to go up, or down, is tested against a fixed limit.
pub fn Sweep.of(
  graph: Graph,
  comparison: Comparison,
  left: Series,
  right: Series,
  first_tested: NodeId,
) -> Sweep? {
  (order, start, step, limit) = match (left.terms[..], right.terms[..]) {
    ([start, step], [limit]) => (comparison, start, step, limit)
    ([limit], [start, step]) => (comparison.swapped(), start, step, limit)
    else => return none
  }

  // Under an ordering, a counter that goes the wrong way can only end cleanly at its first test.
  steps = graph.ranges[step]
  if order is :eq | :ne and steps.low <= 0 <= steps.high { return none }
  is_rising = if order is :eq | :ne { steps.low > 0 } else { order is :lt | :le }

  // A counter that starts short of a `!=` limit lands on it without wrapping.
  toward: Comparison = if is_rising { :lt } else { :gt }
  is_short = order is :ne and graph.decide(toward, limit, start) == false
  Sweep {
    comparison: if is_short { toward } else { order },
    start,
    step,
    limit,
    is_rising,
    first_tested,
  }
}

// An inner loop that steps by 1 or -1 between `low` and `high`. It runs `high - low` times, and
// once more if it's inclusive, unless that's negative.
data Span { low: Series, high: Series, is_inclusive: Bool }

// Once the counter has gone further than this unsigned amount, the inner loop begins to be entered,
// or ceases to be.
data Turn { after: NodeId, is_entering: Bool }

// Returns none unless the node is such a count, with the outer counter at one end or both.
pub fn Sweep.inner_count(
  self,
  edit graph: Graph,
  id: NodeId,
  left: Series,
  right: Series,
) -> Piecewise? {
  if not is_unit_count(edit graph, id) { return none }
  :select(comparison, _, _, _, _) = graph.nodes[id] else return none
  (low, high) = if comparison is :lt | :le { (left, right) } else { (right, left) }
  if not [low, high].all(end => end.degree() == 0 or end.terms[1..] == [@step]) { return none }

  span = Span { low, high, is_inclusive: comparison is :le | :ge }
  (distance, is_tested) = (Piecewise.of(span.distance(edit graph)), id >= @first_tested)
  if @is_never_negative(graph, span, is_tested) { return distance }
  is_entered = @entries(edit graph, span, is_tested)
  piecewise.apply(edit graph, :mul, is_entered, distance)
}

// Whether a node has the shape that the solver gives to the count of a step of 1 or -1.
fn is_unit_count(edit graph: Graph, id: NodeId) -> Bool {
  :select(comparison, left, right, yes, no) = graph.nodes[id] else return false
  if comparison is :eq | :ne or graph.constant(no) != 0 { return false }
  (low, high) = if comparison is :lt | :le { (left, right) } else { (right, left) }
  yes == graph.with_number(:add, graph.binary(:sub, high, low), Int(comparison is :le | :ge))
}

fn Span.distance(self, edit graph: Graph) -> Series {
  gap = series.termwise(edit graph, :sub, @high, @low)
  series.termwise(edit graph, :add, gap, Series.fixed(graph.number(Int(@is_inclusive))))
}

// Whether the exact distance is at least 0 in every pass, with neither end wrapping around.
fn Sweep.is_never_negative(self, graph: Graph, span: Span, is_tested: Bool) -> Bool {
  claim every words: Words, travel: u64 {
    moved = @along(travel)
    if result and graph.allows(words) and @gets_to(graph.width, words, moved, is_tested) {
      span.exact_distance(graph.width, words, moved) >= 0
    }
  }

  counters = @counter_range(graph, is_tested) else return false
  lows = @range_of(graph, span.low, counters) else return false
  highs = @range_of(graph, span.high, counters) else return false
  least_gap = -Int(span.is_inclusive)
  if i128(highs.low) - lows.high >= least_gap { return true }

  // If the end that's ahead moves, the gap is never less than at first.
  (behind, ahead) = @ends(span)
  if ahead.degree() > 0 {
    low = span.low.start()
    return exact_offset(graph, span.high.start(), low, graph.ranges[low]) is some(gap)
      and gap >= least_gap
  }

  // Otherwise it closes, but only as far as the outer test allows.
  if not is_tested or behind.degree() == 0 { return false }
  from_counter = exact_offset(graph, behind.start(), @start, counters) else return false
  from_limit = exact_offset(graph, ahead.start(), @limit, graph.ranges[@limit]) else return false
  lead = i128(from_limit) - from_counter
  (if @is_rising { lead } else { -lead }) + Int(@comparison is :lt | :gt) >= least_gap
}

// This is 1 in the passes in which the inner loop's first test lets it go on, and 0 in the others.
fn Sweep.entries(self, edit graph: Graph, span: Span, is_tested: Bool) -> Piecewise {
  (zero, one) = (graph.number(0), graph.number(1))
  order: Comparison = if span.is_inclusive { :le } else { :lt }
  var entries = Piecewise.fixed(graph.select(order, span.low.start(), span.high.start(), one, zero))
  for turn in @turns(edit graph, span, is_tested) {
    Turn { after, is_entering } = turn else continue
    last = @last_pass_within(edit graph, after)
    entries.bend(edit graph, last, if is_entering { :add } else { :sub }, Series.fixed(one))
  }

  entries
}

// There's a turn where one end passes the other, and where an end wraps around. The counter never
// gets back to its start, so each of those happens at most once.
fn Sweep.turns(self, edit graph: Graph, span: Span, is_tested: Bool) -> [Turn?; 3] {
  // In every pass, the turns so far say whether the inner loop is entered.
  claim graph.extends(old graph)
  claim every words: Words, travel: u64 {
    moved = @along(travel)
    width = graph.width
    if graph.allows(words) and @gets_to(width, words, moved, is_tested) {
      span.entry(width, words, moved)
        == span.entry(width, words, 0)
          + effect_of(result[0], width, words, travel)
          + effect_of(result[1], width, words, travel)
          + effect_of(result[2], width, words, travel)
    }
  } by {
    word_is_in_range(graph, words, span.low.terms[0])
    word_is_in_range(graph, words, span.high.terms[0])
  }

  counters = @counter_range(graph, is_tested)
  (behind, ahead) = @ends(span)
  [
    @crossing(edit graph, span, counters),
    @wrapping(edit graph, behind, counters, is_entering: true),
    @wrapping(edit graph, ahead, counters, is_entering: false),
  ]
}

// Returns none if the ends keep their distance, or the counter can't go far enough.
fn Sweep.crossing(self, edit graph: Graph, span: Span, counters: Range?) -> Turn? {
  claim graph.extends(old graph)
  claim every words: Words, travel: u64 {
    (width, (behind, ahead)) = (graph.width, @ends(span))
    distance = span.exact_distance(width, words, 0)
    if graph.allows(words) and is_in_reach(counters, travel) {
      effect_of(result, width, words, travel)
        == if (behind.terms.size > 1) == (ahead.terms.size > 1) {
          0
        } else if behind.terms.size > 1 {
          if travel > width.magnitude(width.word_for(distance - 1)) { -1 } else { 0 }
        } else {
          if travel > width.magnitude(width.word_for(-distance)) { 1 } else { 0 }
        }
    }
  } by {
    word_is_in_range(graph, words, span.low.terms[0])
    word_is_in_range(graph, words, span.high.terms[0])
  }

  gap = graph.binary(:sub, span.high.start(), span.low.start())
  distance = graph.with_number(:add, gap, Int(span.is_inclusive))
  (behind, ahead) = @ends(span)
  is_entering = ahead.degree() > 0
  if (behind.degree() > 0) == is_entering { return none }

  after = if is_entering { graph.negative(distance) } else { graph.with_number(:sub, distance, 1) }
  is_out_of_reach = counters is some(range)
    and graph.constant(after) is some(word)
    and graph.width.unsigned(word) >= i128(range.high) - range.low
  if is_out_of_reach { none } else { Turn { after, is_entering } }
}

// Returns none if the end never wraps around.
fn Sweep.wrapping(
  self,
  edit graph: Graph,
  end: Series,
  counters: Range?,
  is_entering: Bool,
) -> Turn? {
  claim graph.extends(old graph)
  claim every words: Words, travel: u64 {
    moved = @along(travel)
    width = graph.width
    if graph.allows(words) and @stays_in(counters, words, moved) {
      laps = laps_of(end, width, words, moved)
      effect_of(result, width, words, travel) == if is_entering { laps } else { -laps }
    }
  }

  if end.degree() == 0 { return none }
  if counters is some(range) and @range_of(graph, end, range) is not none { return none }
  edge = graph.number(if @is_rising { graph.width.max } else { graph.width.min })
  (from, to) = if @is_rising { (end.start(), edge) } else { (edge, end.start()) }
  Turn { after: graph.binary(:sub, to, from), is_entering }
}

// The last pass in which the counter has gone no further than an unsigned amount. A loop whose step
// is 0 can only end at its first test, and then any stride will do.
fn Sweep.last_pass_within(self, edit graph: Graph, amount: NodeId) -> NodeId {
  claim graph.extends(old graph)
  claim every words: Words, passes: u64 {
    (width, stride) = (graph.width, @along(words.of(@step)))
    if graph.allows(words) and stride > 0 {
      (passes > width.magnitude(words.of(result)))
        == (passes * stride > width.magnitude(words.of(amount)))
    }
  }

  may_stand_still = graph.ranges[@step].has(0)
  stride = if @is_rising { @step } else { graph.negative(@step) }
  divisor = if may_stand_still { graph.nonzero(stride) } else { stride }
  graph.binary(:udiv, amount, divisor)
}

// The end that's behind, the way that the counter goes, and then the one that's ahead.
fn Sweep.ends(self, span: Span) -> (Series, Series) {
  if @is_rising { (span.low, span.high) } else { (span.high, span.low) }
}

// The counter's values at the test, or just those that pass it. Returns none if it may wrap, which
// isn't a skip under `!=`, or if none passes.
fn Sweep.counter_range(self, graph: Graph, is_tested: Bool) -> Range? {
  claim if result is not none { @comparison is not :eq | :ne }
  claim every words: Words, travel: u64 {
    moved = @along(travel)
    if graph.allows(words) and @gets_to(graph.width, words, moved, is_tested) {
      @stays_in(result, words, moved)
    }
  } by {
    if result is not none { word_is_in_range(graph, words, @start) }
  }

  if @comparison is :eq | :ne { return none }
  (starts, onward) = (graph.ranges[@start], if @is_rising { Comparison.ge } else { Comparison.le })
  reached = try Range.full(graph.width).narrow(onward, starts)
  passing = try reached.narrow(@comparison, graph.ranges[@limit])
  if is_tested { return passing }

  stepped = starts.join(range.apply(:add, graph.width, passing, graph.ranges[@step]))
  prove every words: Words, travel: u64 {
    moved = @along(travel)
    if graph.allows(words) and @gets_to(graph.width, words, moved, is_tested) {
      @stays_in(stepped.narrow(onward, starts), words, moved)
    }
  } by {
    (start, step, counter) = (words.of(@start), words.of(@step), words.of(@start) + @along(travel))
    word_is_in_range(graph, words, @start)
    word_is_in_range(graph, words, @step)
    word_is_in_range(graph, words, @limit)
    if travel > 0 {
      range.narrowing_keeps(Range.full(graph.width), onward, starts, counter - step, start)
      range.narrowing_keeps(
        reached,
        @comparison,
        graph.ranges[@limit],
        counter - step,
        words.of(@limit),
      )
      range.apply_is_sound(:add, graph.width, passing, graph.ranges[@step], counter - step, step)
    }

    range.narrowing_keeps(stepped, onward, starts, start, start)
    range.narrowing_keeps(stepped, onward, starts, counter, start)
  }

  stepped.narrow(onward, starts)
}

// The values of a series that's the counter plus a number. Returns none for any other, or if it may
// wrap around.
pub fn Sweep.range_beside(self, graph: Graph, series: Series, is_tested: Bool) -> Range? {
  if series.terms[1..] != [@step] { return none }
  @range_of(graph, series, try @stops(graph, is_tested))
}

// Like `counter_range`, but it ends at a value where the counter can stop. One that passes the test
// has room for its next step.
fn Sweep.stops(self, graph: Graph, is_tested: Bool) -> Range? {
  claim every words: Words, passes: u64 {
    moved = passes * words.of(@step)
    if graph.allows(words)
        and @gets_to(graph.width, words, moved, is_tested)
        and (not is_tested or @steps_on(graph.width, words, moved)) {
      @stays_in(result, words, moved)
    }
  } by {
    if result is not none { word_is_in_range(graph, words, @step) }
  }

  counters = try @counter_range(graph, is_tested)
  steps = graph.ranges[@step]
  var edge = if @is_rising { counters.high } else { counters.low }
  if is_tested {
    edge = if @is_rising {
      min(edge, graph.width.max - max(steps.low, 1))
    } else {
      max(edge, graph.width.min - min(steps.high, -1))
    }
  }

  if graph.constant(@start) is some(start) and graph.constant(@step) is some(step) {
    edge = last_stop(start, step, edge)
  }

  (low, high) = if @is_rising { (counters.low, edge) } else { (edge, counters.high) }
  if low <= high { Range { low, high } } else { none }
}

// How far a counter gets from its start toward an edge, without passing that.
fn last_stop(start: Int, step: Int, edge: Int) -> Int {
  claim min(start, edge) <= result <= max(start, edge)
  claim every passes: u64 {
    value = start + passes * step
    if min(start, edge) <= value <= max(start, edge) {
      min(start, result) <= value <= max(start, result)
    }
  }

  if step == 0 { start } else { Int(edge - (i128(edge) - start) % step) }
}

// The values of one end of a span. Returns none if it may wrap around as the counter moves.
fn Sweep.range_of(self, graph: Graph, end: Series, counters: Range) -> Range? {
  claim every words: Words, travel: u64 {
    moved = @along(travel)
    if graph.allows(words) and @stays_in(counters, words, moved) and result is some(range) {
      is_within(range, end_after(end, graph.width, words, moved))
        and laps_of(end, graph.width, words, moved) == 0
    }
  }

  if end.degree() == 0 { return graph.ranges[end.start()] }
  offset = try exact_offset(graph, end.start(), @start, counters)
  Range { low: counters.low + offset, high: counters.high + offset }
}

// Returns c if the node is `base + c`, and adding c wraps no word of the range around.
fn exact_offset(graph: Graph, id: NodeId, base: NodeId, bases: Range) -> Int? {
  claim if result is some(offset) {
    graph.width.min <= bases.low + offset and bases.high + offset <= graph.width.max
  }

  claim every words: Words {
    if graph.allows(words) and is_within(bases, words.of(base)) and result is some(offset) {
      words.of(id) == words.of(base) + offset
    }
  }

  ((part, number), (base_part, base_number)) = (split(graph, id), split(graph, base))
  if part != base_part { return none }
  offset = graph.width.wrap(number -% base_number)
  fits = graph.width.has(i128(bases.low) + offset) and graph.width.has(i128(bases.high) + offset)
  if fits { offset } else { none }
}

// Takes a node apart into what isn't known, and a number that's added to that.
fn split(graph: Graph, id: NodeId) -> (NodeId?, Int) {
  claim every words: Words {
    if graph.allows(words) {
      rest = if result.0 is some(part) { words.of(part) } else { 0 }
      graph.width.has(result.1)
        and graph.width.min <= rest <= graph.width.max
        and words.of(id) == graph.width.word_for(rest + result.1)
    }
  }

  if graph.constant(id) is some(number) { return (none, number) }
  if graph.nodes[id] is :binary(:add, left, right) and graph.constant(right) is some(number) {
    return (left, number)
  }

  (id, 0)
}

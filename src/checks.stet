// Finds the condition under which a loop ends without a skip, for one that isn't sure to.
part of trips

// The count is right if all the conditions hold.
pub data Checked { count: NodeId, check: List<Condition> }

spec fn all_hold(check: [Condition], words: Words) -> Bool {
  every each in check {
    each.comparison.holds(words.of(each.left), words.of(each.right))
  }
}

spec fn Course.ends_cleanly_after(self, count: Int) -> Bool {
  @ends_after(count) and @never_skips_in(count)
}

// A step before the first test takes a counter over a `!=` limit, or wraps it around from short of
// an ordering's.
spec fn Side.skips_at_once(
  self,
  width: Width,
  words: Words,
  comparison: Comparison,
  limit: Int,
) -> Bool {
  gained = @gain else return false
  (from, gain) = (words.of(@from), words.of(gained))
  match comparison {
    :eq => false
    :ne => crosses(width.word_for(limit - from), gain)
    else => comparison.holds(from, limit) and not width.min <= from + gain <= width.max
  }
}

spec fn crosses(gap: Int, gain: Int) -> Bool { 0 < gap < gain or gain < gap < 0 }

// The check passes just when the loop ends without a skip, and then the count is right.
spec fn Checked.is_exact(
  self,
  width: Width,
  words: Words,
  comparison: Comparison,
  counter: Side,
  limit: Series,
) -> Bool {
  course = Course { width, words, comparison, left: counter.series, right: limit }
  skips_at_once = counter.skips_at_once(width, words, comparison, words.of(limit.terms[0]))
  if all_hold(@check, words) {
    not skips_at_once and course.ends_cleanly_after(course.unsigned(@count))
  } else {
    skips_at_once or every real: u64 { not course.ends_cleanly_after(real) }
  }
}

// Returns none unless a counter with a fixed step is tested against a fixed limit, and there's
// something left to find out when the loop is reached.
pub fn solve_with_check(
  edit graph: Graph,
  comparison: Comparison,
  left: Side,
  right: Side,
) -> Checked? {
  claim graph.extends(old graph)
  claim every words: Words {
    if graph.allows(words) and result is some(checked) {
      if right.series.degree() == 0 {
        checked.is_exact(graph.width, words, comparison, left, right.series)
      } else {
        checked.is_exact(graph.width, words, comparison.swapped(), right, left.series)
      }
    }
  }

  match (left.series.degree(), right.series.degree()) {
    (1, 0) => check_counter(edit graph, comparison, left, right.series)
    (0, 1) => check_counter(edit graph, comparison.swapped(), right, left.series)
    else => none
  }
}

fn check_counter(
  edit graph: Graph,
  comparison: Comparison,
  counter: Side,
  fixed: Series,
) -> Checked? {
  require counter.series.terms.size == 2, fixed.terms.size == 1
  claim graph.extends(old graph)
  claim every words: Words {
    if graph.allows(words) and result is some(checked) {
      checked.is_exact(graph.width, words, comparison, counter, fixed)
    }
  } by {
    course = Course { width: graph.width, words, comparison, left: counter.series, right: fixed }
    if result is some(checked) { climb_is_checked(course, counter, checked) }
  }

  (start, step, limit) = (counter.series.start(), counter.series.terms[1], fixed.start())
  if [counter.from, start, step, limit].all(id => graph.constant(id) is not none) { return none }
  if goes_wrong_way(comparison, graph.ranges[step]) { return none }
  match comparison {
    :eq => check_parting(edit graph, counter, limit)
    :ne => check_landing(edit graph, counter, limit)
    else => check_passing(edit graph, comparison, counter, limit)
  }
}

// A counter that goes on while it equals its limit only has to differ from it, or move.
fn check_parting(edit graph: Graph, counter: Side, limit: NodeId) -> Checked {
  require counter.series.terms.size == 2
  claim graph.extends(old graph)
  claim every words: Words {
    if graph.allows(words) { result.solves(graph.width, words, :eq, counter, limit) }
  }

  (start, step) = (counter.series.start(), counter.series.terms[1])
  (zero, one) = (graph.number(0), graph.number(1))
  count = graph.select(:eq, start, limit, one, zero)
  moved = graph.select(:eq, start, limit, step, one)
  Checked { count, check: [Condition { comparison: :ne, left: moved, right: zero }] }
}

// A counter that goes on while it differs from its limit has to be a whole number of strides away.
fn check_landing(edit graph: Graph, counter: Side, limit: NodeId) -> Checked {
  require counter.series.terms.size == 2
  claim graph.extends(old graph)
  claim every words: Words {
    if graph.allows(words) { result.solves(graph.width, words, :ne, counter, limit) }
  } by {
    word_is_in_range(graph, words, counter.series.terms[0])
    word_is_in_range(graph, words, counter.series.terms[1])
    word_is_in_range(graph, words, limit)
    landing_is_computed(counter.climb(graph.width, words, :ne, limit))
  }

  (start, step) = (counter.series.start(), counter.series.terms[1])
  zero = graph.number(0)
  (ahead, behind) = (graph.binary(:sub, limit, start), graph.binary(:sub, start, limit))
  distance = graph.select(:gt, step, zero, ahead, behind)
  stride = graph.select(:gt, step, zero, step, graph.negative(step))
  count = graph.binary(:udiv, distance, divisor_for(edit graph, step, stride))
  covered = graph.binary(:mul, count, stride)
  var check: List<Condition> = [Condition { comparison: :eq, left: covered, right: distance }]
  if counter.gain is some(gain) {
    check.append(stops_short(edit graph, graph.binary(:sub, limit, counter.from), gain))
  }

  Checked { count, check }
}

// The conditions for a first step not to cross a limit that's `gap` away, either up or down.
fn stops_short(edit graph: Graph, gap: NodeId, gain: NodeId) -> List<Condition> {
  claim graph.extends(old graph)
  claim every words: Words {
    if graph.allows(words) {
      all_hold(result, words) != crosses(words.of(gap), words.of(gain))
    }
  }

  zero = graph.number(0)
  var check = List<Condition>()
  if graph.ranges[gain].high > 1 {
    above = graph.select(:gt, gap, zero, gap, gain)
    check.push(Condition { comparison: :ge, left: above, right: gain })
  }

  if graph.ranges[gain].low < -1 {
    below = graph.select(:lt, gap, zero, gap, gain)
    check.push(Condition { comparison: :le, left: below, right: gain })
  }

  check
}

// Under an ordering, the test has to fail by the counter's edge: the furthest that it gets toward
// its limit before it wraps.
fn check_passing(
  edit graph: Graph,
  comparison: Comparison,
  counter: Side,
  limit: NodeId,
) -> Checked {
  require comparison is not :eq | :ne, counter.series.terms.size == 2
  claim graph.extends(old graph)
  claim every words: Words {
    if graph.allows(words) {
      result.solves(graph.width, words, comparison, counter, limit)
    }
  } by {
    word_is_in_range(old graph, words, counter.series.terms[1])
    climb = counter.climb(graph.width, words, comparison, limit)
    if climb.is_sound() { count_is_computed(climb) }
  }

  (start, step) = (counter.series.start(), counter.series.terms[1])
  stride = if comparison is :lt | :le { step } else { graph.negative(step) }
  divisor = divisor_for(edit graph, step, stride)
  count = passes_until_past(edit graph, comparison, start, divisor, limit)
  later = edge_from(edit graph, comparison, start, step, divisor)
  edge = edge_with_first_step(edit graph, comparison, counter, later, limit)
  Checked { count, check: [fails_at(edit graph, comparison, edge, limit)] }
}

// A check and its count are worked out for a step of 0 too, and mustn't divide by it.
fn divisor_for(edit graph: Graph, step: NodeId, stride: NodeId) -> NodeId {
  claim graph.extends(old graph)
  claim every words: Words {
    if graph.allows(words) and (words.of(step) == 0) == (words.of(stride) == 0) {
      words.of(result) == if words.of(step) == 0 { 1 } else { words.of(stride) }
    }
  }

  if graph.ranges[step].has(0) { graph.nonzero(stride) } else { stride }
}

// A counter that stands still, or goes the wrong way, gets no further than its start.
fn edge_from(
  edit graph: Graph,
  comparison: Comparison,
  start: NodeId,
  step: NodeId,
  divisor: NodeId,
) -> NodeId {
  require comparison is not :eq | :ne
  claim graph.extends(old graph)
  claim every words: Words {
    climb = Climb.of(graph.width, words, comparison, start, step, start)
    if graph.allows(words)
        and (climb.stride() <= 0 or words.of(divisor) == graph.width.word_for(climb.stride())) {
      words.of(result) == climb.edge()
    }
  } by {
    word_is_in_range(graph, words, start)
    word_is_in_range(graph, words, step)
    climb = Climb.of(graph.width, words, comparison, start, step, start)
    if climb.is_sound() { edge_is_computed(climb) }
  }

  is_rising = comparison is :lt | :le
  end = graph.number(if is_rising { graph.width.max } else { graph.width.min })
  furthest = if graph.constant(divisor) == 1 {
    end  // This way the check doesn't read the start, which an outer loop may change.
  } else {
    room = if is_rising { graph.binary(:sub, end, start) } else { graph.binary(:sub, start, end) }
    graph.binary(:add, start, graph.binary(:mul, graph.binary(:udiv, room, divisor), step))
  }

  graph.select(if is_rising { :gt } else { :lt }, step, graph.number(0), furthest, start)
}

// If a step before the first test wraps, the value on entry is an edge too, and the nearer counts.
fn edge_with_first_step(
  edit graph: Graph,
  comparison: Comparison,
  counter: Side,
  later: NodeId,
  limit: NodeId,
) -> NodeId {
  require comparison is not :eq | :ne
  claim graph.extends(old graph)
  claim every words: Words {
    if graph.allows(words) {
      comparison.holds(words.of(result), words.of(limit))
        == (comparison.holds(words.of(later), words.of(limit))
          or counter.skips_at_once(graph.width, words, comparison, words.of(limit)))
    }
  } by {
    if counter.gain is some(gain) {
      word_is_in_range(graph, words, counter.from)
      word_is_in_range(graph, words, gain)
    }
  }

  from = counter.from
  gain = counter.gain else return later
  if not may_wrap_first(graph, comparison, from, gain, later, limit) { return later }

  nearer = graph.select(comparison, from, later, from, later)
  stepped = graph.binary(:add, from, gain)
  after_fall = graph.select(:gt, stepped, from, nearer, later)
  after_rise = graph.select(:lt, stepped, from, nearer, later)
  graph.select(:lt, gain, graph.number(0), after_fall, after_rise)
}

// Whether a first step could wrap, for a limit that the later edge doesn't rule out already.
fn may_wrap_first(
  graph: Graph,
  comparison: Comparison,
  from: NodeId,
  gain: NodeId,
  later: NodeId,
  limit: NodeId,
) -> Bool {
  require comparison is not :eq | :ne, [from, gain, later, limit].all(id => id < graph.nodes.size)
  claim every words: Words {
    if graph.allows(words)
        and comparison.holds(words.of(from), words.of(limit))
        and not comparison.holds(words.of(later), words.of(limit)) {
      result or graph.width.min <= words.of(from) + words.of(gain) <= graph.width.max
    }
  } by {
    word_is_in_range(graph, words, from)
    word_is_in_range(graph, words, gain)
    word_is_in_range(graph, words, later)
    word_is_in_range(graph, words, limit)
    (order, all_limits, edges) =
      (comparison.negated().swapped(), graph.ranges[limit], graph.ranges[later])
    range.narrowing_keeps(all_limits, order, edges, words.of(limit), words.of(later))
    if all_limits.narrow(order, edges) is some(allowed) {
      (starts, gains) = (graph.ranges[from], graph.ranges[gain])
      first_step_fits(
        graph.width,
        comparison,
        starts,
        gains,
        allowed,
        words.of(from),
        words.of(gain),
        words.of(limit),
      )
    }
  }

  limits = graph.ranges[limit].narrow(comparison.negated().swapped(), graph.ranges[later])
    else return false
  first_wrap(graph.width, comparison, graph.ranges[from], graph.ranges[gain], limits) is not none
}

// The condition that the test fails at the edge. For a number, it's worded with <= or >=.
fn fails_at(edit graph: Graph, comparison: Comparison, edge: NodeId, limit: NodeId) -> Condition {
  claim graph.extends(old graph)
  claim every words: Words {
    if graph.allows(words) {
      result.comparison.holds(words.of(result.left), words.of(result.right))
        != comparison.holds(words.of(edge), words.of(limit))
    }
  }

  (order, bound): (Comparison, NodeId) = match (comparison, graph.constant(edge)) {
    (:le, some(word)) if word > graph.width.min => (:le, graph.number(word - 1))
    (:ge, some(word)) if word < graph.width.max => (:ge, graph.number(word + 1))
    else => (comparison.negated().swapped(), edge)
  }

  Condition { comparison: order, left: limit, right: bound }
}

// Solves for when an exit is taken, and decides whether it surely is.
part checks, proofs/checks, proofs/trips

import ./graph { Condition, Graph, NodeId, Words, word_is_in_range }
import ./range { Range }
import ./series { Series }
import ./word { Comparison, Width }

// A count is how many times the test lets the loop go on, as an unsigned word.
pub type Trips =
  | certain(count: NodeId)
  // The counter may skip past its limit, but then wraps around until it lands on it exactly.
  | certain_after_laps(count: NodeId)
  // It may skip, and perhaps never stop. The count is only right if it doesn't.
  | might_skip(count_if_not: NodeId, Skip)
  | unknown(Doubt)

pub fn Trips.count(self) -> NodeId? {
  match self {
    :certain(count) | :certain_after_laps(count) | :might_skip(count, _) => count
    :unknown(_) => none
  }
}

pub type Skip = wraps(Overshoot) | steps_over

pub type Doubt = no_counter | unsure_step | wrong_way

// With this limit, the counter goes on at `from`, and its next step wraps around to `to`.
pub data Overshoot { limit: Int, from: Int, to: Int }

// For claims: a loop's test, as it really goes in one run.
spec data Course { width: Width, words: Words, comparison: Comparison, left: Series, right: Series }

spec fn Course.left_after(self, passes: Int) -> Int { @left.after(passes, @width, @words) }
spec fn Course.right_after(self, passes: Int) -> Int { @right.after(passes, @width, @words) }

spec fn Course.goes_on(self, passes: Int) -> Bool {
  @comparison.holds(@left_after(passes), @right_after(passes))
}

// The test lets the loop go on exactly this many times, and then stops it.
spec fn Course.ends_after(self, count: Int) -> Bool {
  not @goes_on(count) and every passes in 0..count { @goes_on(passes) }
}

// How far the left side is ahead of the right.
spec fn Course.lead(self, passes: Int) -> Int {
  @width.word_for(@left_after(passes) - @right_after(passes))
}

// Between this test and the next, a counter steps over a `!=` limit, or wraps around under an
// ordering, which makes it jump further than any step could.
spec fn Course.skips(self, passes: Int) -> Bool {
  match @comparison {
    :eq => false
    :ne => {
      (lead, step) = (@lead(passes), @width.word_for(@lead(passes + 1) - @lead(passes)))
      lead < 0 < lead + step or lead + step < 0 < lead
    }
    else => not (@width.min <= @left_after(passes + 1) - @left_after(passes) <= @width.max
      and @width.min <= @right_after(passes + 1) - @right_after(passes) <= @width.max)
  }
}

spec fn Course.never_skips_in(self, count: Int) -> Bool {
  every passes in 0..count { not @skips(passes) }
}

// What each answer promises. `certain` is the only one that has no warning.
spec fn Course.agrees_with(self, trips: Trips) -> Bool {
  opaque

  claim if trips is :unknown(_) { result }

  match trips {
    :certain(count) => @ends_after(@unsigned(count)) and @never_skips_in(@unsigned(count))
    :certain_after_laps(count) => @ends_after(@unsigned(count))
    :might_skip(count, _) => every real: u64 {
      if @ends_after(real) and @never_skips_in(real) { real == @unsigned(count) }
    }
    :unknown(_) => true
  }
}

spec fn Course.unsigned(self, id: NodeId) -> Int { @width.magnitude(@words.of(id)) }

// The loop goes on while `left comparison right`.
pub fn solve(edit graph: Graph, comparison: Comparison, left: Series, right: Series) -> Trips {
  // A certain count is the pass at which the loop ends, whatever the inputs are.
  claim graph.extends(old graph)
  claim every words: Words {
    if graph.allows(words) {
      Course { width: graph.width, words, comparison, left, right }.agrees_with(result)
    }
  } by {
    course = Course { width: graph.width, words, comparison, left, right }
    at_the_start(course)
    may_run = (old graph).decide(comparison, left.start(), right.start()) != false
    if may_run and comparison is not :eq | :ne and left.terms.size + right.terms.size == 3 {
      ordering_agrees(course, result)
    }
  }

  if graph.decide(comparison, left.start(), right.start()) == false {
    return :certain(graph.number(0))
  }

  if comparison is :eq | :ne { return until_changed(edit graph, comparison, left, right) }
  match (left.terms[..], right.terms[..]) {
    ([start, step], [limit]) => until_past(edit graph, comparison, start, step, limit)
    ([limit], [start, step]) => until_past(edit graph, comparison.swapped(), start, step, limit)
    else => :unknown(:no_counter)
  }
}

// The loop goes on while left == right, or while left != right.
fn until_changed(edit graph: Graph, comparison: Comparison, left: Series, right: Series) -> Trips {
  require comparison is :eq | :ne
  claim graph.extends(old graph)
  claim every words: Words {
    if graph.allows(words) {
      Course { width: graph.width, words, comparison, left, right }.agrees_with(result)
    }
  }

  lead = series.termwise(edit graph, :sub, left, right)
  [gap, step] = lead.terms else return :unknown(:no_counter)
  spec before = graph
  trips: Trips = if comparison is :ne {
    until_equal(edit graph, left, right, step)
  } else if graph.ranges[step].has(0) {
    :unknown(:unsure_step)
  } else {
    :certain(graph.select(:eq, gap, graph.number(0), graph.number(1), graph.number(0)))
  }

  prove every words: Words {
    if graph.allows(words) {
      Course { width: graph.width, words, comparison, left, right }.agrees_with(trips)
    }
  } by {
    course = Course { width: graph.width, words, comparison, left, right }
    chase = Chase.of(graph.width, words, left, right, step)
    lead_is_a_chase(course, lead)
    if comparison is :ne {
      chase_agrees(course, chase, trips)
    } else if trips is :certain(count) {
      word_is_in_range(before, words, step)
      word_is_in_range(graph, words, gap)
      parting_agrees(course, chase, count)
    }
  }

  trips
}

// The loop goes on while `counter comparison limit`, for one of <, <=, > and >=.
fn until_past(
  edit graph: Graph,
  comparison: Comparison,
  start: NodeId,
  step: NodeId,
  limit: NodeId,
) -> Trips {
  require comparison is not :eq | :ne
  claim graph.extends(old graph)
  claim every words: Words {
    if graph.allows(words) {
      Climb.of(graph.width, words, comparison, start, step, limit).agrees_with(result, words)
    }
  } by {
    climb = Climb.of(graph.width, words, comparison, start, step, limit)
    word_is_in_range(old graph, words, step)
    if result is not :unknown(_) {
      word_is_in_range(graph, words, start)
      word_is_in_range(graph, words, limit)
      count_is_computed(climb)
      if result is :certain(_) {
        top_is_in_reach(climb, graph.ranges[start], (old graph).ranges[step], graph.ranges[limit])
      }
    }
  }

  steps = graph.ranges[step]
  if goes_wrong_way(comparison, steps) { return :unknown(:wrong_way) }
  if steps.low <= 0 <= steps.high { return :unknown(:unsure_step) }

  stride = if comparison is :lt | :le { step } else { graph.negative(step) }
  count = passes_until_past(edit graph, comparison, start, stride, limit)
  match overshoot(graph.width, comparison, graph.ranges[start], steps, graph.ranges[limit]) {
    some(example) => :might_skip(count, :wraps(example))
    none => :certain(count)
  }
}

fn goes_wrong_way(comparison: Comparison, steps: Range) -> Bool {
  match comparison {
    :lt | :le => steps.high < 0
    :gt | :ge => steps.low > 0
    :eq | :ne => false
  }
}

// The count of a counter that moves toward its limit by `stride`, and doesn't wrap.
fn passes_until_past(
  edit graph: Graph,
  comparison: Comparison,
  start: NodeId,
  stride: NodeId,
  limit: NodeId,
) -> NodeId {
  // Once the loop is entered, the distance fits in an unsigned word, and so does the stride.
  (low, high) = if comparison is :lt | :le { (start, limit) } else { (limit, start) }
  distance = graph.with_number(:sub, graph.binary(:sub, high, low), Int(comparison is :lt | :gt))
  once_entered = graph.with_number(:add, graph.binary(:udiv, distance, stride), 1)
  graph.select(comparison, start, limit, once_entered, graph.number(0))
}

// Looks for a way that a counter could wrap around before its test stops it.
fn overshoot(
  width: Width,
  comparison: Comparison,
  starts: Range,
  steps: Range,
  limits: Range,
) -> Overshoot? {
  require comparison is :lt | :le and steps.low > 0 or comparison is :gt | :ge and steps.high < 0
  require steps.low <= steps.high

  // The counter keeps the low zero bits that its start and its step share.
  values = Range.multiples(width, min(starts.zeros, steps.zeros))
  allowed = try values.narrow(comparison, limits)

  // The worst case has the furthest limit and the longest step.
  (limit, step, last_allowed) = if comparison is :lt | :le {
    (limits.high, steps.high, i128(allowed.high))
  } else {
    (limits.low, steps.low, i128(allowed.low))
  }

  // With a known start and step, the counter only has some of the values before that.
  last = match (starts.constant(), steps.constant()) {
    (some(start), some(_)) => last_allowed - (last_allowed - start) % step
    else => last_allowed
  }

  if width.has(last + step) { return none }
  Overshoot { limit, from: Int(last), to: width.wrap(Int(last) +% step) }
}

// The loop goes on while left != right, and left gains `step` on right in each pass. So the count
// solves count * step = right - left, in wrapping arithmetic.
fn until_equal(edit graph: Graph, left: Series, right: Series, step: NodeId) -> Trips {
  claim graph.extends(old graph)
  claim every words: Words {
    if graph.allows(words) {
      Chase.of(graph.width, words, left, right, step).agrees_with(result, words)
    }
  }

  signed_step = graph.constant(step) else return :unknown(:unsure_step)
  (low, high) = if signed_step > 0 { (left, right) } else { (right, left) }
  distance = graph.binary(:sub, high.start(), low.start())
  stride = if signed_step > 0 { signed_step } else { 0 -% signed_step }

  prove every words: Words {
    if graph.allows(words) {
      chase = Chase.of(graph.width, words, left, right, step)
      chase.step == signed_step and chase.is_measured_by(words.of(distance), stride)
    }
  } by {
    stride_is_a_size(graph.width, signed_step)
  }

  // Multiples of the stride all end in its zero bits, so they never equal a distance that doesn't.
  zeros = stride.trailing_zeros()
  if graph.ranges[distance].zeros < zeros {
    return :might_skip(graph.with_number(:udiv, distance, stride), :steps_over)
  }

  width = graph.width
  spec measured = graph
  halved = graph.with_number(:shr, distance, zeros)
  odd = Int(width.unsigned(stride) >> zeros)
  prove every words: Words {
    if graph.allows(words) {
      chase = Chase.of(width, words, left, right, step)
      chase.splits_into(odd, zeros)
        and words.of(halved) == width.word_for(chase.distance(0) / (1 << zeros))
        and (odd != 1 or chase.agrees_with(:certain(halved), words))
    }
  } by {
    chase = Chase.of(width, words, left, right, step)
    word_is_in_range(measured, words, distance)
    chase_splits(chase, words.of(distance), stride)
    word.unsigned_shift(width, width.unsigned(stride), zeros)
    if odd == 1 { power_of_two_solution(chase, zeros) }
  }

  if odd == 1 { return :certain(halved) }

  // The counter repeats after 2^(bits - zeros) passes, and the mask picks the first solution.
  solution = graph.with_number(:mul, halved, width.inverse(odd))
  count = graph.with_number(:bit_and, solution, Int.wrap(width.unsigned(-1) >> zeros))
  lands_directly =
    graph.constant(distance) is some(known) and width.unsigned(known) % width.unsigned(stride) == 0
  prove every words: Words {
    if graph.allows(words) {
      Chase.of(width, words, left, right, step).agrees_with(
        if lands_directly { :certain(count) } else { :certain_after_laps(count) },
        words,
      )
    }
  } by {
    word.unsigned_shift(width, width.unsigned(-1), zeros)
    masked_solution(Chase.of(width, words, left, right, step), odd, zeros, width.inverse(odd))
  }

  if lands_directly { :certain(count) } else { :certain_after_laps(count) }
}

// One side of a test. It's `from` on entry to the loop, and may gain something before it's first
// tested, as a counter does when the test is at the bottom.
pub data Side { series: Series, from: NodeId, gain: NodeId? = none }

// `solve` starts from the first test, but a step before that can be a skip like any other.
pub fn solve_from_entry(
  edit graph: Graph,
  comparison: Comparison,
  left: Side,
  right: Side,
) -> Trips {
  solved = solve(edit graph, comparison, left.series, right.series)
  solved.with_first_step(edit graph, comparison, left, right)
}

fn Trips.with_first_step(
  self,
  edit graph: Graph,
  comparison: Comparison,
  left: Side,
  right: Side,
) -> Trips {
  // No count is changed or made certain, and no warning is lost.
  claim result == self
    or self is :certain(count)
      and (result is :unknown(_)
        or result is :certain_after_laps(same) | :might_skip(same, _) and same == count)

  :certain(count) = self else return self
  if comparison is :eq or graph.decide(comparison, left.from, right.from) == false { return self }
  if comparison is :ne {
    zero = graph.number(0)
    lead = graph.binary(:sub, left.series.start(), right.series.start())
    gain = graph.binary(:sub, left.gain else zero, right.gain else zero)
    may_skip = may_have_stepped_over(graph.ranges[lead], graph.ranges[gain])
    return if may_skip { :certain_after_laps(count) } else { self }
  }

  for (order, counter, limit) in [(comparison, left, right), (comparison.swapped(), right, left)] {
    gain = counter.gain else continue
    (starts, limits) = (graph.ranges[counter.from], graph.ranges[limit.from])
    example = first_wrap(graph.width, order, starts, graph.ranges[gain], limits) else continue
    if limit.series.degree() > 0 { return :unknown(:no_counter) }
    return :might_skip(count, :wraps(example))
  }

  self
}

// Whether one side of a `!=` could have passed the other, by the gain that gave it its lead.
fn may_have_stepped_over(leads: Range, gains: Range) -> Bool {
  claim every lead: Int, gain: Int {
    if leads.has(lead) and gains.has(gain) and (lead - gain < 0 < lead or lead < 0 < lead - gain) {
      result
    }
  }

  zero = Range.exactly(0)
  leads.narrow(:gt, zero)?.narrow(:lt, gains) is not none
    or leads.narrow(:lt, zero)?.narrow(:gt, gains) is not none
}

// Looks for a way that a counter could start short of its limit, and wrap around in one step.
fn first_wrap(
  width: Width,
  comparison: Comparison,
  starts: Range,
  gains: Range,
  limits: Range,
) -> Overshoot? {
  require comparison is not :eq | :ne
  claim every start: Int, gain: Int, limit: Int {
    if starts.has(start)
        and gains.has(gain)
        and limits.has(limit)
        and comparison.holds(start, limit) {
      result is not none or width.min <= start + gain <= width.max
    }
  }

  allowed = try starts.narrow(comparison, limits)
  (from, gain) = if i128(allowed.high) + gains.high > width.max {
    (allowed.high, gains.high)
  } else if i128(allowed.low) + gains.low < width.min {
    (allowed.low, gains.low)
  } else {
    return none
  }

  limit = if comparison is :lt | :le { limits.high } else { limits.low }
  Overshoot { limit, from, to: width.wrap(from +% gain) }
}

// If no overshoot is found, then no step that the test allows can wrap the counter around.
pub proof fn no_skip_goes_unreported(
  width: Width,
  comparison: Comparison,
  starts: Range,
  steps: Range,
  limits: Range,
  start: Int,
  step: Int,
  limit: Int,
  passes: Int,
  counter: Int,
) {
  require comparison is :lt | :le and steps.low > 0 or comparison is :gt | :ge and steps.high < 0
  require starts.has(start), steps.has(step), limits.has(limit)
  require passes >= 0, counter == start + passes * step, width.has(counter)
  require comparison.holds(counter, limit)
  claim if overshoot(width, comparison, starts, steps, limits) is none {
    width.min <= counter + step <= width.max
  }

  zeros = min(starts.zeros, steps.zeros)
  range.steps_keep_zeros(start, step, passes, counter, zeros)
  prove Range.multiples(width, zeros).has(counter)
  prove Range.multiples(width, zeros).narrow(comparison, limits) is some(allowed)
    and allowed.has(counter)
}

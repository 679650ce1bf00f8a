// Finds the count of an inner loop that follows the outer loop's counter, as a formula in K.
part proofs/triangle

import ./graph { Graph, NodeId, Words, word_is_in_range }
import ./piecewise { Piecewise }
import ./range { Range }
import ./series { Series }
import ./sweep { Sweep, exact_offset, laps_of, value_after }
import ./word { Comparison, Width }

// An inner loop that steps by 1 or -1 between `low` and `high`. It runs `high - low` times, and
// once more if it's inclusive, unless that's negative.
data Span { low: Series, high: Series, is_inclusive: Bool }

// Once the counter has gone further than this unsigned amount, the inner loop begins to be entered,
// or ceases to be.
data Turn { after: NodeId, is_entering: Bool }

// Returns none unless the node is such a count, with the outer counter at one end or both.
pub fn inner_count(
  sweep: Sweep,
  edit graph: Graph,
  id: NodeId,
  left: Series,
  right: Series,
) -> Piecewise? {
  if not is_unit_count(edit graph, id) { return none }
  :select(comparison, _, _, _, _) = graph.nodes[id] else return none
  (low, high) = if comparison is :lt | :le { (left, right) } else { (right, left) }
  if not [low, high].all(end => end.degree() == 0 or end.terms[1..] == [sweep.step]) { return none }

  span = Span { low, high, is_inclusive: comparison is :le | :ge }
  (distance, is_tested) = (Piecewise.of(span.distance(edit graph)), id >= sweep.first_tested)
  if is_never_negative(sweep, graph, span, is_tested) { return distance }
  is_entered = entries(sweep, edit graph, span, is_tested)
  piecewise.apply(edit graph, :mul, is_entered, distance)
}

// Whether a node has the shape that the solver gives to the count of a step of 1 or -1.
fn is_unit_count(edit graph: Graph, id: NodeId) -> Bool {
  :select(comparison, left, right, yes, no) = graph.nodes[id] else return false
  if comparison is :eq | :ne or graph.constant(no) != 0 { return false }
  (low, high) = if comparison is :lt | :le { (left, right) } else { (right, left) }
  yes == graph.with_number(:add, graph.binary(:sub, high, low), Int(comparison is :le | :ge))
}

fn Span.distance(self, edit graph: Graph) -> Series {
  gap = series.termwise(edit graph, :sub, @high, @low)
  series.termwise(edit graph, :add, gap, Series.fixed(graph.number(Int(@is_inclusive))))
}

// Whether the exact distance is at least 0 in every pass, with neither end wrapping around.
fn is_never_negative(sweep: Sweep, graph: Graph, span: Span, is_tested: Bool) -> Bool {
  claim every words: Words, travel: u64 {
    moved = sweep.along(travel)
    if result and graph.allows(words) and sweep.gets_to(graph.width, words, moved, is_tested) {
      span.exact_distance(graph.width, words, moved) >= 0
    }
  }

  counters = sweep.counter_range(graph, is_tested) else return false
  lows = sweep.range_of(graph, span.low, counters) else return false
  highs = sweep.range_of(graph, span.high, counters) else return false
  least_gap = -Int(span.is_inclusive)
  if i128(highs.low) - lows.high >= least_gap { return true }

  // If the end that's ahead moves, the gap is never less than at first.
  (behind, ahead) = ends(sweep, span)
  if ahead.degree() > 0 {
    low = span.low.start()
    return exact_offset(graph, span.high.start(), low, graph.ranges[low]) is some(gap)
      and gap >= least_gap
  }

  // Otherwise it closes, but only as far as the outer test allows.
  if not is_tested or behind.degree() == 0 { return false }
  from_counter = exact_offset(graph, behind.start(), sweep.start, counters) else return false
  from_limit =
    exact_offset(graph, ahead.start(), sweep.limit, graph.ranges[sweep.limit]) else return false
  lead = i128(from_limit) - from_counter
  (if sweep.is_rising { lead } else { -lead }) + Int(sweep.comparison is :lt | :gt) >= least_gap
}

// This is 1 in the passes in which the inner loop's first test lets it go on, and 0 in the others.
fn entries(sweep: Sweep, edit graph: Graph, span: Span, is_tested: Bool) -> Piecewise {
  (zero, one) = (graph.number(0), graph.number(1))
  order: Comparison = if span.is_inclusive { :le } else { :lt }
  var is_entered =
    Piecewise.fixed(graph.select(order, span.low.start(), span.high.start(), one, zero))
  for turn in turns(sweep, edit graph, span, is_tested) {
    Turn { after, is_entering } = turn else continue
    last = sweep.last_pass_within(edit graph, after)
    is_entered.bend(edit graph, last, if is_entering { :add } else { :sub }, Series.fixed(one))
  }

  is_entered
}

// There's a turn where one end passes the other, and where an end wraps around. The counter never
// gets back to its start, so each of those happens at most once.
fn turns(sweep: Sweep, edit graph: Graph, span: Span, is_tested: Bool) -> [Turn?; 3] {
  // In every pass, the turns so far say whether the inner loop is entered.
  claim graph.extends(old graph)
  claim every words: Words, travel: u64 {
    moved = sweep.along(travel)
    width = graph.width
    if graph.allows(words) and sweep.gets_to(width, words, moved, is_tested) {
      span.entry(width, words, moved)
        == span.entry(width, words, 0)
          + effect_of(result[0], width, words, travel)
          + effect_of(result[1], width, words, travel)
          + effect_of(result[2], width, words, travel)
    }
  } by {
    word_is_in_range(graph, words, span.low.terms[0])
    word_is_in_range(graph, words, span.high.terms[0])
  }

  counters = sweep.counter_range(graph, is_tested)
  (behind, ahead) = ends(sweep, span)
  [
    crossing(sweep, edit graph, span, counters),
    wrapping(sweep, edit graph, behind, counters, is_entering: true),
    wrapping(sweep, edit graph, ahead, counters, is_entering: false),
  ]
}

// Returns none if the ends keep their distance, or the counter can't go far enough.
fn crossing(sweep: Sweep, edit graph: Graph, span: Span, counters: Range?) -> Turn? {
  claim graph.extends(old graph)
  claim every words: Words, travel: u64 {
    (width, (behind, ahead)) = (graph.width, ends(sweep, span))
    distance = span.exact_distance(width, words, 0)
    if graph.allows(words) and is_in_reach(counters, travel) {
      effect_of(result, width, words, travel)
        == if (behind.terms.size > 1) == (ahead.terms.size > 1) {
          0
        } else if behind.terms.size > 1 {
          if travel > width.magnitude(width.word_for(distance - 1)) { -1 } else { 0 }
        } else {
          if travel > width.magnitude(width.word_for(-distance)) { 1 } else { 0 }
        }
    }
  } by {
    word_is_in_range(graph, words, span.low.terms[0])
    word_is_in_range(graph, words, span.high.terms[0])
  }

  gap = graph.binary(:sub, span.high.start(), span.low.start())
  distance = graph.with_number(:add, gap, Int(span.is_inclusive))
  (behind, ahead) = ends(sweep, span)
  is_entering = ahead.degree() > 0
  if (behind.degree() > 0) == is_entering { return none }

  after = if is_entering { graph.negative(distance) } else { graph.with_number(:sub, distance, 1) }
  is_out_of_reach = counters is some(range)
    and graph.constant(after) is some(word)
    and graph.width.unsigned(word) >= i128(range.high) - range.low
  if is_out_of_reach { none } else { Turn { after, is_entering } }
}

// Returns none if the end never wraps around.
fn wrapping(
  sweep: Sweep,
  edit graph: Graph,
  end: Series,
  counters: Range?,
  is_entering: Bool,
) -> Turn? {
  claim graph.extends(old graph)
  claim every words: Words, travel: u64 {
    moved = sweep.along(travel)
    width = graph.width
    if graph.allows(words) and sweep.stays_in(counters, words, moved) {
      laps = laps_of(end, width, words, moved)
      effect_of(result, width, words, travel) == if is_entering { laps } else { -laps }
    }
  }

  if end.degree() == 0 { return none }
  if counters is some(range) and sweep.range_of(graph, end, range) is not none { return none }
  edge = graph.number(if sweep.is_rising { graph.width.max } else { graph.width.min })
  (from, to) = if sweep.is_rising { (end.start(), edge) } else { (edge, end.start()) }
  Turn { after: graph.binary(:sub, to, from), is_entering }
}

// The end that's behind, the way that the counter goes, and then the one that's ahead.
fn ends(sweep: Sweep, span: Span) -> (Series, Series) {
  if sweep.is_rising { (span.low, span.high) } else { (span.high, span.low) }
}

import ./graph

fn counter(graph: Graph, start: NodeId, step: NodeId) -> Series {
  Series.growing(graph, start, Series.fixed(step))
}

// What an 8-bit counter really does. It repeats itself within 256 passes, if it hasn't stopped.
data Counted { count: Int?, has_wrapped: Bool }

fn count_slowly(comparison: Comparison, start: Int, step: Int, limit: Int) -> Counted {
  var value = start, has_wrapped = false
  for count in 0..256 {
    if not comparison.holds(value, limit) { return Counted { count, has_wrapped } }
    if not -128 <= value + step <= 127 { has_wrapped = true }
    value = i8.wrap(value + step)
  }

  Counted { count: none, has_wrapped }
}

fn solve_numbers(
  edit graph: Graph,
  comparison: Comparison,
  start: Int,
  step: Int,
  limit: Int,
) -> Trips {
  (a, b, c) = (graph.number(start), graph.number(step), graph.number(limit))
  solve(edit graph, comparison, counter(graph, a, b), Series.fixed(c))
}

test "with known numbers, a count is right, and a skip is reported just when there is one" {
  set_time_limit(120s)
  comparison = each(Comparison.all)
  var words = Graph.new(:i8)
  for step in [-128, -127, -6, -3, -2, -1, 0, 1, 2, 3, 4, 6, 64, 127] {
    for start in [-128, -127, -1, 0, 1, 50, 126, 127] {
      for limit in -128..=127 {
        real = count_slowly(comparison, start, step, limit)
        match solve_numbers(edit words, comparison, start, step, limit) {
          :certain(count) => {
            expect words.constant(count)?.floor_mod(256) == real.count
            expect (real.count else 256) * step.abs() < 256
            expect comparison is :eq | :ne or not real.has_wrapped
          }
          :certain_after_laps(count) => {
            expect words.constant(count)?.floor_mod(256) == real.count
            expect (real.count else 0) * step.abs() >= 256
          }
          :might_skip(_, :steps_over) => expect real.count is none
          :might_skip(_, :wraps(_)) => expect real.has_wrapped
          :unknown(_) => expect real.count is none or real.has_wrapped
        }
      }
    }
  }
}

test "with ranges, a certain count is right for any numbers in them" (
  comparison: Comparison,
  numbers: [i8; 3],
  others: [i8?; 3],
  is_swapped: Bool,
) {
  inputs = numbers.map(number => Int(number))
  var words = Graph.new(:i8)
  [start, step, limit] = List.filled_by(3, i => {
    words.input(i, Range.exactly(inputs[i]).join(Range.exactly(others[i] else numbers[i])))
  }) else panic("there are three")

  (moving, fixed) = (counter(words, start, step), Series.fixed(limit))
  trips = if is_swapped {
    solve(edit words, comparison.swapped(), fixed, moving)
  } else {
    solve(edit words, comparison, moving, fixed)
  }

  real = count_slowly(comparison, inputs[0], inputs[1], inputs[2])
  if trips is :certain(count) | :certain_after_laps(count) {
    expect real.count is not none
    expect graph.evaluate(words, inputs)[count]?.floor_mod(256) == real.count
  }
}

fn solve_from_zero(comparison: Comparison, step: Int, limits: Range) -> Trips {
  var words = Graph.new(:i64)
  (start, stride, limit) = (words.number(0), words.number(step), words.input(0, limits))
  solve(edit words, comparison, counter(words, start, stride), Series.fixed(limit))
}

test "an unknown limit is safe only for some tests and steps" {
  (any_word, largest, smallest) = (Range.full(:i64), Int.max_value(), Int.min_value())
  expect solve_from_zero(:lt, 1, any_word) is :certain(_)
  expect solve_from_zero(:gt, -1, any_word) is :certain(_)
  expect solve_from_zero(:le, 1, any_word) is :might_skip(_, :wraps(example))
    and example == Overshoot { limit: largest, from: largest, to: smallest }
  expect solve_from_zero(:le, 1, Range { low: smallest, high: largest - 1 }) is :certain(_)
  expect solve_from_zero(:lt, 2, any_word) is :might_skip(_, :wraps(example))
    and example == Overshoot { limit: largest, from: largest - 1, to: smallest }
  expect solve_from_zero(:gt, -2, any_word) is :certain(_)
  expect solve_from_zero(:ne, 2, any_word) is :might_skip(_, :steps_over)
  expect solve_from_zero(:ne, 2, Range { ..any_word, zeros: 1 }) is :certain(_)
  expect solve_from_zero(:ne, 3, any_word) is :certain_after_laps(_)
  expect solve_from_zero(:ne, smallest, Range { ..any_word, zeros: 63 }) is :certain(_)
  expect solve_from_zero(:lt, -1, any_word) == :unknown(:wrong_way)
  expect solve_from_zero(:lt, 0, any_word) == :unknown(:no_counter)
}

// An 8-bit counter, which gains `gain` between entering its loop and its first test.
data Walk { comparison: Comparison, from: Int, gain: Int, step: Int, limit: Int }

fn Walk.skips(self, value: Int, step: Int) -> Bool {
  gap = Int(i8.wrap(@limit - value))
  match @comparison {
    :eq => false
    :ne => 0 < gap < step or step < gap < 0
    else => @comparison.holds(value, @limit) and not -128 <= value + step <= 127
  }
}

// Returns none if the counter skips or never stops.
fn Walk.count(self) -> Int? {
  if @skips(@from, @gain) { return none }
  var value = Int(i8.wrap(@from + @gain))
  for count in 0..256 {
    if not @comparison.holds(value, @limit) { return count }
    if @skips(value, @step) { return none }
    value = i8.wrap(value + @step)
  }

  none
}

// The ranges are those of the walk's four numbers, in order.
fn expect_exact_check(walk: Walk, ranges: [Range], is_swapped: Bool = false) {
  var words = Graph.new(:i8)
  [from, gain, step, limit] =
    List.filled_by(4, i => words.input(i, ranges[i])) else panic("there are four")
  start = words.binary(:add, from, gain)
  moving = Side { series: counter(words, start, step), from, gain }
  fixed = Side { series: Series.fixed(limit), from: limit }
  solved = if is_swapped {
    solve_with_check(edit words, walk.comparison.swapped(), fixed, moving)
  } else {
    solve_with_check(edit words, walk.comparison, moving, fixed)
  }

  is_left_alone = ranges.all(range => range.low == range.high)
    or ranges[2].constant() == 0
    or walk.comparison is :lt | :le and ranges[2].high < 0
    or walk.comparison is :gt | :ge and ranges[2].low > 0
  expect (solved is none) == is_left_alone
  checked = solved else return

  values = graph.evaluate(words, [walk.from, walk.gain, walk.step, walk.limit])
    .map(value => { value else panic("nothing is divided by zero") })

  passes = checked.check.all(each => each.comparison.holds(values[each.left], values[each.right]))
  expect passes == (walk.count() is not none)
  if passes { expect values[checked.count].floor_mod(256) == walk.count() }
}

test "a check passes just when the loop ends without a skip, and then its count is right" {
  set_time_limit(120s)
  comparison = each(Comparison.all)
  any_word = Range.full(:i8)
  for step in [-128, -127, -6, -2, -1, 0, 1, 2, 3, 10, 127] {
    for gain in [0, step, 5, -3] {
      for from in [-128, -127, 0, 119, 127] {
        known = [from, gain, step].map(word => Range.exactly(word))
        for limit in -128..=127 {
          walk = Walk { comparison, from, gain, step, limit }
          expect_exact_check(walk, [any_word; 4])
          expect_exact_check(walk, known + [any_word])
        }
      }
    }
  }
}

test "a check is exact whatever is known of the numbers" (
  comparison: Comparison,
  numbers: [i8; 4],
  others: [i8?; 4],
  is_swapped: Bool,
) {
  [from, gain, step, limit] = numbers
  ranges = List.filled_by(4, i => {
    Range.exactly(numbers[i]).join(Range.exactly(others[i] else numbers[i]))
  })

  expect_exact_check(Walk { comparison, from, gain, step, limit }, ranges, is_swapped)
}

// What a counter really does, in exact numbers.
part of sweep

// The counter has moved this far from its start, in a pass of a loop that ends without a skip.
pub spec fn Sweep.gets_to(self, width: Width, words: Words, moved: Int, is_tested: Bool) -> Bool {
  (start, step, limit) = (words.of(@start), words.of(@step), words.of(@limit))
  is_on_course = 0 <= @along(moved) < width.modulus()
  if @comparison is :eq | :ne { return is_on_course }

  if not is_on_course or @is_rising != (@comparison is :lt | :le) { return false }
  if not width.min <= start + moved <= width.max { return false }
  if is_tested { return @comparison.holds(start + moved, limit) }

  // Before its test, it's at its start, or one step on from a value that passed.
  moved == 0 or 0 < @along(step) <= @along(moved) and @comparison.holds(start + moved - step, limit)
}

// From there, the counter's next step goes the right way, and doesn't wrap around.
spec fn Sweep.steps_on(self, width: Width, words: Words, moved: Int) -> Bool {
  step = words.of(@step)
  @along(step) > 0 and width.min <= words.of(@start) + moved + step <= width.max
}

// Turns a distance along the counter's way into a change in its value, or back.
pub spec fn Sweep.along(self, amount: Int) -> Int {
  if @is_rising { amount } else { -amount }
}

// A series that's fixed or moves with the counter, once the counter has moved this far.
pub spec fn value_after(value: Series, width: Width, words: Words, moved: Int) -> Int {
  first = words.of(value.terms[0])
  if value.terms.size > 1 { width.word_for(first + moved) } else { first }
}

// 1 if such a series has wrapped around by then, and otherwise 0.
pub spec fn laps_of(value: Series, width: Width, words: Words, moved: Int) -> Int {
  if value.terms.size == 1 or width.min <= words.of(value.terms[0]) + moved <= width.max {
    0
  } else {
    1
  }
}

spec fn is_within(range: Range, word: Int) -> Bool { range.low <= word <= range.high }

pub spec fn Sweep.stays_in(self, counters: Range?, words: Words, moved: Int) -> Bool {
  range = counters else return true
  is_within(range, words.of(@start)) and is_within(range, words.of(@start) + moved)
}

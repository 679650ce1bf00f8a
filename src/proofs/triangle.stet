// What a triangle's ends really do, in exact numbers.
part of triangle

// The counter has moved this far from its start, in a pass of a loop that ends without a skip.
spec fn Sweep.gets_to(self, width: Width, words: Words, moved: Int, is_tested: Bool) -> Bool {
  (start, step, limit) = (words.of(@start), words.of(@step), words.of(@limit))
  is_on_course = 0 <= @along(moved) < width.modulus()
  if @comparison is :eq | :ne { return is_on_course }

  if not is_on_course or @is_rising != (@comparison is :lt | :le) { return false }
  if not width.min <= start + moved <= width.max { return false }
  if is_tested { return @comparison.holds(start + moved, limit) }

  // Before its test, it's at its start, or one step on from a value that passed.
  moved == 0 or 0 < @along(step) <= @along(moved) and @comparison.holds(start + moved - step, limit)
}

// From there, the counter's next step goes the right way, and doesn't wrap around.
spec fn Sweep.steps_on(self, width: Width, words: Words, moved: Int) -> Bool {
  step = words.of(@step)
  @along(step) > 0 and width.min <= words.of(@start) + moved + step <= width.max
}

// Turns a distance along the counter's way into a change in its value, or back.
spec fn Sweep.along(self, amount: Int) -> Int {
  if @is_rising { amount } else { -amount }
}

// One end of a span, once the counter has moved this far.
spec fn end_after(end: Series, width: Width, words: Words, moved: Int) -> Int {
  first = words.of(end.terms[0])
  if end.terms.size > 1 { width.word_for(first + moved) } else { first }
}

spec fn Span.exact_distance(self, width: Width, words: Words, moved: Int) -> Int {
  end_after(@high, width, words, moved)
    - end_after(@low, width, words, moved)
    + if @is_inclusive { 1 } else { 0 }
}

// 1 if the inner loop's first test lets it go on, and otherwise 0.
spec fn Span.entry(self, width: Width, words: Words, moved: Int) -> Int {
  if @exact_distance(width, words, moved) > 0 { 1 } else { 0 }
}

// What a turn has added to that, once the counter has gone this far.
spec fn Turn.effect(self, width: Width, words: Words, travel: Int) -> Int {
  if travel <= width.magnitude(words.of(@after)) { 0 } else if @is_entering { 1 } else { -1 }
}

spec fn effect_of(turn: Turn?, width: Width, words: Words, travel: Int) -> Int {
  if turn is some(made) { made.effect(width, words, travel) } else { 0 }
}

// What an end's wrapping around adds to it.
spec fn laps_of(end: Series, width: Width, words: Words, moved: Int) -> Int {
  if end.terms.size == 1 or width.min <= words.of(end.terms[0]) + moved <= width.max {
    0
  } else {
    1
  }
}

spec fn is_within(range: Range, word: Int) -> Bool { range.low <= word <= range.high }

spec fn Sweep.stays_in(self, counters: Range?, words: Words, moved: Int) -> Bool {
  range = counters else return true
  is_within(range, words.of(@start)) and is_within(range, words.of(@start) + moved)
}

spec fn is_in_reach(counters: Range?, travel: Int) -> Bool {
  range = counters else return true
  travel <= range.high - range.low
}

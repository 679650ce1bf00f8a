// Why a check passes just when its loop ends without a skip.
part of trips

spec fn Side.climb(
  self,
  width: Width,
  words: Words,
  comparison: Comparison,
  limit: NodeId,
) -> Climb {
  require @series.terms.size == 2

  Climb.of(width, words, comparison, @series.terms[0], @series.terms[1], limit)
}

spec fn Climb.is_in_words(self) -> Bool { @fits(@start) and @fits(@step) and @fits(@limit) }
spec fn Climb.chase(self) -> Chase { Chase { width: @width, lead: @start - @limit, step: @step } }

// How far the counter is from the last word in its limit's direction.
spec fn Climb.reach(self) -> Int {
  if @is_rising() { @width.max - @start } else { @start - @width.min }
}

spec fn Climb.edge(self) -> Int {
  if @stride() > 0 { @at(@reach() / @stride()) } else { @start }
}

spec fn Chase.strides(self) -> Int {
  if @step == 0 { @distance(0) } else { @distance(0) / @stride() }
}

// What a check works out, in exact numbers. This leaves out a step before the first test.
spec fn Climb.passes_check(self) -> Bool {
  match @comparison {
    :eq => @start != @limit or @step != 0
    :ne => @chase().strides() * @chase().stride() == @chase().distance(0)
    else => not @comparison.holds(@edge(), @limit)
  }
}

spec fn Climb.checked_count(self) -> Int {
  match @comparison {
    :eq => if @start == @limit { 1 } else { 0 }
    :ne => @chase().strides()
    else => @count()
  }
}

// The nodes compute those.
spec fn Checked.solves(
  self,
  width: Width,
  words: Words,
  comparison: Comparison,
  counter: Side,
  limit: NodeId,
) -> Bool {
  require counter.series.terms.size == 2

  climb = counter.climb(width, words, comparison, limit)
  skips_at_once = counter.skips_at_once(width, words, comparison, words.of(limit))
  climb.is_in_words()
    and all_hold(@check, words) == (climb.passes_check() and not skips_at_once)
    and (not climb.passes_check() or words.of(@count) == width.word_for(climb.checked_count()))
}

proof fn landing_is_computed(climb: Climb) {
  require climb.is_in_words()

  spec (width, chase) = (climb.width, climb.chase())
  spec distance = width.word_for(
    if climb.step > 0 { climb.limit - climb.start } else { climb.start - climb.limit }
  )
  spec stride = width.word_for(chase.stride())
  spec count =
    width.word_for(word.Op.udiv.exact(width, distance, if climb.step == 0 { 1 } else { stride }))
  claim count == width.word_for(chase.strides())
  claim (width.word_for(count * stride) == distance)
    == (chase.strides() * chase.stride() == chase.distance(0))

  word.product_wraps(width, chase.strides(), chase.stride())
}

proof fn edge_is_computed(climb: Climb) {
  require climb.is_sound()

  spec width = climb.width
  spec strides = width.word_for(
    word.Op.udiv.exact(width, width.word_for(climb.reach()), width.word_for(climb.stride()))
  )
  claim width.word_for(climb.start + width.word_for(strides * climb.step)) == climb.edge()
  claim if climb.stride() == 1 {
    climb.edge() == if climb.is_rising() { width.max } else { width.min }
  }

  last = climb.reach() / climb.stride()
  fits_until_edge(climb, last)
  word.product_wraps(width, last, climb.step)
}

proof fn fits_until_edge(climb: Climb, passes: Int) {
  require climb.is_sound(), passes >= 0
  claim climb.fits(climb.at(passes)) == (passes <= climb.reach() / climb.stride())
}

proof fn first_step_fits(
  width: Width,
  comparison: Comparison,
  starts: Range,
  gains: Range,
  limits: Range,
  start: Int,
  gain: Int,
  limit: Int,
) {
  require comparison is not :eq | :ne,
    Width.i64.has(start),
    Width.i64.has(gain),
    Width.i64.has(limit)
  require starts.has(start), gains.has(gain), limits.has(limit), comparison.holds(start, limit)
  claim first_wrap(width, comparison, starts, gains, limits) is not none
    or width.min <= start + gain <= width.max
}

// The counter is on the left, and the limit is on the right.
spec fn Course.is_linear(self) -> Bool {
  @left.terms.size == 2 and @right.terms.size == 1 and @climb().is_in_words()
}

spec fn Course.is_decided(self) -> Bool {
  require @is_linear()

  if @climb().passes_check() {
    0 <= @climb().checked_count() < @width.modulus()
      and @ends_cleanly_after(@climb().checked_count())
  } else {
    every real: u64 { not @ends_cleanly_after(real) }
  }
}

proof fn linear_values(course: Course, passes: Int) {
  require course.is_linear(), passes >= 0
  claim course.left_after(passes) == course.width.word_for(course.climb().at(passes))
  claim course.right_after(passes) == course.climb().limit
}

proof fn parting_is_decided(course: Course) {
  require course.is_linear(), course.comparison is :eq
  claim course.is_decided()

  linear_values(course, 1)
}

proof fn landing_is_decided(course: Course) {
  require course.is_linear(), course.comparison is :ne
  claim course.is_decided()

  (width, climb) = (course.width, course.climb())
  (chase, count) = (climb.chase(), climb.chase().strides())
  prove every passes: u64 {
    course.lead(passes) == width.word_for(chase.lead + passes * chase.step)
  } by {
    linear_values(course, passes)
  }

  if climb.passes_check() {
    follows_chase(course, chase, u64(count))
    prove every passes in 0..count { course.goes_on(passes) and not course.skips(passes) } by {
      follows_chase(course, chase, u64(passes))
      meets_after_laps(chase, passes, 0)
    }
  } else {
    prove every real: u64 { not course.ends_cleanly_after(real) } by {
      if course.ends_cleanly_after(real) {
        walks_straight(course, chase, real)
        follows_chase(course, chase, real)
      }
    }
  }
}

// Until it wraps, a counter that doesn't move toward its limit gets no nearer.
proof fn stays_short(course: Course, passes: Int) {
  require course.is_linear(), course.comparison is not :eq | :ne, course.climb().stride() <= 0
  require passes >= 0, course.never_skips_in(passes), course.goes_on(0)
  decreases passes
  claim course.left_after(passes) == course.climb().at(passes) and course.goes_on(passes)

  linear_values(course, passes)
  if passes > 0 {
    stays_short(course, passes - 1)
    linear_values(course, passes - 1)
    prove not course.skips(passes - 1)
  }
}

proof fn passing_is_decided(course: Course) {
  require course.is_linear(), course.comparison is not :eq | :ne
  claim course.is_decided()

  (climb, count) = (course.climb(), course.climb().count())
  if climb.stride() > 0 {
    // The test fails by the edge just if the counter's last step still fits in a word.
    prove climb.passes_check() == climb.fits(climb.at(count))
    prove every passes in 0..count { course.goes_on(passes) } by { follows_climb(course, passes) }
    prove every passes in 0..count - 1 { not course.skips(passes) } by {
      follows_climb(course, passes)
    }

    follows_climb(course, count)
    if count > 0 { follows_climb(course, count - 1) }
  } else if course.goes_on(0) {
    prove every real: u64 { not course.ends_cleanly_after(real) } by {
      if course.never_skips_in(real) { stays_short(course, real) }
    }
  }
}

proof fn climb_is_checked(course: Course, counter: Side, checked: Checked) {
  require course.left == counter.series, course.left.terms.size == 2, course.right.terms.size == 1
  require checked.solves(
    course.width,
    course.words,
    course.comparison,
    counter,
    course.right.terms[0],
  )
  claim checked.is_exact(course.width, course.words, course.comparison, counter, course.right)

  match course.comparison {
    :eq => parting_is_decided(course)
    :ne => landing_is_decided(course)
    else => passing_is_decided(course)
  }
}

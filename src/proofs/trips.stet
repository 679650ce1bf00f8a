// Why a trip count is the pass at which a loop ends.
part of trips

proof fn at_the_start(course: Course) {
  claim course.left_after(0) == course.width.word_for(course.words.of(course.left.terms[0]))
  claim course.right_after(0) == course.width.word_for(course.words.of(course.right.terms[0]))

  series.starts_at_first_term(course.left.terms, course.words, course.left.terms.size)
}

// A counter under an ordering, in exact numbers.
spec data Climb { width: Width, comparison: Comparison, start: Int, step: Int, limit: Int }

spec fn Climb.of(
  width: Width,
  words: Words,
  comparison: Comparison,
  start: NodeId,
  step: NodeId,
  limit: NodeId,
) -> Climb {
  Climb { width, comparison, start: words.of(start), step: words.of(step), limit: words.of(limit) }
}

spec fn Climb.is_rising(self) -> Bool { @comparison is :lt | :le }

spec fn Climb.stride(self) -> Int {
  if @is_rising() { @step } else { -@step }
}

spec fn Climb.at(self, passes: Int) -> Int { @start + passes * @step }
spec fn Climb.fits(self, number: Int) -> Bool { @width.min <= number <= @width.max }

// How far the counter can go from its start and still pass the test.
spec fn Climb.room(self) -> Int {
  (if @is_rising() { @limit - @start } else { @start - @limit })
    - if @comparison is :lt | :gt { 1 } else { 0 }
}

spec fn Climb.count(self) -> Int {
  if @room() < 0 or @stride() <= 0 { 0 } else { @room() / @stride() + 1 }
}

spec fn Climb.is_sound(self) -> Bool {
  @comparison is not :eq | :ne
    and @fits(@start)
    and @fits(@step)
    and @fits(@limit)
    and @stride() > 0
}

spec fn Climb.agrees_with(self, trips: Trips, words: Words) -> Bool {
  match trips {
    :certain(count) =>
      @is_sound() and words.of(count) == @width.word_for(@count()) and @fits(@at(@count()))
    :might_skip(count, _) => @is_sound() and words.of(count) == @width.word_for(@count())
    :certain_after_laps(_) => false
    :unknown(_) => true
  }
}

proof fn count_is_computed(climb: Climb) {
  require climb.is_sound()

  spec width = climb.width
  spec span = if climb.is_rising() { climb.limit - climb.start } else { climb.start - climb.limit }
  spec distance =
    width.word_for(width.word_for(span) - if climb.comparison is :lt | :gt { 1 } else { 0 })
  spec stride = width.word_for(climb.stride())
  claim climb.comparison.holds(climb.start, climb.limit) == (climb.room() >= 0)
  claim if climb.room() >= 0 {
    width.word_for(width.word_for(word.Op.udiv.exact(width, distance, stride)) + 1)
      == width.word_for(climb.count())
  }
}

// In exact numbers, the test passes just until the count.
proof fn passes_until_count(climb: Climb, passes: Int) {
  require climb.is_sound(), passes >= 0

  spec travel = if climb.is_rising() {
    climb.at(passes) - climb.start
  } else {
    climb.start - climb.at(passes)
  }

  claim passes <= travel and (travel <= climb.room()) == (passes < climb.count())
}

proof fn top_is_in_reach(climb: Climb, starts: Range, steps: Range, limits: Range) {
  require climb.is_sound(), starts.has(climb.start), steps.has(climb.step), limits.has(climb.limit)
  require if climb.is_rising() { steps.low > 0 } else { steps.high < 0 }
  claim if overshoot(climb.width, climb.comparison, starts, steps, limits) is none {
    climb.fits(climb.at(climb.count()))
  }

  if climb.count() > 0 {
    last = climb.count() - 1
    no_skip_goes_unreported(
      climb.width,
      climb.comparison,
      starts,
      steps,
      limits,
      climb.start,
      climb.step,
      climb.limit,
      last,
      climb.at(last),
    )
  }
}

// The counter may be on either side of the test.
spec fn Course.climb(self) -> Climb {
  require @left.terms.size + @right.terms.size == 3

  if @left.terms.size == 2 {
    Climb.of(@width, @words, @comparison, @left.terms[0], @left.terms[1], @right.terms[0])
  } else {
    Climb.of(
      @width,
      @words,
      @comparison.swapped(),
      @right.terms[0],
      @right.terms[1],
      @left.terms[0],
    )
  }
}

// The course follows the climb for as long as the counter fits in a word.
proof fn follows_climb(course: Course, passes: Int) {
  require course.left.terms.size + course.right.terms.size == 3, course.climb().is_sound()
  require 0 <= passes <= course.climb().count()

  spec climb = course.climb()
  claim if passes < climb.count() {
    course.goes_on(passes)
      and climb.fits(climb.at(passes))
      and course.skips(passes) == not climb.fits(climb.at(passes + 1))
  }

  claim if passes == climb.count() and climb.fits(climb.at(passes)) {
    not course.goes_on(passes) and passes < course.width.modulus()
  }

  passes_until_count(climb, passes)
  series.short_series(course.left, course.width, course.words, passes)
  series.short_series(course.right, course.width, course.words, passes)
  series.short_series(course.left, course.width, course.words, passes + 1)
  series.short_series(course.right, course.width, course.words, passes + 1)
}

proof fn ordering_agrees(course: Course, trips: Trips) {
  require course.left.terms.size + course.right.terms.size == 3
  require course.climb().agrees_with(trips, course.words)
  claim course.agrees_with(trips)

  if trips is not :unknown(_) {
    (climb, count) = (course.climb(), course.climb().count())
    prove every passes in 0..count { course.goes_on(passes) } by { follows_climb(course, passes) }
    prove every passes in 0..count - 1 { not course.skips(passes) } by {
      follows_climb(course, passes)
    }

    follows_climb(course, count)
    if count > 0 { follows_climb(course, count - 1) }
  }
}

// The two sides of a `!=`. The left one starts ahead by `lead`, and gains `step` in each pass.
spec data Chase { width: Width, lead: Int, step: Int }

spec fn Chase.of(width: Width, words: Words, left: Series, right: Series, step: NodeId) -> Chase {
  Chase { width, lead: words.of(left.terms[0]) - words.of(right.terms[0]), step: words.of(step) }
}

spec fn Chase.stride(self) -> Int {
  if @step > 0 { @step } else { -@step }
}

// How far the side that's gaining has to go, after some passes.
spec fn Chase.distance(self, passes: Int) -> Int {
  @width.magnitude(@width.word_for((if @step > 0 { -@lead } else { @lead }) - passes * @stride()))
}

spec fn Chase.first_meets_at(self, count: Int) -> Bool {
  0 <= count < @width.modulus()
    and @distance(count) == 0
    and every passes in 0..count { @distance(passes) != 0 }
}

spec fn Chase.agrees_with(self, trips: Trips, words: Words) -> Bool {
  match trips {
    :certain(count) => {
      passes = @width.magnitude(words.of(count))
      @fits() and @first_meets_at(passes) and passes * @stride() == @distance(0)
    }
    :certain_after_laps(count) => @fits() and @first_meets_at(@width.magnitude(words.of(count)))
    :might_skip(count, _) => @fits()
      and @width.magnitude(words.of(count)) == if @step == 0 { 0 } else { @distance(0) / @stride() }
    :unknown(_) => true
  }
}

spec fn Chase.fits(self) -> Bool { @width.min <= @step <= @width.max }

// These words are the chase's distance and stride, once they're read as unsigned.
spec fn Chase.is_measured_by(self, distance: Int, stride: Int) -> Bool {
  @fits()
    and @width.min <= distance <= @width.max
    and @width.magnitude(distance) == @distance(0)
    and @width.magnitude(@width.word_for(stride)) == @stride()
}

proof fn stride_is_a_size(width: Width, step: Int) {
  require Width.i64.min <= step <= Width.i64.max
  claim if width.min <= step <= 0 { width.magnitude(width.word_for(0 -% step)) == -step }
}

// The stride is `odd` times a power of two, which divides the distance and the modulus too.
spec fn Chase.splits_into(self, odd: Int, zeros: Int) -> Bool {
  0 <= zeros < @width.bits
    and @stride() == odd * (1 << zeros)
    and @distance(0) == @distance(0) / (1 << zeros) * (1 << zeros)
    and @width.modulus() == (1 << (@width.bits - zeros)) * (1 << zeros)
}

proof fn unsigned_keeps_zeros(width: Width, number: Int, zeros: Int) {
  require Width.i64.min <= number <= Width.i64.max, 0 <= zeros <= number.trailing_zeros()

  spec unsigned = width.magnitude(width.word_for(number))
  claim unsigned == unsigned / (1 << zeros) * (1 << zeros) or zeros >= width.bits
  claim unsigned == 0 or zeros < width.bits

  range.wrapping_keeps_zeros(width, number, zeros)
}

proof fn chase_splits(chase: Chase, distance: Int, stride: Int) {
  require chase.is_measured_by(distance, stride),
    chase.step != 0,
    Width.i64.min <= stride <= Width.i64.max
  require stride.trailing_zeros() <= distance.trailing_zeros()

  spec zeros = stride.trailing_zeros()
  claim chase.splits_into(chase.stride() / (1 << zeros), zeros)

  unsigned_keeps_zeros(chase.width, stride, zeros)
  unsigned_keeps_zeros(chase.width, distance, zeros)
}

proof fn meets_after_laps(chase: Chase, passes: Int, laps: Int) {
  spec gap = chase.distance(0) - passes * chase.stride()
  claim chase.distance(passes) == chase.width.magnitude(chase.width.word_for(gap))
  claim if gap == laps * chase.width.modulus() { chase.distance(passes) == 0 }

  first = if chase.step > 0 { -chase.lead } else { chase.lead }
  word.difference_wraps(chase.width, first, passes * chase.stride())
  word.difference_wraps(chase.width, chase.distance(0), passes * chase.stride())
}

// Since `odd` has an inverse, only a multiple of the period gives a multiple of it.
proof fn odd_cancels(difference: Int, odd: Int, inverse: Int, period: Int, times: Int, laps: Int) {
  require 0 <= difference < period,
    difference * odd == times * period,
    odd * inverse == 1 + laps * period
  claim difference == 0

  multiply_both_sides(odd * inverse, 1 + laps * period, difference)
}

// The count is the halved distance times the inverse, less `periods` whole periods.
proof fn first_solution(
  chase: Chase,
  odd: Int,
  zeros: Int,
  inverse: Int,
  count: Int,
  periods: Int,
) {
  require chase.splits_into(odd, zeros), chase.width.word_for(odd * inverse) == 1
  require 0 <= count < 1 << (chase.width.bits - zeros)
  require chase.distance(0) / (1 << zeros) * inverse
    == count + periods * (1 << (chase.width.bits - zeros))
  claim chase.first_meets_at(count)

  (width, stride, modulus) = (chase.width, chase.stride(), chase.width.modulus())
  (unit, period) = (1 << zeros, 1 << (width.bits - zeros))
  (halved, extra) = (chase.distance(0) / unit, width.laps(odd * inverse))
  laps = periods * odd - chase.distance(0) * extra
  prove chase.distance(0) - count * stride == laps * modulus

  meets_after_laps(chase, count, laps)
  prove every passes in 0..count { chase.distance(passes) != 0 } by {
    meets_after_laps(chase, passes, 0)
    times = width.laps(chase.distance(0) - passes * stride) - laps
    prove (count - passes) * stride == times * modulus
    multiply_both_sides(stride, odd * unit, count - passes)
    multiply_both_sides(modulus, period * unit, times)
    odd_cancels(count - passes, odd, inverse, period, times, extra * unit)
  }
}

proof fn power_of_two_solution(chase: Chase, zeros: Int) {
  require chase.splits_into(1, zeros)

  spec halved = chase.distance(0) / (1 << zeros)
  claim chase.first_meets_at(halved) and halved * chase.stride() == chase.distance(0)

  // This is the general case, with 1 as its own inverse.
  first_solution(chase, 1, zeros, 1, halved, 0)
}

proof fn mask_takes_remainder(width: Width, number: Int, zeros: Int) {
  require width.min <= number <= width.max, 0 <= zeros < width.bits

  spec mask = width.word_for((width.modulus() - 1) / (1 << zeros))
  claim width.magnitude(width.word_for(number & mask))
    == number.floor_mod(1 << (width.bits - zeros))
}

proof fn masked_solution(chase: Chase, odd: Int, zeros: Int, inverse: Int) {
  require chase.splits_into(odd, zeros), chase.width.word_for(odd * inverse) == 1, chase.step != 0

  spec width = chase.width
  spec solution = width.word_for(width.word_for(chase.distance(0) / (1 << zeros)) * inverse)
  spec mask = width.word_for((width.modulus() - 1) / (1 << zeros))
  spec count = width.magnitude(width.word_for(solution & mask))
  claim chase.first_meets_at(count)
  claim if chase.distance(0) % chase.stride() == 0 { count * chase.stride() == chase.distance(0) }

  (halved, period) = (chase.distance(0) / (1 << zeros), 1 << (width.bits - zeros))
  laps = width.laps(halved * inverse)
  word.product_wraps(width, halved, inverse)
  mask_takes_remainder(width, solution, zeros)
  multiply_both_sides(width.modulus(), period * (1 << zeros), laps)
  first_solution(
    chase,
    odd,
    zeros,
    inverse,
    count,
    solution.floor_div(period) + laps * (1 << zeros),
  )
  if chase.distance(0) % chase.stride() == 0 { direct_landing_is_first(chase, count) }
}

proof fn direct_landing_is_first(chase: Chase, count: Int) {
  require chase.step != 0, chase.first_meets_at(count), chase.distance(0) % chase.stride() == 0
  claim count * chase.stride() == chase.distance(0)

  direct = chase.distance(0) / chase.stride()
  meets_after_laps(chase, direct, 0)
  meets_after_laps(chase, count, 0)
}

// The course's lead is the chase's in every pass.
spec fn Course.follows(self, chase: Chase) -> Bool {
  @width == chase.width and every passes: u64 {
    @lead(passes) == @width.word_for(chase.lead + passes * chase.step)
  }
}

proof fn follows_chase(course: Course, chase: Chase, passes: u64) {
  require course.follows(chase), chase.fits(), course.comparison is :ne
  claim course.goes_on(passes) == (chase.distance(passes) != 0)
  claim if passes < u64.max_value() {
    course.skips(passes) == (0 < chase.distance(passes) < chase.stride())
  }

  (width, exact) = (course.width, chase.lead + passes * chase.step)
  word.difference_wraps(width, 0, exact)
  if passes < u64.max_value() { word.difference_wraps(width, exact + chase.step, exact) }
}

// Until it skips or lands, the distance just shrinks.
proof fn walks_straight(course: Course, chase: Chase, passes: u64) {
  require course.follows(chase), chase.fits(), course.comparison is :ne
  require every earlier in 0..Int(passes) { course.goes_on(earlier) and not course.skips(earlier) }
  decreases passes
  claim chase.distance(passes) == chase.distance(0) - passes * chase.stride()

  if passes > 0 {
    walks_straight(course, chase, passes - 1)
    follows_chase(course, chase, passes - 1)
    meets_after_laps(chase, passes, 0)
  }
}

proof fn chase_agrees(course: Course, chase: Chase, trips: Trips) {
  require course.follows(chase), course.comparison is :ne, chase.agrees_with(trips, course.words)
  claim course.agrees_with(trips)

  if trips is :certain(id) | :certain_after_laps(id) {
    count = course.unsigned(id)
    follows_chase(course, chase, u64(count))
    prove every passes in 0..count { course.goes_on(passes) } by {
      follows_chase(course, chase, u64(passes))
    }

    if trips is :certain(_) {
      prove every passes in 0..count { not course.skips(passes) } by {
        follows_chase(course, chase, u64(passes))
        meets_after_laps(chase, passes, 0)
      }
    }
  } else if trips is :might_skip(id, _) {
    prove every real: u64 {
      if course.ends_after(real) and course.never_skips_in(real) { real == course.unsigned(id) }
    } by {
      walks_straight(course, chase, real)
      follows_chase(course, chase, real)
      follows_chase(course, chase, 0)
    }
  }
}

// `lead` is the left series less the right one, and is a straight line.
proof fn lead_is_a_chase(course: Course, lead: Series) {
  require lead.terms.size == 2
  require every passes: u64 {
    lead.after(passes, course.width, course.words) == course.lead(passes)
  }

  spec chase = Chase.of(course.width, course.words, course.left, course.right, lead.terms[1])
  claim course.follows(chase)
    and course.lead(0) == course.width.word_for(course.words.of(lead.terms[0]))

  (width, words) = (course.width, course.words)
  at_the_start(course)
  series.short_series(lead, width, words, 0)
  word.difference_wraps(width, words.of(course.left.terms[0]), words.of(course.right.terms[0]))
  prove every passes: u64 {
    course.lead(passes) == width.word_for(chase.lead + passes * chase.step)
  } by {
    series.short_series(lead, width, words, passes)
    word.sum_wraps(width, chase.lead, passes * chase.step)
    word.sum_wraps(width, words.of(lead.terms[0]), passes * chase.step)
  }
}

// Sides that are equal, and move apart, are only equal once.
proof fn parting_agrees(course: Course, chase: Chase, count: NodeId) {
  require course.comparison is :eq, course.follows(chase), chase.fits(), chase.step != 0
  require course.words.of(count) == if course.lead(0) == 0 { 1 } else { 0 }
  claim course.agrees_with(:certain(count))

  unfold course.agrees_with(:certain(count))
}

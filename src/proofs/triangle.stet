// What a triangle's ends really do, in exact numbers.
part of triangle

spec fn Span.exact_distance(self, width: Width, words: Words, moved: Int) -> Int {
  value_after(@high, width, words, moved)
    - value_after(@low, width, words, moved)
    + if @is_inclusive { 1 } else { 0 }
}

// 1 if the inner loop's first test lets it go on, and otherwise 0.
spec fn Span.entry(self, width: Width, words: Words, moved: Int) -> Int {
  if @exact_distance(width, words, moved) > 0 { 1 } else { 0 }
}

// What a turn has added to that, once the counter has gone this far.
spec fn Turn.effect(self, width: Width, words: Words, travel: Int) -> Int {
  if travel <= width.magnitude(words.of(@after)) { 0 } else if @is_entering { 1 } else { -1 }
}

spec fn effect_of(turn: Turn?, width: Width, words: Words, travel: Int) -> Int {
  if turn is some(made) { made.effect(width, words, travel) } else { 0 }
}

spec fn is_in_reach(counters: Range?, travel: Int) -> Bool {
  range = counters else return true
  travel <= range.high - range.low
}

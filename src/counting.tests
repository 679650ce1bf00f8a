// Writes the counting loops that tests are made of.
import random
import ./word { Comparison }

// A loop around some work, from a header such as "i = 0; i < a; 1", which ends with its step. The
// work may jump to the loop's labels, which are top_i and done_i there.
pub fn counting(header: Str, work: Str, layout: Layout = :top) -> Text {
  Counting { ..Counting.read(header), layout }.around(work)
}

// Where a loop has its test.
pub type Layout =
  | top
  | before_step
  | bottom
  | bottom_then_jump
  // These mean the same as `top`.
  | twice
  | twice_swapped
  | twice_by_jumps

// A loop that goes on while `counter comparison limit`.
pub data Counting {
  counter: Text,
  start: Text,
  comparison: Comparison,
  limit: Text,
  step: Text,
  layout: Layout = :top,
}

pub fn Counting.read(header: Str) -> Counting {
  [setup, test, step] = header.split_text("; ") else panic("`{header}` isn't a header")
  (counter, some(start)) = setup.cut_text(" = ") else panic("`{setup}` sets nothing")
  rest = test.strip_prefix("{counter} ") else panic("`{test}` doesn't test {counter}")
  (symbol, some(limit)) = rest.cut(' ') else panic("`{test}` has no limit")
  comparison =
    Comparison.all.first_where(each => each.symbol == symbol) else panic("what's {symbol}?")
  Counting { counter, start, comparison, limit, step }
}

pub fn Counting.around(self, work: Str) -> Text {
  (top, done) = ("top_{@counter}", "done_{@counter}")
  stay = "j{@comparison.name} {@counter}, {@limit}, {top}"
  leave = "j{@comparison.negated().name} {@counter}, {@limit}, {done}"
  step = "add {@counter}, {@counter}, {@step}"
  body = match @layout {
    :top => "{top}:\n{leave}\n{work}\n{step}\njump {top}"
    :before_step => "{top}:\n{work}\n{leave}\n{step}\njump {top}"
    :bottom => "{top}:\n{work}\n{step}\n{stay}"
    :bottom_then_jump => "{top}:\n{work}\n{step}\n{leave}\njump {top}"
    :twice => "{leave}\n{top}:\n{work}\n{step}\n{stay}"
    :twice_swapped => {
      swapped = "j{@comparison.negated().swapped().name} {@limit}, {@counter}, {done}"
      "{swapped}\nadd unread, a, 1\n{top}:\n{work}\n{step}\n{stay}\nleft_{@counter}:"
    }
    :twice_by_jumps => "{stay}\njump {done}\n{top}:\n{work}\n{step}\n{leave}\njump {top}"
  }

  "{assignment(@counter, @start)}\n{body}\n{done}:"
}

// The value is an operand, or a sum or a difference of two.
pub fn assignment(target: Str, value: Str) -> Text {
  match value.words().list()[..] {
    [left, "+", right] => "add {target}, {left}, {right}"
    [left, "-", right] => "sub {target}, {left}, {right}"
    else => "set {target}, {value}"
  }
}

// The body of an 8-bit function that adds to s. `few` is from 0 to 3, `back` from -3 to 0, and
// `many` from 0 to 63.
pub fn summing(code: Str) -> Text {
  "set s, 0\nand few, b, 3\nsub back, 0, few\nand many, a, 63\n{code}\nret s"
}

pub fn pick(edit rng: random.Rng, choices: [Text]) -> Text { choices[rng.below(choices.size)] }

// Most of these step toward their limit, and many follow the outer counter.
pub fn random_counting(edit rng: random.Rng, counter: Str, outer: Str) -> Counting {
  order = [Comparison.lt, :lt, :le, :le, :ne][rng.below(5)]
  is_rising = rng.below(3) > 0
  steps: List<Text> = if is_rising { ["1", "1", "1", "2", "3"] } else { ["-1", "-1", "-2"] }
  ends: List<Text> = ["0", "1", "9", "a", "b", "few", "many", outer, outer]
  Counting {
    counter,
    start: pick(edit rng, ends),
    comparison: if is_rising { order } else { order.swapped() },
    limit: pick(edit rng, ends),
    step: if rng.below(10) == 0 { "b" } else { pick(edit rng, steps) },
  }
}

// A random nest with its inner tests at the top, and the same with them in another layout.
pub fn random_nests(edit rng: random.Rng, layout: Layout) -> (Text, Text) {
  outer = Counting {
    ..random_counting(edit rng, "i", "a"),
    layout: Layout.all[rng.below(Layout.all.size)],
  }

  var plain = pick(edit rng, ["add s, s, 1", "add s, s, i", "add s, s, j", "set s, j"])
  var other = plain
  counters: List<Text> = if rng.below(4) == 0 { ["k", "j"] } else { ["j"] }
  for counter in counters {
    inner = random_counting(edit rng, counter, "i")
    (plain, other) = (inner.around(plain), Counting { ..inner, layout }.around(other))
  }

  (summing(outer.around(plain)), summing(outer.around(other)))
}

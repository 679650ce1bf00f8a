// Generates example functions for a class. Each takes one argument, n.
import random
import ./word { Width }

pub table Kind | summary: Str {
  sum          | "adds up the numbers as far as n"
  countdown    | "multiplies by adding, n times"
  squares      | "a variable that grows by another variable"
  square_sum   | "adds up squares"
  cascade      | "four variables, each growing by the one before"
  nested       | "a loop inside a loop"
  last         | "remembers its last value, if it runs at all"
  laps         | "skips past its limit, but wraps around and lands on it"
  skips        | "might step over its limit forever, so it's kept"
  wraps        | "never ends if n is the largest word, so it's kept"
  prints       | "has formulas, but prints, so it's kept"
  powers       | "multiplies in each pass, which has no formula here, so it's kept"
}

// The numbers that a seed varies. They're small enough for any width.
data Numbers { start: Int = 0, step: Int = 1, factor: Int = 2 }

pub fn menu() -> Text {
  Kind.all.map(kind => "{kind.name.pad_end(12)}{kind.summary}\n").join("")
}

// With no seed, it's the textbook version.
pub fn generate(kind: Kind, width: Width, seed: Int?) -> Text {
  var numbers = Numbers {}
  if seed is some(chosen) {
    var rng = random.new(chosen)
    numbers = Numbers {
      start: rng.between(0, 9),
      step: rng.between(1, 9),
      factor: rng.between(2, 9),
    }
  }

  var text = "; {kind.name}: {kind.summary}\nfunc {kind.name}(n) {width.name}\n"
  for line in body(kind, width, numbers).lines() {
    text.add(if line.ends_with(":") { "{line}\n" } else { "    {line}\n" })
  }

  text.add("end\n")
  text
}

// A loop that leaves by the jump `exit`, and otherwise does its work and steps i.
fn counting(start: Int, exit: Str, work: Str, step: Int) -> Text {
  "set i, {start}\ntop:\n{exit}, done\n{work}\nadd i, i, {step}\njump top\ndone:"
}

fn body(kind: Kind, width: Width, numbers: Numbers) -> Text {
  Numbers { start, step, factor } = numbers
  adding_up = "add total, total, i"
  match kind {
    :sum => """
      jgt n, {width.max - step}, too_big  ; Without this, i could wrap around.
      set total, 0
      {counting(start, "jgt i, n", adding_up, step)}
      ret total
      too_big:
      ret -1
      """
    :countdown => """
      set total, {start}
      jle n, 0, done
      top:
      add total, total, {factor}
      sub n, n, 1
      jgt n, 0, top
      done:
      ret total
      """
    :squares => """
      set square, 0
      set gap, {step}
      {counting(start, "jge i, n", "add square, square, gap\nadd gap, gap, {factor}", 1)}
      ret square
      """
    :square_sum => """
      set total, 0
      {counting(start, "jge i, n", "mul square, i, i\nadd total, total, square", 1)}
      ret total
      """
    :cascade => """
      set a, {step}
      set b, 0
      set c, 0
      {counting(start, "jge i, n", "add c, c, b\nadd b, b, a\nadd a, a, i", 1)}
      ret a, b, c
      """
    :nested => """
      set total, 0
      set row, {start}
      next_row:
      jge row, n, finished
      {counting(0, "jge i, n", "mul cell, row, i\nadd total, total, cell", 1)}
      add row, row, 1
      jump next_row
      finished:
      ret total
      """
    :last => "set last, -1\n{counting(start, "jge i, n", "mul last, i, {factor}", 1)}\nret last"
    :laps => "set passes, 0\n{counting(start, "jeq i, n", "add passes, passes, 1", 2 * step + 1)}\nret passes"
    :skips => "set total, 0\n{counting(start, "jeq i, n", adding_up, 2 * step)}\nret total"
    :wraps => "set total, 0\n{counting(start, "jgt i, n", adding_up, step)}\nret total"
    :prints =>
      "set total, 0\n{counting(start, "jge i, n", "{adding_up}\nprint total", 1)}\nret total"
    :powers =>
      "set power, 1\n{counting(start, "jge i, n", "mul power, power, {factor}", 1)}\nret power"
  }
}

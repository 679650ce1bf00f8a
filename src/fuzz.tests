// Random functions for tests. Many of their loops can be replaced, and many are traps: they wrap,
// never end, print, leave early or jump into each other.
import random
import ./bytecode { Function }
import ./parser
import ./word { Comparison, Op, Width }

pub type Fuzzer { rng: random.Rng, width: Width, lines: List<Text> = [], label_count: Int = 0 }

const variables: List<Text> = ["a", "b", "w", "x", "y", "z"]

pub fn Fuzzer.new(seed: Int, width: Width) -> Fuzzer { Fuzzer { rng: random.new(seed), width } }

// Mostly a small number, or else one at an end of the range, or any at all.
pub fn Fuzzer.word(edit self) -> Int {
  match @rng.below(10) {
    0 => @width.max - @rng.below(6)
    1 => @width.min + @rng.below(6)
    2 => @width.wrap(Int.wrap(@rng.next()))
    else => @rng.between(-4, 12)
  }
}

// The function has two parameters.
pub fn Fuzzer.function(edit self) -> Function {
  @begin()
  for _ in 0..@rng.below(3) { @lines.push("{@test(@pick(["a", "b"]), "{@word()}")}, out") }
  for _ in 0..@rng.between(1, 2) {
    if @one_in(3) { @statement(0) }
    @counting_loop(0)
  }

  @finish()
}

// The same, but with no branch outside its one outermost loop.
pub fn Fuzzer.lone_loop(edit self) -> Function {
  @begin()
  @counting_loop(0)
  @finish()
}

// Two or three loops, one inside another. An inner one's step is a register that's only known to be
// positive while an outer loop runs.
pub fn Fuzzer.strided_nest(edit self) -> Function {
  @begin()
  @lines.push("jgt a, 20, out")
  depth = @rng.between(2, 3)
  for level in 0..depth {
    (start, limit) = if level == 0 { (@rng.below(2), "a") } else { (0, "{@rng.below(30)}") }
    @lines.push("set c{level}, {start}\ntop{level}:\njge c{level}, {limit}, done{level}")
  }

  for level in reverse 0..depth {
    @statements(3)
    step = if level == 0 { "1" } else { @pick(["a", "a", "c0"]) }
    @lines.push("add c{level}, c{level}, {step}\njump top{level}\ndone{level}:")
  }

  @finish()
}

// Up to three loops, one inside another, with no branch outside them. Most need a check, and an
// inner one's is usually the same in each pass.
pub fn Fuzzer.unsure_nest(edit self) -> Function {
  @begin()
  levels = @rng.below(3)
  @unsure_loop(0, levels)
  @finish()
}

fn Fuzzer.unsure_loop(edit self, depth: Int, last_depth: Int) {
  counter = "c{depth}"
  (top, done) = (@new_label(), @new_label())
  @lines.push("set {counter}, {@pick(["0", "1", "a", "c0", "{@word()}"])}")
  (step, limit) = (@pick(["1", "2", "-2", "6", "a", "b"]), @pick(["a", "b", "b", "w"]))
  test = if @one_in(3) { @test(limit, counter) } else { @test(counter, limit) }
  shape = @rng.below(3)
  @lines.push("{top}:")
  if shape == 0 { @lines.push("{test}, {done}") }
  @lines.push("add x, x, {@operand()}")
  if @one_in(4) { @statement(3) }
  if depth < last_depth {
    // An inner loop that's passed by has nothing known of it.
    bypass = @new_label()
    if @one_in(8) { @lines.push("{@test("b", "{@word()}")}, {bypass}") }
    @unsure_loop(depth + 1, last_depth)
    @lines.push("{bypass}:")
  }

  @lines.push("add {counter}, {counter}, {step}")
  if shape == 1 { @lines.push("{test}, {done}\nadd y, y, x") }
  @lines.push(if shape < 2 { "jump {top}" } else { "{test}, {top}" })
  @lines.push("{done}:")
}

// A loop around one or two that step by 1 or -1, and that have its counter at one end or both.
// Each test is at the top, in the middle or at the bottom, and there's no branch outside the nest.
pub fn Fuzzer.triangle(edit self) -> Function {
  @begin()
  if @one_in(2) {
    @lines.push("and a, a, {@pick(["7", "63", "{@width.max}"])}")
  }

  (start, limit, is_rising) = (@fixed_end(), @fixed_end(), @one_in(2))
  stride = @pick(["1", "1", "1", "1", "2", "7", "b"])
  @lines.push("set c0, {start}")
  var parts = [@row(limit), "{if is_rising { "add" } else { "sub" }} c0, c0, {stride}"].map(
    part => Text(part)
  )
  if @one_in(3) { parts.push(@row(limit)) }
  if @one_in(3) {
    parts.push(@pick(["add y, y, x", "set y, x", "set z, c1", "sub x, x, c0"]))
  }

  @lines.push(@loop_around(parts, "c0", limit, is_rising))
  @finish()
}

fn Fuzzer.fixed_end(edit self) -> Text { @pick(["0", "a", "a", "b", "{@word()}"]) }

fn Fuzzer.row(edit self, outer_limit: Str) -> Text {
  var ends = ["c0", @pick([outer_limit, outer_limit, @fixed_end(), @fixed_end(), "c0"])].map(
    end => { "{end}, {@pick(["0", "0", "0", "1", "-1", "{@word()}"])}" }
  )

  @rng.shuffle(edit ends)
  is_rising = @one_in(2)
  total = @pick(["x", "x", "w"])
  parts: List<Text> = [
    "add {total}, {total}, {@pick(["1", "c0", "b"])}",
    "add c1, c1, {if is_rising { 1 } else { -1 }}",
  ]
  "add c1, {ends[0]}\nadd c2, {ends[1]}\n{@loop_around(parts, "c1", "c2", is_rising)}"
}

// Puts the parts in any order, with the loop's test anywhere among them.
fn Fuzzer.loop_around(
  edit self,
  take parts: List<Text>,
  counter: Str,
  limit: Str,
  is_rising: Bool,
) -> Text {
  (top, done) = (@new_label(), @new_label())
  order = [Comparison.ge, :ge, :ge, :gt, :gt, :eq][@rng.below(6)]
  leave = if is_rising { order } else { order.swapped() }
  var body = parts
  @rng.shuffle(edit body)
  place = if @one_in(2) { 0 } else { @rng.below(body.size + 1) }
  body.insert(
    place,
    if @one_in(3) {
      "j{leave.swapped().name} {limit}, {counter}, {done}"
    } else {
      "j{leave.name} {counter}, {limit}, {done}"
    },
  )

  "{top}:\n{body.join("\n")}\njump {top}\n{done}:"
}

fn Fuzzer.begin(edit self) {
  (@lines, @label_count) = ([], 0)
  @lines.push("func f(a, b) {@width.name}")
  for name in ["w", "x", "y", "z", "c0", "c1", "c2"] {
    @lines.push("set {name}, {if @one_in(3) { @pick(["a", "b"]) } else { "{@word()}" }}")
  }
}

fn Fuzzer.finish(edit self) -> Function {
  results = ["c0", "c1", "a", "b", "w", "x", "y", "z"].filter(_ => @one_in(2))
  @lines.push("ret {results.join(", ")}\nout:\nret 77\nend")
  functions = parser.parse(@lines.join("\n")) catch e { panic("line {e.line}: {e.message}") }
  functions[0]
}

pub fn Fuzzer.below(edit self, n: Int) -> Int { @rng.below(n) }

fn Fuzzer.one_in(edit self, n: Int) -> Bool { @rng.below(n) == 0 }
fn Fuzzer.pick(edit self, names: [Text]) -> Text { names[@rng.below(names.size)] }

fn Fuzzer.operand(edit self) -> Text {
  match @rng.below(4) {
    0 => "{@word()}"
    1 => @pick(["c0", "c0", "c1"])
    else => @pick(variables)
  }
}

fn Fuzzer.comparison(edit self) -> Comparison { Comparison.all[@rng.below(6)] }

fn Fuzzer.test(edit self, left: Str, right: Str) -> Text { "j{@comparison().name} {left}, {right}" }

fn Fuzzer.new_label(edit self) -> Text {
  @label_count += 1
  "l{@label_count}"
}

fn Fuzzer.statements(edit self, depth: Int) {
  for _ in 0..@rng.below(3) { @statement(depth) }
}

fn Fuzzer.statement(edit self, depth: Int) {
  target = @pick(variables[if @one_in(8) { 0 } else { 2 }..])
  (left, right) = (@operand(), @operand())
  match @rng.below(40) {
    0 => @lines.push("print {left}")
    1 => @lines.push("{@test(left, right)}, out")
    2 => if @label_count > 0 {
      @lines.push("{@test(left, right)}, l{@rng.between(1, @label_count)}")
    }
    3 | 4 => {
      label = @new_label()
      @lines.push("{@test(left, right)}, {label}")
      @statement(depth)
      @lines.push("{label}:")
    }
    5 => @lines.push("if{@comparison().name} {target}, {left}, {right}, {@operand()}, {@operand()}")
    6..=9 => @lines.push("{Op.all[@rng.below(Op.all.size)].mnemonic} {target}, {left}, {right}")
    10..=12 => @lines.push("set {target}, {left}")
    13..=16 => @lines.push("mul t, {left}, {right}\nadd {target}, t, {target}")
    17..=21 => if depth < 3 { @counting_loop(depth) }
    else => @lines.push("{@pick(["add", "add", "sub"])} {target}, {target}, {left}")
  }
}

fn Fuzzer.counting_loop(edit self, depth: Int) {
  counter = "c{depth}"
  (top, done) = (@new_label(), @new_label())
  if not @one_in(5) { @lines.push("set {counter}, {@operand()}") }
  step = if @one_in(3) { @operand() } else { @pick(["1", "1", "-1", "-1", "2", "-2", "3", "6"]) }
  limit = if @one_in(2) { @pick(["a", "b"]) } else { @operand() }
  test = if @one_in(3) { @test(limit, counter) } else { @test(counter, limit) }

  // The test is at the top, in the middle or at the bottom.
  shape = @rng.below(4)
  @lines.push("{top}:")
  if shape == 0 { @statements(depth + 1) }
  if shape < 3 { @lines.push("{test}, {done}") }
  @statements(depth + 1)
  @lines.push("add {counter}, {counter}, {step}")
  @statements(depth + 1)
  @lines.push(if shape < 3 { "jump {top}" } else { "{test}, {top}" })
  @lines.push("{done}:")
}

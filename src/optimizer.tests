import ./fuzz { Fuzzer }
import ./graph
import ./helpers { behavior_in_full, function_of, obstacles, optimized_and_reread }
import ./leap
import ./listing
import ./machine
import ./plain
import ./report
import ./word { Width }

fn has_loop(function: Function) -> Bool { not loops.find(Flow.new(function)).is_empty() }

const sum =
  "set s, 0\nset i, 0\ntop:\njge i, a, done\nadd s, s, i\nadd i, i, 1\njump top\ndone:\nret s"

test "a sum becomes straight-line code" {
  expect listing.text(optimize(function_of(sum)).function) == """
    func f(a, b) i8
        iflt t1, 0, a, a, 0
        shr t2, t1, 1
        add t3, t1, -1
        or t4, t3, 1
        mul s, t2, t4
        ret s
    end

    """
}

test "a count that no loop could finish takes as many steps as any other" {
  function = optimized_and_reread(function_of(sum, "i64"))
  (n, total) = each(
    (-5, 0),
    (0, 0),
    (1, 0),
    (1_000_000, 499_999_500_000),
    (Int.max_value(), 4611686018427387905),
  )
  expect machine.run(function, [n, 0], 100, _ => {})
    == machine.Run { outcome: :returned([total]), steps: 6 }
}

const removable: List<Text> = [
  // The test is at the bottom, and the loop makes 256 passes if a is b.
  "set s, 0\ntop:\nadd a, a, 1\nadd s, s, a\njne a, b, top\nret s, a",
  // The counter laps its limit.
  "set s, 0\ntop:\njeq a, b, done\nadd s, s, a\nsub a, a, 3\njump top\ndone:\nret s",
  // `last` must keep its value if the loop runs zero times.
  "set last, 9\ntop:\njle a, b, done\nmul last, a, a\nsub a, a, 1\njump top\ndone:\nret last",
  // The step is a parameter, and the guards show that it's safe.
  "jlt b, 1, done\njgt b, 27, done\njgt a, 100, done\nset i, -128\ntop:\nadd i, i, b\njle i, a, top\nret i\ndone:\nret",
  // Two counters meet, and the loop is entered by a jump to its test.
  "jump test\ntop:\nadd a, a, 2\nadd b, b, 1\ntest:\njne a, b, top\nret a",
  // The inner loop's formula is part of the outer loop's.
  "set s, 0\nand b, b, 3\nouter:\nset j, 0\ninner:\nmul t, a, j\nadd s, s, t\nadd j, j, 1\njlt j, b, inner\nadd a, a, 1\njlt a, 9, outer\nret s",
  // Nothing reads what has no formula.
  "top:\nxor b, b, a\njeq b, 3, skip\nadd b, b, b\nskip:\nadd a, a, 1\njlt a, 5, top\nret a",
]

test "a replacement is exact for all 65,536 inputs" {
  set_time_limit(120s)
  original = function_of(removable[each(0..removable.size)])
  replacement = optimized_and_reread(original)
  expect not has_loop(replacement)
  for a in -128..=127 {
    for b in -128..=127 {
      expected = machine.run(original, [a, b], 100_000, _ => {}).outcome
      expect expected is :returned(_)
      expect plain.behavior(replacement, [a, b], 10).outcome == expected
    }
  }
}

test "a loop is kept, for the right reason" {
  step = "add a, a, 1\njlt a, 9, top"
  expect obstacles("top:\nprint a\n{step}\nret") == [:prints]
  expect obstacles("top:\ndiv t, 1, a\n{step}\nret") == [:might_divide_by_zero]
  expect obstacles("top:\njump top") == [:no_exit]
  expect obstacles("top:\njeq a, b, out\n{step}\nout:\nret") == [:several_exits]
  expect obstacles("top:\nadd a, a, 2\njne a, b, top\nret") == [:might_not_end]
  expect obstacles("top:\nadd a, a, 1\njle a, b, top\nret") == [:might_not_end]
  expect obstacles("top:\njeq b, 0, top\n{step}\nret") == [:might_not_end]
  expect obstacles("top:\nadd b, b, b\n{step}\nret b") == [:no_formula(1)]
  expect obstacles("top:\nset t, 0\ninner:\njeq b, t, inner\n{step}\nret")
    == [:inner_loop, :might_not_end]
}

test "a mask that clears low bits shows that a loop ends" {
  (mask, test, step) = each((-4, "jge", 4), (-2, "jgt", 1))
  body = "and b, a, {mask}\nset i, 0\ntop:\n{test} i, b, done\nadd i, i, {step}\njump top"
  expect obstacles("{body}\ndone:\nret i") == [none]
}

// The inner count is a quotient of b, which is only known to be positive inside the outer loop.
const strided = """
  set s, 0
  jgt b, 20, done
  set i, 0
  outer:
  jge i, b, done
  set j, 0
  inner:
  add s, s, a
  add j, j, b
  jlt j, 100, inner
  add i, i, 1
  jump outer
  done:
  ret s
  """

test "a loop isn't blamed for the division in an inner loop's formula" {
  expect obstacles(strided) == [none, none]
  sieve = strided.replace("set i, 0", "set i, 1").replace("j, j, b", "j, j, i")
  expect obstacles(sieve) == [:no_formula(2), none]
}

test "a division outside a loop still traps, though nothing reads its result" {
  replacement = optimized_and_reread(function_of("div t, a, b\n{sum}"))
  expect plain.behavior(replacement, [1, 0], 10).outcome == :divided_by_zero
}

// If only the replacement is quick to finish, the original has to end in the same way once its
// replaced loops are leapt. An 8-bit one is also run in full, which checks the leaping.
fn expect_same_once_replaced(original: Function, replacement: Function, arguments: [Int]) {
  expected = plain.behavior(original, arguments, 2000)
  actual = plain.behavior(replacement, arguments, 2000)
  if expected.outcome is not :out_of_steps {
    expect actual == expected
    return
  }

  findings = optimize(original).findings
  if actual.outcome is :out_of_steps {
    expect actual.printed.first_items(expected.printed.size) == expected.printed
    expect leap.behavior(original, findings, arguments, 2000) succeeds
    return
  }

  expect leap.behavior(original, findings, arguments, 10_000_000) == actual
  if original.width == :i8 { expect actual == behavior_in_full(original, arguments) }
}

test "leaping gives a long loop's result, and notices one that never ends" {
  function = function_of(sum, "i64")
  findings = optimize(function).findings
  expect leap.behavior(function, findings, [Int.max_value(), 0], 100).outcome
    == :returned([4611686018427387905])

  // These have the same blocks as `sum`, so its findings say to leap them.
  endless = function_of(
    each(sum.replace("jge", "jgt"), sum.replace("jge", "jeq").replace("i, 1", "i, 2")),
    "i64",
  )
  expect leap.behavior(endless, findings, [Int.max_value(), 0], 100) fails leap.Runaway { .. }
}

test "a random function does the same once it's optimized" (seed: Int, width: Width) {
  var fuzzer = Fuzzer.new(seed, width)
  original = fuzzer.function()
  replacement = optimized_and_reread(original)
  for _ in 0..6 {
    expect_same_once_replaced(original, replacement, [fuzzer.word(), fuzzer.word()])
  }
}

test "thousands of random functions lose a loop, and still do the same" {
  set_time_limit(120s)
  var fuzzer = Fuzzer.new(1, each(Width.all)), changed_count = 0
  for _ in 0..10_000 {
    original = fuzzer.function()
    optimized = optimize(original)
    expect report.text(original, optimized.findings).contains("loop")
    if optimized.function == original { continue }
    changed_count += 1
    replacement = optimized_and_reread(original)
    for _ in 0..5 {
      expect_same_once_replaced(original, replacement, [fuzzer.word(), fuzzer.word()])
    }
  }

  expect changed_count > 2000
}

// An inner count's division can end up outside the loop that kept its divisor from being 0.
test "nested loops whose steps are registers are replaced, and do the same for a step of 0" {
  set_time_limit(120s)
  var fuzzer = Fuzzer.new(5, each(Width.all)), hoisted_count = 0
  for _ in 0..500 {
    original = fuzzer.strided_nest()
    replacement = optimized_and_reread(original)
    hoisted_count += Int(not has_loop(replacement) and listing.text(replacement).contains("udiv"))
    for a in [-1, 0, 1, 7] {
      expect_same_once_replaced(original, replacement, [a, fuzzer.word()])
    }
  }

  expect hoisted_count > 50
}

test "thousands of random triangles are replaced, do the same, and take fixed steps" {
  set_time_limit(120s)
  var fuzzer = Fuzzer.new(9, each(Width.all)), plain_count = 0, bent_count = 0
  for _ in 0..1500 {
    original = fuzzer.triangle()
    (study, verdict) = optimize(original).findings[0].outcome else panic("no loop is tangled")
    if verdict is :kept(obstacle) {
      // A sum only lacks a formula if a `!=` counter may lap its limit, or may go either way. And
      // z may copy what the last pass set afresh, which has none in any loop.
      is_unsure = study.trips[0] is some(:certain_after_laps(_))
        or study.pass.exits[0].comparison is :ne and listing.text(original).contains("c0, c0, b")
      expect obstacle is :inner_loop | :might_not_end
        or obstacle is :no_formula(register) and (is_unsure or original.registers[register] == "z")
      continue
    }

    has_bend = study.solution.formulas.any((_, formula) => {
      formula is :series(value) and value.series() is none
    })

    if has_bend { bent_count += 1 } else { plain_count += 1 }
    replacement = optimized_and_reread(original)
    calls = List.filled_by(4, _ => [fuzzer.word(), fuzzer.word()])
    for arguments in calls { expect_same_once_replaced(original, replacement, arguments) }
    steps = calls.map(arguments => machine.run(replacement, arguments, 1000, _ => {}).steps)
    expect Set.of(steps).size == 1 and steps[0] < 1000
  }

  expect plain_count > 100 and bent_count > 100
}

// The lines where a function's loops begin. A block keeps its line through optimizing.
fn loop_lines(function: Function) -> Set<Int> {
  Set.of(loops.find(Flow.new(function)).map(found => function.blocks[found.header].line))
}

test "a replaced loop of a random function becomes one block, which leads nowhere but out" {
  set_time_limit(120s)
  var fuzzer = Fuzzer.new(3, each(Width.all)), replaced_count = 0
  for _ in 0..2000 {
    original = fuzzer.function()
    Optimized { function, findings } = optimize(original)
    var kept_lines = loop_lines(original)
    for finding in findings {
      some((study, :replaced(_, instruction_count))) = finding.outcome else continue
      line = original.blocks[finding.header].line
      kept_lines.swap_remove(line)

      // An inner loop's block is gone if the outer loop was replaced too.
      block = function.blocks.first_where(block => block.line == line) else continue
      replaced_count += 1
      expect block.body.size <= instruction_count
      expect block.ending is :jump(target)
        and function.blocks[target].line == original.blocks[study.pass.exits[0].to].line
    }

    expect loop_lines(function) == kept_lines
  }

  expect replaced_count > 400
}

test "a random loop that's replaced takes the same number of steps for every input" {
  set_time_limit(120s)
  var fuzzer = Fuzzer.new(4, each(Width.all)), varied_count = 0
  for _ in 0..3000 {
    original = fuzzer.lone_loop()
    if optimize(original).findings
        .any(finding => finding.outcome is not some((_, :replaced(_, _)))) {
      continue
    }

    replacement = optimized_and_reread(original)
    calls = List.filled_by(6, _ => [fuzzer.word(), fuzzer.word()])
    steps = calls.map(arguments => machine.run(replacement, arguments, 10_000, _ => {}).steps)
    expect Set.of(steps).size == 1 and steps[0] < 10_000

    steps_before = calls.map(arguments => machine.run(original, arguments, 1000, _ => {}).steps)
    varied_count += Int(Set.of(steps_before).size > 1)
  }

  expect varied_count > 100
}

// Watches a run of the original, and compares a loop's first passes with what its study says.
fn expect_true_study(function: Function, header: BlockId, study: Study, arguments: [Int]) {
  flow = Flow.new(function)
  var words = copy study.pass.graph, inputs = List<Int>(), passes = 0, previous: BlockId = 0
  _ = plain.run(function, arguments, 200, (id, registers) => {
    is_repeat = flow.is_backward(replace(edit previous, id), id)
    if id != header { return }
    if is_repeat { passes += 1 } else { (inputs, passes) = (copy registers, 0) }
    if passes > 8 { return }
    for register, formula in study.solution.formulas {
      node = formula.at(edit words, words.number(passes))
      expect graph.evaluate(words, inputs)[node] == registers[register]
    }

    for solved in study.trips {
      some(:certain(count) | :certain_after_laps(count)) = solved else continue
      most = graph.evaluate(words, inputs)[count] else panic("a count is made of inputs")
      expect passes <= function.width.unsigned(most)
    }
  })
}

test "the formulas are true of kept loops too" (seed: Int, width: Width) {
  var fuzzer = Fuzzer.new(seed, width)
  function = fuzzer.function()
  for finding in optimize(function).findings {
    (study, _) = finding.outcome else continue
    expect_true_study(function, finding.header, study, [fuzzer.word(), fuzzer.word()])
  }
}

test "a loop is still replaced if it would take an odd double to reach it" {
  odd = "set i, 0\ntop:\njeq i, b, done\nadd i, i, m\njump top\ndone:"
  expect obstacles("add m, a, a\njne m, 1, done\n{odd}\nret b") == [none]
}

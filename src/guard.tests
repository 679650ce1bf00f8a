import ./bytecode { Function }
import ./fuzz { Fuzzer }
import ./helpers { behavior_in_full, function_of, obstacles, optimized_and_reread }
import ./listing
import ./machine
import ./optimizer
import ./plain
import ./word { Comparison, Width }

const gauss =
  "set s, 0\nset i, 1\ntop:\njgt i, a, done\nadd s, s, i\nadd i, i, 1\njump top\ndone:\nret s"

test "a check and the arithmetic go in front of the loop" {
  expect listing.text(optimized_and_reread(function_of(gauss), may_guard: true)) == """
    func f(a, b) i8
        set s, 0
        set i, 1
        jgt a, 126, top
        ifle t1, 1, a, a, 0
        shr t2, t1, 1
        add t3, t1, -1
        or t4, t3, 1
        mul t5, t2, t4
        add s, t1, t5
        jump done
    top:
        jgt i, a, done
        add s, s, i
        add i, i, 1
        jump top
    done:
        ret s
    end

    """
}

test "a loop gets no check if anything else is against it" {
  step = "add a, a, 1\njle a, b, top"
  expect obstacles("top:\n{step}\nret a", may_guard: true) == [none]
  expect obstacles("top:\nprint a\n{step}\nret", may_guard: true) == [:prints]
  expect obstacles("top:\ndiv t, 1, a\n{step}\nret", may_guard: true) == [:might_divide_by_zero]
  expect obstacles("top:\njeq a, 9, out\n{step}\nout:\nret", may_guard: true) == [:several_exits]
  expect obstacles("set s, 1\ntop:\nadd s, s, s\n{step}\nret s", may_guard: true)
    == [:no_formula(2)]
}

test "a loop gets no check if it has no counter, goes the wrong way or is known to skip" {
  body = each(
    "top:\njeq b, 0, top\nadd a, a, 1\njle a, b, top",
    "top:\nadd a, a, a\njle a, b, top",
    "top:\nadd a, a, 0\njle a, b, top",
    "top:\nadd a, a, 2\nsub b, b, 2\njne a, b, top",
    "top:\nsub a, a, 1\njle a, b, top",
    "set a, -128\ntop:\nsub a, a, 1\njlt a, b, top",
    "set a, 0\nset b, 11\ntop:\nadd a, a, 2\njne a, b, top",
    "set a, 119\ntop:\nadd a, a, 10\njlt a, 120, top",
  )
  expect obstacles("{body}\nret", may_guard: true) == [:might_not_end]
}

// An 8-bit loop that hasn't ended within 256 passes never will.
test "guarded code does the same wherever the test is, and runs forever just when the original does" {
  set_time_limit(120s)
  comparison = each(Comparison.all)
  (stay, leave) = ("j{comparison.name} i, b", "j{comparison.negated().swapped().name} b, i")
  work = "add s, s, i\nadd i, i, a"
  for start in [-128, 3, 119] {
    for body in [
      "top:\n{leave}, done\n{work}\njump top",
      "top:\n{work}\n{leave}, done\nadd s, s, 1\njump top",
      "top:\n{work}\n{stay}, top",
      "jump test\ntop:\n{work}\ntest:\n{stay}, top",
      "jump test\nout:\nret s, i\ntop:\n{work}\ntest:\n{leave}, out\njump top",
    ] {
      original = function_of("set s, 0\nset i, {start}\n{body}\ndone:\nret s, i")
      guarded = optimized_and_reread(original, may_guard: true)
      is_never_entered = start == -128 and comparison is :gt
      expect guarded.blocks.size > original.blocks.size or is_never_entered
      for step in [-128, -7, -1, 0, 1, 2, 6, 10, 127] {
        for limit in -128..=127 {
          expect machine.run(guarded, [step, limit], 2000, _ => {}).outcome
            == machine.run(original, [step, limit], 2000, _ => {}).outcome
        }
      }
    }
  }
}

test "a loop that leaves straight for the next one reaches its check" {
  first = "top:\njgt a, b, next\nadd a, a, 1\njump top"
  second = "next:\njgt i, b, done\nadd i, i, 1\njump next"
  guarded =
    optimized_and_reread(function_of("set i, 0\n{first}\n{second}\ndone:\nret a, i", "i64"), true)
  expect machine.run(guarded, [0, 1 << 62], 30, _ => {}).outcome
    == :returned([(1 << 62) + 1, (1 << 62) + 1])
}

// A run that's cut short has to print the same so far. If only the guarded code is quick to finish,
// an 8-bit original is run in full.
fn expect_same_once_guarded(original: Function, guarded: Function, arguments: [Int]) {
  expected = plain.behavior(original, arguments, 1000)
  if expected.outcome is not :out_of_steps {
    // An inner check that fails in each pass adds blocks to the run.
    expect plain.behavior(guarded, arguments, 100_000) == expected
    return
  }

  actual = plain.behavior(guarded, arguments, 4000)
  expect actual.printed.first_items(expected.printed.size) == expected.printed
  if original.width == :i8 and actual.outcome is not :out_of_steps {
    expect actual == behavior_in_full(original, arguments)
  }
}

test "a random function does the same once it's guarded" (seed: Int, width: Width, is_nest: Bool) {
  var fuzzer = Fuzzer.new(seed, width)
  original = if is_nest { fuzzer.unsure_nest() } else { fuzzer.function() }
  guarded = optimized_and_reread(original, may_guard: true)
  for _ in 0..6 {
    expect_same_once_guarded(original, guarded, [fuzzer.word(), fuzzer.word()])
  }
}

test "thousands of random functions get a check, and still do the same" {
  set_time_limit(120s)
  var fuzzer = Fuzzer.new(6, each(Width.all)), guarded_count = 0, nest_count = 0
  for round in 0..3000 {
    original = if round % 2 == 0 { fuzzer.unsure_nest() } else { fuzzer.function() }
    studies = optimizer.optimize(original, may_guard: true).findings.filter_map(finding => {
      if finding.outcome is some((study, :guarded(_, _))) { study } else { none }
    })

    if studies.is_empty() { continue }
    guarded_count += 1
    nest_count += Int(studies.any(study => not study.pass.inner_checks.is_empty()))
    guarded = optimized_and_reread(original, may_guard: true)
    for _ in 0..4 {
      expect_same_once_guarded(original, guarded, [fuzzer.word(), fuzzer.word()])
    }
  }

  expect guarded_count > 1000 and nest_count > 100
}

test "thousands of random triangles get a check, and still do the same" {
  set_time_limit(120s)
  var fuzzer = Fuzzer.new(10, each(Width.all)), guarded_count = 0
  for _ in 0..1500 {
    original = fuzzer.triangle()
    outer = optimizer.optimize(original, may_guard: true).findings[0]
    if outer.outcome is not some((_, :guarded(_, _))) { continue }
    guarded_count += 1
    guarded = optimized_and_reread(original, may_guard: true)
    for _ in 0..4 {
      expect_same_once_guarded(original, guarded, [fuzzer.word(), fuzzer.word()])
    }
  }

  expect guarded_count > 200
}

test "an inner check that's made early doesn't divide by a step of 0" {
  inner = "set j, 0\ninner:\nadd s, s, 1\nadd j, j, b\njlt j, a, inner"
  outer = "set i, 0\nouter:\njge i, b, done\n{inner}\nadd i, i, 1\njump outer"
  original = function_of("set s, 0\n{outer}\ndone:\nret s")
  expect optimizer.optimize(original, may_guard: true).findings
    .all(finding => finding.outcome is some((_, :guarded(_, _))))
  guarded = optimized_and_reread(original, may_guard: true)
  expect plain.behavior(guarded, [each(-128, 0, 127), 0], 20).outcome == :returned([0])
}

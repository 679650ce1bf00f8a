import ./listing
import ./machine
import ./optimizer { Obstacle, function_of, optimized_and_reread }
import ./word { Comparison, Width }

// Why each loop is kept, or none if it's replaced, with or without a check.
fn obstacles(body: Str) -> List<Obstacle?> {
  optimizer.optimize(function_of(body), may_guard: true).findings.map(finding => {
    if finding.outcome is some((_, :kept(obstacle))) { obstacle } else { none }
  })
}

const gauss =
  "set s, 0\nset i, 1\ntop:\njgt i, a, done\nadd s, s, i\nadd i, i, 1\njump top\ndone:\nret s"

test "a check and the arithmetic go in front of the loop" {
  expect listing.text(optimized_and_reread(function_of(gauss), may_guard: true)) == """
    func f(a, b) i8
        set s, 0
        set i, 1
        jgt a, 126, top
        ifle t1, 1, a, a, 0
        shr t2, t1, 1
        add t3, t1, -1
        or t4, t3, 1
        mul t5, t2, t4
        add s, t1, t5
        jump done
    top:
        jgt i, a, done
        add s, s, i
        add i, i, 1
        jump top
    done:
        ret s
    end

    """
}

test "a loop gets no check if anything else is against it" {
  step = "add a, a, 1\njle a, b, top"
  expect obstacles("top:\n{step}\nret a") == [none]
  expect obstacles("top:\nprint a\n{step}\nret") == [:prints]
  expect obstacles("top:\ndiv t, 1, a\n{step}\nret") == [:might_divide_by_zero]
  expect obstacles("top:\njeq a, 9, out\n{step}\nout:\nret") == [:several_exits]
  expect obstacles("set s, 1\ntop:\nadd s, s, s\n{step}\nret s") == [:no_formula(2)]
}

test "a loop gets no check if it has no counter, goes the wrong way or is known to skip" {
  body = each(
    "top:\njeq b, 0, top\nadd a, a, 1\njle a, b, top",
    "top:\nadd a, a, a\njle a, b, top",
    "top:\nadd a, a, 0\njle a, b, top",
    "top:\nadd a, a, 2\nsub b, b, 2\njne a, b, top",
    "top:\nsub a, a, 1\njle a, b, top",
    "set a, -128\ntop:\nsub a, a, 1\njlt a, b, top",
    "set a, 0\nset b, 11\ntop:\nadd a, a, 2\njne a, b, top",
    "set a, 119\ntop:\nadd a, a, 10\njlt a, 120, top",
  )
  expect obstacles("{body}\nret") == [:might_not_end]
}

// An 8-bit loop that hasn't ended within 256 passes never will.
test "guarded code does the same wherever the test is, and runs forever just when the original does" {
  set_time_limit(120s)
  comparison = each(Comparison.all)
  (stay, leave) = ("j{comparison.name} i, b", "j{comparison.negated().swapped().name} b, i")
  work = "add s, s, i\nadd i, i, a"
  for start in [-128, 3, 119] {
    for body in [
      "top:\n{leave}, done\n{work}\njump top",
      "top:\n{work}\n{leave}, done\nadd s, s, 1\njump top",
      "top:\n{work}\n{stay}, top",
      "jump test\ntop:\n{work}\ntest:\n{stay}, top",
      "jump test\nout:\nret s, i\ntop:\n{work}\ntest:\n{leave}, out\njump top",
    ] {
      original = function_of("set s, 0\nset i, {start}\n{body}\ndone:\nret s, i")
      guarded = optimized_and_reread(original, may_guard: true)
      is_never_entered = start == -128 and comparison is :gt
      expect guarded.blocks.size > original.blocks.size or is_never_entered
      for step in [-128, -7, -1, 0, 1, 2, 6, 10, 127] {
        for limit in -128..=127 {
          expect machine.run(guarded, [step, limit], 2000, _ => {}).outcome
            == machine.run(original, [step, limit], 2000, _ => {}).outcome
        }
      }
    }
  }
}

test "a loop that leaves straight for the next one reaches its check" {
  first = "top:\njgt a, b, next\nadd a, a, 1\njump top"
  second = "next:\njgt i, b, done\nadd i, i, 1\njump next"
  guarded =
    optimized_and_reread(function_of("set i, 0\n{first}\n{second}\ndone:\nret a, i", "i64"), true)
  expect machine.run(guarded, [0, 1 << 62], 30, _ => {}).outcome
    == :returned([(1 << 62) + 1, (1 << 62) + 1])
}

import ./fuzz { Fuzzer }
import ./parser
import ./plain
import ./word { Width }

fn run_text(body: Str, arguments: [Int], max_steps: Int = 1000) -> (Run, List<Int>) {
  var printed = List<Int>()
  function = parser.parse("func f(a, b) i8\n{body}\nend")[0]
  finished = run(function, arguments, max_steps, number => printed.push(number))
  (finished, printed)
}

const countdown = "top:\njle a, 0, done\nprint a\nsub a, a, 1\njump top\ndone:\nret a, b"

test "a run counts its steps, and stops at its limit" {
  expect run_text(countdown, [2, 9]) == (Run { outcome: :returned([0, 9]), steps: 10 }, [2, 1])
  expect run_text(countdown, [2, 9], max_steps: 10).0.outcome == :returned([0, 9])
  expect run_text(countdown, [2, 9], max_steps: 5)
    == (Run { outcome: :out_of_steps, steps: 5 }, [2])
}

test "a division by zero stops the function" {
  expect run_text("print a\ndiv a, a, b\nprint a\nret a", [4, 0])
    == (Run { outcome: :divided_by_zero, steps: 2 }, [4])
}

test "each operation does what its Op does" (op: Op, a: i8, b: i8) {
  expected: Outcome = if op.apply(:i8, a, b) is some(word) {
    :returned([word])
  } else {
    :divided_by_zero
  }

  expect run_text("{op.mnemonic} c, a, b\nret c", [a, b]).0.outcome == expected
}

test "jumps and selects follow their comparison" {
  (comparison, a) = (each(Comparison.all), each(-1, 0, 1))
  expected = Outcome.returned([Int(comparison.holds(a, 0))])
  expect run_text("j{comparison.name} a, b, yes\nret 0\nyes:\nret 1", [a, 0]).0.outcome == expected
  expect run_text("if{comparison.name} c, a, b, 1, 0\nret c", [a, 0]).0.outcome == expected
}

test "the machine agrees with the plain interpreter" (seed: Int, width: Width) {
  var fuzzer = Fuzzer.new(seed, width), printed = List<Int>()
  function = fuzzer.function()
  arguments = [fuzzer.word(), fuzzer.word()]
  expected = plain.behavior(function, arguments, 1000)
  if expected.outcome is :out_of_steps { return }
  finished = run(function, arguments, 100_000, number => printed.push(number))
  expect plain.Behavior { outcome: finished.outcome, printed } == expected
}

test "a long run pauses, and still counts each step" {
  max_steps = 3 * steps_between_pauses + each(-1, 0, 1)
  function = parser.parse("func f(a) i64\ntop:\nsub a, a, 1\njgt a, 0, top\nret a\nend")[0]
  var pause_count = 0
  expect run(function, [1 << 40], max_steps, _ => {}, () => pause_count += 1)
    == Run { outcome: :out_of_steps, steps: max_steps }
  expect pause_count >= 3
  expect run(function, [steps_between_pauses], Int.max_value(), _ => {})
    == Run { outcome: :returned([0]), steps: 2 * steps_between_pauses + 1 }
}

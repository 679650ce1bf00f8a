// Helpers that the tests of several modules share. A body is the lines of a function f(a, b).
import ./bytecode { Function }
import ./listing
import ./machine
import ./optimizer
import ./parser
import ./plain { Behavior }
import ./plans { Obstacle }
import ./report

pub fn function_of(body: Str, width: Str = "i8") -> Function {
  functions = parser.parse("func f(a, b) {width}\n{body}\nend") catch e {
    panic("line {e.line}: {e.message}")
  }

  functions[0]
}

// Goes through the text, as a user's code would.
pub fn optimized_and_reread(function: Function, may_guard: Bool = false) -> Function {
  text = listing.text(optimizer.optimize(function, may_guard).function)
  functions = parser.parse(text) catch e { panic("line {e.line}: {e.message}") }
  functions[0]
}

pub fn explained(body: Str, may_guard: Bool = false) -> Text {
  function = function_of(body)
  report.text(function, optimizer.optimize(function, may_guard).findings)
}

// The same, without its first line or its indentation.
pub fn report_lines(body: Str, may_guard: Bool = false) -> List<Text> {
  explained(body, may_guard).lines()[1..].map(line => Text(line.trim()))
}

// Just those about the first loop of a nest.
pub fn outer_report_lines(body: Str, may_guard: Bool = false) -> List<Text> {
  lines = report_lines(body, may_guard)
  lines[..lines.find("") else panic("a nest has two loops")]
}

// Why each loop is kept, or none if it's replaced, with or without a check.
pub fn obstacles(body: Str, may_guard: Bool = false) -> List<Obstacle?> {
  optimizer.optimize(function_of(body), may_guard).findings.map(finding => {
    if finding.outcome is some((_, :kept(obstacle))) { obstacle } else { none }
  })
}

pub fn expect_same_outcomes(body: Str, may_guard: Bool = false) {
  original = function_of(body)
  optimized = optimized_and_reread(original, may_guard)
  for a in [-128, -1, 0, 63, 126, 127] {
    // An 8-bit nest of two that hasn't ended in this many steps never will.
    expect machine.run(optimized, [a, a], 400_000, _ => {}).outcome
      == machine.run(original, [a, a], 400_000, _ => {}).outcome
  }
}

// Three 8-bit loops, one inside another, can take this long and still end.
const max_narrow_steps = 1 << 32

// Runs an 8-bit function to its end, which may be too far for the plain interpreter.
pub fn behavior_in_full(function: Function, arguments: [Int]) -> Behavior {
  var printed = List<Int>()
  run = machine.run(function, arguments, max_narrow_steps, number => printed.push(number))
  Behavior { outcome: run.outcome, printed }
}

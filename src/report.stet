// Explains what the optimizer found.
import ./bytecode { Function, Operand }
import ./graph { NodeId }
import ./listing { operand_text }
import ./notation { Notation }
import ./optimizer { Finding, Verdict }
import ./plans { Obstacle }
import ./study { Study }
import ./trace { Exit }
import ./trips { Trips }

pub const legend = """
  C(K, j) is K choose j, so C(K, 2) is K(K - 1)/2. x₀ is the value of x on entry to a loop.
  Arithmetic wraps around. N is read as unsigned, and so is the x in any C(x, j).

  """

pub const guard_legend = "Where a loop has a check, its formulas are for when that passes.\n"

// `function` is the one that was given to the optimizer.
pub fn text(function: Function, findings: [Finding]) -> Text {
  if findings.is_empty() { return "{function.name} has no loops.\n" }
  findings.map(finding => loop_text(function, finding)).join("\n")
}

fn loop_text(function: Function, finding: Finding) -> Text {
  lines: List<Text> = match finding.outcome {
    some((study, verdict)) => study_lines(function, study, verdict)
    none => [
      "Warning: if it has a counter, that might skip past its limit.",
      "Kept, and not studied: it has more than one way in, or a loop inside it has.",
    ]
  }

  var out = "{function.name}, loop at line {function.blocks[finding.header].line}:\n"
  for line in lines { out.add("  {line}\n") }
  out
}

fn study_lines(function: Function, study: Study, verdict: Verdict) -> List<Text> {
  var notation = Notation.new(study.pass.graph, function.registers, study.pass.written)
  var lines = List<Text>()
  if not study.pass.inputs.is_empty() { lines.push("After K passes:") }
  for register, _ in study.pass.inputs {
    name = function.registers[register]
    lines.push(match study.solution.formulas.get(register) {
      some(formula) => "  {name} = {notation.formula(formula, "K")}"
      none => "  {name} has no formula"
    })
  }

  for index, exit in study.pass.exits {
    solved = study.trips[index]
    count = if verdict is :guarded(plan, _) { plan.count } else { solved?.count() }
    lines.append(exit_lines(edit notation, function, study, exit, solved, count))
  }

  if verdict is :guarded(_, check) {
    lines.push("Check: {check.map(condition => notation.condition(condition)).join(" and ")}")
  }

  if verdict is :replaced(plan, _) | :guarded(plan, _) and not plan.results.is_empty() {
    lines.push("When it ends:")
    for register, formula in plan.results {
      lines.push("  {function.registers[register]} = {notation.formula(formula, "N")}")
    }
  }

  if not notation.definitions.is_empty() { lines.push("Where:") }
  for definition in notation.definitions { lines.push("  {definition}") }
  lines.push(match verdict {
    :replaced(_, 0) => "Removed, since it changes nothing that's read afterward."
    :replaced(_, count) => "Replaced by {Int(count).with_noun("instruction")}."
    :guarded(_, _) => "Replaced when the check passes, and kept for when it fails."
    :kept(obstacle) => "Kept: {obstacle_text(function, obstacle)}."
  })

  lines
}

fn exit_lines(
  edit notation: Notation,
  function: Function,
  study: Study,
  exit: Exit,
  solved: Trips?,
  trip_count: NodeId?,
) -> List<Text> {
  :branch(test, _, _) = function.blocks[exit.from].ending else panic("an exit is a branch")
  (left, right) = (operand_text(function, test.left), operand_text(function, test.right))
  condition = "{left} {exit.comparison.symbol} {right}"
  trips =
    solved else return ["Only some passes test that {condition}, so a counter might skip past it."]

  var lines: List<Text> = ["It goes on while {condition}."]
  if trip_count is some(count) {
    var provisos = List<Text>()
    if trips is :might_skip(_, _) | :unknown(_) { provisos.push(", unless it skips") }
    if study.pass.exits.size > 1 { provisos.push(", if no other exit comes first") }
    value = match study.pass.graph.constant(count) {
      some(number) => "{function.width.unsigned(number)}"
      none => notation.node(count)
    }

    lines.push("Trip count{provisos.join("")}: {passes_text(function, study, exit)} = {value}")
  }

  is_left_fixed = study.solution.series_of(exit.left)?.degree() == 0
  (counter, limit) = if is_left_fixed { (right, test.left) } else { (left, test.right) }
  if warning(function, trips, counter, limit) is some(message) { lines.push("Warning: {message}.") }
  lines
}

// N counts the times that the test lets the loop go on. Whatever is before the test runs once more.
fn passes_text(function: Function, study: Study, exit: Exit) -> Str {
  is_at_top = exit.from == study.pass.header and function.blocks[exit.from].body.is_empty()
  if is_at_top or study.view is :joined(_) { return "N" }
  is_at_bottom = function.blocks[exit.from].ending.targets().any(target => {
    block = function.blocks[target]
    target == study.pass.header
      or target != exit.to and block.body.is_empty() and block.ending == :jump(study.pass.header)
  })

  if is_at_bottom { "N + 1, where N" } else { "N, and one more as far as the test, where N" }
}

fn warning(function: Function, trips: Trips, counter: Str, limit: Operand) -> Text? {
  // Only a count that's proved to have no skip goes without a warning.
  claim (result is none) == (trips is :certain(_))

  skips = "{counter} might skip past its limit"
  match trips {
    :certain(_) => none
    :certain_after_laps(_) =>
      "{skips}. It then wraps around until it lands on it, which N allows for"
    :might_skip(_, :steps_over) => "{skips}, and never equal it"
    :might_skip(_, :wraps(example)) => {
      case = if limit is :register(register) {
        "If {function.registers[register]} is {example.limit}, it"
      } else {
        "It"
      }

      "{skips}. {case} could wrap from {example.from} to {example.to}"
    }
    :unknown(:unsure_step) => "{skips}, or never reach it. Too little is known of its step"
    :unknown(:wrong_way) => "{counter} moves away from its limit, so only wrapping could stop it"
    :unknown(:no_counter) => {
      "this isn't a fixed step toward a fixed limit, so it might skip past it or never reach it"
    }
  }
}

fn obstacle_text(function: Function, obstacle: Obstacle) -> Text {
  match obstacle {
    :prints => "it prints"
    :might_divide_by_zero => "it might divide by zero"
    :inner_loop => "a loop inside it was kept"
    :no_exit => "it has no way out"
    :several_exits => "it has more than one way out"
    :might_not_end => "it can't be shown to end"
    :no_formula(register) => "{function.registers[register]} is read afterward, and has no formula"
  }
}

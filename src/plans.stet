// Decides from a study whether its loop may be replaced, and by what.
import ./bytecode { Register }
import ./flow { Liveness }
import ./graph { Condition, Graph, NodeId }
import ./pass_ranges { PassRanges }
import ./range
import ./study { Study }
import ./summary { Summary }
import ./trace { Exit }
import ./trips { Checked }
import ./variables { Formula }

// Why a loop is kept.
pub type Obstacle =
  | prints
  | might_divide_by_zero
  | inner_loop
  | no_exit
  | several_exits
  | might_not_end
  | no_formula(Register)

// What a loop leaves in the registers that are read afterward, as formulas in its count.
pub data Plan { count: NodeId, results: Map<Register, Formula> }

// This is the one place that decides whether a loop may be removed.
pub fn outright(study: Study, liveness: Liveness) -> Plan fails Obstacle {
  claim if succeeds {
    study.pass.effect is none and not study.pass.has_inner_loop and study.pass.exits.size == 1
  }

  claim if succeeds {
    study.trips[0] is some(:certain(count) | :certain_after_laps(count)) and count == result.count
  }

  exit = only_exit(study)
  some(:certain(count) | :certain_after_laps(count)) = study.trips[0] else fail :might_not_end
  Plan { count, results: results_at(study, exit, liveness) }
}

// The same, for a loop that's only replaced when a check passes.
pub fn with_check(edit study: Study, liveness: Liveness) -> (Plan, List<Condition>) fails Obstacle {
  claim if succeeds {
    study.pass.effect is none and not study.pass.has_inner_loop and study.pass.exits.size == 1
  }

  inner_checks =
    study.pass.inner_checks.filter_map(condition => study.solution.fixed_condition(condition))
  has_changing_check = inner_checks.size < study.pass.inner_checks.size
  if study.pass.effect is none and has_changing_check and not own_check_serves(edit study) {
    fail :inner_loop
  }

  exit = copy only_exit(study)
  Checked { count, check } = checked_count(edit study, exit) else fail :might_not_end
  conditions = check + inner_checks
  if conditions.any(condition => study.pass.graph.is_plainly_false(condition)) {
    fail :might_not_end
  }

  // A loop that passes a check of its own ends without a skip.
  if not check.is_empty() {
    study.solution = study.solution.bounded_by(edit study.pass, exit)
  }

  (Plan { count, results: results_at(study, exit, liveness) }, conditions)
}

// Whether the loop has a check of its own, and passing it means that each inner check that changes
// passes in every pass.
fn own_check_serves(edit study: Study) -> Bool {
  [exit] = copy study.pass.exits else return false
  own = checked_count(edit study, exit) else return false
  if own.check.is_empty() { return false }

  ranges = PassRanges.new(study, exit, ends_without_skip: true)
  for index, check in study.pass.inner_checks {
    if study.solution.fixed_condition(check) is not none { continue }
    is_tested = index >= exit.check_count
    (left, right) = (ranges.of(check.left, is_tested), ranges.of(check.right, is_tested))
    if range.decide(check.comparison, left, right) != true { return false }
  }

  true
}

// Returns the loop's way out, if it has just one and does nothing but compute.
fn only_exit(study: Study) -> read Exit fails Obstacle {
  match study.pass.effect {
    some(:prints) => fail :prints
    some(:might_divide_by_zero) => fail :might_divide_by_zero
    none => {}
  }

  if study.pass.has_inner_loop { fail :inner_loop }
  if study.pass.exits.is_empty() { fail :no_exit }
  [exit] = study.pass.exits else fail :several_exits
  exit
}

fn checked_count(edit study: Study, exit: Exit) -> Checked? {
  solved = try study.trips[0]  // There's none if a pass can avoid the test.
  if solved is :certain(count) | :certain_after_laps(count) { return Checked { count, check: [] } }

  left = try study.solution.side_of(study.pass, exit, exit.left)
  right = try study.solution.side_of(study.pass, exit, exit.right)
  trips.solve_with_check(edit study.pass.graph, exit.comparison, left, right)
}

fn results_at(study: Study, exit: Exit, liveness: Liveness) -> Map<Register, Formula>
    fails Obstacle {
  var results = Map<Register, Formula>()
  for register in liveness.at(exit.to).keys().sorted() {
    if not study.pass.written.has(register) { continue }
    results[register] = study.solution.formula_of(study.pass.graph, exit.values[register])
      else fail :no_formula(register)
  }

  results
}

pub fn Plan.nodes(self, edit graph: Graph) -> Map<Register, NodeId> {
  var nodes = Map<Register, NodeId>()
  for register, formula in @results { nodes[register] = formula.at(edit graph, @count) }
  nodes
}

pub fn Plan.summary(self, edit study: Study, check: [Condition]) -> Summary {
  results = @nodes(edit study.pass.graph)
  Summary { graph: study.pass.graph, conditions: check, results, exit: study.pass.exits[0].to }
}

// Studies each loop of a function, from the inside out, and replaces those that it safely can.
import ./bounds { Bounds }
import ./bytecode { BlockId, Function, Register }
import ./emit { Scratch }
import ./facts { Facts, Ranges }
import ./flow { Flow, Liveness }
import ./graph { Condition, Graph, NodeId }
import ./guard { Guard }
import ./loops { Loop }
import ./pretest { Pretest }
import ./trace { Exit, Inner, Pass, Route, Shortcut }
import ./trips { Checked, Trips }
import ./variables { Formula, Solution }

// Why a loop is kept.
pub type Obstacle =
  | prints
  | might_divide_by_zero
  | inner_loop
  | no_exit
  | several_exits
  | might_not_end
  | no_formula(Register)

// What a loop leaves in the registers that are read afterward, as formulas in its count.
pub data Plan { count: NodeId, results: Map<Register, Formula> }

pub type Verdict =
  | replaced(Plan, instruction_count: Size)
  | guarded(Plan, check: List<Condition>)  // The plan is for when all the conditions hold.
  | kept(Obstacle)

pub data Study {
  pass: Pass,
  solution: Solution,
  trips: List<Trips?>,  // For each of the pass's exits, unless a pass can avoid it.
}

// A tangled loop isn't studied.
pub data Finding { header: BlockId, outcome: (Study, Verdict)? }

// The findings are in the order of the source, and their blocks are the original function's.
pub data Optimized { function: Function, findings: List<Finding> }

// A function whose loops are being replaced.
type Work {
  original: read Function,
  flow: read Flow,
  liveness: read Liveness,
  bounds: Bounds,
  may_guard: Bool,
  function: Function,
  scratch: Scratch,
  inner: Inner = Inner {},
}

pub fn optimize(original: Function, may_guard: Bool = false) -> Optimized {
  // A replacement leaves the same values in the live registers, and reads no others. So what's
  // found here stays true as the loops are replaced.
  flow = Flow.new(original)
  liveness = Liveness.new(original, flow)
  known = Facts.new(original, flow, liveness)
  all_loops = loops.find(flow)

  var work = Work {
    original,
    flow,
    liveness,
    bounds: Bounds.new(original, flow, all_loops, liveness, known),
    may_guard,
    function: original,
    scratch: Scratch.new(original),
  }

  var findings = List<Finding>()
  for found in all_loops {
    outcome = if found.is_tangled { none } else { some(work.settle(found)) }
    findings.push(Finding { header: found.header, outcome })
  }

  var function = take work.function
  if not work.inner.guards.is_empty() {
    guard.insert(edit function, edit work.scratch, work.inner.guards)
  }

  if findings.any(finding => finding.outcome is some((_, :replaced(_, _)))) {
    function.arrange(Flow.new(function).order.sorted())  // This drops what nothing leads to.
    remove_dead_assignments(edit function)
  }

  findings.sort_by(finding => finding.header)
  Optimized { function, findings }
}

// Replaces a loop, gives it a check, or keeps it.
fn Work.settle(edit self, found: Loop) -> (Study, Verdict) {
  var (study, entry) = @closest_study(found)
  if not study.has_plan(@liveness) and @has_shortcut(found) {
    plain = @study(found, entry, Route { takes_shortcuts: false })
    if plain.has_plan(@liveness) { study = plain }
  }

  if @bounds.is_inner(found.header) { @add_shortcut(found, edit study) }
  var verdict = replace_if_safe(edit @function, edit @scratch, found, edit study, @liveness)
  if @may_guard and verdict is :kept(_) {
    match take @try_guard(found, entry) {
      (_, :kept(:might_not_end)) => {}  // It can't have a check, so it's left as it was.
      (_, :kept(obstacle)) => verdict = :kept(obstacle)
      // What follows from the inner checks is only shown if this loop makes them too.
      (hopeful, guarded) => (study, verdict) = (hopeful.with_warning_of(study), guarded)
    }
  }

  @inner.loops[found.header] = if verdict is :replaced(_, _) {
    :replaced
  } else {
    :kept(study.pass.written)
  }

  (study, verdict)
}

fn Work.try_guard(edit self, found: Loop, entry: Ranges) -> (Study, Verdict) {
  var plain = @study(found, entry, Route { passes_checks: true, takes_shortcuts: false })
  verdict = guard_if_safe(edit @inner.guards, found, edit plain, @liveness)
  if verdict is :kept(_) and @has_shortcut(found) {
    var study = @study(found, entry, Route { passes_checks: true })
    other = guard_if_safe(edit @inner.guards, found, edit study, @liveness)
    if other is not :kept(:inner_loop) { return (study, other) }
  }

  (plain, verdict)
}

// A shortcut doesn't know that its loop's pretest has passed, so it may need a check, or change a
// register, where the loop doesn't. So a loop around it is tried both ways.
fn Work.has_shortcut(self, found: Loop) -> Bool { found.blocks.any(id => @inner.shortcuts.has(id)) }

// If a loop has a pretest, those around it take the two as one loop that's tested at its top.
// The loop's own study stands, unless it has no plan and that one does, as when it's never entered.
fn Work.add_shortcut(edit self, found: Loop, edit own: Study) {
  first = pretest.find(@original, @flow, @liveness, found) else return
  var (study, entry) = @closest_study(found, first)
  (plan, check) = (study.plan(@liveness), List<Condition>()) catch _ {
    if not @may_guard { return }
    study = @study(found, entry, Route { passes_checks: true }, first)
    study.plan_with_check(@liveness) catch _ { return }
  }

  is_only_way = check.is_empty() and not own.has_plan(@liveness)
  @inner.shortcuts[first.block] = Shortcut {
    setup: first.setup,
    guard: study.guard(found, plan, check),
    is_only_way,
  }

  if is_only_way { own = study }
}

// With `at_top`, it's as if the loop made that test at its top, and none at its bottom.
fn Work.study(self, found: Loop, entry: Ranges, route: Route, at_top: Pretest? = none) -> Study {
  var pass = Pass.new(@function, found, @liveness, entry, @inner, route)
  if at_top is some(first) { return Study.new(pass.tested_first(entry, first.stay)) }
  pass.pretest = pretest.find(@original, @flow, @liveness, found)?.stay
  Study.new(pass)
}

// Studies a loop, and if that leaves doubts, takes a closer look at its ranges. Returns the better
// study, and the ranges that it started from.
fn Work.closest_study(edit self, found: Loop, at_top: Pretest? = none) -> (Study, Ranges) {
  entry = @bounds.entry(found.header, at_top)
  first = @study(found, entry, Route {}, at_top)
  doubts = first.doubt_count(@liveness)
  if doubts > 0 and @bounds.closer_entry(found.header, at_top) is some(closer) {
    second = @study(found, closer, Route {}, at_top)
    if second.doubt_count(@liveness) < doubts { return (second, closer) }
  }

  (first, entry)
}

// Counts the warnings, and one more each if the loop has an effect, and if it has to be kept.
fn Study.doubt_count(self, liveness: Liveness) -> Int {
  @trips.count(solved => solved is not some(:certain(_)))
    + Int(@pass.effect is not none)
    + Int(not @has_plan(liveness))
}

fn Study.has_plan(self, liveness: Liveness) -> Bool {
  _ = @plan(liveness) catch _ { return false }
  true
}

pub fn Study.new(take traced: Pass) -> Study {
  var pass = traced, all_trips = List<Trips?>()
  var solution = variables.solve(edit pass)
  for exit in pass.exits {
    sides = (solution.side_of(pass, exit, exit.left), solution.side_of(pass, exit, exit.right))
    all_trips.push(match sides {
      _ if not exit.is_on_every_pass => none
      (some(left), some(right)) =>
        trips.solve_from_entry(edit pass.graph, exit.comparison, left, right)
      else => Trips.unknown(:no_counter)
    })
  }

  if all_trips.find_where(solved => solved is some(:certain(_))) is some(index) {
    solution = solution.bounded_by(edit pass, pass.exits[index])
  }

  Study { pass, solution, trips: all_trips }
}

// A counter that depends on an inner loop might skip when that one's check fails.
fn Study.with_warning_of(take self, cautious: Study) -> Study {
  var study = self
  if cautious.trips[0] is some(:unknown(doubt)) { study.trips[0] = Trips.unknown(doubt) }
  study
}

// This is the one place that decides whether a loop may be removed.
fn Study.plan(self, liveness: Liveness) -> Plan fails Obstacle {
  claim if succeeds {
    @pass.effect is none and not @pass.has_inner_loop and @pass.exits.size == 1
  }

  claim if succeeds {
    @trips[0] is some(:certain(count) | :certain_after_laps(count)) and count == result.count
  }

  exit = @only_exit()
  some(:certain(count) | :certain_after_laps(count)) = @trips[0] else fail :might_not_end
  Plan { count, results: @results_at(exit, liveness) }
}

// The same, for a loop that's only replaced when a check passes.
fn Study.plan_with_check(edit self, liveness: Liveness) -> (Plan, List<Condition>) fails Obstacle {
  claim if succeeds {
    @pass.effect is none and not @pass.has_inner_loop and @pass.exits.size == 1
  }

  inner_checks = @pass.inner_checks.filter_map(condition => @solution.fixed_condition(condition))
  has_changing_check = inner_checks.size < @pass.inner_checks.size
  if @pass.effect is none and has_changing_check and not @own_check_serves() { fail :inner_loop }

  exit = copy @only_exit()
  Checked { count, check } = @checked_count(exit) else fail :might_not_end
  conditions = check + inner_checks
  if conditions.any(condition => @pass.graph.is_plainly_false(condition)) { fail :might_not_end }

  // A loop that passes a check of its own ends without a skip.
  if not check.is_empty() { @solution = @solution.bounded_by(edit @pass, exit) }
  (Plan { count, results: @results_at(exit, liveness) }, conditions)
}

// Whether the loop has a check of its own, and passing it means that each inner check that changes
// passes in every pass.
fn Study.own_check_serves(edit self) -> Bool {
  [exit] = copy @pass.exits else return false
  own = @checked_count(exit) else return false
  not own.check.is_empty() and bounds.pass_changing_checks(self, exit)
}

// Returns the loop's way out, if it has just one and does nothing but compute.
fn Study.only_exit(self) -> read Exit fails Obstacle {
  match @pass.effect {
    some(:prints) => fail :prints
    some(:might_divide_by_zero) => fail :might_divide_by_zero
    none => {}
  }

  if @pass.has_inner_loop { fail :inner_loop }
  if @pass.exits.is_empty() { fail :no_exit }
  [exit] = @pass.exits else fail :several_exits
  exit
}

fn Study.checked_count(edit self, exit: Exit) -> Checked? {
  solved = try @trips[0]  // There's none if a pass can avoid the test.
  if solved is :certain(count) | :certain_after_laps(count) { return Checked { count, check: [] } }

  left = try @solution.side_of(@pass, exit, exit.left)
  right = try @solution.side_of(@pass, exit, exit.right)
  trips.solve_with_check(edit @pass.graph, exit.comparison, left, right)
}

fn Study.results_at(self, exit: Exit, liveness: Liveness) -> Map<Register, Formula> fails Obstacle {
  var results = Map<Register, Formula>()
  for register in liveness.at(exit.to).keys().sorted() {
    if not @pass.written.has(register) { continue }
    results[register] =
      @solution.formula_of(@pass.graph, exit.values[register]) else fail :no_formula(register)
  }

  results
}

fn Plan.nodes(self, edit graph: Graph) -> Map<Register, NodeId> {
  var nodes = Map<Register, NodeId>()
  for register, formula in @results { nodes[register] = formula.at(edit graph, @count) }
  nodes
}

// The header becomes the replacement, and nothing leads to the loop's other blocks any more.
fn replace_if_safe(
  edit function: Function,
  edit scratch: Scratch,
  replaced: Loop,
  edit study: Study,
  liveness: Liveness,
) -> Verdict {
  // The code only changes if the loop has a plan, and then its header leads straight out.
  claim if result is :kept(_) { function == old function }
  claim if result is :replaced(plan, _) {
    (old study).plan(liveness) returns planned
      and planned.count == plan.count
      and function.blocks[replaced.header].ending == :jump(study.pass.exits[0].to)
  }

  plan = study.plan(liveness) catch obstacle { return :kept(obstacle) }
  results = plan.nodes(edit study.pass.graph)
  code = emit.assignments(edit function, edit scratch, study.pass.graph, results)
  for id in replaced.blocks { function.blocks[id].body.clear() }
  edit header = function.blocks[replaced.header]
  (header.body, header.ending) = (code, :jump(study.pass.exits[0].to))
  :replaced(plan, header.body.size)
}

// The code isn't changed until all the loops have been studied, since a check needs new blocks.
fn guard_if_safe(
  edit guards: Map<BlockId, Guard>,
  guarded: Loop,
  edit study: Study,
  liveness: Liveness,
) -> Verdict {
  (plan, check) = study.plan_with_check(liveness) catch obstacle { return :kept(obstacle) }
  guards[guarded.header] = study.guard(guarded, plan, check)
  :guarded(plan, check)
}

fn Study.guard(edit self, guarded: Loop, plan: Plan, check: [Condition]) -> Guard {
  results = plan.nodes(edit @pass.graph)
  Guard {
    graph: @pass.graph,
    check,
    results,
    exit: @pass.exits[0].to,
    inside: Set.of(guarded.blocks),
  }
}

// Removes what only served a replaced loop, such as `set i, 0`. A division stays, since it may
// trap.
fn remove_dead_assignments(edit function: Function) {
  liveness = Liveness.new(function, Flow.new(function))
  for edit block in function.blocks {
    var live = liveness.before_ending(block.ending)
    backward = block.body.reversed().filter(instruction => {
      is_needed = match instruction {
        :print(_) => true
        :assign(_, :binary(op, _, _)) if op.can_trap => true
        :assign(target, _) => live.has(target)
      }

      if is_needed { flow.step_back(edit live, instruction) }
      is_needed
    })

    block.body = backward.reversed()
  }
}

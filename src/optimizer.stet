// Studies each loop of a function, from the inside out, and replaces those that it safely can.
import ./bounds { Bounds }
import ./bytecode { BlockId, Function }
import ./dead_code
import ./emit { Scratch }
import ./facts { Facts, Ranges }
import ./flow { Flow, Liveness }
import ./graph { Condition }
import ./guard { Guard }
import ./inner { Inner, Route }
import ./loops { Loop }
import ./plans { Obstacle, Plan }
import ./pretest { Pretest, Shortcut, View }
import ./study { Study }
import ./trace { Tracer }

pub type Verdict =
  | replaced(Plan, instruction_count: Size)
  | guarded(Plan, check: List<Condition>)  // The plan is for when all the conditions hold.
  | kept(Obstacle)

// A tangled loop isn't studied.
pub data Finding { header: BlockId, outcome: (Study, Verdict)? }

// The findings are in the order of the source, and their blocks are the original function's.
pub data Optimized { function: Function, findings: List<Finding> }

// A function whose loops are being replaced.
type Work {
  original: read Function,
  flow: read Flow,
  liveness: read Liveness,
  bounds: Bounds,
  may_guard: Bool,
  function: Function,
  scratch: Scratch,
  inner: Inner = Inner {},
}

pub fn optimize(original: Function, may_guard: Bool = false) -> Optimized {
  // A replacement leaves the same values in the live registers, and reads no others. So what's
  // found here stays true as the loops are replaced.
  flow = Flow.new(original)
  liveness = Liveness.new(original, flow)
  known = Facts.new(original, flow, liveness)
  all_loops = loops.find(flow)

  var work = Work {
    original,
    flow,
    liveness,
    bounds: Bounds.new(original, flow, all_loops, liveness, known),
    may_guard,
    function: original,
    scratch: Scratch.new(original),
  }

  var findings = List<Finding>()
  for found in all_loops {
    outcome = if found.is_tangled { none } else { some(work.settle(found)) }
    findings.push(Finding { header: found.header, outcome })
  }

  var function = take work.function
  if not work.inner.guards.is_empty() {
    guard.insert(edit function, edit work.scratch, work.inner.guards)
  }

  if findings.any(finding => finding.outcome is some((_, :replaced(_, _)))) {
    dead_code.remove(edit function)
  }

  findings.sort_by(finding => finding.header)
  Optimized { function, findings }
}

// Replaces a loop, gives it a check, or keeps it.
fn Work.settle(edit self, found: Loop) -> (Study, Verdict) {
  view = pretest.find(@original, @flow, @liveness, found).map(each => View.behind(each)) else :alone
  var (study, entry) = @closest_study(found, view)
  if not plans.has_outright(study, @liveness) and @has_shortcut(found) {
    plain = @study(found, entry, Route { takes_shortcuts: false }, view)
    if plans.has_outright(plain, @liveness) { study = plain }
  }

  if @bounds.is_inner(found.header) and view is :behind(pretest) {
    @add_shortcut(found, pretest, edit study)
  }

  var verdict = replace_if_safe(edit @function, edit @scratch, found, edit study, @liveness)
  if @may_guard and verdict is :kept(_) {
    match take @try_guard(found, entry, view) {
      (_, :kept(:might_not_end)) => {}  // It can't have a check, so it's left as it was.
      (_, :kept(obstacle)) => verdict = :kept(obstacle)
      // What follows from the inner checks is only shown if this loop makes them too.
      (hopeful, guarded) => (study, verdict) = (hopeful.with_warning_of(study), guarded)
    }
  }

  @inner.loops[found.header] = if verdict is :replaced(_, _) {
    :replaced
  } else {
    :kept(study.pass.written)
  }

  (study, verdict)
}

fn Work.try_guard(edit self, found: Loop, entry: Ranges, view: View) -> (Study, Verdict) {
  var plain = @study(found, entry, Route { passes_checks: true, takes_shortcuts: false }, view)
  verdict = guard_if_safe(edit @inner.guards, found, edit plain, @liveness)
  if verdict is :kept(_) and @has_shortcut(found) {
    var study = @study(found, entry, Route { passes_checks: true }, view)
    other = guard_if_safe(edit @inner.guards, found, edit study, @liveness)
    if other is not :kept(:inner_loop) { return (study, other) }
  }

  (plain, verdict)
}

// A shortcut doesn't know that its loop's pretest has passed, so it may need a check, or change a
// register, where the loop doesn't. So a loop around it is tried both ways.
fn Work.has_shortcut(self, found: Loop) -> Bool { found.blocks.any(id => @inner.shortcuts.has(id)) }

// If a loop has a pretest, those around it take the two as one loop that's tested at its top.
// The loop's own study stands, unless it has no plan and that one does, as when it's never entered.
fn Work.add_shortcut(edit self, found: Loop, pretest: Pretest, edit own: Study) {
  var (study, entry) = @closest_study(found, :joined(pretest))
  (plan, check) = (plans.outright(study, @liveness), List<Condition>()) catch _ {
    if not @may_guard { return }
    study = @study(found, entry, Route { passes_checks: true }, :joined(pretest))
    plans.with_check(edit study, @liveness) catch _ { return }
  }

  is_only_way = check.is_empty() and not plans.has_outright(own, @liveness)
  @inner.shortcuts[pretest.block] = Shortcut {
    setup: pretest.setup,
    summary: plan.summary(edit study, check),
    is_only_way,
  }

  if is_only_way { own = study }
}

fn Work.study(self, found: Loop, entry: Ranges, route: Route, view: View) -> Study {
  Study.new(Tracer.new(@function, found, @liveness, entry, @inner, route), view)
}

// Studies a loop, and if that leaves flaws, takes a closer look at its ranges. Returns the better
// study, and the ranges that it started from.
fn Work.closest_study(edit self, found: Loop, view: View) -> (Study, Ranges) {
  entry = @bounds.entry(found.header, view)
  first = @study(found, entry, Route {}, view)
  flaws = flaw_count(first, @liveness)
  if flaws > 0 and @bounds.closer_entry(found.header, view) is some(closer) {
    second = @study(found, closer, Route {}, view)
    if flaw_count(second, @liveness) < flaws { return (second, closer) }
  }

  (first, entry)
}

// Counts the warnings, and one more each if the loop has an effect, and if it has to be kept.
fn flaw_count(study: Study, liveness: Liveness) -> Int {
  study.trips.count(solved => solved is not some(:certain(_)))
    + Int(study.pass.effect is not none)
    + Int(not plans.has_outright(study, liveness))
}

// The header becomes the replacement, and nothing leads to the loop's other blocks any more.
fn replace_if_safe(
  edit function: Function,
  edit scratch: Scratch,
  replaced: Loop,
  edit study: Study,
  liveness: Liveness,
) -> Verdict {
  // The code only changes if the loop has a plan, and then its header leads straight out.
  claim if result is :kept(_) { function == old function }
  claim if result is :replaced(plan, _) {
    plans.outright(old study, liveness) returns planned
      and planned.count == plan.count
      and function.blocks[replaced.header].ending == :jump(study.pass.exits[0].to)
  }

  plan = plans.outright(study, liveness) catch obstacle { return :kept(obstacle) }
  results = plan.nodes(edit study.pass.graph)
  code = emit.assignments(edit function, edit scratch, study.pass.graph, results)
  for id in replaced.blocks { function.blocks[id].body.clear() }
  edit header = function.blocks[replaced.header]
  (header.body, header.ending) = (code, :jump(study.pass.exits[0].to))
  :replaced(plan, header.body.size)
}

// The code isn't changed until all the loops have been studied, since a check needs new blocks.
fn guard_if_safe(
  edit guards: Map<BlockId, Guard>,
  guarded: Loop,
  edit study: Study,
  liveness: Liveness,
) -> Verdict {
  (plan, check) = plans.with_check(edit study, liveness) catch obstacle { return :kept(obstacle) }
  guards[guarded.header] = Guard {
    summary: plan.summary(edit study, check),
    inside: Set.of(guarded.blocks),
  }

  :guarded(plan, check)
}

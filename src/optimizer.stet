// Studies each loop of a function, from the inside out, and replaces those that it safely can.
import ./bytecode { BlockId, Function }
import ./choice { Choice, Subject }
import ./dead_code
import ./emit { Scratch }
import ./entries { Entries }
import ./flow { Flow, Liveness }
import ./graph { Condition }
import ./guard { Guard }
import ./inner { Inner }
import ./loops { Loop }
import ./plans { Obstacle, Plan }
import ./pretest
import ./study { Study }

pub type Verdict =
  | replaced(Plan, instruction_count: Size)
  | guarded(Plan, check: List<Condition>)  // The plan is for when all the conditions hold.
  | kept(Obstacle)

// A tangled loop isn't studied.
pub data Finding { header: BlockId, outcome: (Study, Verdict)? }

// The findings are in the order of the source, and their blocks are the original function's.
pub data Optimized { function: Function, findings: List<Finding> }

// A function whose loops are being replaced.
type Work {
  original: read Function,
  flow: read Flow,
  liveness: read Liveness,
  entries: Entries,
  may_guard: Bool,
  function: Function,
  scratch: Scratch,
  inner: Inner = Inner {},
}

pub fn optimize(original: Function, may_guard: Bool = false) -> Optimized {
  // A replacement leaves the same values in the live registers, and reads no others. So what's
  // found here stays true as the loops are replaced.
  flow = Flow.new(original)
  liveness = Liveness.new(original, flow)
  all_loops = loops.find(flow)

  var work = Work {
    original,
    flow,
    liveness,
    entries: Entries.new(original, flow, all_loops, liveness),
    may_guard,
    function: original,
    scratch: Scratch.new(original),
  }

  var findings = List<Finding>()
  for found in all_loops {
    outcome = if found.is_tangled { none } else { some(work.settle(found)) }
    findings.push(Finding { header: found.header, outcome })
  }

  var function = take work.function
  if not work.inner.guards.is_empty() {
    guard.insert(edit function, edit work.scratch, work.inner.guards)
  }

  if findings.any(finding => finding.outcome is some((_, :replaced(_, _)))) {
    dead_code.remove(edit function)
  }

  findings.sort_by(finding => finding.header)
  Optimized { function, findings }
}

// Replaces a loop, gives it a check, or keeps it, and notes that for the loops around it.
fn Work.settle(edit self, found: Loop) -> (Study, Verdict) {
  subject = Subject {
    found,
    pretest: pretest.find(@original, @flow, @liveness, found),
    function: @function,
    liveness: @liveness,
    inner: @inner,
    may_guard: @may_guard,
  }

  Choice { study: chosen, decision, shortcut } = subject.choose(edit @entries)
  var study = chosen
  verdict: Verdict = match take decision {
    :replace => replace_if_safe(edit @function, edit @scratch, found, edit study, @liveness)
    :guard(plan, check) => {
      // A check needs new blocks, so it isn't written until all the loops have been studied.
      summary = plan.summary(edit study, check)
      @inner.guards[found.header] = Guard { summary, inside: Set.of(found.blocks) }
      :guarded(plan, check)
    }
    :keep(obstacle) => :kept(obstacle)
  }

  if take shortcut is some(made) { @inner.shortcuts[made.pretest.block] = made }
  @inner.loops[found.header] = if verdict is :replaced(_, _) {
    :replaced
  } else {
    :kept(study.pass.written)
  }

  (study, verdict)
}

// The header becomes the replacement, and nothing leads to the loop's other blocks any more.
fn replace_if_safe(
  edit function: Function,
  edit scratch: Scratch,
  replaced: Loop,
  edit study: Study,
  liveness: Liveness,
) -> Verdict {
  // The code only changes if the loop has a plan, and then its header leads straight out.
  claim if result is :kept(_) { function == old function }
  claim if result is :replaced(plan, _) {
    plans.outright(old study, liveness) returns planned
      and planned.count == plan.count
      and function.blocks[replaced.header].ending == :jump(study.pass.exits[0].to)
  }

  plan = plans.outright(study, liveness) catch obstacle { return :kept(obstacle) }
  results = plan.nodes(edit study.pass.graph)
  code = emit.assignments(edit function, edit scratch, study.pass.graph, results)
  for id in replaced.blocks { function.blocks[id].body.clear() }
  edit header = function.blocks[replaced.header]
  (header.body, header.ending) = (code, :jump(study.pass.exits[0].to))
  :replaced(plan, header.body.size)
}

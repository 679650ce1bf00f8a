// Chooses which study of a loop wins. Studies differ in their view of the loop's pretest, in the
// ranges that they start from, and in their route through the loops inside.
import ./bytecode { Function }
import ./entries { Entries }
import ./facts { RegisterRanges }
import ./flow { Liveness }
import ./graph { Condition }
import ./inner { Inner, Route }
import ./loops { Loop }
import ./plans { Obstacle, Plan }
import ./pretest { Pretest, Shortcut, View }
import ./study { Study }
import ./trace { Tracer }

// A loop whose inner loops have all been settled.
pub data Subject {
  found: read Loop,
  pretest: Pretest?,
  function: read Function,
  liveness: read Liveness,
  inner: read Inner,
  may_guard: Bool,
}

pub type Decision = replace | guard(Plan, check: List<Condition>) | keep(Obstacle)

// The study is the one to report. The shortcut is for the loops around this one.
pub data Choice { study: Study, decision: Decision, shortcut: Shortcut? }

// The first of these that has a plan wins:
// 1. The loop as it's written.
// 2. The loop joined to its pretest, which may show that it's never entered.
// 3. With --guard, the loop as it's written, behind a check.
// If none has, the loop is kept, and the first is reported.
pub fn Subject.choose(self, edit entries: Entries) -> Choice {
  written = @as_written(edit entries)
  joined = @joined_to_pretest(edit entries)
  obstacle = written.obstacle
    else return Choice { study: written.study, decision: :replace, shortcut: joined?.shortcut }

  if joined is some(whole) and not whole.shortcut.summary.needs_check() {
    only_way = Shortcut { ..whole.shortcut, is_only_way: true }
    return Choice { study: whole.study, decision: :replace, shortcut: only_way }
  }

  shortcut = joined?.shortcut
  if not @may_guard {
    return Choice { study: written.study, decision: :keep(obstacle), shortcut }
  }

  // What follows from the inner checks is only shown if this loop makes them too. But a better
  // reason for keeping it is given, unless that's just that it can't have a check.
  Planned { study, plan, check } = @behind_check(written) catch other {
    reason = if other is :might_not_end { obstacle } else { other }
    return Choice { study: written.study, decision: :keep(reason), shortcut }
  }

  Choice { study: study.with_warning_of(written.study), decision: :guard(plan, check), shortcut }
}

// A study that counts on no check, and the ranges that it started from. It has a plan unless it has
// an obstacle.
type Attempt { study: Study, entry: RegisterRanges, obstacle: Obstacle? }

// A study whose plan is for when its check passes.
type Planned { study: Study, plan: Plan, check: List<Condition> }

// Shortcuts go first, since a pass that doesn't take one loses track of what its loop writes. So
// theirs are the formulas to show, even if the loop is kept.
fn Subject.as_written(self, edit entries: Entries) -> Attempt {
  view: View = if @pretest is some(pretest) { :behind(pretest) } else { :alone }
  by_shortcuts = @closest_attempt(edit entries, view)
  if by_shortcuts.obstacle is none or not @has_shortcut() { return by_shortcuts }

  long_way = @attempt(view, by_shortcuts.entry, Route { takes_shortcuts: false })
  if long_way.obstacle is none { long_way } else { by_shortcuts }
}

// Here shortcuts go last, since they may make other checks than the inner loops do. So wherever it
// can be, a nest's check is made of those that are shown for its inner loops.
fn Subject.behind_check(self, written: Attempt) -> Planned fails Obstacle {
  (view, entry) = (written.study.view, written.entry)
  @plan_with_check(view, entry, takes_shortcuts: false) catch obstacle {
    if not @has_shortcut() { fail obstacle }

    // It would mislead to blame an inner loop for a check that only its shortcut needs.
    @plan_with_check(view, entry, takes_shortcuts: true) catch :inner_loop { fail obstacle }
  }
}

// A shortcut doesn't know that its loop's pretest has passed, so it may need a check, or change a
// register, where the loop doesn't. That's why a loop around one is tried both ways.
fn Subject.has_shortcut(self) -> Bool { @found.blocks.any(id => @inner.shortcuts.has(id)) }

type Joined { study: Study, shortcut: Shortcut }

// Returns none unless it's an inner loop with a pretest, and the two have a plan, if need be with a
// check.
fn Subject.joined_to_pretest(self, edit entries: Entries) -> Joined? {
  if not entries.is_inner(@found.header) { return none }
  pretest = try @pretest
  var planned = try @plan_by_shortcuts(edit entries, :joined(pretest))
  summary = planned.plan.summary(edit planned.study, planned.check)
  Joined { study: planned.study, shortcut: Shortcut { pretest, summary } }
}

fn Subject.plan_by_shortcuts(self, edit entries: Entries, view: View) -> Planned? {
  Attempt { study, entry, .. } = @closest_attempt(edit entries, view)
  plan = plans.outright(study, @liveness) catch _ {
    if not @may_guard { return none }
    return @plan_with_check(view, entry, takes_shortcuts: true) catch _ { return none }
  }

  Planned { study, plan, check: [] }
}

// Starts from the ranges at a first look, unless those at a closer look leave fewer flaws.
fn Subject.closest_attempt(self, edit entries: Entries, view: View) -> Attempt {
  first = @attempt(view, entries.first_look(@found.header, view), Route {})
  if first.flaw_count() == 0 { return first }

  closer = entries.closer_look(@found.header, view) else return first
  second = @attempt(view, closer, Route {})
  if second.flaw_count() < first.flaw_count() { second } else { first }
}

// Counts the warnings, and one more each if the loop has an effect, and if it has no plan.
fn Attempt.flaw_count(self) -> Int {
  @study.trips.count(solved => solved is not some(:certain(_)))
    + Int(@study.pass.effect is not none)
    + Int(@obstacle is not none)
}

fn Subject.attempt(self, view: View, take entry: RegisterRanges, route: Route) -> Attempt {
  study = @study(view, entry, route)
  _ = plans.outright(study, @liveness) catch obstacle { return Attempt { study, entry, obstacle } }
  Attempt { study, entry, obstacle: none }
}

fn Subject.plan_with_check(
  self,
  view: View,
  entry: RegisterRanges,
  takes_shortcuts: Bool,
) -> Planned fails Obstacle {
  var study = @study(view, entry, Route { passes_checks: true, takes_shortcuts })
  (plan, check) = plans.with_check(edit study, @liveness)
  Planned { study, plan, check }
}

fn Subject.study(self, view: View, entry: RegisterRanges, route: Route) -> Study {
  Study.new(Tracer.new(@function, @found, @liveness, entry, @inner, route), view)
}

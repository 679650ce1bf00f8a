// Checks a printed report against runs of the function that it's about. All that's known of the
// analysis here is its text, so this is what the class could check by hand: each formula and trip
// count has to be true, each skip that really happens has to have a warning, and a check has to be
// exact.
import ./bytecode { BlockId, Function, Test }
import ./flow { Flow }
import ./fuzz { Fuzzer }
import ./helpers { optimized_and_reread }
import ./loops { Loop }
import ./machine
import ./optimizer
import ./parser
import ./plain
import ./reader { Names }
import ./report
import ./word { Width }

// What a report says of one loop. A formula is a line such as `total = C(K, 2)`.
type Account {
  formulas: List<Text> = [],
  exits: List<ExitAccount> = [],
  loop_warning: Text? = none,  // A tangled loop's warning belongs to no exit.
  check: Text? = none,
  results: List<Text> = [],
  definitions: List<Text> = [],
}

type ExitAccount {
  condition: Text,
  is_on_every_pass: Bool,
  trip_count: TripCount? = none,
  warning: Text? = none,
}

// The report says "Trip count{provisos}: {passes} = {formula}".
type TripCount { provisos: Text, passes: Text, formula: Text }

fn Account.read(text: Str) -> Account {
  var account = Account {}, heading = ""
  for line in text.lines() {
    if line.strip_prefix("    ") is some(formula) {
      match heading {
        "After K passes:" => if not formula.ends_with(" has no formula") {
          account.formulas.push(formula)
        }
        "When it ends:" => account.results.push(formula)
        "Where:" => account.definitions.push(formula)
        else => panic("`{formula}` is under `{heading}`")
      }

      continue
    }

    heading = line.trim()
    if heading.strip_prefix("It goes on while ") is some(rest) {
      account.exits.push(ExitAccount { condition: rest.trim_suffix("."), is_on_every_pass: true })
    } else if heading.strip_prefix("Only some passes test that ") is some(rest) {
      (condition, warning) = rest.cut(',')
      account.exits.push(ExitAccount { condition, is_on_every_pass: false, warning })
    } else if heading.strip_prefix("Warning: ") is some(warning) {
      if account.exits.is_empty() {
        account.loop_warning = warning
      } else {
        account.exits[account.exits.size - 1].warning = warning
      }
    } else if heading.strip_prefix("Check: ") is some(check) {
      account.check = check
    } else if heading.strip_prefix("Trip count") is some(rest) {
      (provisos, some(equation)) = rest.cut_text(": ") else panic("`{line}` has no count")
      (passes, some(formula)) = equation.cut_text(" = ") else panic("`{line}` has no formula")
      account.exits[account.exits.size - 1].trip_count = TripCount { provisos, passes, formula }
    }
  }

  account
}

fn Account.warnings(self) -> (Text?, List<Text?>) {
  (@loop_warning, @exits.map(exit => exit.warning))
}

fn Account.passes_check(self, names: Names, bits: Int) -> Bool {
  check = @check else return true
  check.split_text(" and ").all(each => reader.value("if {each} then 1 else 0", bits, names) == 1)
}

// A run is about to start this block.
type Visit { id: BlockId, registers: List<Int> }

// One stay in a loop. It ends with the block that the loop left for, unless the run was cut short.
type Stay { function: read Function, header: BlockId, visits: [Visit] }

// An exit's test was made after `passes` whole passes, and its outcome led to `visits[next]`.
type Trial { passes: Int, next: Size, left: Int, right: Int, goes_on: Bool }

// How often each kind of statement was compared with a run.
pub type Tally = Map<Text, Int>

fn stays_in(function: Function, found: Loop, visits: [Visit]) -> List<Stay> {
  var stays = List<Stay>(), from = 0
  while visits[from..].find_where(visit => visit.id == found.header) is some(offset) {
    start = from + offset
    size =
      visits[start..].find_where(visit => not found.blocks.has(visit.id)) else visits.size - start
    stays.push(Stay {
      function,
      header: found.header,
      visits: visits[start..].first_items(size + 1),
    })

    from = start + size
  }

  stays
}

fn Stay.pass_starts(self) -> List<Visit> { @visits.filter(visit => visit.id == @header) }

// A bare name has a value only if it's the same in every pass.
fn Stay.names(self, account: Account) -> Names {
  var names = Names()
  starts = @pass_starts()
  for register, name in @function.registers {
    first = starts[0].registers[register]
    names["{name}₀"] = first
    if starts.all(visit => visit.registers[register] == first) { names[name] = first }
  }

  reader.define(edit names, account.definitions, @function.width.bits)
  names
}

fn Stay.test_at(self, from: BlockId) -> Test {
  :branch(test, _, _) = @function.blocks[from].ending else panic("an exit is a branch")
  test
}

fn Stay.trials(self, found: Loop, from: BlockId) -> List<Trial> {
  test = @test_at(from)
  var trials = List<Trial>(), passes = -1
  for next in 1..@visits.size {
    (visit, after) = (@visits[next - 1], @visits[next])
    if visit.id == @header { passes += 1 }
    if visit.id != from { continue }
    (left, right) =
      (plain.value(after.registers, test.left), plain.value(after.registers, test.right))
    trials.push(Trial { passes, next, left, right, goes_on: found.blocks.has(after.id) })
  }

  trials
}

// Whether a counter skipped its limit between two tests. Under `!=` it steps over the limit, and
// under an ordering it wraps around.
fn Stay.has_skipped(self, from: BlockId, trials: [Trial], is_unequal: Bool) -> Bool {
  bits = @function.width.bits
  every_pair = List.filled_by(max(trials.size - 1, 0), i => (trials[i], trials[i + 1]))
  every_pair.any(((before, after)) => {
    if is_unequal {
      gap = plain.wrap(bits, i128(before.right) - before.left)
      step = plain.wrap(bits, i128(gap) - after.right + after.left)
      return 0 < gap < step or step < gap < 0
    }

    is_ordering = @test_at(from).comparison is not :eq | :ne
    moves = [i128(after.left) - before.left, i128(after.right) - before.right]
    is_ordering and moves.any(move => plain.wrap(bits, move) != move)
  })
}

// A counter may take a step before its first test, and that can be a skip too. A register that
// has no formula, or that each pass sets afresh, isn't a counter.
fn Stay.has_skipped_at_once(
  self,
  from: BlockId,
  account: Account,
  condition: Str,
  trials: [Trial],
) -> Bool {
  first = trials.first() else return false
  var names = Names()
  for register, name in @function.registers {
    is_counter = account.formulas.any(line => {
      line.starts_with("{name} = ") and not line.contains("if K == 0")
    })

    names[name] = @visits[if is_counter { 0 } else { first.next }].registers[register]
  }

  [left, _, right] = condition.words().list() else panic("`{condition}` isn't a comparison")
  bits = @function.width.bits
  on_entry = Trial {
    ..first,
    left: reader.value(left, bits, names),
    right: reader.value(right, bits, names),
  }

  reader.value("if {condition} then 1 else 0", bits, names) == 1
    and @has_skipped(from, [on_entry, first], is_unequal: condition.contains("!="))
}

fn Stay.expect_formula(self, line: Str, names: Names, registers: [Int]) {
  (name, some(formula)) = line.cut_text(" = ") else panic("`{line}` isn't a formula")
  register = @function.registers.find(name) else panic("there's no register named {name}")
  expect reader.value(formula, @function.width.bits, names) == registers[register]
}

// "N" promises that the last test comes before any work, and "N + 1" that no work follows a test.
fn Stay.expect_passes(self, passes: Str, trials: [Trial]) {
  for trial in trials {
    before = @visits[..trial.next]
    start = before.find_last_where(visit => visit.id == @header) else panic("a stay starts there")
    after = @visits[trial.next..]
    rest = after[..after.find_where(visit => visit.id == @header) else 0]
    match passes {
      "N" => expect before[start..].all(visit => @function.blocks[visit.id].body.is_empty())
      "N + 1, where N" => expect rest.all(visit => @function.blocks[visit.id].body.is_empty())
      else => expect passes == "N, and one more as far as the test, where N"
    }
  }
}

// What a report says of one exit, and what happened there in one stay.
type ExitAudit {
  stay: read Stay,
  account: read Account,
  exit: read ExitAccount,
  trials: List<Trial>,
  has_skipped: Bool,
  has_skipped_at_once: Bool,
}

fn ExitAudit.new(
  stay: Stay,
  found: Loop,
  from: BlockId,
  account: Account,
  exit: ExitAccount,
) -> ExitAudit {
  trials = stay.trials(found, from)
  has_skipped = stay.has_skipped(from, trials, is_unequal: exit.condition.contains("!="))
  has_skipped_at_once = stay.has_skipped_at_once(from, account, exit.condition, trials)
  ExitAudit { stay, account, exit, trials, has_skipped, has_skipped_at_once }
}

// The loop goes on just when the condition holds, and tests that as often as the report says.
fn ExitAudit.expect_condition(self) {
  for trial in @trials {
    var now = Names()
    for register, name in @stay.function.registers {
      now[name] = @stay.visits[trial.next].registers[register]
    }

    expect reader.value("if {@exit.condition} then 1 else 0", @stay.function.width.bits, now)
      == Int(trial.goes_on)
  }

  if @exit.is_on_every_pass {
    expect Set.of(@trials.map(trial => trial.passes)).size >= @stay.pass_starts().size - 1
  }
}

fn ExitAudit.expect_warning(self, edit tally: Tally) {
  if @has_skipped or @has_skipped_at_once {
    expect @exit.warning is some(warning)
      and (warning.contains("might skip past") or warning.contains("only wrapping could stop it"))
  }

  if @has_skipped {
    tally.increment(if @exit.condition.contains("!=") { "steps over" } else { "wraps" })
  }

  if @has_skipped_at_once { tally.increment("skips at once") }
}

// A check passes just when the loop ends without a skip, but a nest's may also fail for an inner
// loop.
fn ExitAudit.expect_exact_check(self, passes_check: Bool, is_nest: Bool, edit tally: Tally) {
  // A loop that's sure to land on its limit may lap it, and has no check of its own.
  is_sure = (@exit.trip_count else panic("a check needs a count")).provisos.is_empty()
  is_clean = is_sure or not (@has_skipped or @has_skipped_at_once)
  if passes_check {
    expect is_clean
    tally.increment(if is_nest { "a nest's check passes" } else { "a check passes" })
  } else {
    has_ended = @trials.any(trial => not trial.goes_on)
    expect is_nest or not (has_ended and is_clean)
    if has_ended { tally.increment("ends though its check fails") }
  }
}

fn ExitAudit.is_certain(self, trip_count: TripCount) -> Bool {
  @account.check is not none or not trip_count.provisos.contains("unless it skips")
}

// The test at which the loop left, unless a skip let it off its trip count.
fn ExitAudit.counted_ending(self, trip_count: TripCount) -> Trial? {
  if @has_skipped and not @is_certain(trip_count) { return none }
  @trials.first_where(trial => not trial.goes_on)
}

fn TripCount.value(self, names: Names, bits: Int) -> i128 {
  i128(reader.value(@formula, bits, names)).floor_mod(i128(1) << bits)
}

fn ExitAudit.expect_count(self, trip_count: TripCount, count: i128, edit tally: Tally) {
  expect trip_count.provisos.contains("if no other exit comes first") == (@account.exits.size > 1)
  @stay.expect_passes(trip_count.passes, @trials)

  is_certain = @is_certain(trip_count)
  for trial in @trials {
    if is_certain and trial.goes_on { expect trial.passes < count }
  }

  if @counted_ending(trip_count) is some(ending) {
    expect ending.passes == count
    tally.increment(if is_certain { trip_count.passes } else { "unless it skips" })
  }
}

fn ExitAudit.expect_results(self, ending: Trial, names: Names) {
  for line in @account.results {
    @stay.expect_formula(line, names, @stay.visits[ending.next].registers)
  }
}

fn ExitAudit.expect_all(self, found: Loop, edit tally: Tally) {
  (function, bits) = (@stay.function, @stay.function.width.bits)
  var names = @stay.names(@account)
  passes_check = @account.passes_check(names, bits)

  @expect_condition()
  @expect_warning(edit tally)
  if @account.check is not none {
    @expect_exact_check(passes_check, has_inner_loop(function, found), edit tally)
  }

  // The count and the results are only promised for when the check passes.
  if passes_check and @exit.trip_count is some(trip_count) {
    count = trip_count.value(names, bits)
    @expect_count(trip_count, count, edit tally)
    names["N"] = count
    if @counted_ending(trip_count) is some(ending) { @expect_results(ending, names) }
  }
}

fn has_inner_loop(function: Function, found: Loop) -> Bool {
  loops.find(Flow.new(function))
    .any(inner => inner.header != found.header and found.blocks.has(inner.header))
}

// A report lists every way out of a loop, unless that's tangled.
fn reported_exits(function: Function, found: Loop) -> List<BlockId> {
  if found.is_tangled { return [] }
  found.blocks.filter(id => {
    function.blocks[id].ending.targets().any(target => not found.blocks.has(target))
  })
}

fn Stay.expect_account(self, found: Loop, account: Account, edit tally: Tally) {
  var names = @names(account)
  if account.passes_check(names, @function.width.bits) {
    for passes, visit in @pass_starts() {
      names["K"] = passes
      for line in account.formulas {
        @expect_formula(line, names, visit.registers)
        if passes > 1 and line.contains("if K > ") { tally.increment("a bend") }
      }
    }
  }

  if not account.definitions.is_empty() { tally.increment("Where:") }
  exits = reported_exits(@function, found)
  expect account.exits.size == exits.size
  for index, from in exits {
    ExitAudit.new(self, found, from, account, account.exits[index]).expect_all(found, edit tally)
  }
}

// A loop is only said to have an effect if its own instructions could cause one.
fn expect_true_reason(function: Function, found: Loop, text: Str) {
  code = found.blocks.flat_map(id => function.blocks[id].body)
  if text.contains("Kept: it prints") { expect code.any(instruction => instruction is :print(_)) }
  if text.contains("Kept: it might divide by zero") {
    expect code.any(instruction => instruction is :assign(_, :binary(:div | :rem | :udiv, _, _)))
  }
}

pub fn expect_true_report(
  function: Function,
  calls: [List<Int>],
  edit tally: Tally,
  may_guard: Bool = false,
) {
  paragraphs =
    report.text(function, optimizer.optimize(function, may_guard).findings).split_text("\n\n")
  all_loops = loops.find(Flow.new(function))
  for arguments in calls {
    var visits = List<Visit>()
    _ = plain.run(function, arguments, 120, (id, registers) => visits.push(Visit { id, registers }))
    for found in all_loops {
      title = "{function.name}, loop at line {function.blocks[found.header].line}:"
      text = paragraphs.first_where(text => text.starts_with(title)) else panic("no `{title}`")
      account = Account.read(text)
      expect_true_reason(function, found, text)

      // Nothing has ruled out a skip in a tangled loop. Any other's warnings belong to its exits.
      expect (account.loop_warning is not none) == found.is_tangled
      if account.loop_warning is some(warning) { expect warning.contains("might skip past") }
      for stay in stays_in(function, found, visits) {
        stay.expect_account(found, account, edit tally)
      }
    }
  }
}

test "a report is true of a random function" (seed: Int, width: Width) {
  var fuzzer = Fuzzer.new(seed, width), tally = Tally()
  function = fuzzer.function()
  expect_true_report(function, [[fuzzer.word(), fuzzer.word()]], edit tally)
}

test "thousands of reports are true, and each kind of statement is checked" {
  set_time_limit(120s)
  var fuzzer = Fuzzer.new(2, each(Width.all)), tally = Tally()
  for _ in 0..6000 {
    function = fuzzer.function()
    expect_true_report(function, [[fuzzer.word(), fuzzer.word()]], edit tally)
  }

  kinds = [
    "N",
    "N + 1, where N",
    "N, and one more as far as the test, where N",
    "unless it skips",
    "Where:",
    "steps over",
    "wraps",
    "skips at once",
  ]
  for kind in kinds { expect (tally.get(kind) else 0) >= 10 }
}

test "a report is true of nested loops whose steps are registers" (seed: Int, width: Width) {
  var fuzzer = Fuzzer.new(seed, width), tally = Tally()
  function = fuzzer.strided_nest()
  expect_true_report(function, [[fuzzer.word(), fuzzer.word()]], edit tally)
}

test "thousands of reports on triangles are true, with --guard and without" {
  set_time_limit(120s)
  var fuzzer = Fuzzer.new(11, each(Width.all)), tally = Tally()
  for round in 0..1500 {
    function = fuzzer.triangle()
    calls = List<List<Int>>.filled_by(2, _ => [fuzzer.word(), fuzzer.word()])
    expect_true_report(function, calls, edit tally, may_guard: round % 2 == 0)
  }

  expect (tally.get("a bend") else 0) >= 100
}

test "a report is true of each small counting loop" {
  set_time_limit(120s)
  step = each(-6, -3, -2, -1, 1, 2, 3, 6)
  var tally = Tally()
  for comparison in ["eq", "ne", "lt", "le", "gt", "ge"] {
    test = "j{comparison} a, b"
    work = "add t, b, n\nsub s, s, t\nadd a, a, {step}"
    more = "add u, u, a"
    for body in [
      "{test}, done\n{work}\n{more}\njump top",
      "{work}\n{test}, done\n{more}\njump top",
      "{more}\nadd s, s, u\n{test}, done\n{work}\njump top",
      "{work}\n{more}\n{test}, top",
    ] {
      source = "func f(a, b, n) i8\nset s, 0\nset u, 1\ntop:\n{body}\ndone:\nret a, s, u\nend"
      calls: List<List<Int>> = [
        [0, 12, 5],
        [12, 0, 5],
        [3, 3, 1],
        [-7, 0, 2],
        [100, 127, 9],
        [-100, -128, 9],
      ]
      expect_true_report(parser.parse(source)[0], calls, edit tally)
    }
  }
}

test "a report is true of a counter that's stepped before its test, wherever it starts" {
  set_time_limit(120s)
  comparison = each("ne", "lt", "le", "gt", "ge")
  var tally = Tally()
  for (before, after) in [(3, 0), (-3, 0), (10, 0), (-10, 0), (5, 5), (3, -2), (-3, 2), (2, -3)] {
    for start in [-128, -127, -120, 0, 119, 126, 127] {
      for limit in [-2, -1, 0, 1, 2, 4].map(gap => Int(i8.wrap(start + gap))) {
        steps = "add a, a, {before}\nj{comparison} a, b, more\nret a\nmore:\nadd a, a, {after}"
        for setup in ["", "set a, {start}", "set a, {start}\nset b, {limit}"] {
          source = "func f(a, b) i8\n{setup}\ntop:\n{steps}\njump top\nend"
          expect_true_report(parser.parse(source)[0], [[start, limit]], edit tally)
        }
      }
    }
  }

  expect (tally.get("skips at once") else 0) >= 10
}

test "a report defines the names that it gives to long parts" {
  long = "set t, b\n{"mul t, t, t\nxor t, t, n\n".repeat(6)}"
  body = "top:\n{long}sub s, s, t\nadd a, a, 1\njlt a, t, top"
  var tally = Tally()
  function = parser.parse("func f(a, b, n, s) i8\n{body}\nret s\nend")[0]
  expect_true_report(function, [[-9, 3, 5, 1], [-100, 2, -7, 0]], edit tally)
  expect tally.get("Where:") == 2 and tally.get("N + 1, where N") == 1
}

test "a counter that skips is reported, even if its loop has two ways in" {
  body = "jeq b, 0, step\ntop:\njeq a, 9, done\nstep:\nadd a, a, 2\njump top\ndone:\nret"
  function = parser.parse("func f(a, b) i8\n{body}\nend")[0]
  expect plain.behavior(function, [0, 0], 1000).outcome == :out_of_steps
  expect report.text(function, optimizer.optimize(function).findings).contains("might skip past")
}

// Read as signed, C(-1, 2) would be 1. The inner loop adds up 0 to 254, which comes to -127.
test "the legend says how to read the C(x, 2) that an inner loop leaves" {
  inner = "set j, 0\ninner:\njeq j, a, next\nadd s, s, j\nadd j, j, 1\njump inner\nnext:"
  body = "set s, 0\nouter:\n{inner}\nadd b, b, 1\njlt b, 1, outer\nret s"
  function = parser.parse("func f(a, b) i8\n{body}\nend")[0]
  expect report.text(function, optimizer.optimize(function).findings).contains("s = C(a, 2) * K")
  expect plain.behavior(function, [-1, 0], 1000).outcome == :returned([-127])
  expect reader.value("C(a, 2)", 8, Names.of_pairs([("a", -1)])) == -127
  expect report.legend.contains("unsigned, and so is the x in any C(x, j)")
}

test "thousands of reports with --guard are true, and their checks are exact" {
  set_time_limit(120s)
  var fuzzer = Fuzzer.new(7, each(Width.all)), tally = Tally()
  for round in 0..3000 {
    function = if round % 2 == 0 { fuzzer.unsure_nest() } else { fuzzer.function() }
    calls = List<List<Int>>.filled_by(2, _ => [fuzzer.word(), fuzzer.word()])
    expect_true_report(function, calls, edit tally, may_guard: true)
  }

  for kind in ["a check passes", "a nest's check passes", "ends though its check fails"] {
    expect (tally.get(kind) else 0) >= 10
  }
}

test "--guard changes no warning, and nothing about a loop that's replaced without it" (
  seed: Int,
  width: Width,
  is_nest: Bool,
) {
  var fuzzer = Fuzzer.new(seed, width)
  function = if is_nest { fuzzer.unsure_nest() } else { fuzzer.function() }
  [before, after] = [false, true].map(may_guard => {
    text = report.text(function, optimizer.optimize(function, may_guard).findings)
    text.split_text("\n\n").map(paragraph => Text(paragraph))
  }) else panic("there are two")

  expect before.size == after.size
  for index, text in before {
    is_tangled = text.contains("not studied")
    if is_tangled or not text.contains("  Kept") { expect after[index] == text }
    expect Account.read(after[index]).warnings() == Account.read(text).warnings()
  }
}

test "the code runs its loop just when the printed check fails, and otherwise takes fixed steps" {
  set_time_limit(120s)
  width = each(Width.all)
  var fuzzer = Fuzzer.new(8, width), mixed_count = 0
  for _ in 0..1500 {
    function = fuzzer.unsure_nest()
    findings = optimizer.optimize(function, may_guard: true).findings
    account = Account.read(report.text(function, findings[..1]))
    if account.check is none { continue }

    guarded = optimized_and_reread(function, may_guard: true)
    outer = loops.find(Flow.new(guarded)).pop() else panic("the loop is still there")
    var steps = Set<Int>(), has_failed = false
    for _ in 0..8 {
      arguments = [fuzzer.word(), fuzzer.word()]
      var visits = List<Visit>(), has_looped = false
      _ = plain.run(function, arguments, 2, (id, registers) => visits.push(Visit { id, registers }))
      _ = plain.run(guarded, arguments, 40, (id, _) => if id == outer.header { has_looped = true })
      names = Stay { function, header: findings[0].header, visits }.names(account)
      expect has_looped != account.passes_check(names, width.bits)
      if has_looped {
        has_failed = true
      } else {
        _ = steps.add(machine.run(guarded, arguments, 10_000, _ => {}).steps)
      }
    }

    expect steps.size <= 1 and not steps.has(10_000)
    mixed_count += Int(has_failed and steps.size == 1)
  }

  expect mixed_count > 200
}

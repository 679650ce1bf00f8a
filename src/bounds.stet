// Takes a closer look at the ranges that a loop is entered with. Mostly that's to find how far the
// counters around it can go, since facts.stet only bounds one by an ordering that it has just
// passed, and not by `!=` or a test at the bottom.
import ./bytecode { BlockId, Function, Register }
import ./doubling
import ./facts { Facts, Ranges }
import ./flow { Flow, Liveness }
import ./graph { NodeId, binary_range }
import ./inner { Inner, InnerLoop }
import ./loops { Loop }
import ./pretest { Pretest, View }
import ./range { Range }
import ./study { Study }
import ./sweep { Sweep }
import ./trace { Exit, Tracer }

type Limits = Map<Register, Range>

pub type Bounds {
  function: read Function,
  flow: read Flow,
  loops: [Loop],
  liveness: read Liveness,
  facts: read Facts,
  inner_headers: Set<BlockId>,
  has_doubling: Bool,
  // These take a while to find, so they're left until some loop needs them.
  with_doubling: Facts? = none,
  by_header: Map<BlockId, Limits>? = none,
}

pub fn Bounds.new(
  function: Function,
  flow: Flow,
  loops: [Loop],
  liveness: Liveness,
  facts: Facts,
) -> Bounds {
  headers = Set.of(loops.map(found => found.header))
  inner_headers = Set.of(loops.flat_map(found => found.blocks[1..].filter(id => headers.has(id))))
  has_doubling = doubling.is_in(function)
  Bounds { function, flow, loops, liveness, facts, inner_headers, has_doubling }
}

pub fn Bounds.is_inner(self, header: BlockId) -> Bool { @inner_headers.has(header) }

// The ranges at a first look, on entry to a loop or just before its pretest.
pub fn Bounds.entry(self, header: BlockId, view: View) -> Ranges {
  entry_by(@facts, @function, header, view)
}

// The same at a closer look. Returns none if that adds nothing.
pub fn Bounds.closer_entry(edit self, header: BlockId, view: View) -> Ranges? {
  if not @has_doubling and not @is_inner(header) { return none }
  if @has_doubling and @with_doubling is none {
    @with_doubling = Facts.new(doubling.with_products(@function), @flow, @liveness)
  }

  var closer = @entry_with_doubling(header, view)
  if @is_inner(header) {
    if @by_header is none { @by_header = @find_limits() }
    if @by_header?.get(header) is some(limits) { closer = closer.within(limits) }
  }

  if closer == @entry(header, view) { none } else { closer }
}

// That x + x is even is left for a closer look, since it may show that a loop is never reached, and
// nothing is known of such a loop.
fn Bounds.entry_with_doubling(self, header: BlockId, view: View) -> Ranges {
  entry = @entry(header, view)
  facts = @with_doubling else return entry
  entry.within(entry_by(facts, @function, header, view).known)
}

fn entry_by(facts: Facts, function: Function, header: BlockId, view: View) -> Ranges {
  :joined(Pretest { block, setup, .. }) = view else return facts.on_entry[header]
  facts.always[block].after(function.blocks[block].body + setup)
}

// Outer loops go first, since their bounds may decide how far an inner counter goes.
fn Bounds.find_limits(self) -> Map<BlockId, Limits> {
  written = Map.of(@loops, found => (found.header, found.written_registers(@function)))
  var by_header = Map<BlockId, Limits>()
  for found in reverse @loops {
    inner_headers = found.blocks[1..].filter(id => written.has(id))
    if found.is_tangled or inner_headers.is_empty() { continue }
    inner = Inner { loops: Map.of(inner_headers, id => (id, InnerLoop.kept(written[id]))) }
    entry =
      @entry_with_doubling(found.header, :alone).within(by_header.get(found.header) else Map())
    tracer = Tracer.new(@function, found, @liveness, entry, inner)
    add_limits(edit by_header, Study.new(tracer, :alone))
  }

  by_header
}

// Goes by the first exit that's sure to be reached, or else by the last that every pass tests.
fn add_limits(edit by_header: Map<BlockId, Limits>, study: Study) {
  certain = study.trips.find_where(solved => solved is some(:certain(_)))
  index = (certain else study.trips.find_last_where(solved => solved is not none)) else return
  exit = study.pass.exits[index]
  sweep = if certain is none { none } else { study.solution.sweep_to(study.pass.graph, exit) }
  (before, after) = (of_nodes(study, exit, sweep, false), of_nodes(study, exit, sweep, true))
  for header, start in study.pass.inner_starts {
    ranges = if start.last_exit == index { after[..] } else { before[..] }
    edit limits = by_header.get_or_insert(header, Map())
    for register, id in start.values {
      limits[register] = ranges[id].within(limits.get(register) else ranges[id])
    }
  }
}

// Whether each inner check that changes is sure to pass, in a loop that ends by this exit without a
// skip.
pub fn pass_changing_checks(study: Study, exit: Exit) -> Bool {
  sweep = study.solution.sweep_to(study.pass.graph, exit)
  (before, after) = (of_nodes(study, exit, sweep, false), of_nodes(study, exit, sweep, true))
  for index, check in study.pass.inner_checks {
    if study.solution.fixed_condition(check) is not none { continue }
    ranges = if index >= exit.check_count { after[..] } else { before[..] }
    if range.decide(check.comparison, ranges[check.left], ranges[check.right]) != true {
      return false
    }
  }

  true
}

// The range of each of a pass's values, in any pass, or in one that has got past the exit's test.
// There's only a sweep if the loop ends without a skip.
fn of_nodes(study: Study, exit: Exit, sweep: Sweep?, is_tested: Bool) -> List<Range> {
  graph = study.pass.graph
  var ranges = List<Range>()
  for id in 0..study.solution.node_count() {
    found = match graph.nodes[id] {
      :current(register) => carried(study, exit, sweep, register) else graph.ranges[id]
      :binary(op, left, right) => binary_range(op, graph.width, left, right, ranges)
      :select(_, _, _, yes, no) => ranges[yes].join(ranges[no])
      else => graph.ranges[id]
    }

    ranges.push(found.within(swept(study, sweep, id, is_tested) else found))
  }

  ranges
}

// The range of a value that moves with the counter.
fn swept(study: Study, sweep: Sweep?, id: NodeId, is_tested: Bool) -> Range? {
  (try sweep).range_beside(study.pass.graph, try study.solution.series_of(id), is_tested)
}

// A register that's tested after its last change starts each later pass with a value that passed.
fn carried(study: Study, exit: Exit, sweep: Sweep?, register: Register) -> Range? {
  (graph, next) = (study.pass.graph, study.pass.next[register])
  (comparison, limit) = if next == exit.left {
    (exit.comparison, exit.right)
  } else if next == exit.right {
    (exit.comparison.swapped(), exit.left)
  } else {
    return none
  }

  var first = graph.ranges[study.pass.inputs[register]]
  if sweep is not none and endless_start(study, register) is some(word) {
    first = first.narrow(:ne, Range.exactly(word)) else first
  }

  passing = swept(study, sweep, next, is_tested: true)
    else Range.full(graph.width).narrow(comparison, graph.ranges[limit])
  first.join(passing else first)
}

// The last word only passes a pretest such as `i <= n` if every word does, and then the loop never
// ends.
fn endless_start(study: Study, register: Register) -> Int? {
  :behind(pretest) = study.view else return none
  (pass, stay) = (study.pass, pretest.way_out.stay)
  test = try [stay, stay.swapped()].first_where(each => each.left == :register(register))
  if test.right is :register(limit) and pass.written.has(limit) { return none }
  match test.comparison {
    :le => pass.graph.width.max
    :ge => pass.graph.width.min
    else => none
  }
}

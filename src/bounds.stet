// Finds how far a loop's counter can go, and so what the loops inside it are entered with.
// facts.stet only bounds a counter by an ordering that it has just passed, and not by `!=` or a
// test at the bottom.
import ./bytecode { BlockId, Function, Register }
import ./facts { Ranges }
import ./flow { Liveness }
import ./graph { NodeId }
import ./loops { Loop }
import ./optimizer { Study }
import ./range { Range }
import ./trace { Exit, Inner, InnerLoop, Pass }
import ./triangle { Sweep }

type Limits = Map<Register, Range>

pub type Bounds {
  function: read Function,
  loops: [Loop],
  liveness: read Liveness,
  entries: [Ranges],
  inner_headers: Set<BlockId>,
  // This takes a study of each outer loop, so it's left until an inner one needs it.
  by_header: Map<BlockId, Limits>? = none,
}

pub fn Bounds.new(
  function: Function,
  loops: [Loop],
  liveness: Liveness,
  entries: [Ranges],
) -> Bounds {
  headers = Set.of(loops.map(found => found.header))
  inner_headers = Set.of(loops.flat_map(found => found.blocks[1..].filter(id => headers.has(id))))
  Bounds { function, loops, liveness, entries, inner_headers }
}

pub fn Bounds.is_inner(self, header: BlockId) -> Bool { @inner_headers.has(header) }

// Narrows the ranges that a loop is entered with. Returns none if the loops around it add nothing.
pub fn Bounds.narrow(edit self, header: BlockId, entry: Ranges) -> Ranges? {
  if not @inner_headers.has(header) { return none }
  if @by_header is none { @by_header = @find() }
  closer = entry.within(try @by_header?.get(header))
  if closer == entry { none } else { closer }
}

// Outer loops go first, since their bounds may decide how far an inner counter goes.
fn Bounds.find(self) -> Map<BlockId, Limits> {
  written = Map.of(@loops, found => (found.header, found.written_registers(@function)))
  var by_header = Map<BlockId, Limits>()
  for found in reverse @loops {
    inner_headers = found.blocks[1..].filter(id => written.has(id))
    if found.is_tangled or inner_headers.is_empty() { continue }
    kept = Map.of(inner_headers, id => (id, InnerLoop.kept(written[id])))
    entry = @entries[found.header].within(by_header.get(found.header) else Map())
    add_limits(edit by_header, Study.new(Pass.new(@function, found, @liveness, entry, Inner {
      loops: kept,
    })))
  }

  by_header
}

// Goes by the first exit that's sure to be reached, or else by the last that every pass tests.
fn add_limits(edit by_header: Map<BlockId, Limits>, study: Study) {
  certain = study.trips.find_where(solved => solved is some(:certain(_)))
  index = (certain else study.trips.find_last_where(solved => solved is not none)) else return
  exit = study.pass.exits[index]
  sweep = if certain is none { none } else { study.solution.sweep_to(study.pass.graph, exit) }
  (before, after) = (of_nodes(study, exit, sweep, false), of_nodes(study, exit, sweep, true))
  for header, start in study.pass.inner_starts {
    ranges = if start.last_exit == index { after[..] } else { before[..] }
    edit limits = by_header.get_or_insert(header, Map())
    for register, id in start.values {
      limits[register] = ranges[id].within(limits.get(register) else ranges[id])
    }
  }
}

// Whether each inner check that changes is sure to pass, in a loop that ends by this exit without a
// skip.
pub fn pass_changing_checks(study: Study, exit: Exit) -> Bool {
  sweep = study.solution.sweep_to(study.pass.graph, exit)
  (before, after) = (of_nodes(study, exit, sweep, false), of_nodes(study, exit, sweep, true))
  for index, check in study.pass.inner_checks {
    if study.solution.fixed_condition(check) is not none { continue }
    ranges = if index >= exit.check_count { after[..] } else { before[..] }
    if range.decide(check.comparison, ranges[check.left], ranges[check.right]) != true {
      return false
    }
  }

  true
}

// The range of each of a pass's values, in any pass, or in one that has got past the exit's test.
// There's only a sweep if the loop ends without a skip.
fn of_nodes(study: Study, exit: Exit, sweep: Sweep?, is_tested: Bool) -> List<Range> {
  graph = study.pass.graph
  var ranges = List<Range>()
  for id in 0..study.solution.node_count() {
    found = match graph.nodes[id] {
      :current(register) => carried(study, exit, sweep, register) else graph.ranges[id]
      :binary(op, left, right) => range.apply(op, graph.width, ranges[left], ranges[right])
      :select(_, _, _, yes, no) => ranges[yes].join(ranges[no])
      else => graph.ranges[id]
    }

    ranges.push(found.within(swept(study, sweep, id, is_tested) else found))
  }

  ranges
}

// The range of a value that moves with the counter.
fn swept(study: Study, sweep: Sweep?, id: NodeId, is_tested: Bool) -> Range? {
  (try sweep).range_beside(study.pass.graph, try study.solution.series_of(id), is_tested)
}

// A register that's tested after its last change starts each later pass with a value that passed.
fn carried(study: Study, exit: Exit, sweep: Sweep?, register: Register) -> Range? {
  (graph, next) = (study.pass.graph, study.pass.next[register])
  (comparison, limit) = if next == exit.left {
    (exit.comparison, exit.right)
  } else if next == exit.right {
    (exit.comparison.swapped(), exit.left)
  } else {
    return none
  }

  var first = graph.ranges[study.pass.inputs[register]]
  if sweep is not none and endless_start(study.pass, register) is some(word) {
    first = first.narrow(:ne, Range.exactly(word)) else first
  }

  passing = swept(study, sweep, next, is_tested: true)
    else Range.full(graph.width).narrow(comparison, graph.ranges[limit])
  first.join(passing else first)
}

// The last word only passes a pretest such as `i <= n` if every word does, and then the loop never
// ends.
fn endless_start(pass: Pass, register: Register) -> Int? {
  stay = try pass.pretest
  test = try [stay, stay.swapped()].first_where(each => each.left == :register(register))
  if test.right is :register(limit) and pass.written.has(limit) { return none }
  match test.comparison {
    :le => pass.graph.width.max
    :ge => pass.graph.width.min
    else => none
  }
}

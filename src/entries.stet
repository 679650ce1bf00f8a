// Gives the ranges that a loop is entered with. A first look takes them from facts.stet, which only
// bounds a counter by an ordering that it has just passed, and not by `!=` or a test at the bottom.
// A closer look adds what pass_ranges.stet finds in the loops around it, and that x + x is even.
import ./bytecode { BlockId, Function }
import ./doubling
import ./facts { Facts, RegisterRanges }
import ./flow { Flow, Liveness }
import ./inner { Inner, InnerLoop }
import ./loops { Loop }
import ./pass_ranges { PassRanges }
import ./pretest { Pretest, View }
import ./study { Study }
import ./trace { Tracer }

pub type Entries {
  function: read Function,
  flow: read Flow,
  loops: [Loop],
  liveness: read Liveness,
  facts: Facts,
  inner_headers: Set<BlockId>,
  has_doubling: Bool,
  // These take a while to find, so they're left until some loop needs them.
  with_doubling: Facts? = none,
  from_outer_loops: Map<BlockId, RegisterRanges>? = none,  // By the inner loops' headers.
}

pub fn Entries.new(function: Function, flow: Flow, loops: [Loop], liveness: Liveness) -> Entries {
  facts = Facts.new(function, flow, liveness)
  headers = Set.of(loops.map(found => found.header))
  inner_headers = Set.of(loops.flat_map(found => found.blocks[1..].filter(id => headers.has(id))))
  has_doubling = doubling.is_in(function)
  Entries { function, flow, loops, liveness, facts, inner_headers, has_doubling }
}

pub fn Entries.is_inner(self, header: BlockId) -> Bool { @inner_headers.has(header) }

pub fn Entries.first_look(self, header: BlockId, view: View) -> RegisterRanges {
  @look_up(@facts, header, view)
}

// Returns none if it adds nothing to the first look.
pub fn Entries.closer_look(edit self, header: BlockId, view: View) -> RegisterRanges? {
  if not @has_doubling and not @is_inner(header) { return none }
  if @has_doubling and @with_doubling is none {
    @with_doubling = Facts.new(@function, @flow, @liveness, sees_doubling: true)
  }

  var closer = @look_with_doubling(header, view)
  if @is_inner(header) {
    if @from_outer_loops is none { @from_outer_loops = @study_outer_loops() }
    if @from_outer_loops?.get(header) is some(ranges) { closer = closer.within(ranges) }
  }

  if closer == @first_look(header, view) { none } else { closer }
}

// That x + x is even is left for a closer look, since it may show that a loop is never reached, and
// nothing is known of such a loop.
fn Entries.look_with_doubling(self, header: BlockId, view: View) -> RegisterRanges {
  first = @first_look(header, view)
  facts = @with_doubling else return first
  first.within(@look_up(facts, header, view))
}

// A loop that's joined to its pretest is entered just before that.
fn Entries.look_up(self, facts: Facts, header: BlockId, view: View) -> RegisterRanges {
  :joined(Pretest { block, setup, .. }) = view else return facts.on_entry[header]
  facts.always[block].after(@function.blocks[block].body + setup, facts.sees_doubling)
}

// The outermost go first, since their counters may decide how far an inner one goes.
fn Entries.study_outer_loops(self) -> Map<BlockId, RegisterRanges> {
  written = Map.of(@loops, found => (found.header, found.written_registers(@function)))
  var by_header = Map<BlockId, RegisterRanges>()
  for found in reverse @loops {
    inner_headers = found.blocks[1..].filter(id => written.has(id))
    if found.is_tangled or inner_headers.is_empty() { continue }
    inner = Inner { loops: Map.of(inner_headers, id => (id, InnerLoop.kept(written[id]))) }
    var entry = @look_with_doubling(found.header, :alone)
    if by_header.get(found.header) is some(ranges) { entry = entry.within(ranges) }

    study = Study.new(Tracer.new(@function, found, @liveness, entry, inner), :alone)
    add_inner_entries(edit by_header, study)
  }

  by_header
}

// Goes by the first exit that's sure to be reached, or else by the last that every pass tests.
fn add_inner_entries(edit by_header: Map<BlockId, RegisterRanges>, study: Study) {
  certain = study.trips.find_where(solved => solved is some(:certain(_)))
  index = (certain else study.trips.find_last_where(solved => solved is not none)) else return
  ranges = PassRanges.new(study, study.pass.exits[index], ends_without_skip: certain is not none)
  for header, start in study.pass.inner_starts {
    edit entry = by_header.get_or_insert(header, RegisterRanges.new(study.pass.graph.width))
    for register, id in start.values {
      entry.confine(register, ranges.of(id, is_tested: start.last_exit == index))
    }
  }
}

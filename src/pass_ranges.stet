// Finds the range of each value in a pass, once a study has shown how far its counter goes. The
// graph's own ranges let a changing register be any word.
import ./bytecode { Register }
import ./graph { NodeId, binary_range }
import ./range { Range }
import ./study { Study }
import ./sweep { Sweep }
import ./trace { Exit }

// Each list is by node. The second is only for a pass that has got past one exit's test.
pub type PassRanges { anywhere: List<Range>, once_tested: List<Range> }

// The counter is only bounded if the loop is known to end by this exit without a skip.
pub fn PassRanges.new(study: Study, exit: Exit, ends_without_skip: Bool) -> PassRanges {
  sweep = if ends_without_skip { study.solution.sweep_to(study.pass.graph, exit) } else { none }
  PassRanges {
    anywhere: of_nodes(study, exit, sweep, is_tested: false),
    once_tested: of_nodes(study, exit, sweep, is_tested: true),
  }
}

pub fn PassRanges.of(self, id: NodeId, is_tested: Bool) -> Range {
  if is_tested { @once_tested[id] } else { @anywhere[id] }
}

// The range of each of a pass's values, in any pass, or in one that has got past the exit's test.
fn of_nodes(study: Study, exit: Exit, sweep: Sweep?, is_tested: Bool) -> List<Range> {
  graph = study.pass.graph
  var ranges = List<Range>()
  for id in 0..study.solution.node_count() {
    found = match graph.nodes[id] {
      :current(register) => carried(study, exit, sweep, register) else graph.ranges[id]
      :binary(op, left, right) => binary_range(op, graph.width, left, right, ranges)
      :select(_, _, _, yes, no) => ranges[yes].join(ranges[no])
      else => graph.ranges[id]
    }

    ranges.push(found.within(swept(study, sweep, id, is_tested) else found))
  }

  ranges
}

// The range of a value that moves with the counter.
fn swept(study: Study, sweep: Sweep?, id: NodeId, is_tested: Bool) -> Range? {
  (try sweep).range_beside(study.pass.graph, try study.solution.series_of(id), is_tested)
}

// A register that's tested after its last change starts each later pass with a value that passed.
fn carried(study: Study, exit: Exit, sweep: Sweep?, register: Register) -> Range? {
  (graph, next) = (study.pass.graph, study.pass.next[register])
  (comparison, limit) = if next == exit.left {
    (exit.comparison, exit.right)
  } else if next == exit.right {
    (exit.comparison.swapped(), exit.left)
  } else {
    return none
  }

  var first = graph.ranges[study.pass.inputs[register]]
  if sweep is not none and endless_start(study, register) is some(word) {
    first = first.narrow(:ne, Range.exactly(word)) else first
  }

  passing = swept(study, sweep, next, is_tested: true)
    else Range.full(graph.width).narrow(comparison, graph.ranges[limit])
  first.join(passing else first)
}

// The last word only passes a pretest such as `i <= n` if every word does, and then the loop never
// ends.
fn endless_start(study: Study, register: Register) -> Int? {
  :behind(pretest) = study.view else return none
  (pass, stay) = (study.pass, pretest.way_out.stay)
  test = try [stay, stay.swapped()].first_where(each => each.left == :register(register))
  if test.right is :register(limit) and pass.written.has(limit) { return none }
  match test.comparison {
    :le => pass.graph.width.max
    :ge => pass.graph.width.min
    else => none
  }
}

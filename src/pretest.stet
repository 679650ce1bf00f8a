// Finds a loop that's tested before it's entered, and then in the same way at its bottom. Those two
// tests together do what one at the top would.
import ./bytecode { BlockId, Function, Instruction, Operand, Test }
import ./flow { Flow, Liveness }
import ./loops { Loop, WayOut }
import ./summary { Summary }

pub data Pretest {
  block: BlockId,  // It ends with the first test.
  // What's run between there and the loop. Running it before the test would change nothing.
  setup: List<Instruction>,
  way_out: WayOut,  // At the bottom. The loop is only entered if this test passes too.
}

// What a study makes of its loop's pretest.
pub type View =
  | alone            // There's none, or it's ignored.
  | behind(Pretest)  // The loop is as it's written, and is known to have passed the pretest.
  | joined(Pretest)  // The two are one loop that's tested at its top, and may make no pass.

// What an inner loop and its pretest do together. A pass of an outer loop follows this in place of
// both, since it would otherwise fork at the pretest, and know nothing of what the two ways leave.
pub data Shortcut {
  pretest: Pretest,
  summary: Summary,
  // The loop was replaced by this too, and may now keep a value that wasn't live at its header.
  is_only_way: Bool = false,
}

pub fn find(function: Function, flow: Flow, liveness: Liveness, found: Loop) -> Pretest? {
  inside = Set.of(found.blocks)
  exits =
    found.blocks.filter(id => function.blocks[id].ending.targets().any(to => not inside.has(to)))
  [bottom] = exits else return none
  last = try Fork.of(function, bottom, id => inside.has(id))
  if landing(function, flow, last.onward) != found.header { return none }
  if not is_only_way_back(flow, bottom, found.header) { return none }

  // Walk back from the header, as long as there's just one way to get there.
  var ways_in = flow.predecessors[found.header].filter(id => not inside.has(id))
  var next = found.header, setup = List<Instruction>()
  while ways_in[..] is [id] and function.blocks[id].ending is :jump(_) {
    setup = function.blocks[id].body + setup
    (next, ways_in) = (id, flow.predecessors[id])
  }

  [block] = ways_in else return none
  first = try Fork.of(function, block, id => id == next)
  is_same = first.test == last.test or first.test == last.test.swapped()
  is_harmless = setup.all(instruction => {
    :assign(target, _) = instruction else return true
    is_tested = [last.test.left, last.test.right].has(Operand.register(target))
    not is_tested and not liveness.at(last.away).has(target)
  })

  is_rejoined = landing(function, flow, first.away) == landing(function, flow, last.away)
  if is_same and is_harmless and is_rejoined {
    Pretest { block, setup, way_out: WayOut { from: bottom, to: last.away, stay: last.test } }
  } else {
    none
  }
}

// Whether every path back to the header comes straight from this block, so that no pass avoids it.
fn is_only_way_back(flow: Flow, bottom: BlockId, header: BlockId) -> Bool {
  var ways_back = flow.predecessors[header].filter(id => flow.is_backward(id, header))
  while ways_back[..] is [id] {
    if id == bottom { return true }
    ways_back = flow.predecessors[id]
  }

  false
}

// A branch, which goes onward if its test passes.
data Fork { test: Test, onward: BlockId, away: BlockId }

fn Fork.of(function: Function, id: BlockId, is_onward: fn(BlockId) -> Bool) -> Fork? {
  :branch(test, taken, otherwise) = function.blocks[id].ending else return none
  if is_onward(taken) {
    Fork { test, onward: taken, away: otherwise }
  } else {
    Fork { test: test.negated(), onward: otherwise, away: taken }
  }
}

// Follows bare labels and jumps, as far as the next instruction or the start of a loop.
fn landing(function: Function, flow: Flow, start: BlockId) -> BlockId {
  var id = start
  while function.blocks[id].body.is_empty() and function.blocks[id].ending is :jump(target) {
    if flow.predecessors[id].any(from => flow.is_backward(from, id)) { break }
    id = target
  }

  id
}

// Finds a function's loops.
import ./bytecode { BlockId, Function, Register, Test }
import ./flow { Flow }

pub data Loop {
  header: BlockId,
  blocks: List<BlockId>,  // In the flow's order, so the header is first. Inner loops are included.
  is_tangled: Bool,       // It, or a loop inside it, can be entered other than by its header.
}

// The branch that ends `from` leaves a loop for `to`, unless `stay` passes.
pub data WayOut { from: BlockId, to: BlockId, stay: Test }

// An inner loop comes before the loop that it's in.
pub fn find(flow: Flow) -> List<Loop> {
  var loops = List<Loop>(), tangled_headers = Set<BlockId>()
  for header in reverse flow.order {
    var found = loop_at(flow, header) else continue
    if found.blocks.any(id => tangled_headers.has(id)) { found.is_tangled = true }
    if found.is_tangled { tangled_headers.add(header) }
    loops.push(found)
  }

  loops
}

// Walks against the edges, from each one that leads back to `header`. The walk can only get to an
// earlier block than the header if there's a way into the loop that avoids it.
fn loop_at(flow: Flow, header: BlockId) -> Loop? {
  var pending = flow.predecessors[header].filter(id => flow.is_backward(id, header))
  if pending.is_empty() { return none }

  var blocks = Set.of([header]), is_tangled = false
  while pending.pop() is some(id) {
    if flow.positions[id] < flow.positions[header] {
      is_tangled = true
    } else if blocks.add(id) {
      pending.extend(flow.predecessors[id])
    }
  }

  Loop { header, blocks: blocks.keys().sorted_by(id => flow.positions[id]), is_tangled }
}

pub fn Loop.written_registers(self, function: Function) -> Set<Register> {
  var written = Set<Register>()
  for id in @blocks {
    for instruction in function.blocks[id].body {
      if instruction is :assign(target, _) { written.add(target) }
    }
  }

  written
}

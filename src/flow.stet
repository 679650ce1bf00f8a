// The control flow graph of a function, and which registers are live in it.
import ./bytecode { BlockId, Ending, Function, Instruction, Operand, Register }

// Blocks that no call can reach are left out.
pub data Flow {
  order: List<BlockId>,  // In reverse postorder, so only a loop's edges lead to an earlier block.
  positions: Map<BlockId, Size>,  // Where each block is in `order`.
  predecessors: List<List<BlockId>>,
}

pub fn Flow.new(function: Function) -> Flow {
  order = reverse_postorder(function)
  var positions = Map<BlockId, Size>()
  var predecessors = List.filled(function.blocks.size, List<BlockId>())
  for position, id in order {
    positions[id] = position
    for target in function.blocks[id].ending.targets() { predecessors[target].push(id) }
  }

  Flow { order, positions, predecessors }
}

fn reverse_postorder(function: Function) -> List<BlockId> {
  var finished = List<BlockId>(), path: List<BlockId> = [0]
  var is_seen = List.filled(function.blocks.size, false)
  is_seen[0] = true
  while path.last() is some(id) {
    if function.blocks[id].ending.targets().first_where(target => not is_seen[target])
        is some(next) {
      is_seen[next] = true
      path.push(next)
    } else {
      finished.push(id)
      _ = path.pop()
    }
  }

  finished.reversed()
}

pub fn Flow.is_backward(self, from: BlockId, to: BlockId) -> Bool {
  @positions[to] <= @positions[from]
}

// For each block, the registers whose values at its start may be read later.
pub type Liveness { at_start: List<Set<Register>> }

pub fn Liveness.new(function: Function, flow: Flow) -> Liveness {
  var liveness = Liveness { at_start: List.filled(function.blocks.size, Set<Register>()) }
  var has_grown = true
  while has_grown {
    has_grown = false
    for id in reverse flow.order {
      block = function.blocks[id]
      var live = liveness.before_ending(block.ending)
      for instruction in reverse block.body { step_back(edit live, instruction) }
      if live.size > liveness.at_start[id].size {
        liveness.at_start[id] = live
        has_grown = true
      }
    }
  }

  liveness
}

pub fn Liveness.at(self, id: BlockId) -> read Set<Register> { @at_start[id] }

pub fn Liveness.before_ending(self, ending: Ending) -> Set<Register> {
  var live = Set<Register>()
  for target in ending.targets() { live.add_all(@at_start[target]) }
  add_reads(edit live, ending.operands())
  live
}

// Turns the registers that are live after an instruction into those that are live before it.
pub fn step_back(edit live: Set<Register>, instruction: Instruction) {
  if instruction is :assign(target, _) { live.swap_remove(target) }
  add_reads(edit live, instruction.operands())
}

fn add_reads(edit live: Set<Register>, operands: [Operand]) {
  for operand in operands {
    if operand is :register(register) { live.add(register) }
  }
}

// Returns a register that some path reads before anything has set it.
pub fn unset_register(function: Function) -> Register? {
  liveness = Liveness.new(function, Flow.new(function))
  liveness.at(0).keys().filter(register => register >= function.parameter_count).min()
}

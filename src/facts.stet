// Finds the range of each register at each block. This is how a loop's counter is known to start
// at 0, and how a test before the loop, such as `jgt n, 1000, too_big`, can show that it ends.
import ./bytecode { BlockId, Ending, Expression, Function, Instruction, Operand, Register, Test }
import ./doubling { is_doubling }
import ./flow { Flow, Liveness }
import ./range { Range }
import ./word { Width }

// The ranges at one place in the code. A register that isn't listed may hold any word.
pub type RegisterRanges { width: Width, known: Map<Register, Range> = Map() }

pub fn RegisterRanges.new(width: Width) -> RegisterRanges { RegisterRanges { width } }

pub fn RegisterRanges.of(self, operand: Operand) -> Range {
  match operand {
    :register(register) => @known.get(register) else Range.full(@width)
    :number(number) => Range.exactly(number)
  }
}

// Adds what's known of the same place in another way. Where the two disagree, the place is never
// reached, and the other's range is taken.
pub fn RegisterRanges.within(take self, other: RegisterRanges) -> RegisterRanges {
  var ranges = self
  for register, range in other.known {
    ranges.known[register] = ranges.of(:register(register)).within(range)
  }

  ranges
}

// Adds what's known of one register. If that disagrees, the register keeps the range that it had.
pub fn RegisterRanges.confine(edit self, register: Register, range: Range) {
  @known[register] = range.within(@of(:register(register)))
}

// The ranges at the start of each block.
pub data Facts {
  always: List<RegisterRanges>,
  // These leave out the edges that lead backward. So at a loop's header, they hold before the first
  // pass.
  on_entry: List<RegisterRanges>,
  sees_doubling: Bool,
}

// With `sees_doubling`, x + x is known to be even.
pub fn Facts.new(
  function: Function,
  flow: Flow,
  liveness: Liveness,
  sees_doubling: Bool = false,
) -> Facts {
  nothing_known = RegisterRanges.new(function.width)
  var entering = List<RegisterRanges?>.filled(function.blocks.size, none)
  var at_start = List<RegisterRanges?>.filled(function.blocks.size, none)
  at_start[0] = nothing_known

  // Taking the earliest block first settles each loop before the code that follows it.
  var queue = Heap<Size>(), changed = Set<BlockId>.of([0])
  queue.push(0, is_earlier)
  while queue.pop(is_earlier) is some(position) {
    id = flow.order[position]
    changed.swap_remove(id)
    start = at_start[id] else panic("a block changes by getting ranges")
    block = function.blocks[id]
    for (target, ranges) in edges_from(block.ending, start.after(block.body, sees_doubling)) {
      live = ranges.only(liveness.at(target))
      is_backward = flow.is_backward(id, target)
      if not is_backward { _ = merge(edit entering[target], live, widens: false) }
      if merge(edit at_start[target], live, widens: is_backward) and changed.add(target) {
        queue.push(flow.positions[target], is_earlier)
      }
    }
  }

  Facts {
    always: at_start.map(ranges => ranges else nothing_known),
    on_entry: entering.map(ranges => ranges else nothing_known),
    sees_doubling,
  }
}

fn is_earlier(a: Size, b: Size) -> Bool { a < b }

// Returns each edge that a block may leave by, given the ranges at its end.
fn edges_from(ending: Ending, take ranges: RegisterRanges) -> List<(BlockId, RegisterRanges)> {
  var edges = List<(BlockId, RegisterRanges)>()
  match ending {
    :jump(target) => edges.push((target, ranges))
    :branch(test, taken, otherwise) => {
      if ranges.assuming(test) is some(narrowed) { edges.push((taken, narrowed)) }
      if ranges.assuming(test.negated()) is some(narrowed) { edges.push((otherwise, narrowed)) }
    }
    :ret(_) => {}
  }

  edges
}

pub fn RegisterRanges.after(take self, code: [Instruction], sees_doubling: Bool) -> RegisterRanges {
  var ranges = self
  for instruction in code {
    if instruction is :assign(target, expression) {
      ranges.known[target] = ranges.evaluate(expression, sees_doubling)
    }
  }

  ranges
}

fn RegisterRanges.evaluate(self, expression: Expression, sees_doubling: Bool) -> Range {
  match expression {
    :operand(operand) => @of(operand)
    :binary(op, left, right) if sees_doubling and is_doubling(op, left, right) =>
      range.doubled(@width, @of(left))
    :binary(op, left, right) => range.apply(op, @width, @of(left), @of(right))
    :select(_, yes, no) => @of(yes).join(@of(no))
  }
}

// Returns none if the test can't pass.
fn RegisterRanges.assuming(self, test: Test) -> RegisterRanges? {
  (left, right) = (@of(test.left), @of(test.right))
  new_left = try left.narrow(test.comparison, right)
  new_right = try right.narrow(test.comparison.swapped(), left)
  var narrowed = self
  if test.left is :register(register) { narrowed.known[register] = new_left }
  if test.right is :register(register) { narrowed.known[register] = new_right }
  narrowed
}

fn RegisterRanges.only(self, registers: Set<Register>) -> RegisterRanges {
  var kept = RegisterRanges.new(@width)
  for register in registers { kept.known[register] = @of(:register(register)) }
  kept
}

// Adds one edge's ranges to those of a block, and returns true if they grew.
fn merge(edit block: RegisterRanges?, edge: RegisterRanges, widens: Bool) -> Bool {
  some(ranges) = edit block else {
    block = edge
    return true
  }

  var has_grown = false
  for register, edit known in ranges.known {
    added = edge.of(:register(register))
    merged = if widens { known.widen(edge.width, added) } else { known.join(added) }
    if merged != known { has_grown = true }
    known = merged
  }

  has_grown
}

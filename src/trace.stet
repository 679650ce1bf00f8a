// Follows one pass of a loop with symbolic values, down all of its paths at once.
import ./bytecode { BlockId, Expression, Function, Instruction, Operand, Register }
import ./facts { RegisterRanges }
import ./flow { Liveness }
import ./graph { Condition, Graph, NodeId, Words, word_is_in_range }
import ./inner { Inner, Route }
import ./loops { Loop, WayOut }
import ./summary { Summary }
import ./word { Comparison, Op }

// The values of the live registers that the loop writes.
pub type Values = Map<Register, NodeId>

// A branch that may leave the loop. The loop goes on if `left comparison right`.
pub data Exit {
  from: BlockId,
  to: BlockId,
  comparison: Comparison,
  left: NodeId,
  right: NodeId,
  values: Values,
  previous: Size?,    // The latest exit that every path to this one has passed.
  node_count: Size,   // The nodes from here on are only computed by a pass that goes on.
  check_count: Size,  // Likewise for the inner checks.
  is_on_every_pass: Bool = false,
}

pub type Effect = prints | might_divide_by_zero

pub data Pass {
  header: BlockId,
  graph: Graph,
  written: Set<Register>,
  inputs: Values = Map(),  // What's carried into the first pass.
  next: Values = Map(),    // What's carried from this pass to the next.
  exits: List<Exit> = [],
  effect: Effect? = none,
  has_inner_loop: Bool = false,
  inner_starts: Map<BlockId, State> = Map(),  // On reaching each inner loop that's kept.
  // The selects in inner loops' arithmetic, such as their counts.
  inner_choices: Set<NodeId> = Set(),
  inner_checks: List<Condition> = [],  // All the above is only true of a pass in which these hold.
}

// What's true on all the paths to some place in the loop.
pub data State { values: Values, last_exit: Size? = none }

fn State.only(self, live: Set<Register>) -> State {
  State { values: @values.filter((register, _) => live.has(register)), last_exit: @last_exit }
}

// Builds a pass, as it walks the loop's blocks.
pub type Tracer {
  function: read Function,
  traced: read Loop,
  inside: Set<BlockId>,
  liveness: read Liveness,
  entry: read RegisterRanges,
  inner: read Inner,
  route: Route,
  pass: Pass,
}

pub fn Tracer.new(
  function: Function,
  traced: Loop,
  liveness: Liveness,
  entry: RegisterRanges,
  inner: Inner,
  route: Route = Route {},
) -> Tracer {
  require not traced.is_tangled

  pass = Pass {
    header: traced.header,
    graph: Graph.new(function.width),
    written: traced.written_registers(function),
  }

  Tracer { function, traced, inside: Set.of(traced.blocks), liveness, entry, inner, route, pass }
}

// Follows a pass from the header back to the header.
pub fn Tracer.as_written(take self) -> Pass {
  var tracer = self, first = State { values: Map() }
  header = tracer.traced.header
  tracer.carry(edit first, tracer.liveness.at(header))
  last = tracer.walk(first, tracer.traced.blocks, header)
  tracer.pass.finish(last)
  tracer.pass
}

// Follows a pass as if the loop's only test, which ends every pass, began it instead. Since there
// may then be no pass, each register that has a value at that test is carried from the start.
pub fn Tracer.tested_first(take self, way_out: WayOut) -> Pass {
  var tracer = self, first = State { values: Map() }
  bottom = tracer.function.blocks[way_out.from]
  var at_test = copy tracer.liveness.at(way_out.from)
  for instruction in bottom.body {
    if instruction is :assign(target, _) { at_test.add(target) }
  }

  tracer.carry(edit first, tracer.liveness.at(tracer.traced.header))
  tracer.carry(edit first, at_test)
  tracer.add_exit(edit first, way_out)

  position = tracer.traced.blocks.find(way_out.from) else panic("a way out starts in its loop")
  var last = tracer.walk(first, tracer.traced.blocks[..position], way_out.from)
  tracer.follow_body(edit last, bottom.body, is_replacement: false)
  tracer.pass.finish(last)
  tracer.pass
}

// Carries these registers from pass to pass, if the loop writes them. A report lists them in the
// order that they were first carried.
fn Tracer.carry(edit self, edit first: State, registers: Set<Register>) {
  for register in registers.keys().sorted() {
    if not @pass.written.has(register) { continue }
    @pass.inputs[register] = @pass.graph.input(register, @entry.of(:register(register)))
    first.values[register] = @pass.graph.current(register)
  }
}

// Follows every path from the header through these blocks, and returns the state that gets to
// `goal`.
fn Tracer.walk(edit self, take first: State, blocks: [BlockId], goal: BlockId) -> State {
  var waiting = Map<BlockId, State>()
  waiting[@traced.header] = first
  for id in blocks {
    // Nothing leads to the old blocks of an inner loop that has been replaced.
    var state = waiting.swap_remove(id) else continue
    targets = @follow_block(edit state, id)

    // A state that goes back to an inner header is never read: `forget` has allowed for it.
    for target in targets {
      if not @inside.has(target) { continue }
      arriving = state.only(@liveness.at(target))
      waiting[target] = if waiting.get(target) is some(other) {
        @pass.merge(other, arriving)
      } else {
        arriving
      }
    }
  }

  waiting[goal]
}

// Returns the blocks that the pass may go on to.
fn Tracer.follow_block(edit self, edit state: State, id: BlockId) -> List<BlockId> {
  if @inner.guard_at(id, @route) is some(guard) {
    @follow_summary(edit state, guard.summary)
    return [guard.summary.exit]
  }

  block = @function.blocks[id]
  match @inner.loops.get(id) {
    some(:replaced) => {
      @follow_body(edit state, block.body, is_replacement: true)
      return block.ending.targets()
    }
    some(:kept(written)) => @pass.forget(edit state, id, written)
    none => {}
  }

  @follow_body(edit state, block.body, is_replacement: false)
  @follow_ending(edit state, id)
}

fn Tracer.follow_ending(edit self, edit state: State, from: BlockId) -> List<BlockId> {
  if @inner.shortcut_from(from, @route) is some(shortcut) {
    @follow_body(edit state, shortcut.pretest.setup, is_replacement: false)
    @follow_summary(edit state, shortcut.summary)
    return [shortcut.summary.exit]
  }

  ending = @function.blocks[from].ending
  if ending is :branch(test, taken, otherwise) {
    for (to, stay) in [(taken, test.negated()), (otherwise, test)] {
      if not @inside.has(to) { @add_exit(edit state, WayOut { from, to, stay }) }
    }
  }

  ending.targets()
}

fn Tracer.follow_body(edit self, edit state: State, body: [Instruction], is_replacement: Bool) {
  for instruction in body {
    match instruction {
      :print(_) => @pass.effect = :prints
      :assign(target, expression) =>
        state.values[target] = @evaluate(state, expression, is_replacement)
    }
  }
}

// Copies an inner loop's check and results from its own graph, for the values that it's entered
// with.
fn Tracer.follow_summary(edit self, edit state: State, summary: Summary) {
  tested = summary.conditions.flat_map(condition => [condition.left, condition.right])
  var copies = Map<NodeId, NodeId>()
  for id in summary.graph.needed_for(tested + summary.results.values()) {
    copies[id] = match summary.graph.nodes[id] {
      :number(number) => @pass.graph.number(number)
      :input(register) => @read(state, :register(register))
      :binary(op, left, right) if summary.graph.is_made_nonzero(right) =>
        @pass.graph.binary(op, copies[left], copies[right])
      :binary(op, left, right) => @pass.recompute(op, copies[left], copies[right])
      :select(comparison, left, right, yes, no) =>
        @pass.inner_choice(comparison, [left, right, yes, no].map(operand => copies[operand]))
      :current(_) | :unknown(_) => panic("a formula is made only of numbers and inputs")
    }
  }

  for Condition { comparison, left, right } in summary.conditions {
    @pass.inner_checks.push(Condition { comparison, left: copies[left], right: copies[right] })
  }

  // A replacement doesn't write a register that its loop leaves as it was.
  for register, id in summary.results {
    if @pass.written.has(register) { state.values[register] = copies[id] }
  }
}

fn Tracer.read(edit self, state: State, operand: Operand) -> NodeId {
  match operand {
    :number(number) => @pass.graph.number(number)
    :register(register) if @pass.written.has(register) => state.values[register]
    :register(register) => @pass.graph.input(register, @entry.of(operand))
  }
}

fn Tracer.evaluate(
  edit self,
  state: State,
  expression: Expression,
  is_replacement: Bool,
) -> NodeId {
  nodes = expression.operands().map(operand => @read(state, operand))
  match expression {
    :operand(_) => nodes[0]
    :select(test, _, _) if is_replacement => @pass.inner_choice(test.comparison, nodes)
    :select(test, _, _) =>
      @pass.graph.select(test.comparison, nodes[0], nodes[1], nodes[2], nodes[3])
    :binary(op, _, _) if is_replacement => @pass.recompute(op, nodes[0], nodes[1])
    :binary(op, _, _) => @pass.compute(op, nodes[0], nodes[1])
  }
}

fn Tracer.add_exit(edit self, edit state: State, way_out: WayOut) {
  WayOut { from, to, stay } = way_out
  (left, right) = (@read(state, stay.left), @read(state, stay.right))
  previous = replace(edit state.last_exit, @pass.exits.size)
  @pass.exits.push(Exit {
    from,
    to,
    comparison: stay.comparison,
    left,
    right,
    values: state.values,
    previous,
    node_count: @pass.graph.nodes.size,
    check_count: @pass.inner_checks.size,
  })
}

fn Pass.inner_choice(edit self, comparison: Comparison, operands: [NodeId]) -> NodeId {
  id = @graph.select(comparison, operands[0], operands[1], operands[2], operands[3])
  @inner_choices.add(id)
  id
}

fn Pass.compute(edit self, op: Op, left: NodeId, right: NodeId) -> NodeId {
  // If the pass still has no effect, then it had none before, and this operation can't trap.
  claim if @effect is none { old @effect is none }
  claim every words: Words {
    if @effect is none and @graph.allows(words) {
      op.apply(@graph.width, words.of(left), words.of(right)) == words.of(result)
    }
  } by {
    word_is_in_range(old @graph, words, left)
    word_is_in_range(old @graph, words, right)
  }

  if op.can_trap and @graph.ranges[right].has(0) { @effect = @effect else :might_divide_by_zero }
  @graph.binary(op, left, right)
}

// An inner loop's replacement never divides by zero where it stands, so it has no effect. But this
// loop's own replacement also runs when there's no pass, and then the divisor may be 0. The
// quotient doesn't matter there, so it divides by 1.
fn Pass.recompute(edit self, op: Op, left: NodeId, right: NodeId) -> NodeId {
  // The result is the operation's own, or that of dividing by 1 in place of 0.
  claim @effect == old @effect
  claim every words: Words {
    if @graph.allows(words) {
      divisor = if op.can_trap and words.of(right) == 0 { 1 } else { words.of(right) }
      op.apply(@graph.width, words.of(left), divisor) == words.of(result)
    }
  } by {
    word_is_in_range(old @graph, words, right)
  }

  if not op.can_trap or not @graph.ranges[right].has(0) { return @graph.binary(op, left, right) }
  @graph.binary(op, left, @graph.nonzero(right))
}

// Inside an inner loop and after it, nothing is known of the registers that it writes.
fn Pass.forget(edit self, edit state: State, header: BlockId, written: Set<Register>) {
  @has_inner_loop = true
  @inner_starts[header] = state
  for register, edit value in state.values {
    if written.has(register) { value = @graph.unknown() }
  }
}

fn Pass.merge(edit self, first: State, second: State) -> State {
  var values = first.values
  for register, edit value in values {
    if value != second.values[register] { value = @graph.unknown() }
  }

  State { values, last_exit: @common_exit(first.last_exit, second.last_exit) }
}

fn Pass.common_exit(self, first: Size?, second: Size?) -> Size? {
  var a = try first, b = try second
  while a != b {
    if a > b { a = try @exits[a].previous } else { b = try @exits[b].previous }
  }

  a
}

// Takes the state that goes back to the header.
fn Pass.finish(edit self, last: State) {
  @next = last.values
  var passed = last.last_exit
  while passed is some(index) {
    @exits[index].is_on_every_pass = true
    passed = @exits[index].previous
  }
}

// Follows one pass of a loop with symbolic values, down all of its paths at once.
import ./bytecode { BlockId, Expression, Function, Instruction, Operand, Register, Test }
import ./facts { Ranges }
import ./flow { Liveness }
import ./graph { Condition, Graph, NodeId, Words, word_is_in_range }
import ./inner { Inner, Route }
import ./loops { Loop }
import ./summary { Summary }
import ./word { Comparison, Op }

// The values of the live registers that the loop writes.
pub type Values = Map<Register, NodeId>

// A branch that may leave the loop. The loop goes on if `left comparison right`.
pub data Exit {
  from: BlockId,
  to: BlockId,
  comparison: Comparison,
  left: NodeId,
  right: NodeId,
  values: Values,
  previous: Size?,    // The latest exit that every path to this one has passed.
  node_count: Size,   // The nodes from here on are only computed by a pass that goes on.
  check_count: Size,  // Likewise for the inner checks.
  is_on_every_pass: Bool = false,
  is_moved_to_top: Bool = false,  // It's at the bottom, but is taken together with a pretest.
}

pub type Effect = prints | might_divide_by_zero

pub data Pass {
  header: BlockId,
  graph: Graph,
  written: Set<Register>,
  inputs: Values = Map(),  // What's carried into the first pass.
  next: Values = Map(),    // What's carried from this pass to the next.
  exits: List<Exit> = [],
  effect: Effect? = none,
  has_inner_loop: Bool = false,
  pretest: Test? = none,  // The test at its bottom, if that was also passed on the way in.
  inner_starts: Map<BlockId, State> = Map(),  // On reaching each inner loop that's kept.
  // The selects in inner loops' arithmetic, such as their counts.
  inner_choices: Set<NodeId> = Set(),
  inner_checks: List<Condition> = [],  // All the above is only true of a pass in which these hold.
}

// What's true on all the paths to some place in the loop.
pub data State { values: Values, last_exit: Size? = none }

pub fn Pass.new(
  function: Function,
  traced: Loop,
  liveness: Liveness,
  entry: Ranges,
  inner: Inner,
  route: Route = Route {},
) -> Pass {
  require not traced.is_tangled

  var pass = Pass {
    header: traced.header,
    graph: Graph.new(function.width),
    written: traced.written_registers(function),
  }

  var first = State { values: Map() }
  for register in liveness.at(traced.header).keys().sorted() {
    if not pass.written.has(register) { continue }
    pass.inputs[register] = pass.graph.input(register, entry.of(:register(register)))
    first.values[register] = pass.graph.current(register)
  }

  inside = Set.of(traced.blocks)
  var waiting = Map.of_pairs([(traced.header, first)])
  for id in traced.blocks {
    // Nothing leads to the old blocks of an inner loop that has been replaced.
    var state = waiting.swap_remove(id) else continue
    targets: List<BlockId> = if inner.guard_at(id, route) is some(guard) {
      pass.follow_summary(edit state, entry, guard.summary)
      [guard.summary.exit]
    } else {
      block = function.blocks[id]
      if inner.loops.get(id) is some(:kept(written)) { pass.forget(edit state, id, written) }
      pass.follow_body(edit state, entry, block.body, inner.loops.get(id) is some(:replaced))
      match block.ending {
        :branch(_, _, _) if inner.shortcut_from(id, route) is some(shortcut) => {
          pass.follow_body(edit state, entry, shortcut.setup, is_replacement: false)
          pass.follow_summary(edit state, entry, shortcut.summary)
          [shortcut.summary.exit]
        }
        :branch(test, taken, otherwise) => {
          if not inside.has(taken) { pass.add_exit(edit state, entry, test.negated(), id, taken) }
          if not inside.has(otherwise) { pass.add_exit(edit state, entry, test, id, otherwise) }
          [taken, otherwise]
        }
        else => block.ending.targets()
      }
    }

    // A state that goes back to an inner header is never read: `forget` has allowed for it.
    for target in targets {
      if not inside.has(target) { continue }
      arriving = state.only(liveness.at(target))
      waiting[target] = if waiting.get(target) is some(other) {
        pass.merge(other, arriving)
      } else {
        arriving
      }
    }
  }

  pass.finish(waiting[traced.header])
  pass
}

// Turns the pass of a loop whose only test is at its bottom into that of one that's tested first.
// Since that may make no pass, it carries all that's read afterward too.
pub fn Pass.tested_first(take self, entry: Ranges, stay: Test) -> Pass {
  var pass = self, first = State { values: Map() }
  bottom = pass.exits.pop() else panic("a loop with a pretest has one exit")
  pass.next = bottom.values
  for register in bottom.values.keys().sorted() {
    pass.inputs[register] = pass.graph.input(register, entry.of(:register(register)))
    first.values[register] = pass.graph.current(register)
  }

  pass.add_exit(edit first, entry, stay, bottom.from, bottom.to)
  edit top = pass.exits[0]
  (top.node_count, top.check_count) = (0, 0)
  (top.is_on_every_pass, top.is_moved_to_top) = (true, true)
  pass
}

fn State.only(self, live: Set<Register>) -> State {
  State { values: @values.filter((register, _) => live.has(register)), last_exit: @last_exit }
}

fn Pass.follow_body(
  edit self,
  edit state: State,
  entry: Ranges,
  body: [Instruction],
  is_replacement: Bool,
) {
  for instruction in body {
    match instruction {
      :print(_) => @effect = :prints
      :assign(target, expression) =>
        state.values[target] = @evaluate(state, entry, expression, is_replacement)
    }
  }
}

// Copies an inner loop's check and results from its own graph, for the values that it's entered
// with.
fn Pass.follow_summary(edit self, edit state: State, entry: Ranges, summary: Summary) {
  tested = summary.conditions.flat_map(condition => [condition.left, condition.right])
  var copies = Map<NodeId, NodeId>()
  for id in summary.graph.needed_for(tested + summary.results.values()) {
    copies[id] = match summary.graph.nodes[id] {
      :number(number) => @graph.number(number)
      :input(register) => @read(state, entry, :register(register))
      :binary(op, left, right) if summary.graph.is_made_nonzero(right) =>
        @graph.binary(op, copies[left], copies[right])
      :binary(op, left, right) => @recompute(op, copies[left], copies[right])
      :select(comparison, left, right, yes, no) =>
        @inner_choice(comparison, [left, right, yes, no].map(operand => copies[operand]))
      :current(_) | :unknown(_) => panic("a formula is made only of numbers and inputs")
    }
  }

  for Condition { comparison, left, right } in summary.conditions {
    @inner_checks.push(Condition { comparison, left: copies[left], right: copies[right] })
  }

  // A replacement doesn't write a register that its loop leaves as it was.
  for register, id in summary.results {
    if @written.has(register) { state.values[register] = copies[id] }
  }
}

fn Pass.read(edit self, state: State, entry: Ranges, operand: Operand) -> NodeId {
  match operand {
    :number(number) => @graph.number(number)
    :register(register) if @written.has(register) => state.values[register]
    :register(register) => @graph.input(register, entry.of(operand))
  }
}

fn Pass.evaluate(
  edit self,
  state: State,
  entry: Ranges,
  expression: Expression,
  is_replacement: Bool,
) -> NodeId {
  nodes = expression.operands().map(operand => @read(state, entry, operand))
  match expression {
    :operand(_) => nodes[0]
    :select(test, _, _) if is_replacement => @inner_choice(test.comparison, nodes)
    :select(test, _, _) => @graph.select(test.comparison, nodes[0], nodes[1], nodes[2], nodes[3])
    :binary(op, _, _) if is_replacement => @recompute(op, nodes[0], nodes[1])
    :binary(op, _, _) => @compute(op, nodes[0], nodes[1])
  }
}

fn Pass.inner_choice(edit self, comparison: Comparison, operands: [NodeId]) -> NodeId {
  id = @graph.select(comparison, operands[0], operands[1], operands[2], operands[3])
  @inner_choices.add(id)
  id
}

fn Pass.compute(edit self, op: Op, left: NodeId, right: NodeId) -> NodeId {
  // If the pass still has no effect, then it had none before, and this operation can't trap.
  claim if @effect is none { old @effect is none }
  claim every words: Words {
    if @effect is none and @graph.allows(words) {
      op.apply(@graph.width, words.of(left), words.of(right)) == words.of(result)
    }
  } by {
    word_is_in_range(old @graph, words, left)
    word_is_in_range(old @graph, words, right)
  }

  if op.can_trap and @graph.ranges[right].has(0) { @effect = @effect else :might_divide_by_zero }
  @graph.binary(op, left, right)
}

// An inner loop's replacement never divides by zero where it stands, so it has no effect. But this
// loop's own replacement also runs when there's no pass, and then the divisor may be 0. The
// quotient doesn't matter there, so it divides by 1.
fn Pass.recompute(edit self, op: Op, left: NodeId, right: NodeId) -> NodeId {
  // The result is the operation's own, or that of dividing by 1 in place of 0.
  claim @effect == old @effect
  claim every words: Words {
    if @graph.allows(words) {
      divisor = if op.can_trap and words.of(right) == 0 { 1 } else { words.of(right) }
      op.apply(@graph.width, words.of(left), divisor) == words.of(result)
    }
  } by {
    word_is_in_range(old @graph, words, right)
  }

  if not op.can_trap or not @graph.ranges[right].has(0) { return @graph.binary(op, left, right) }
  @graph.binary(op, left, @graph.nonzero(right))
}

// Inside an inner loop and after it, nothing is known of the registers that it writes.
fn Pass.forget(edit self, edit state: State, header: BlockId, written: Set<Register>) {
  @has_inner_loop = true
  @inner_starts[header] = state
  for register, edit value in state.values {
    if written.has(register) { value = @graph.unknown() }
  }
}

fn Pass.add_exit(
  edit self,
  edit state: State,
  entry: Ranges,
  stay: Test,
  from: BlockId,
  to: BlockId,
) {
  (left, right) = (@read(state, entry, stay.left), @read(state, entry, stay.right))
  previous = replace(edit state.last_exit, @exits.size)
  @exits.push(Exit {
    from,
    to,
    comparison: stay.comparison,
    left,
    right,
    values: state.values,
    previous,
    node_count: @graph.nodes.size,
    check_count: @inner_checks.size,
  })
}

fn Pass.merge(edit self, first: State, second: State) -> State {
  var values = first.values
  for register, edit value in values {
    if value != second.values[register] { value = @graph.unknown() }
  }

  State { values, last_exit: @common_exit(first.last_exit, second.last_exit) }
}

fn Pass.common_exit(self, first: Size?, second: Size?) -> Size? {
  var a = try first, b = try second
  while a != b {
    if a > b { a = try @exits[a].previous } else { b = try @exits[b].previous }
  }

  a
}

// Takes the state that goes back to the header.
fn Pass.finish(edit self, last: State) {
  @next = last.values
  var passed = last.last_exit
  while passed is some(index) {
    @exits[index].is_on_every_pass = true
    passed = @exits[index].previous
  }
}

// Symbolic words. Equal expressions share one node, and each is simplified as it's made. A node's
// operands always come before it, so a pass over a graph is a loop and never a deep recursion.
import ./bytecode { Register }
import ./range { Range }
import ./word { Comparison, Op, Width }

pub type NodeId = Size

pub type Node =
  | number(Int)
  | input(Register)    // A register's value when the loop is entered.
  | current(Register)  // Its value at the start of some pass.
  | unknown(NodeId)    // A value that depends on the path taken. It holds its own id, to be unique.
  | binary(Op, NodeId, NodeId)
  | select(Comparison, NodeId, NodeId, NodeId, NodeId)

pub type Graph {
  pub readonly width: Width,
  pub readonly nodes: List<Node> = [],
  pub readonly ranges: List<Range> = [],
  ids: Map<Node, NodeId> = Map(),
}

pub fn Graph.new(width: Width) -> Graph { Graph { width } }

pub fn Node.operands(self) -> List<NodeId> {
  match self {
    :number(_) | :input(_) | :current(_) | :unknown(_) => []
    :binary(_, left, right) => [left, right]
    :select(_, left, right, yes, no) => [left, right, yes, no]
  }
}

pub fn Graph.constant(self, id: NodeId) -> Int? { @ranges[id].constant() }

// A node whose range has just one word becomes that number, which is how constants are folded.
fn Graph.intern(edit self, node: Node, range: Range) -> NodeId {
  if node is not :number(_) and range.constant() is some(word) { return @number(word) }
  if @ids.get(node) is some(id) { return id }
  @ids[node] = @nodes.size
  @nodes.push(node)
  @ranges.push(range)
  @nodes.size - 1
}

pub fn Graph.number(edit self, number: Int) -> NodeId {
  word = @width.wrap(number)
  @intern(:number(word), Range.exactly(word))
}

pub fn Graph.input(edit self, register: Register, range: Range) -> NodeId {
  @intern(:input(register), range)
}

pub fn Graph.current(edit self, register: Register) -> NodeId {
  @intern(:current(register), Range.full(@width))
}

pub fn Graph.unknown(edit self) -> NodeId { @intern(:unknown(@nodes.size), Range.full(@width)) }

pub fn Graph.binary(edit self, op: Op, left: NodeId, right: NodeId) -> NodeId {
  if @simplified(op, left, right) is some(id) { return id }
  @intern(:binary(op, left, right), range.apply(op, @width, @ranges[left], @ranges[right]))
}

pub fn Graph.with_number(edit self, op: Op, left: NodeId, number: Int) -> NodeId {
  @binary(op, left, @number(number))
}

pub fn Graph.negative(edit self, id: NodeId) -> NodeId { @binary(:sub, @number(0), id) }

fn Graph.simplified(edit self, op: Op, left: NodeId, right: NodeId) -> NodeId? {
  if @constant(right) is some(number) { return @simplified_with_number(op, left, number) }
  match (op, @nodes[right]) {
    (:add | :mul, _) if @constant(left) is not none => @binary(op, right, left)
    (:add, :binary(:sub, zero, subtracted)) if @constant(zero) == 0 =>
      @binary(:sub, left, subtracted)
    (:sub, :binary(:sub, zero, added)) if @constant(zero) == 0 => @binary(:add, left, added)
    (:sub, _) if left == right => @number(0)
    else => none
  }
}

fn Graph.simplified_with_number(edit self, op: Op, left: NodeId, number: Int) -> NodeId? {
  match (op, number) {
    (:add | :shr, 0) | (:mul | :udiv, 1) | (:bit_and, -1) => return left
    (:mul, -1) => return @negative(left)
    (:sub, _) => return @with_number(:add, left, 0 -% number)
    (:shl, _) => return @with_number(:mul, left, 1 <<% number.floor_mod(@width.bits))
    else => {}
  }

  // (x + 2) + 3 is x + 5, and likewise for products.
  :binary(inner_op, inner, right) = @nodes[left] else return none
  if inner_op != op or op is not :add | :mul { return none }
  combined = try op.apply(@width, try @constant(right), number)
  @with_number(op, inner, combined)
}

// Returns the answer to a comparison, if the ranges settle it.
pub fn Graph.decide(self, comparison: Comparison, left: NodeId, right: NodeId) -> Bool? {
  if left == right { return comparison.holds(0, 0) }
  range.decide(comparison, @ranges[left], @ranges[right])
}

pub fn Graph.select(
  edit self,
  comparison: Comparison,
  left: NodeId,
  right: NodeId,
  yes: NodeId,
  no: NodeId,
) -> NodeId {
  if yes == no { return yes }
  if @decide(comparison, left, right) is some(holds) {
    return if holds { yes } else { no }
  }

  @intern(:select(comparison, left, right, yes, no), @ranges[yes].join(@ranges[no]))
}

// Lists the nodes that it takes to compute the roots, with operands first.
pub fn Graph.needed_for(self, roots: [NodeId]) -> List<NodeId> {
  var needed = Set.of(roots)
  for id in reverse 0..@nodes.size {
    if needed.has(id) { needed.extend(@nodes[id].operands()) }
  }

  needed.keys().sorted()
}

// Symbolic words. Equal expressions share one node, and each is simplified as it's made. A node's
// operands always come before it, so a pass over a graph is a loop and never a deep recursion.
part proofs/graph

import ./bytecode { Register }
import ./doubling { is_doubling }
import ./range { Range }
import ./word { Comparison, Op, Width }

pub type NodeId = Size

pub type Node =
  | number(Int)
  | input(Register)    // A register's value when the loop is entered.
  | current(Register)  // Its value at the start of some pass.
  | unknown(NodeId)    // A value that depends on the path taken. It holds its own id, to be unique.
  | binary(Op, NodeId, NodeId)
  | select(Comparison, NodeId, NodeId, NodeId, NodeId)

pub data Condition { comparison: Comparison, left: NodeId, right: NodeId }

pub type Graph {
  pub readonly width: Width,
  pub readonly nodes: List<Node> = [],
  pub readonly ranges: List<Range> = [],
  ids: Map<Node, NodeId> = Map(),
}
  claim @ranges.size == @nodes.size
  claim every node, id in @ids { id < @nodes.size and @nodes[id] == node }
  claim every id, node in @nodes { node.is_built_below(id) }
  // If the leaves are in their ranges, so is every node.
  claim ranges_hold(@width, @nodes, @ranges)

// For claims: a word for each node. The claims here and in the modules that build on this one are
// about every such list that a graph allows, and so about every run of a loop.
pub data Words { by_node: List<Int> }

pub spec fn Words.of(self, id: Int) -> Int { @by_node.get(id) else 0 }

// A leaf isn't computed from anything, so it may be any word in its range.
spec fn Node.is_leaf(self) -> Bool { self is :input(_) | :current(_) | :unknown(_) }

spec fn Node.is_built_below(self, id: Int) -> Bool {
  match self {
    :binary(_, left, right) => left < id and right < id
    :select(_, left, right, yes, no) => left < id and right < id and yes < id and no < id
    else => true
  }
}

// What the machine would compute for a node that isn't a leaf.
spec fn Node.computed(self, width: Width, words: Words) -> Int {
  match self {
    :number(number) => number
    :binary(op, left, right) => width.word_for(op.exact(width, words.of(left), words.of(right)))
    :select(comparison, left, right, yes, no) => {
      words.of(if comparison.holds(words.of(left), words.of(right)) { yes } else { no })
    }
    else => 0
  }
}

spec fn is_within(width: Width, range: Range, word: Int) -> Bool {
  width.min <= word <= width.max and range.has(word)
}

spec fn is_allowed(width: Width, nodes: [Node], ranges: [Range], words: Words) -> Bool {
  opaque

  nodes.size == ranges.size and every id, node in nodes {
    if node.is_leaf() {
      is_within(width, ranges[id], words.of(id))
    } else {
      words.of(id) == node.computed(width, words)
    }
  }
}

spec fn ranges_hold(width: Width, nodes: [Node], ranges: [Range]) -> Bool {
  opaque

  every words: Words {
    if is_allowed(width, nodes, ranges, words) {
      every id, range in ranges { is_within(width, range, words.of(id)) }
    }
  }
}

// Each leaf has a word in its range, and each other node has what the machine would compute.
pub spec fn Graph.allows(self, words: Words) -> Bool { is_allowed(@width, @nodes, @ranges, words) }

// Nodes have only been added, and none is a leaf, so no input has been ruled out.
pub spec fn Graph.extends(self, earlier: Graph) -> Bool {
  opaque

  claim if result {
    @width == earlier.width and @nodes.size >= earlier.nodes.size
  }

  claim every words: Words {
    if result and @allows(words) { earlier.allows(words) }
  } by {
    unfold is_allowed(@width, @nodes, @ranges, words)
    unfold is_allowed(earlier.width, earlier.nodes, earlier.ranges, words)
  }

  @width == earlier.width
    and earlier.nodes.is_prefix_of(@nodes)
    and earlier.ranges.is_prefix_of(@ranges)
    and every id in earlier.nodes.size..@nodes.size { not @nodes[id].is_leaf() }
}

pub fn Graph.new(width: Width) -> Graph { Graph { width } }

pub fn Node.operands(self) -> List<NodeId> {
  match self {
    :number(_) | :input(_) | :current(_) | :unknown(_) => []
    :binary(_, left, right) => [left, right]
    :select(_, left, right, yes, no) => [left, right, yes, no]
  }
}

pub fn Graph.constant(self, id: NodeId) -> Int? {
  claim id < @nodes.size
  claim every words: Words {
    if @allows(words) and result is some(word) { words.of(id) == word and @width.has(word) }
  }

  @ranges[id].constant()
}

// A node whose range has just one word becomes that number, which is how constants are folded.
fn Graph.intern(edit self, node: Node, range: Range) -> NodeId {
  proved require node.is_built_below(@nodes.size)
  proved require every words: Words {
    if @allows(words) and not node.is_leaf() {
      is_within(@width, range, node.computed(@width, words))
    }
  }

  claim result < @nodes.size
  claim if not node.is_leaf() { @extends(old self) }
  claim every words: Words {
    if @allows(words) {
      if not node.is_leaf() { words.of(result) == node.computed(@width, words) }
    }
  }

  if node is not :number(_) and range.constant() is some(word) { return @number(word) }
  if @ids.get(node) is some(id) { return id }
  @ids[node] = @nodes.size
  @nodes.push(node)
  @ranges.push(range)
  @nodes.size - 1
}

pub fn Graph.number(edit self, number: Int) -> NodeId {
  claim @extends(old self) and result < @nodes.size
  claim every words: Words {
    if @allows(words) { words.of(result) == @width.word_for(number) }
  }

  word = @width.wrap(number)
  @intern(:number(word), Range.exactly(word))
}

pub fn Graph.input(edit self, register: Register, range: Range) -> NodeId {
  @intern(:input(register), range)
}

pub fn Graph.current(edit self, register: Register) -> NodeId {
  @intern(:current(register), Range.full(@width))
}

pub fn Graph.unknown(edit self) -> NodeId { @intern(:unknown(@nodes.size), Range.full(@width)) }

pub fn Graph.binary(edit self, op: Op, left: NodeId, right: NodeId) -> NodeId {
  require left < @nodes.size, right < @nodes.size

  // However it's simplified, the node has the operation's result.
  claim @extends(old self) and result < @nodes.size
  claim every words: Words {
    if @allows(words) {
      words.of(result) == @width.word_for(op.exact(@width, words.of(left), words.of(right)))
    }
  }

  if @simplified(op, left, right) is some(id) { return id }
  @intern(:binary(op, left, right), binary_range(op, @width, left, right, @ranges))
}

// The range of an operation on two nodes, given a range for each node.
pub fn binary_range(op: Op, width: Width, left: NodeId, right: NodeId, ranges: [Range]) -> Range {
  if is_doubling(op, left, right) { return range.doubled(width, ranges[left]) }
  range.apply(op, width, ranges[left], ranges[right])
}

pub fn Graph.with_number(edit self, op: Op, left: NodeId, number: Int) -> NodeId {
  require left < @nodes.size
  claim @extends(old self) and result < @nodes.size
  claim every words: Words {
    if @allows(words) {
      words.of(result) == @width.word_for(op.exact(@width, words.of(left), @width.word_for(number)))
    }
  }

  @binary(op, left, @number(number))
}

pub fn Graph.negative(edit self, id: NodeId) -> NodeId {
  require id < @nodes.size
  claim @extends(old self) and result < @nodes.size
  claim every words: Words {
    if @allows(words) { words.of(result) == @width.word_for(-words.of(id)) }
  }

  @binary(:sub, @number(0), id)
}

fn Graph.simplified(edit self, op: Op, left: NodeId, right: NodeId) -> NodeId? {
  require left < @nodes.size, right < @nodes.size
  claim @extends(old self)
  claim if result is some(id) { id < @nodes.size }
  claim every words: Words {
    if @allows(words) and result is some(id) {
      words.of(id) == @width.word_for(op.exact(@width, words.of(left), words.of(right)))
    }
  }

  if @constant(right) is some(number) { return @simplified_with_number(op, left, number) }
  match (op, @nodes[right]) {
    (:add | :mul, _) if @constant(left) is not none => @binary(op, right, left)
    (:add, :binary(:sub, zero, subtracted)) if @constant(zero) == 0 =>
      @binary(:sub, left, subtracted)
    (:sub, :binary(:sub, zero, added)) if @constant(zero) == 0 => @binary(:add, left, added)
    (:sub, _) if left == right => @number(0)
    else => none
  }
}

fn Graph.simplified_with_number(edit self, op: Op, left: NodeId, number: Int) -> NodeId? {
  require left < @nodes.size
  claim @extends(old self)
  claim if result is some(id) { id < @nodes.size }
  claim every words: Words {
    if @allows(words) and @width.has(number) and result is some(id) {
      words.of(id) == @width.word_for(op.exact(@width, words.of(left), number))
    }
  } by {
    word_is_in_range(old self, words, left)
    word.machine_arithmetic_wraps(@width, 1, number)
    word.product_wraps(@width, words.of(left), 1 << number.floor_mod(@width.bits))
    if (old self).nodes[left] is :binary(_, inner, right) {
      word.regroups(@width, words.of(inner), words.of(right), number)
    }
  }

  match (op, number) {
    (:add | :shr, 0) | (:mul | :udiv, 1) | (:bit_and, -1) => return left
    (:mul, -1) => return @negative(left)
    (:sub, _) => return @with_number(:add, left, 0 -% number)
    (:shl, _) => return @with_number(:mul, left, 1 <<% number.floor_mod(@width.bits))
    else => {}
  }

  // (x + 2) + 3 is x + 5, and likewise for products.
  :binary(inner_op, inner, right) = @nodes[left] else return none
  if inner_op != op or op is not :add | :mul { return none }
  combined = try op.apply(@width, try @constant(right), number)
  @with_number(op, inner, combined)
}

// Returns the answer to a comparison, if the ranges settle it.
pub fn Graph.decide(self, comparison: Comparison, left: NodeId, right: NodeId) -> Bool? {
  require left < @nodes.size, right < @nodes.size
  claim every words: Words {
    if @allows(words) and result is some(answer) {
      answer == comparison.holds(words.of(left), words.of(right))
    }
  } by {
    range.decision_holds(comparison, @ranges[left], @ranges[right], words.of(left), words.of(right))
  }

  if left == right { return comparison.holds(0, 0) }
  range.decide(comparison, @ranges[left], @ranges[right])
}

// Whether a condition compares two numbers and is false, as `127 <= 126` does.
pub fn Graph.is_plainly_false(self, condition: Condition) -> Bool {
  claim every words: Words {
    if @allows(words) and result {
      not condition.comparison.holds(words.of(condition.left), words.of(condition.right))
    }
  }

  @constant(condition.left) is some(left)
    and @constant(condition.right) is some(right)
    and not condition.comparison.holds(left, right)
}

pub fn Graph.select(
  edit self,
  comparison: Comparison,
  left: NodeId,
  right: NodeId,
  yes: NodeId,
  no: NodeId,
) -> NodeId {
  require left < @nodes.size, right < @nodes.size, yes < @nodes.size, no < @nodes.size
  claim @extends(old self) and result < @nodes.size
  claim every words: Words {
    if @allows(words) {
      words.of(result)
        == words.of(if comparison.holds(words.of(left), words.of(right)) { yes } else { no })
    }
  }

  if yes == no { return yes }
  if @decide(comparison, left, right) is some(holds) {
    return if holds { yes } else { no }
  }

  proof words_are_in_ranges(self, yes)
  @intern(:select(comparison, left, right, yes, no), @ranges[yes].join(@ranges[no]))
}

// The same word, but 1 in place of 0, so that it's safe to divide by.
pub fn Graph.nonzero(edit self, id: NodeId) -> NodeId {
  require id < @nodes.size
  claim @extends(old self) and result < @nodes.size
  claim every words: Words {
    if @allows(words) {
      words.of(result) == if words.of(id) == 0 { 1 } else { words.of(id) }
    }
  }

  @select(:eq, id, @number(0), @number(1), id)
}

// Whether a node has the shape that `nonzero` gives it, which its range may not show.
pub fn Graph.is_made_nonzero(self, id: NodeId) -> Bool {
  claim every words: Words {
    if @allows(words) and result { words.of(id) != 0 }
  }

  :select(:eq, word, zero, one, same) = @nodes[id] else return false
  word == same and @nodes[zero] == :number(0) and @nodes[one] == :number(1)
}

// Lists the nodes that it takes to compute the roots, with operands first.
pub fn Graph.needed_for(self, roots: [NodeId]) -> List<NodeId> {
  var needed = Set.of(roots)
  for id in reverse 0..@nodes.size {
    if needed.has(id) { needed.extend(@nodes[id].operands()) }
  }

  needed.keys().sorted()
}

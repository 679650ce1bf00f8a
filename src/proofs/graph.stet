// How what's known of a graph's words carries over as the graph grows.
part of graph

pub proof fn extends_itself(graph: Graph) {
  about graph.extends(graph)
  claim graph.extends(graph)
}

pub proof fn extending_is_transitive(first: Graph, second: Graph, third: Graph) {
  about second.extends(first), third.extends(second)
  claim if second.extends(first) and third.extends(second) { third.extends(first) }
}

pub proof fn word_is_in_range(graph: Graph, words: Words, id: NodeId) {
  require graph.allows(words), id < graph.nodes.size
  claim graph.width.has(words.of(id)) and graph.ranges[id].has(words.of(id))
  claim graph.nodes[id].is_leaf() or words.of(id) == graph.nodes[id].computed(graph.width, words)
}

proof fn words_are_in_ranges(graph: Graph, id: NodeId) {
  require id < graph.nodes.size
  claim every words: Words {
    if graph.allows(words) { is_within(graph.width, graph.ranges[id], words.of(id)) }
  }
}

// Adds the words that the machine would compute for the next nodes.
spec fn completed(graph: Graph, leaves: Words, count: Int) -> List<Int> {
  require 0 <= count <= graph.nodes.size
  claim result.size == count and every word in result { Width.i64.min <= word <= Width.i64.max }

  if count == 0 { return [] }
  (before, node) = (completed(graph, leaves, count - 1), graph.nodes[count - 1])
  before + [
    if node.is_leaf() {
      leaves.of(count - 1)
    } else {
      node.computed(graph.width, Words { by_node: before })
    },
  ]
}

spec fn is_completed(graph: Graph, leaves: Words, words: Words, count: Int) -> Bool {
  require 0 <= count <= graph.nodes.size

  every id in 0..count {
    node = graph.nodes[id]
    words.of(id) == if node.is_leaf() { leaves.of(id) } else { node.computed(graph.width, words) }
  }
}

proof fn completes(graph: Graph, leaves: Words, count: Int) {
  require 0 <= count <= graph.nodes.size
  decreases count
  claim is_completed(graph, leaves, Words { by_node: completed(graph, leaves, count) }, count)

  if count > 0 { completes(graph, leaves, count - 1) }
}

// The claims about what a graph allows leave no run out: its leaves may be any words in their
// ranges.
pub proof fn any_leaves_are_allowed(graph: Graph, leaves: Words) {
  require every id, node in graph.nodes {
    if node.is_leaf() { is_within(graph.width, graph.ranges[id], leaves.of(id)) }
  }

  spec words = Words { by_node: completed(graph, leaves, graph.nodes.size) }
  claim graph.allows(words)
  claim every id, node in graph.nodes {
    if node.is_leaf() { words.of(id) == leaves.of(id) }
  }

  completes(graph, leaves, graph.nodes.size)
}

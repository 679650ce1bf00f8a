// How what's known of a graph's words carries over as the graph grows.
part of graph

pub proof fn extends_itself(graph: Graph) {
  about graph.extends(graph)
  claim graph.extends(graph) by { unfold graph.extends(graph) }
}

pub proof fn extending_is_transitive(first: Graph, second: Graph, third: Graph) {
  about second.extends(first), third.extends(second)
  claim if second.extends(first) and third.extends(second) { third.extends(first) } by {
    unfold second.extends(first)
    unfold third.extends(second)
    unfold third.extends(first)
  }
}

pub proof fn earlier_range_stays(earlier: Graph, later: Graph, id: NodeId) {
  require later.extends(earlier), id < earlier.nodes.size
  claim later.ranges[id] == earlier.ranges[id] and later.nodes[id] == earlier.nodes[id]

  unfold later.extends(earlier)
}

pub proof fn word_is_in_range(graph: Graph, words: Words, id: NodeId) {
  require graph.allows(words), id < graph.nodes.size
  claim graph.width.has(words.of(id)) and graph.ranges[id].has(words.of(id))
  claim graph.nodes[id].is_leaf() or words.of(id) == graph.nodes[id].computed(graph.width, words)

  unfold ranges_hold(graph.width, graph.nodes, graph.ranges)
  unfold is_allowed(graph.width, graph.nodes, graph.ranges, words)
}

proof fn words_are_in_ranges(graph: Graph, id: NodeId) {
  require id < graph.nodes.size
  claim every words: Words {
    if graph.allows(words) { is_within(graph.width, graph.ranges[id], words.of(id)) }
  } by {
    word_is_in_range(graph, words, id)
  }
}

proof fn adding_keeps_ranges(graph: Graph, node: Node, range: Range) {
  require every words: Words {
    if graph.allows(words) and not node.is_leaf() {
      is_within(graph.width, range, node.computed(graph.width, words))
    }
  }

  spec nodes = graph.nodes + [node]
  spec ranges = graph.ranges + [range]
  claim ranges_hold(graph.width, nodes, ranges)

  prove every words: Words {
    if is_allowed(graph.width, nodes, ranges, words) {
      every id, known in ranges { is_within(graph.width, known, words.of(id)) }
    }
  } by {
    unfold is_allowed(graph.width, nodes, ranges, words)
    unfold is_allowed(graph.width, graph.nodes, graph.ranges, words)
    unfold ranges_hold(graph.width, graph.nodes, graph.ranges)
    prove graph.allows(words)
  }

  unfold ranges_hold(graph.width, nodes, ranges)
}

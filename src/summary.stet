// What a whole loop does, in terms of the values that it's entered with.
import ./bytecode { BlockId, Register }
import ./graph { Condition, Graph, NodeId }

// If all the conditions hold on entry to the loop, it leaves these results and goes to `exit`.
// There are no conditions if it always does.
pub data Summary {
  graph: Graph,
  conditions: List<Condition>,
  results: Map<Register, NodeId>,
  exit: BlockId,
}

pub fn Summary.needs_check(self) -> Bool { not @conditions.is_empty() }

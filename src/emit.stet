// Turns nodes of a graph back into straight-line instructions.
import ./bytecode { Expression, Function, Instruction, Operand, Register, Test }
import ./graph { Condition, Graph, NodeId }

// A function's temporary registers. None outlives its replacement, so all the replacements share
// them.
pub type Scratch { registers: List<Register> = [], names: Set<Text>, used: Size = 0 }

pub fn Scratch.new(function: Function) -> Scratch { Scratch { names: Set.of(function.registers) } }

fn Scratch.next(edit self, edit function: Function) -> Register {
  if @used == @registers.size {
    var name = "t{@used + 1}"
    while not @names.add(name) { name.add("_") }
    @registers.push(function.registers.size)
    function.registers.push(name)
  }

  @used += 1
  @registers[@used - 1]
}

// Returns code that gives each register its result, as if all at once. No register is written
// while the value that it had on entry is still needed.
pub fn assignments(
  edit function: Function,
  edit scratch: Scratch,
  graph: Graph,
  results: Map<Register, NodeId>,
) -> List<Instruction> {
  changes = results.filter((register, id) => graph.nodes[id] != :input(register))
  var (code, places) = compute(edit function, edit scratch, graph, changes.values(), changes)
  for register, id in changes {
    if places[id] != :register(register) { code.push(:assign(register, :operand(places[id]))) }
  }

  code
}

// Returns code that writes only temporary registers, and a test to follow it for each condition.
pub fn tests(
  edit function: Function,
  edit scratch: Scratch,
  graph: Graph,
  conditions: [Condition],
) -> (List<Instruction>, List<Test>) {
  roots = conditions.flat_map(condition => [condition.left, condition.right])
  (code, places) = compute(edit function, edit scratch, graph, roots, Map())
  (
    code,
    conditions.map(each => {
      Test { comparison: each.comparison, left: places[each.left], right: places[each.right] }
    }),
  )
}

// Returns code that computes the roots, and where it leaves each. It may make some of the changes.
fn compute(
  edit function: Function,
  edit scratch: Scratch,
  graph: Graph,
  roots: [NodeId],
  changes: Map<Register, NodeId>,
) -> (List<Instruction>, Map<NodeId, Operand>) {
  needed = graph.needed_for(roots)
  last_reads = last_reads_of_inputs(graph, needed)
  owners = Map.of_pairs(changes.map((register, id) => (id, register)))

  scratch.used = 0
  var code = List<Instruction>(), places = Map<NodeId, Operand>()
  for id in needed {
    match graph.nodes[id] {
      :number(number) => places[id] = :number(number)
      :input(register) if not (owners.has(id) and changes.has(register)) => {
        places[id] = :register(register)
      }
      else => {
        // A result goes straight to its register, if nothing later reads what that held.
        target = match owners.get(id) {
          some(owner) if (last_reads.get(owner) else 0) <= id => owner
          else => scratch.next(edit function)
        }

        code.push(:assign(target, expression_for(graph, id, places)))
        places[id] = :register(target)
      }
    }
  }

  (code, places)
}

// The last node that reads each register's input. An input's own node may copy it.
fn last_reads_of_inputs(graph: Graph, needed: [NodeId]) -> Map<Register, NodeId> {
  var last_reads = Map<Register, NodeId>()
  for id in needed {
    for source in graph.nodes[id].operands() + [id] {
      if graph.nodes[source] is :input(register) { last_reads[register] = id }
    }
  }

  last_reads
}

fn expression_for(graph: Graph, id: NodeId, places: Map<NodeId, Operand>) -> Expression {
  match graph.nodes[id] {
    :number(number) => :operand(:number(number))
    :input(register) => :operand(:register(register))
    :binary(op, left, right) => :binary(op, places[left], places[right])
    :select(comparison, left, right, yes, no) => {
      :select(
        Test { comparison, left: places[left], right: places[right] },
        places[yes],
        places[no],
      )
    }
    :current(_) | :unknown(_) => panic("a formula is made only of numbers and inputs")
  }
}

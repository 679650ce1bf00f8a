// A function of the bytecode, held as basic blocks. README.md describes the instructions.
import ./word { Comparison, Op, Width }

pub type Register = Size  // A position in Function.registers.
pub type BlockId = Size   // A position in Function.blocks.

pub type Operand = register(Register) | number(Int)

pub data Test { comparison: Comparison, left: Operand, right: Operand }

pub type Expression =
  | operand(Operand)
  | binary(Op, Operand, Operand)
  | select(Test, Operand, Operand)

pub type Instruction = assign(Register, Expression) | print(Operand)

pub type Ending =
  | jump(BlockId)
  | branch(Test, taken: BlockId, otherwise: BlockId)
  | ret(List<Operand>)

pub data Block { label: Text?, line: Int, body: List<Instruction>, ending: Ending }

// The parameters are the first registers. A call starts at block 0, which nothing jumps to. A
// branch that isn't taken goes to the block after its own.
pub data Function {
  name: Text,
  width: Width,
  parameter_count: Size,
  registers: List<Text>,
  blocks: List<Block>,
}

pub fn Ending.targets(self) -> List<BlockId> {
  match self {
    :jump(target) => [target]
    :branch(_, taken, otherwise) => [taken, otherwise]
    :ret(_) => []
  }
}

pub fn Ending.redirected(take self, new_target: fn(BlockId) -> BlockId) -> Ending {
  match take self {
    :jump(target) => :jump(new_target(target))
    :branch(test, taken, otherwise) => :branch(test, new_target(taken), new_target(otherwise))
    :ret(results) => :ret(results)
  }
}

// Keeps just these blocks, in this order.
pub fn Function.arrange(edit self, order: [BlockId]) {
  var new_ids = Map<BlockId, BlockId>()
  for new_id, id in order { new_ids[id] = new_id }
  @blocks = order.map(id => {
    Block { ..@blocks[id], ending: @blocks[id].ending.redirected(target => new_ids[target]) }
  })
}

// Whether a block goes on to the next one, and so needs no instruction for its ending.
pub fn Function.falls_through(self, id: BlockId) -> Bool { @blocks[id].ending == :jump(id + 1) }

pub fn Expression.operands(self) -> List<Operand> {
  match self {
    :operand(operand) => [operand]
    :binary(_, left, right) => [left, right]
    :select(test, yes, no) => [test.left, test.right, yes, no]
  }
}

pub fn Instruction.operands(self) -> List<Operand> {
  match self {
    :assign(_, expression) => expression.operands()
    :print(operand) => [operand]
  }
}

pub fn Ending.operands(self) -> List<Operand> {
  match self {
    :jump(_) => []
    :branch(test, _, _) => [test.left, test.right]
    :ret(results) => results
  }
}

pub fn Test.negated(self) -> Test { Test { ..self, comparison: @comparison.negated() } }

// The same test, with its operands the other way around.
pub fn Test.swapped(self) -> Test {
  Test { comparison: @comparison.swapped(), left: @right, right: @left }
}

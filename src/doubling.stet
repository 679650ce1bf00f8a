// A word that's added to itself is even. Two equal ranges can't show that, so it takes a look at
// the operands.
import ./bytecode { Function, Instruction }
import ./word { Op }

// The operands may be an instruction's or a node's.
pub fn is_doubling<T: Equal>(op: Op, left: T, right: T) -> Bool { op is :add and left == right }

pub fn is_in(function: Function) -> Bool {
  function.blocks.any(block => block.body.any(instruction => doubles(instruction)))
}

fn doubles(instruction: Instruction) -> Bool {
  instruction is :assign(_, :binary(op, left, right)) and is_doubling(op, left, right)
}

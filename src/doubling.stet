// A word that's added to itself is even. Two equal ranges can't show that, so it takes a look at
// the operands.
import ./bytecode { Function, Instruction }
import ./word { Op }

// The operands may be an instruction's or a node's.
pub fn is_doubling<T: Equal>(op: Op, left: T, right: T) -> Bool { op is :add and left == right }

pub fn is_in(function: Function) -> Bool {
  function.blocks.any(block => block.body.any(instruction => as_product(instruction) is not none))
}

// The same function with x * 2 for each x + x, so that ranges alone show it to be even.
pub fn with_products(take function: Function) -> Function {
  var rewritten = function
  for edit block in rewritten.blocks {
    for edit instruction in block.body { instruction = as_product(instruction) else continue }
  }

  rewritten
}

fn as_product(instruction: Instruction) -> Instruction? {
  :assign(target, :binary(op, left, right)) = instruction else return none
  if is_doubling(op, left, right) { :assign(target, :binary(:mul, left, :number(2))) } else { none }
}

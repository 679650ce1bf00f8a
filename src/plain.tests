// A slow and obvious interpreter, for tests. It shares no arithmetic with the program: it works in
// exact numbers, and then brings each result into range.
import ./bytecode { BlockId, Function, Operand, Test }
import ./machine { Outcome }
import ./word { Op }

pub data Behavior { outcome: Outcome, printed: List<Int> }

// Calls `visit` with the registers at the start of each block that it runs.
pub fn run(
  function: Function,
  arguments: [Int],
  max_blocks: Int,
  visit: fn(BlockId, [Int]),
) -> Behavior {
  var registers = copy arguments, printed = List<Int>(), id: BlockId = 0
  registers.grow_to(function.registers.size, 0)
  for _ in 0..max_blocks {
    visit(id, registers)
    for instruction in function.blocks[id].body {
      match instruction {
        :print(operand) => printed.push(value(registers, operand))
        :assign(to, :operand(operand)) => registers[to] = value(registers, operand)
        :assign(to, :select(test, yes, no)) => {
          registers[to] = value(registers, if passes(registers, test) { yes } else { no })
        }
        :assign(to, :binary(op, left, right)) => {
          registers[to] = compute(
            op,
            function.width.bits,
            value(registers, left),
            value(registers, right),
          ) else return Behavior { outcome: :divided_by_zero, printed }
        }
      }
    }

    id = match function.blocks[id].ending {
      :jump(target) => target
      :branch(test, taken, otherwise) => if passes(registers, test) { taken } else { otherwise }
      :ret(results) => {
        return Behavior { outcome: :returned(results.map(r => value(registers, r))), printed }
      }
    }
  }

  Behavior { outcome: :out_of_steps, printed }
}

pub fn behavior(function: Function, arguments: [Int], max_blocks: Int) -> Behavior {
  run(function, arguments, max_blocks, (_, _) => {})
}

fn value(registers: [Int], operand: Operand) -> Int {
  match operand {
    :register(register) => registers[register]
    :number(number) => number
  }
}

fn passes(registers: [Int], test: Test) -> Bool {
  difference = i128(value(registers, test.left)) - value(registers, test.right)
  if difference < 0 { return test.comparison is :ne | :lt | :le }
  if difference > 0 { return test.comparison is :ne | :gt | :ge }
  test.comparison is :eq | :le | :ge
}

pub fn compute(op: Op, bits: Int, left: Int, right: Int) -> Int? {
  if op is :div | :rem | :udiv and right == 0 { return none }
  modulus = i128(1) << bits
  (a, b) = (i128(left), i128(right))
  exact: i128 = match op {
    :add => a + b
    :sub => a - b
    :mul => a * b
    :div => a / b
    :rem => a % b
    :udiv => a.floor_mod(modulus) / b.floor_mod(modulus)
    :bit_and => a & b
    :bit_or => a | b
    :bit_xor => a ^ b
    :shl => a * (i128(1) << right.floor_mod(bits))
    :shr => a.floor_mod(modulus) / (i128(1) << right.floor_mod(bits))
  }

  Int((exact + modulus / 2).floor_mod(modulus) - modulus / 2)
}

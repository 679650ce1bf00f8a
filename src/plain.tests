// A slow and obvious interpreter, for tests. It shares no arithmetic with the program: it works in
// exact numbers, and then brings each result into range.
import ./bytecode { BlockId, Function, Operand, Test }
import ./machine { Outcome }
import ./word { Comparison, Op }

pub data Behavior { outcome: Outcome, printed: List<Int> }

// Calls `visit` with the registers at the start of each block that it runs.
pub fn run(
  function: Function,
  arguments: [Int],
  max_blocks: Int,
  visit: fn(BlockId, [Int]),
) -> Behavior {
  steer(function, arguments, max_blocks, visit, (_, to, edit _registers) => to)
}

// The same, but after each branch, `choose` is told where it leads, and returns where to go.
pub fn steer<E>(
  function: Function,
  arguments: [Int],
  max_blocks: Int,
  visit: fn(BlockId, [Int]),
  choose: fn(BlockId, BlockId, edit List<Int>) -> BlockId fails E,
) -> Behavior {
  var registers = copy arguments, printed = List<Int>(), id: BlockId = 0
  registers.grow_to(function.registers.size, 0)
  for _ in 0..max_blocks {
    visit(id, registers)
    for instruction in function.blocks[id].body {
      match instruction {
        :print(operand) => printed.push(value(registers, operand))
        :assign(to, :operand(operand)) => registers[to] = value(registers, operand)
        :assign(to, :select(test, yes, no)) => {
          registers[to] = value(registers, if passes(registers, test) { yes } else { no })
        }
        :assign(to, :binary(op, left, right)) => {
          registers[to] = compute(
            op,
            function.width.bits,
            value(registers, left),
            value(registers, right),
          ) else return Behavior { outcome: :divided_by_zero, printed }
        }
      }
    }

    id = match function.blocks[id].ending {
      :jump(target) => target
      :branch(test, taken, otherwise) => {
        to = if passes(registers, test) { taken } else { otherwise }
        choose(id, to, edit registers)
      }
      :ret(results) => {
        return Behavior { outcome: :returned(results.map(r => value(registers, r))), printed }
      }
    }
  }

  Behavior { outcome: :out_of_steps, printed }
}

pub fn behavior(function: Function, arguments: [Int], max_blocks: Int) -> Behavior {
  run(function, arguments, max_blocks, (_, _) => {})
}

pub fn value(registers: [Int], operand: Operand) -> Int {
  match operand {
    :register(register) => registers[register]
    :number(number) => number
  }
}

fn passes(registers: [Int], test: Test) -> Bool {
  compare(test.comparison, value(registers, test.left), value(registers, test.right))
}

pub fn compare(comparison: Comparison, left: i128, right: i128) -> Bool {
  if left < right { return comparison is :ne | :lt | :le }
  if left > right { return comparison is :ne | :gt | :ge }
  comparison is :eq | :le | :ge
}

pub fn compute(op: Op, bits: Int, left: Int, right: Int) -> Int? {
  if op is :div | :rem | :udiv and right == 0 { return none }
  modulus = i128(1) << bits
  (a, b) = (i128(left), i128(right))
  exact: i128 = match op {
    :add => a + b
    :sub => a - b
    :mul => a * b
    :div => a / b
    :rem => a % b
    :udiv => a.floor_mod(modulus) / b.floor_mod(modulus)
    :bit_and => a & b
    :bit_or => a | b
    :bit_xor => a ^ b
    :shl => a * (i128(1) << right.floor_mod(bits))
    :shr => a.floor_mod(modulus) / (i128(1) << right.floor_mod(bits))
  }

  wrap(bits, exact)
}

pub fn wrap(bits: Int, exact: i128) -> Int {
  modulus = i128(1) << bits
  Int((exact + modulus / 2).floor_mod(modulus) - modulus / 2)
}

// Returns the low 64 bits of C(n, 0) to C(n, last). They're the coefficients of (1 + x)^n, which is
// found by squaring, so nothing is ever divided.
pub fn binomials(n: u64, last: Size) -> List<Int> {
  if n == 0 { return List.filled_by(last + 1, j => Int(j == 0)) }
  half = binomials(n / 2, last)
  var row = List.filled(last + 1, 0)
  for j in 0..=last {
    for i in 0..=j { row[j] = row[j] +% half[i] *% half[j - i] }
  }

  if n % 2 == 1 {
    for j in reverse 1..=last { row[j] = row[j] +% row[j - 1] }
  }

  row
}

expect binomials(6, 7) == [1, 6, 15, 20, 15, 6, 1, 0]

// Runs a function. Its blocks are first flattened into steps whose operands are all slots in one
// list, constants included, so that the common instructions take a single dispatch.
import ./bytecode { Ending, Function, Instruction, Operand, Test }
import ./word { Comparison, Op }

pub type Outcome = returned(List<Int>) | divided_by_zero | out_of_steps
pub data Run { outcome: Outcome, steps: Int }

type Slot = u32
type Address = u32

type Step =
  | set(Slot, Slot)
  | add(Slot, Slot, Slot)
  | sub(Slot, Slot, Slot)
  | mul(Slot, Slot, Slot)
  | binary(Op, Slot, Slot, Slot)
  | select(Comparison, Slot, Slot, Slot, Slot, Slot)
  | print(Slot)
  | jump(Address)
  | jump_if_equal(Slot, Slot, Address)
  | jump_if_unequal(Slot, Slot, Address)
  | jump_if_less(Slot, Slot, Address)
  | jump_if_at_most(Slot, Slot, Address)
  | ret(first: Slot, count: u32)  // These are positions in Code.results.

type Code { steps: List<Step> = [], slots: List<Int>, results: List<Slot> = [] }

// This many steps take some milliseconds.
const steps_between_pauses = 1 << 20

pub fn carry_on() {}

// Calls `pause` every so often, for whatever can't wait until an endless run has ended.
pub fn run(
  function: Function,
  arguments: [Int],
  max_steps: Int,
  print: fn(Int),
  pause: fn() = carry_on,
) -> Run {
  require arguments.size == function.parameter_count
  require arguments.all(argument => function.width.has(argument))

  width = function.width
  code = Code.new(function)
  var slots = copy code.slots, next: Address = 0
  slots[..arguments.size].copy_from(arguments)
  for first_step in 0..max_steps by steps_between_pauses {
    for done in first_step..first_step + min(steps_between_pauses, max_steps - first_step) {
      step = code.steps[next]
      next += 1
      match step {
        :set(to, from) => slots[to] = slots[from]
        :add(to, a, b) => slots[to] = width.wrap(slots[a] +% slots[b])
        :sub(to, a, b) => slots[to] = width.wrap(slots[a] -% slots[b])
        :mul(to, a, b) => slots[to] = width.wrap(slots[a] *% slots[b])
        :binary(op, to, a, b) => {
          slots[to] = op.apply(width, slots[a], slots[b])
            else return Run { outcome: :divided_by_zero, steps: done + 1 }
        }
        :select(comparison, to, a, b, yes, no) => {
          slots[to] = if comparison.holds(slots[a], slots[b]) { slots[yes] } else { slots[no] }
        }
        :print(from) => print(slots[from])
        :jump(target) => next = target
        :jump_if_equal(a, b, target) => if slots[a] == slots[b] { next = target }
        :jump_if_unequal(a, b, target) => if slots[a] != slots[b] { next = target }
        :jump_if_less(a, b, target) => if slots[a] < slots[b] { next = target }
        :jump_if_at_most(a, b, target) => if slots[a] <= slots[b] { next = target }
        :ret(first, count) => {
          results = code.results[first..first + count].map(slot => slots[slot])
          return Run { outcome: :returned(results), steps: done + 1 }
        }
      }
    }

    pause()
  }

  Run { outcome: :out_of_steps, steps: max_steps }
}

fn Code.new(function: Function) -> Code {
  var addresses = List<Address>(), address: Address = 0
  for id, block in function.blocks {
    addresses.push(address)
    address += Address(block.body.size + Int(not function.falls_through(id)))
  }

  var code = Code { slots: List.filled(function.registers.size, 0) }
  for id, block in function.blocks {
    for instruction in block.body { code.add_instruction(instruction) }
    if not function.falls_through(id) { code.add_ending(block.ending, addresses) }
  }

  code
}

fn Code.slot(edit self, operand: Operand) -> Slot {
  match operand {
    :register(register) => Slot(register)
    :number(number) => {
      @slots.push(number)
      Slot(@slots.size - 1)
    }
  }
}

fn Code.add_instruction(edit self, instruction: Instruction) {
  step: Step = match instruction {
    :print(operand) => :print(@slot(operand))
    :assign(to, :operand(operand)) => :set(Slot(to), @slot(operand))
    :assign(to, :binary(:add, a, b)) => :add(Slot(to), @slot(a), @slot(b))
    :assign(to, :binary(:sub, a, b)) => :sub(Slot(to), @slot(a), @slot(b))
    :assign(to, :binary(:mul, a, b)) => :mul(Slot(to), @slot(a), @slot(b))
    :assign(to, :binary(op, a, b)) => :binary(op, Slot(to), @slot(a), @slot(b))
    :assign(to, :select(Test { comparison, left, right }, yes, no)) => {
      :select(comparison, Slot(to), @slot(left), @slot(right), @slot(yes), @slot(no))
    }
  }

  @steps.push(step)
}

fn Code.add_ending(edit self, ending: Ending, addresses: [Address]) {
  step: Step = match ending {
    :jump(target) => :jump(addresses[target])
    :branch(test, taken, _) => {
      (left, right, target) = (@slot(test.left), @slot(test.right), addresses[taken])
      match test.comparison {
        :eq => :jump_if_equal(left, right, target)
        :ne => :jump_if_unequal(left, right, target)
        :lt => :jump_if_less(left, right, target)
        :le => :jump_if_at_most(left, right, target)
        :gt => :jump_if_less(right, left, target)
        :ge => :jump_if_at_most(right, left, target)
      }
    }
    :ret(operands) => {
      first = Slot(@results.size)
      for operand in operands { @results.push(@slot(operand)) }
      :ret(first, u32(operands.size))
    }
  }

  @steps.push(step)
}

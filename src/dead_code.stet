// Removes what only served the loops that have been replaced.
import ./bytecode { Function }
import ./flow { Flow, Liveness }

pub fn remove(edit function: Function) {
  function.arrange(Flow.new(function).order.sorted())  // This drops what nothing leads to.
  remove_assignments(edit function)
}

// Removes those that nothing reads, such as `set i, 0`. A division stays, since it may trap.
fn remove_assignments(edit function: Function) {
  liveness = Liveness.new(function, Flow.new(function))
  for edit block in function.blocks {
    var live = liveness.before_ending(block.ending)
    backward = block.body.reversed().filter(instruction => {
      is_needed = match instruction {
        :print(_) => true
        :assign(_, :binary(op, _, _)) if op.can_trap => true
        :assign(target, _) => live.has(target)
      }

      if is_needed { flow.step_back(edit live, instruction) }
      is_needed
    })

    block.body = backward.reversed()
  }
}

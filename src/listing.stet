// Writes a function as the text that the parser reads.
import ./bytecode { BlockId, Ending, Function, Instruction, Operand }

pub fn text(function: Function) -> Text {
  parameters = function.registers[..function.parameter_count].join(", ")
  labels = labels_in_use(function)
  var out = "func {function.name}({parameters}) {function.width.name}\n"
  for id, block in function.blocks {
    if labels.get(id) is some(label) { out.add("{label}:\n") }
    for instruction in block.body { out.add("    {instruction_text(function, instruction)}\n") }
    if not function.falls_through(id) {
      out.add("    {ending_text(function, block.ending, labels)}\n")
    }
  }

  out.add("end\n")
  out
}

pub fn comment(text: Str) -> Text {
  text.lines().map(line => if line.is_empty() { ";\n" } else { "; {line}\n" }).join("")
}

// Names each block that's jumped to. One that used to be fallen into may have no label yet.
fn labels_in_use(function: Function) -> Map<BlockId, Text> {
  var labels = Map<BlockId, Text>()
  var taken = Set.of(function.blocks.filter_map(block => block.label))
  for id, block in function.blocks {
    if function.falls_through(id) { continue }
    target = block.ending.targets().first() else continue
    if labels.has(target) { continue }
    labels[target] = function.blocks[target].label else {
      var label = "line_{function.blocks[target].line}"
      while not taken.add(label) { label.add("_") }
      label
    }
  }

  labels
}

fn instruction_text(function: Function, instruction: Instruction) -> Text {
  operands = operands_text(function, instruction.operands())
  :assign(target, expression) = instruction else return "print {operands}"
  mnemonic: Text = match expression {
    :operand(_) => "set"
    :binary(op, _, _) => op.mnemonic
    :select(test, _, _) => "if{test.comparison.name}"
  }

  "{mnemonic} {function.registers[target]}, {operands}"
}

fn ending_text(function: Function, ending: Ending, labels: Map<BlockId, Text>) -> Text {
  operands = operands_text(function, ending.operands())
  match ending {
    :jump(target) => "jump {labels[target]}"
    :branch(test, taken, _) => "j{test.comparison.name} {operands}, {labels[taken]}"
    :ret([]) => "ret"
    :ret(_) => "ret {operands}"
  }
}

fn operands_text(function: Function, operands: [Operand]) -> Text {
  operands.map(operand => operand_text(function, operand)).join(", ")
}

pub fn operand_text(function: Function, operand: Operand) -> Text {
  match operand {
    :register(register) => function.registers[register]
    :number(number) => "{number}"
  }
}

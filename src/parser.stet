// Reads functions from their text.
import ./bytecode {
  Block, BlockId, Ending, Expression, Function, Instruction, Operand, Register, Test,
}
import ./flow
import ./word { Comparison, Op, Width }

pub data SyntaxError { line: Int, message: Text }

// A line without its comment, split after its first word.
type Line { number: Int, word: Str, rest: Str }

// A jump whose label may not have been read yet.
type Jump { from: BlockId, label: Text, line: Int }

type Builder {
  function: Function,
  registers: Map<Text, Register> = Map(),
  labels: Map<Text, BlockId> = Map(),
  jumps: List<Jump> = [],
  is_block_open: Bool = false,  // The last block can take more instructions.
}

const byte_order_mark = "\u{feff}"
const blanks = ascii_set(" \t")
const name_bytes = ascii_set("abcdefghijklmnopqrstuvwxyz0123456789_")

pub fn parse(text: Str) -> List<Function> {
  var functions = List<Function>(), names = Set<Text>()
  lines = split_lines(text)
  var start = 0
  while start < lines.size {
    header = lines[start]
    var builder = Builder.new(header)
    if not names.add(builder.function.name) {
      fail header.error("there's already a function named {builder.function.name}")
    }

    size = lines[start + 1..].find_where(line => line.word == "end" or line.word == "func")
      else fail header.error("this function has no `end`")
    last = lines[start + 1 + size]
    if last.word != "end" { fail header.error("this function has no `end`") }
    for line in lines[start + 1..start + 1 + size] { builder.add_line(line) }
    function = builder.finish(last)
    if flow.unset_register(function) is some(register) {
      fail header.error("{function.registers[register]} might be read before it's set")
    }

    functions.push(function)
    start += size + 2
  }

  if functions.is_empty() { fail SyntaxError { line: 1, message: "expected a function" } }
  functions
}

fn split_lines(text: Str) -> List<Line> {
  var lines = List<Line>()
  for index, line in text.trim_prefix(byte_order_mark).lines() {
    code = line.cut(';').0.trim()
    if code.is_empty() { continue }
    word_size = code.find_in(blanks) else code.size
    lines.push(Line { number: index + 1, word: code[..word_size], rest: code[word_size..].trim() })
  }

  lines
}

fn split_commas(text: Str) -> List<Str> {
  if text.is_blank() { [] } else { text.split(',').map(part => part.trim()) }
}

fn Line.error(self, message: Str) -> SyntaxError { SyntaxError { line: @number, message } }

// Names are in lower case, which leaves the capitals for the formulas' own symbols.
fn Line.name(self, text: Str) -> Text {
  if text.is_empty() or text[0].is_digit() or text.skip(0, name_bytes) < text.size {
    fail @error("expected a name in lower case, but found `{text}`")
  }

  text
}

fn Line.operands(self, count: Int) -> List<Str> {
  operands = split_commas(@rest)
  if operands.size != count {
    fail @error("`{@word}` takes {count.with_noun("operand")}, but has {operands.size}")
  }

  operands
}

fn Builder.new(header: Line) -> Builder {
  expected = header.error("expected a line such as `func name(a, b) i64`")
  if header.word != "func" { fail expected }
  (name, some(rest)) = header.rest.cut('(') else fail expected
  (parameters, some(width_name)) = rest.cut(')') else fail expected
  width = Width.from_name(width_name.trim())
    else fail header.error("expected i8, i16, i32 or i64 after the parameters")

  var builder = Builder {
    function: Function {
      name: header.name(name.trim()),
      width,
      parameter_count: 0,
      registers: [],
      blocks: [],
    },
  }

  for parameter in split_commas(parameters) {
    if builder.registers.has(parameter) {
      fail header.error("two parameters are named {parameter}")
    }

    _ = builder.register(header, parameter)
    builder.function.parameter_count += 1
  }

  builder.start_block(none, header.number)
  builder
}

// A block falls through to the next one until it's given another ending.
fn Builder.start_block(edit self, take label: Text?, line: Int) {
  next = @function.blocks.size + 1
  @function.blocks.push(Block { label, line, body: [], ending: :jump(next) })
  @is_block_open = true
}

fn Builder.end_block(edit self, take ending: Ending) {
  @function.blocks[@function.blocks.size - 1].ending = ending
  @is_block_open = false
}

fn Builder.add_line(edit self, line: Line) {
  if line.word.strip_suffix(":") is some(label) {
    if not line.rest.is_empty() { fail line.error("a label needs a line of its own") }
    if @labels.has(label) { fail line.error("there's already a label named {label}") }
    @labels[line.name(label)] = @function.blocks.size
    @start_block(label, line.number)
    return
  }

  if not @is_block_open { @start_block(none, line.number) }
  block = @function.blocks.size - 1

  // `finish` fills in the targets of the jumps.
  if line.word == "ret" {
    var results = List<Operand>()
    for text in split_commas(line.rest) { results.push(@operand(line, text)) }
    @end_block(:ret(results))
  } else if line.word == "jump" {
    @jumps.push(Jump { from: block, label: line.name(line.operands(1)[0]), line: line.number })
    @end_block(:jump(0))
  } else if comparison_after("j", line.word) is some(comparison) {
    operands = line.operands(3)
    test = @test(line, comparison, operands[0], operands[1])
    @jumps.push(Jump { from: block, label: line.name(operands[2]), line: line.number })
    @end_block(:branch(test, 0, block + 1))
  } else {
    instruction = @instruction(line)
    @function.blocks[block].body.push(instruction)
  }
}

fn comparison_after(prefix: Str, word: Str) -> Comparison? {
  Comparison.from_name(try word.strip_prefix(prefix))
}

fn Builder.instruction(edit self, line: Line) -> Instruction {
  if line.word == "print" { return :print(@operand(line, line.operands(1)[0])) }
  expression = @expression(line)
  :assign(@register(line, line.rest.cut(',').0.trim()), expression)
}

// Reads the operands that follow the target register.
fn Builder.expression(edit self, line: Line) -> Expression {
  if line.word == "set" { return :operand(@operand(line, line.operands(2)[1])) }
  if comparison_after("if", line.word) is some(comparison) {
    operands = line.operands(5)
    test = @test(line, comparison, operands[1], operands[2])
    return :select(test, @operand(line, operands[3]), @operand(line, operands[4]))
  }

  op = Op.all.first_where(op => op.mnemonic == line.word)
    else fail line.error("there's no instruction named `{line.word}`")
  operands = line.operands(3)
  :binary(op, @operand(line, operands[1]), @operand(line, operands[2]))
}

fn Builder.test(edit self, line: Line, comparison: Comparison, left: Str, right: Str) -> Test {
  Test { comparison, left: @operand(line, left), right: @operand(line, right) }
}

fn Builder.operand(edit self, line: Line, text: Str) -> Operand {
  if text.get(0) is not some('0'..='9' | '-' | '+') { return :register(@register(line, text)) }
  width = @function.width
  if text.to_int() is some(number) and width.has(number) { return :number(number) }
  fail line.error("expected a number from {width.min} to {width.max}, but found `{text}`")
}

fn Builder.register(edit self, line: Line, text: Str) -> Register {
  if @registers.get(text) is some(register) { return register }
  register = @function.registers.size
  @function.registers.push(line.name(text))
  @registers[text] = register
  register
}

fn Builder.finish(take self, end: Line) -> Function {
  _ = end.operands(0)
  var function = take @function
  if @is_block_open or function.blocks[function.blocks.size - 1].ending is :branch(_, _, _) {
    fail end.error("the last instruction has to be `ret` or `jump`")
  }

  for jump in @jumps {
    target = @labels.get(jump.label)
      else fail SyntaxError { line: jump.line, message: "there's no label named {jump.label}" }
    edit ending = function.blocks[jump.from].ending
    ending = match ending {
      :branch(test, _, otherwise) => :branch(test, target, otherwise)
      else => :jump(target)
    }
  }

  function
}

import ./examples
import ./listing
import ./optimizer
import ./report

fn error_in(text: Str) -> Text {
  _ = parse(text) catch e { return "{e.line}: {e.message}" }
  "no error"
}

fn error_in_body(body: Str) -> Text { error_in("func f(n) i8\n{body}\nend") }

test "a function is split into blocks" {
  functions = parse("""
    ; Counts down.
    func down(n) i16
    top:
        jle n, 0, done  ; This is a comment too.
        sub\tn,n , 1
        jump top
    done:
        ret n, -7
    end
    """)
  test = Test { comparison: :le, left: :register(0), right: :number(0) }
  step = Instruction.assign(0, :binary(:sub, :register(0), :number(1)))
  blocks: List<Block> = [
    Block { label: none, line: 2, body: [], ending: :jump(1) },
    Block { label: "top", line: 3, body: [], ending: :branch(test, 3, 2) },
    Block { label: none, line: 5, body: [step], ending: :jump(1) },
    Block { label: "done", line: 7, body: [], ending: :ret([:register(0), :number(-7)]) },
  ]
  expect functions
    == [Function { name: "down", width: :i16, parameter_count: 1, registers: ["n"], blocks }]
}

test "mistakes around a function" {
  expect error_in("; nothing") == "1: expected a function"
  expect error_in("\nret 1") == "2: expected a line such as `func name(a, b) i64`"
  expect error_in("func f(n)\nret\nend") == "1: expected i8, i16, i32 or i64 after the parameters"
  expect error_in("func f(n, n) i8\nret\nend") == "1: two parameters are named n"
  expect error_in("func f() i8\nret") == "1: this function has no `end`"
  expect error_in("func f() i8\nret\nfunc g() i8\nret\nend") == "1: this function has no `end`"
  expect error_in("func f() i8\nret\nend\n".repeat(2)) == "4: there's already a function named f"
}

test "mistakes inside a function" {
  expect error_in_body("inc n") == "2: there's no instruction named `inc`"
  expect error_in_body("add n, 1") == "2: `add` takes 3 operands, but has 2"
  expect error_in_body("set 1, n") == "2: expected a name in lower case, but found `1`"
  expect error_in_body("set N, n") == "2: expected a name in lower case, but found `N`"
  expect error_in_body("ret n,") == "2: expected a name in lower case, but found ``"
  expect error_in_body("ret 128") == "2: expected a number from -128 to 127, but found `128`"
  expect error_in_body("ret -128, 127") == "no error"
  expect error_in_body("jump top") == "2: there's no label named top"
  expect error_in_body("a:\na:\nret") == "3: there's already a label named a"
  expect error_in_body("a: ret") == "2: a label needs a line of its own"
}

test "a function can't run past its end" {
  body = each("; empty\n", "ret\na:", "a:\njeq n, 0, a", "ret\nprint n")
  expect error_in_body(body) == "4: the last instruction has to be `ret` or `jump`"
}

test "a register has to be set on every path to where it's read" {
  expect error_in_body("ret typo") == "1: typo might be read before it's set"
  expect error_in_body("jeq n, 0, a\nset x, 1\na:\nret x") == "1: x might be read before it's set"
  expect error_in_body("set x, 0\njeq n, 0, a\nset x, 1\na:\nret x") == "no error"
}

test "a file from a Windows editor is read" {
  expect error_in("\u{feff}func f() i8\r\nret 1\r\nend\r\n") == "no error"
}

test "a damaged file is refused, or else is explained and written back" (
  kind: examples.Kind,
  position: u16,
  new_byte: u8?,
) {
  var bytes = copy examples.generate(kind, :i8, none).bytes
  index = Int(position) % bytes.size
  if new_byte is some(byte) { bytes[index] = byte } else { _ = bytes.remove(index) }
  functions = parse(bytes.utf8_lossy()) catch _ { return }
  optimized = optimizer.optimize(functions[0])
  expect report.text(functions[0], optimized.findings).starts_with(functions[0].name)
  expect error_in(listing.text(optimized.function)) == "no error"
}

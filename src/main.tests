// These tests run the real main on a simulated machine.
import server/scenarios { CommandResult, read_file, run_command }
import ./fuzz { Fuzzer }
import ./report

const sum = """
  func sum(n) i32
      set total, 0
      set i, 0
  top:
      jge i, n, done
      add total, total, i
      add i, i, 1
      jump top
  done:
      ret total
  end
  """

const ratio = "func ratio(a, b) i8\nprint a\ndiv a, a, b\nret a, b\nend"

fn with_tool(scene: fn()) {
  scenarios.run(main, autostart: false, files: [("sum", sum), ("both", "{sum}\n{ratio}")], scene)
}

fn refusal(message: Str) -> CommandResult {
  CommandResult { exit_code: 2, stderr: "loopcount: {message}\n" }
}

test "run says how a function ended" with scenarios {
  with_tool(() => {
    expect run_command("run sum 1000")
      == CommandResult { stdout: "sum returned 499500 after 4,004 steps\n" }
    expect run_command("run - -5", input: sum)
      == CommandResult { stdout: "sum returned 0 after 4 steps\n" }
    expect run_command("run both -f ratio 9 -2")
      == CommandResult { stdout: "9\nratio returned -4, -2 after 3 steps\n" }
    expect run_command("run both -f ratio 9 0")
      == CommandResult { exit_code: 1, stdout: "9\nratio divided by zero after 2 steps\n" }
    expect run_command("run sum 1000 --max-steps 1")
      == CommandResult { exit_code: 1, stdout: "sum was stopped after 1 step\n" }
  })
}

test "bad files and arguments are refused" with scenarios {
  with_tool(() => {
    expect run_command("run x") == refusal("\"x\": no such file or folder")
    expect run_command("run -", input: "func f() i8\nhalt\nend")
      == refusal("-:2: there's no instruction named `halt`")
    expect run_command("run sum") == refusal("sum takes 1 argument, but was given 0")
    expect run_command("run sum 1 -f g") == refusal("there's no function named g")
    expect run_command("run both -f ratio 1 128") == refusal("128 isn't an i8, from -128 to 127")
    expect run_command("--help").stdout.contains("usage")
  })
}

const sum_report = """
  sum, loop at line 4:
    After K passes:
      total = C(K, 2)
      i = K
    It goes on while i < n.
    Trip count: N = if 0 < n then n else 0
    When it ends:
      total = C(N, 2)
    Replaced by 5 instructions.

  """

test "explain prints each function's formulas" with scenarios {
  with_tool(() => {
    expect run_command("explain both")
      == CommandResult { stdout: "{sum_report}\nratio has no loops.\n\n{report.legend}" }
  })
}

test "optimize writes code that runs, with the formulas as comments" with scenarios {
  with_tool(() => {
    code = run_command("optimize sum").stdout
    expect code.starts_with("; sum, loop at line 4:\n;   After K passes:\n")
    expect run_command("run - 1000", input: code)
      == CommandResult { stdout: "sum returned 499500 after 6 steps\n" }
    expect run_command("optimize sum -o fast")
      == CommandResult { stdout: "{sum_report}\n{report.legend}" }
    expect read_file("fast") == code
  })
}

test "a file of random functions is written back whole, comments and all" (
  seed: Int,
  width: Width,
) {
  var fuzzer = Fuzzer.new(seed, width)
  functions = List.filled_by(3, index => Function { ..fuzzer.function(), name: "f{index}" })
  reread = parser.parse(solve_all(functions).code)
  expect reread.map(function => listing.text(function))
    == functions.map(function => listing.text(optimizer.optimize(function).function))
}

test "optimize won't overwrite its input" with scenarios {
  with_tool(() => {
    expect run_command("optimize sum -o ./sum")
      == refusal("--out is the input, whose loops would be lost")
    expect read_file("sum") == sum
  })
}

test "compare runs both versions" with scenarios {
  with_tool(() => {
    optimized = "the optimized sum returned 499500 after 6 steps\n"
    expect run_command("compare sum 1000")
      == CommandResult { stdout: "{optimized}the original sum returned 499500 after 4,004 steps\n" }
    expect run_command("compare sum 1000 --max-steps 50") == CommandResult {
      exit_code: 1,
      stdout: "{optimized}the original sum was stopped after 50 steps\n",
    }
  })
}

test "example lists the kinds, or generates one" with scenarios {
  with_tool(() => {
    expect run_command("example").stdout
      .starts_with("sum         adds up the numbers as far as n\n")
    code = run_command("example sum").stdout
    expect run_command("run - 100", input: code).stdout == "sum returned 5050 after 409 steps\n"
    expect run_command("example square_sum --seed 7 --width i8").stdout
      == examples.generate(:square_sum, :i8, 7)
    expect run_command("example nonsense").exit_code == 2
  })
}

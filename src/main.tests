// These tests run the real main on a simulated machine.
import server/scenarios { CommandResult, read_file, run_command, write_file }
import ./counting { counting }
import ./fuzz { Fuzzer }
import ./report

const sum = """
  func sum(n) i32
      set total, 0
      set i, 0
  top:
      jge i, n, done
      add total, total, i
      add i, i, 1
      jump top
  done:
      ret total
  end
  """

const ratio = "func ratio(a, b) i8\nprint a\ndiv a, a, b\nret a, b\nend"

fn with_tool(scene: fn()) {
  scenarios.run(main, autostart: false, files: [("sum", sum), ("both", "{sum}\n{ratio}")], scene)
}

fn refusal(message: Str) -> CommandResult {
  CommandResult { exit_code: 2, stderr: "loopcount: {message}\n" }
}

test "run says how a function ended" with scenarios {
  with_tool(() => {
    expect run_command("run sum 1000")
      == CommandResult { stdout: "sum returned 499500 after 4,004 steps\n" }
    expect run_command("run - -5", input: sum)
      == CommandResult { stdout: "sum returned 0 after 4 steps\n" }
    expect run_command("run both -f ratio 9 -2")
      == CommandResult { stdout: "9\nratio returned -4, -2 after 3 steps\n" }
    expect run_command("run both -f ratio 9 0")
      == CommandResult { exit_code: 1, stdout: "9\nratio divided by zero after 2 steps\n" }
    expect run_command("run sum 1000 --max-steps 1")
      == CommandResult { exit_code: 1, stdout: "sum was stopped after 1 step\n" }
  })
}

test "bad files and arguments are refused" with scenarios {
  with_tool(() => {
    expect run_command("run x") == refusal("\"x\": no such file or folder")
    expect run_command("run -", input: "func f() i8\nhalt\nend")
      == refusal("-:2: there's no instruction named `halt`")
    expect run_command("run sum") == refusal("sum takes 1 argument, but was given 0")
    expect run_command("run sum 1 -f g") == refusal("there's no function named g")
    expect run_command("run both -f ratio 1 128") == refusal("128 isn't an i8, from -128 to 127")
    expect run_command("--help").stdout.contains("usage")
  })
}

const sum_report = """
  sum, loop at line 4:
    After K passes:
      total = C(K, 2)
      i = K
    It goes on while i < n.
    Trip count: N = if 0 < n then n else 0
    When it ends:
      total = C(N, 2)
    Replaced by 5 instructions.

  """

test "explain prints each function's formulas" with scenarios {
  with_tool(() => {
    expect run_command("explain both")
      == CommandResult { stdout: "{sum_report}\nratio has no loops.\n\n{report.legend}" }
  })
}

test "optimize writes code that runs, with the formulas as comments" with scenarios {
  with_tool(() => {
    code = run_command("optimize sum").stdout
    expect code.starts_with("; sum, loop at line 4:\n;   After K passes:\n")
    expect run_command("run - 1000", input: code)
      == CommandResult { stdout: "sum returned 499500 after 6 steps\n" }
    expect run_command("optimize sum -o fast")
      == CommandResult { stdout: "{sum_report}\n{report.legend}" }
    expect read_file("fast") == code
  })
}

test "a file of random functions is written back whole, comments and all" (
  seed: Int,
  width: Width,
  method: Method,
) {
  var fuzzer = Fuzzer.new(seed, width)
  functions = List.filled_by(3, index => Function { ..fuzzer.function(), name: "f{index}" })
  reread = parser.parse(solve_all(functions, method).code)
  expect reread.map(function => listing.text(function))
    == functions.map(function => listing.text(optimizer.optimize(function, method.guard).function))
}

test "optimize won't overwrite its input" with scenarios {
  with_tool(() => {
    expect run_command("optimize sum -o ./sum")
      == refusal("--out is the input, whose loops would be lost")
    expect read_file("sum") == sum
  })
}

test "compare runs both versions" with scenarios {
  with_tool(() => {
    optimized = "the optimized sum returned 499500 after 6 steps\n"
    expect run_command("compare sum 1000")
      == CommandResult { stdout: "{optimized}the original sum returned 499500 after 4,004 steps\n" }
    expect run_command("compare sum 1000 --max-steps 50") == CommandResult {
      exit_code: 1,
      stdout: "{optimized}the original sum was stopped after 50 steps\n",
    }
  })
}

test "example lists the kinds, or generates one" with scenarios {
  with_tool(() => {
    expect run_command("example").stdout
      .starts_with("sum         adds up the numbers as far as n\n")
    code = run_command("example sum").stdout
    expect run_command("run - 100", input: code).stdout == "sum returned 5050 after 409 steps\n"
    expect run_command("example square_sum --seed 7 --width i8").stdout
      == examples.generate(:square_sum, :i8, 7)
    expect run_command("example nonsense").exit_code == 2
  })
}

// A function that sets s to 0, and then runs these lines.
fn from_zero(signature: Str, lines: Str) -> Text { "func {signature}\nset s, 0\n{lines}\nend\n" }

// An 8-bit function that returns s after these lines.
fn returning(signature: Str, lines: Str) -> Text { from_zero("{signature} i8", "{lines}\nret s") }

const guard_legend = """
  C(K, j) is K choose j, so C(K, 2) is K(K - 1)/2. x₀ is the value of x on entry to a loop.
  Arithmetic wraps around. N is read as unsigned, and so is the x in any C(x, j).
  Where a loop has a check, its formulas are for when that passes.

  """

test "--guard shows the check for the sum from 1 to n, and writes it" with scenarios {
  gauss = returning("gauss(n)", counting("i = 1; i <= n; 1", "add s, s, i"))
  with_tool(() => {
    expect run_command("optimize --guard - -o fast", input: gauss) == CommandResult {
      stdout: """
        gauss, loop at line 4:
          After K passes:
            s = K + C(K, 2)
            i = 1 + K
          It goes on while i <= n.
          Trip count, unless it skips: N = if 1 <= n then n else 0
          Warning: i might skip past its limit. If n is 127, it could wrap from 127 to -128.
          Check: n <= 126
          When it ends:
            s = N + C(N, 2)
          Replaced when the check passes, and kept for when it fails.

        {guard_legend}
        """,
    }

    expect read_file("fast")?.ends_with(listing.comment(guard_legend)) == true
    expect run_command("run fast 126")
      == CommandResult { stdout: "gauss returned 65 after 11 steps\n" }
    expect run_command("run fast 127 --max-steps 5000")
      == CommandResult { exit_code: 1, stdout: "gauss was stopped after 5,000 steps\n" }
    expect run_command("explain -", input: gauss).stdout
      .ends_with("  Kept: it can't be shown to end.\n\n{report.legend}")
    expect run_command("run --guard fast 1").exit_code == 2
  })
}

test "--guard gives no check to a loop that can't have one, or needs none" with scenarios {
  input = [
    returning("loud(n)", counting("i = 1; i <= n; 1", "print i")),
    returning("mix(n)", counting("i = 1; i <= n; 1", "xor s, s, i")),
    returning("odd_limit()", counting("i = 0; i != 11; 2", "add s, s, 1")),
    returning("below(n)", counting("i = 0; i < n; 1", "add s, s, i")),
  ].join("")
  with_tool(() => {
    expect run_command("explain --guard -", input: input) == CommandResult {
      stdout: """
        loud, loop at line 4:
          After K passes:
            i = 1 + K
          It goes on while i <= n.
          Trip count, unless it skips: N = if 1 <= n then n else 0
          Warning: i might skip past its limit. If n is 127, it could wrap from 127 to -128.
          Kept: it prints.

        mix, loop at line 15:
          After K passes:
            s has no formula
            i = 1 + K
          It goes on while i <= n.
          Trip count, unless it skips: N = if 1 <= n then n else 0
          Warning: i might skip past its limit. If n is 127, it could wrap from 127 to -128.
          Kept: s is read afterward, and has no formula.

        odd_limit, loop at line 26:
          After K passes:
            s = K
            i = 2 * K
          It goes on while i != 11.
          Trip count, unless it skips: N = 5
          Warning: i might skip past its limit, and never equal it.
          Kept: it can't be shown to end.

        below, loop at line 37:
          After K passes:
            s = C(K, 2)
            i = K
          It goes on while i < n.
          Trip count: N = if 0 < n then n else 0
          When it ends:
            s = C(N, 2)
          Replaced by 5 instructions.

        {guard_legend}
        """,
    }
  })
}

// This prints s and then spins, so that a step limit shows whether it got there.
const print_and_spin = "print s\nspin:\njump spin"

// What `compare` says of a function that prints these, and is then stopped.
fn both_stopped(name: Str, steps: Str, optimized: Str, original: Str) -> CommandResult {
  stopped = "{name} was stopped after {steps} steps\n"
  CommandResult {
    exit_code: 1,
    stdout: "{optimized}the optimized {stopped}{original}the original {stopped}",
  }
}

test "compare --guard takes the arithmetic just when a step in a register can't skip"
    with scenarios {
  body = "{counting("i = a; i < b; d", "add s, s, i")}\n{print_and_spin}"
  (wide, narrow) = (from_zero("by_step(a, b, d) i64", body), from_zero("by_step(a, b, d) i8", body))
  with_tool(() => {
    expect run_command("compare --guard - 5 9223372036854775805 7 --max-steps 300", input: wide)
      == both_stopped("by_step", "300", "-3294061441733848500\n", "")
    expect run_command("compare --guard - 9 3 0 --max-steps 300", input: wide)
      == both_stopped("by_step", "300", "0\n", "0\n")
    expect run_command("compare --guard - 100 127 13 --max-steps 5000", input: narrow)
      == both_stopped("by_step", "5,000", "45\n", "45\n")
  })
}

test "--guard replaces a nest behind the checks of all its loops" with scenarios {
  rows = counting("i = 1; i <= n; 1", counting("j = 0; j < m; 8", "add s, s, 1"))
  input = returning("down(n)", counting("i = 100; i > n; -7", "add s, s, 1"))
    + returning("tiles(n, m)", rows)
  with_tool(() => {
    expect run_command("explain --guard -", input: input) == CommandResult {
      stdout: """
        down, loop at line 4:
          After K passes:
            s = K
            i = 100 - 7 * K
          It goes on while i > n.
          Trip count, unless it skips: N = if 100 > n then udiv(100 - n - 1, 7) + 1 else 0
          Warning: i might skip past its limit. If n is -128, it could wrap from -124 to 125.
          Check: n >= -124
          When it ends:
            s = N
          Replaced when the check passes, and kept for when it fails.

        tiles, loop at line 15:
          After K passes:
            s = (if 0 < m then udiv(m - 1, 8) + 1 else 0) * K
            i = 1 + K
          It goes on while i <= n.
          Trip count, unless it skips: N = if 1 <= n then n else 0
          Warning: i might skip past its limit. If n is 127, it could wrap from 127 to -128.
          Check: n <= 126 and m <= 120
          When it ends:
            s = (if 0 < m then udiv(m - 1, 8) + 1 else 0) * N
          Replaced when the check passes, and kept for when it fails.

        tiles, loop at line 18:
          After K passes:
            s = s₀ + K
            j = 8 * K
          It goes on while j < m.
          Trip count, unless it skips: N = if 0 < m then udiv(m - 1, 8) + 1 else 0
          Warning: j might skip past its limit. If m is 127, it could wrap from 120 to -128.
          Check: m <= 120
          When it ends:
            s = s₀ + N
          Replaced when the check passes, and kept for when it fails.

        {guard_legend}
        """,
    }
  })
}

test "compare --guard gets through a long countdown and a large nest in a few steps"
    with scenarios {
  countdown = counting("k = n; k != 0; -2", "add s, s, k")
  row = counting("j = 1; j <= m; 1", "mul t, i, j\nadd s, s, t")
  rows = counting("i = 1; i <= n; 1", row)
  input = from_zero("two(n, m) i64", "{countdown}\nprint s\nset s, 0\n{rows}\n{print_and_spin}")
  with_tool(() => {
    expect run_command("compare --guard - 1000000 3000 --max-steps 500", input: input)
      == both_stopped("two", "500", "250000500000\n2250752250750000000\n", "")
  })
}

test "--guard leaves out a check that could never pass" with scenarios {
  input = returning("to_the_top(a)", counting("i = a; i <= 127; 1", "add s, s, 1"))
  with_tool(() => {
    expect run_command("explain --guard -", input: input) == CommandResult {
      stdout: """
        to_the_top, loop at line 4:
          After K passes:
            s = K
            i = i₀ + K
          It goes on while i <= 127.
          Trip count, unless it skips: N = 127 - i₀ + 1
          Warning: i might skip past its limit. It could wrap from 127 to -128.
          Kept: it can't be shown to end.

        {guard_legend}
        """,
    }
  })
}

const pairs_row = counting("j = 0; j < i; 1", "add s, s, 1")

// A function that does the work for each i below n.
fn below_n(signature: Str, work: Str) -> Text {
  from_zero(signature, "{counting("i = 0; i < n; 1", work)}\n{print_and_spin}")
}

test "compare gets through a large triangle in a few steps" with scenarios {
  later = counting("j = i + 1; j < n; 1", "add s, s, i")
  costly = counting("i = n; i >= 0; -1", pairs_row.replace("s, s, 1", "s, s, cost"))
  two_rows = "{pairs_row.replace("jge", "jgt")}\n{counting("k = i; k > 0; -1", "add s, s, 3")}"
  with_tool(() => {
    compare = "compare - --max-steps 300"
    expect run_command("{compare} 1000000", input: below_n("pairs(n) i64", pairs_row))
      == both_stopped("pairs", "300", "499999500000\n", "")
    expect run_command("{compare} 127", input: below_n("pairs(n) i8", pairs_row))
      == both_stopped("pairs", "300", "65\n", "")
    expect run_command("{compare} 0", input: below_n("pairs(n) i64", pairs_row))
      == both_stopped("pairs", "300", "0\n", "0\n")
    expect run_command("{compare} 1000000", input: below_n("later_pairs(n) i64", later))
      == both_stopped("later_pairs", "300", "166666166667000000\n", "")
    expect run_command(
      "{compare} 100000 7",
      input: from_zero("passes(n, cost) i32", "{costly}\n{print_and_spin}"),
    ) == both_stopped("passes", "300", "640611632\n", "")
    expect run_command("{compare} 1000000", input: below_n("rows(n) i64", two_rows))
      == both_stopped("rows", "300", "1999999000000\n", "")
  })
}

test "compare --guard gets through a triangle whose outer loop needs a check" with scenarios {
  stairs = counting("i = 1; i <= n; 1", pairs_row)
  input = from_zero("stairs(n) i64", "{stairs}\n{print_and_spin}")
  with_tool(() => {
    expect run_command("compare --guard - 1000000 --max-steps 300", input: input)
      == both_stopped("stairs", "300", "500000500000\n", "")
  })
}

const full_row = counting("j = 0; j <= i; 1", "add s, s, 1")

test "a j <= i triangle is replaced if the outer test is at the bottom, or is !=" with scenarios {
  rows =
    from_zero("rows(n) i64", "{counting("i = 0; i < n; 1", full_row, :bottom)}\n{print_and_spin}")
  up = counting("i = 0; i != 1000; 1", full_row)
  down = counting("a = 1000; a > 0; -1", counting("b = 1000; b >= a; -1", "add s, s, 1"), :bottom)
  up_and_down = from_zero("up_and_down() i64", "{up}\nprint s\n{down}\n{print_and_spin}")
  with_tool(() => {
    expect run_command("compare - 1000000 --max-steps 300", input: rows)
      == both_stopped("rows", "300", "500000500000\n", "")
    expect run_command("compare - --max-steps 300", input: up_and_down)
      == both_stopped("up_and_down", "300", "500500\n1001000\n", "")
    expect not run_command("explain -", input: rows + up_and_down).stdout.contains("Warning")
  })
}

test "a j <= i triangle is kept under i != n, where i can be the largest word" with scenarios {
  input = from_zero("laps(n) i8", "{counting("i = 0; i != n; 1", full_row)}\n{print_and_spin}")
  with_tool(() => {
    expect run_command("compare - -128 --max-steps 100000", input: input)
      == both_stopped("laps", "100,000", "", "")
  })
}

test "a nest is replaced if its inner loop is tested on entry, and then at its bottom"
    with scenarios {
  grid = counting("i = 0; i < n; 1", counting("j = 0; j < m; 1", "add s, s, 1", :twice))
  pairs = counting("a = 0; a < n; 1", counting("b = 0; b < a; 1", "add s, s, 1", :twice))
  input =
    from_zero("grid_and_pairs(n, m) i64", "{grid}\nprint s\nset s, 0\n{pairs}\n{print_and_spin}")
  with_tool(() => {
    for compare in ["compare", "compare --guard"] {
      expect run_command("{compare} - 1000000 3000 --max-steps 300", input: input)
        == both_stopped("grid_and_pairs", "300", "3000000000\n499999500000\n", "")
      expect run_command("{compare} - 1000000 -5 --max-steps 300", input: input)
        == both_stopped("grid_and_pairs", "300", "0\n499999500000\n", "")
    }
  })
}

test "--guard replaces the textbook triangle behind its outer loop's check" with scenarios {
  rows = counting("i = 1; i <= n; 1", counting("j = 1; j <= i; 1", "add s, s, 1"))
  body = "{rows}\n{print_and_spin}"
  (wide, narrow) = (from_zero("triangle(n) i64", body), from_zero("triangle(n) i8", body))
  with_tool(() => {
    expect run_command("compare --guard - 1000000 --max-steps 300", input: wide)
      == both_stopped("triangle", "300", "500000500000\n", "")
    expect run_command("compare --guard - 127 --max-steps 100000", input: narrow)
      == both_stopped("triangle", "100,000", "", "")
    expect run_command("compare - 1000000 --max-steps 300", input: wide)
      == both_stopped("triangle", "300", "", "")

    paragraphs = run_command("explain --guard -", input: wide).stdout.split_text("\n\n")
    expect paragraphs[0].contains("\n  Check: n <= 9223372036854775806\n")
    expect paragraphs[..2].all(text => text.contains("Warning"))
  })
}

test "a limit that's doubled by adding is even" with scenarios {
  evens = counting("i = 0; i {each("!=", "<")} m; 2", "add s, s, i")
  input = from_zero("evens(n) i64", "add m, n, n\n{evens}\n{print_and_spin}")
  with_tool(() => {
    expect run_command("compare - 1000000 --max-steps 300", input: input)
      == both_stopped("evens", "300", "999999000000\n", "")
    expect not run_command("explain -", input: input).stdout.contains("Warning")
  })
}

test "a loop that's tested twice is shown as it's written, unless that would keep it"
    with scenarios {
  unentered = counting("j = 9; j < 0; d", "set s, j", :twice)
  row = counting("j = 0; j < i; 1", "add s, s, 1", :twice)
  input = returning("pairs(n)", counting("i = 0; i < n; 1", row))
    + returning("never(n, d)", counting("i = 0; i < n; 1", "add s, s, 1\n{unentered}"))
  with_tool(() => {
    expect run_command("explain -", input: input) == CommandResult {
      stdout: """
        pairs, loop at line 4:
          After K passes:
            s = C(K, 2)
            i = K
          It goes on while i < n.
          Trip count: N = if 0 < n then n else 0
          When it ends:
            s = C(N, 2)
          Replaced by 5 instructions.

        pairs, loop at line 8:
          After K passes:
            s = s₀ + K
            j = K
          It goes on while j < i.
          Trip count: N + 1, where N = if 1 < i then i - 1 else 0
          When it ends:
            s = s₀ + 1 + N
          Replaced by 4 instructions.

        never, loop at line 21:
          After K passes:
            s = K
            i = K
          It goes on while i < n.
          Trip count: N = if 0 < n then n else 0
          When it ends:
            s = N
          Replaced by 1 instruction.

        never, loop at line 26:
          After K passes:
            j = 9 + d * K
            s = if K == 0 then s₀ else 9 - d + d * K
          It goes on while j < 0.
          Trip count: N = 0
          When it ends:
            s = if N == 0 then s₀ else 9 - d + d * N
          Removed, since it changes nothing that's read afterward.

        {report.legend}
        """,
    }
  })
}

test "an outer check doesn't serve for a counter that only steps over the bad word" with scenarios {
  row = counting("j = 1; j <= i; 1", "add s, s, 1")
  longer = "add m, i, 5\n{counting("j = 1; j <= m; 1", "add s, s, 1")}"
  input = returning("triangle(n)", counting("i = 1; i <= n; 1", row))
    + returning("steps_over(n)", counting("i = 0; i <= n; 3", longer))
  with_tool(() => {
    expect run_command("explain --guard -", input: input) == CommandResult {
      stdout: """
        triangle, loop at line 4:
          After K passes:
            s = K + C(K, 2)
            i = 1 + K
          It goes on while i <= n.
          Trip count, unless it skips: N = if 1 <= n then n else 0
          Warning: i might skip past its limit. If n is 127, it could wrap from 127 to -128.
          Check: n <= 126
          When it ends:
            s = N + C(N, 2)
          Replaced when the check passes, and kept for when it fails.

        triangle, loop at line 7:
          After K passes:
            s = s₀ + K
            j = 1 + K
          It goes on while j <= i.
          Trip count, unless it skips: N = i
          Warning: j might skip past its limit. If i is 127, it could wrap from 127 to -128.
          Check: i <= 126
          When it ends:
            s = s₀ + N
          Replaced when the check passes, and kept for when it fails.

        steps_over, loop at line 21:
          After K passes:
            s has no formula
            i = 3 * K
          It goes on while i <= n.
          Trip count, unless it skips: N = if 0 <= n then udiv(n, 3) + 1 else 0
          Warning: i might skip past its limit. If n is 127, it could wrap from 126 to -127.
          Kept: a loop inside it was kept.

        steps_over, loop at line 25:
          After K passes:
            s = s₀ + K
            j = 1 + K
          It goes on while j <= m.
          Trip count, unless it skips: N = if 1 <= m then m else 0
          Warning: j might skip past its limit. If m is 127, it could wrap from 127 to -128.
          Check: m <= 126
          When it ends:
            s = s₀ + N
          Replaced when the check passes, and kept for when it fails.

        {guard_legend}
        """,
    }
  })
}

test "explain shows a formula that bends, and those that take a closer look" with scenarios {
  late_row = counting("j = 2; j < i; 1", "add s, s, 1")
  input = [
    returning("bends(n)", counting("i = 0; i < n; 1", late_row)),
    returning("rows(n)", counting("i = 0; i < n; 1", full_row, :bottom).trim_suffix("\ndone_i:")),
    returning("evens(n)", "add m, n, n\n{counting("i = 0; i != m; 2", "add s, s, i")}"),
  ].join("")
  with_tool(() => {
    expect run_command("explain -", input: input) == CommandResult {
      stdout: """
        bends, loop at line 4:
          After K passes:
            s = (if K > 2 then 3 - 2 * K + C(K, 2) else 0)
            i = K
          It goes on while i < n.
          Trip count: N = if 0 < n then n else 0
          When it ends:
            s = (if N > 2 then 3 - 2 * N + C(N, 2) else 0)
          Replaced by 10 instructions.

        bends, loop at line 7:
          After K passes:
            s = s₀ + K
            j = 2 + K
          It goes on while j < i.
          Trip count: N = if 2 < i then i - 2 else 0
          When it ends:
            s = s₀ + N
          Replaced by 3 instructions.

        rows, loop at line 21:
          After K passes:
            s = K + C(K, 2)
            i = K
          It goes on while i < n.
          Trip count: N + 1, where N = if 1 < n then n - 1 else 0
          When it ends:
            s = 1 + 2 * N + C(N, 2)
          Replaced by 9 instructions.

        rows, loop at line 23:
          After K passes:
            s = s₀ + K
            j = K
          It goes on while j <= i.
          Trip count: N = i + 1
          When it ends:
            s = s₀ + N
          Replaced by 2 instructions.

        evens, loop at line 37:
          After K passes:
            s = 2 * C(K, 2)
            i = 2 * K
          It goes on while i != m.
          Trip count: N = shr(m, 1)
          When it ends:
            s = 2 * C(N, 2)
          Replaced by 6 instructions.

        {report.legend}
        """,
    }
  })
}

test "explain shows laps, two ways out, a division by the counter and two ways in" with scenarios {
  tangle = "jeq n, 0, step\ntop:\njge s, 9, done\nstep:\nadd s, s, 2\njump top\ndone:"
  input = [
    returning("laps(n)", counting("i = 0; i != n; 3", "add s, s, 1")),
    returning("early(n, m)", counting("i = 0; i < n; 1", "jeq i, m, done_i\nadd s, s, 1")),
    returning("shares(n)", counting("i = 1; i < n; 1", "div t, n, i\nadd s, s, 1")),
    returning("tangled(n)", tangle),
  ].join("")
  with_tool(() => {
    expect run_command("explain -", input: input) == CommandResult {
      stdout: """
        laps, loop at line 4:
          After K passes:
            s = K
            i = 3 * K
          It goes on while i != n.
          Trip count: N = n * -85
          Warning: i might skip past its limit. It then wraps around until it lands on it, which N allows for.
          When it ends:
            s = N
          Replaced by 1 instruction.

        early, loop at line 15:
          After K passes:
            s = K
            i = K
          It goes on while i < n.
          Trip count, if no other exit comes first: N = if 0 < n then n else 0
          It goes on while i != m.
          Trip count, if no other exit comes first: N, and one more as far as the test, where N = m
          Kept: it has more than one way out.

        shares, loop at line 27:
          After K passes:
            s = K
            i = 1 + K
          It goes on while i < n.
          Trip count: N = if 1 < n then n - 1 else 0
          Kept: it might divide by zero.

        tangled, loop at line 41:
          Warning: if it has a counter, that might skip past its limit.
          Kept, and not studied: it has more than one way in, or a loop inside it has.

        {report.legend}
        """,
    }
  })
}

test "optimize --guard checks a nest in front of it, and its inner loop after its first test"
    with scenarios {
  row = counting("j = 1; j <= m; 1", "add s, s, 1", :twice)
  input = returning("table(n, m)", counting("i = 1; i <= n; 1", row))
  with_tool(() => {
    expect run_command("optimize --guard -", input: input) == CommandResult {
      stdout: """
        ; table, loop at line 4:
        ;   After K passes:
        ;     s = (if 1 <= m then m else 0) * K
        ;     i = 1 + K
        ;   It goes on while i <= n.
        ;   Trip count, unless it skips: N = if 1 <= n then n else 0
        ;   Warning: i might skip past its limit. If n is 127, it could wrap from 127 to -128.
        ;   Check: n <= 126 and m <= 126
        ;   When it ends:
        ;     s = (if 1 <= m then m else 0) * N
        ;   Replaced when the check passes, and kept for when it fails.
        ;
        ; table, loop at line 8:
        ;   After K passes:
        ;     s = s₀ + K
        ;     j = 1 + K
        ;   It goes on while j <= m.
        ;   Trip count, unless it skips: N + 1, where N = if 2 <= m then m - 1 else 0
        ;   Warning: j might skip past its limit. If m is 127, it could wrap from 127 to -128.
        ;   Check: m <= 126
        ;   When it ends:
        ;     s = s₀ + 1 + N
        ;   Replaced when the check passes, and kept for when it fails.
        func table(n, m) i8
            set s, 0
            set i, 1
            jgt n, 126, top_i
            jgt m, 126, top_i
            ifle t1, 1, m, m, 0
            ifle t2, 1, n, n, 0
            mul s, t1, t2
            jump done_i
        top_i:
            jgt i, n, done_i
            set j, 1
            jgt j, m, done_j
            jgt m, 126, top_j
            add t1, s, 1
            add t2, m, -1
            ifle t3, 2, m, t2, 0
            add s, t1, t3
            jump done_j
        top_j:
            add s, s, 1
            add j, j, 1
            jle j, m, top_j
        done_j:
            add i, i, 1
            jump top_i
        done_i:
            ret s
        end

        {listing.comment(guard_legend)}
        """,
    }
  })
}

test "a file that optimize wouldn't save over still runs, as far as its division by zero"
    with scenarios {
  two = returning("below(n)", counting("i = 0; i < n; 1", "add s, s, i"))
    + returning("shares(n)", counting("i = 2; i >= 0; -1", "div t, n, i\nprint t"))
  with_tool(() => {
    write_file("two.loop", two)
    expect run_command("optimize two.loop -o ./two.loop")
      == refusal("--out is the input, whose loops would be lost")
    expect run_command("run two.loop -f shares -7")
      == CommandResult { exit_code: 1, stdout: "-3\n-7\nshares divided by zero after 14 steps\n" }
  })
}

test "a register that only some paths set is refused" with scenarios {
  input = "func f(n) i8\njeq n, 0, done\nset x, 1\ndone:\nret x\nend\n"
  with_tool(() => {
    expect run_command("explain -", input: input) == refusal("-:1: x might be read before it's set")
  })
}

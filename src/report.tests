import ./counting { counting }
import ./helpers { outer_report_lines, report_lines }
import ./plain
import ./word { Comparison }

// The lines about the trip count of a loop that adds `step` to i, and leaves by `jump`.
fn trip_lines(step: Str, jump: Str) -> List<Text> {
  report_lines("set i, 0\ntop:\n{jump}, done\nadd i, i, {step}\njump top\ndone:\nret")
    .filter(line => line.starts_with("Trip") or line.starts_with("Warning"))
}

test "a loop with its test at the bottom makes one more pass" {
  expect report_lines("set last, 0\ntop:\nprint last\nset last, a\nsub a, a, 1\njgt a, b, top\nret")
    == [
      "After K passes:",
      "a = a₀ - K",
      "last = if K == 0 then 0 else a₀ + 1 - K",
      "It goes on while a > b.",
      "Trip count: N + 1, where N = if a₀ - 1 > b then a₀ - 1 - b else 0",
      "Kept: it prints.",
    ]
}

test "a known count is unsigned" {
  expect trip_lines("1", "jeq i, -56") == ["Trip count: N = 200"]
}

test "each way of skipping a limit is reported" {
  skips = "Warning: i might skip past its limit"
  expect trip_lines("2", "jle a, i") == [
    "Trip count, unless it skips: N = if 0 < a then udiv(a - 1, 2) + 1 else 0",
    "{skips}. If a is 127, it could wrap from 126 to -128.",
  ]
  expect trip_lines("-100", "jlt i, -110")[1] == "{skips}. It could wrap from -100 to 56."
  expect trip_lines("2", "jeq i, a")
    == ["Trip count, unless it skips: N = udiv(a, 2)", "{skips}, and never equal it."]
  expect trip_lines("3", "jeq i, a") == [
    "Trip count: N = a * -85",
    "{skips}. It then wraps around until it lands on it, which N allows for.",
  ]
  expect trip_lines("b", "jge i, a")
    == ["{skips}, or never reach it. Too little is known of its step."]
  expect trip_lines("-1", "jge i, a")
    == ["Warning: i moves away from its limit, so only wrapping could stop it."]
  expect trip_lines("1", "mul t, i, i\njeq t, a")[0].contains("might skip past")
}

test "a skip is reported when it comes before the first test" {
  skips = "Warning: i might skip past its limit"
  expect report_lines("set i, 0\ntop:\nadd i, i, 3\njne i, 2, top\nret i")
    .has("{skips}. It then wraps around until it lands on it, which N allows for.")
  expect report_lines("set i, 119\ntop:\nadd i, i, 10\njlt i, 120, top\nret i")
    .has("{skips}. It could wrap from 119 to -127.")
  expect report_lines(
    "set i, 119\ntop:\nadd t, i, 10\njge t, 120, done\nset i, t\njump top\ndone:\nret"
  ).has("Warning: t might skip past its limit. It could wrap from 119 to -127.")
}

test "a first step that wraps has no example if the limit moves too" {
  body = "set a, 1\nset b, 126\ntop:\nadd b, b, 4\njge a, b, done\nadd a, a, 1\njump top"
  expect report_lines("{body}\ndone:\nret")
    .any(line => line.starts_with("Warning: this isn't a fixed step toward a fixed limit"))
}

test "a step before the first test has no warning if it can't skip" {
  body = each(
    "top:\nadd a, a, 1\njlt a, b, top",
    "top:\nadd a, a, 1\njlt a, a, top",
    "top:\nsub a, a, 1\njne a, b, top",
    "set a, 0\ntop:\nadd a, a, 3\njne a, 9, top",
    "shl a, a, 2\ntop:\nsub a, a, 4\njne a, 0, top",
    "top:\nadd t, a, 9\nadd a, a, 1\njlt t, b, top",
  )
  expect not report_lines("{body}\nret").any(line => line.starts_with("Warning"))
}

test "a skip is reported in a loop that branches, prints and has another exit" {
  body =
    "top:\njeq a, 9, done\njlt a, 0, skip\nprint a\njeq b, 1, done\nskip:\nadd a, a, 2\njump top"
  expect report_lines("{body}\ndone:\nret")[2..] == [
    "It goes on while a != 9.",
    "Trip count, unless it skips, if no other exit comes first: N = udiv(9 - a₀, 2)",
    "Warning: a might skip past its limit, and never equal it.",
    "Only some passes test that b != 1, so a counter might skip past it.",
    "Kept: it prints.",
  ]
}

test "the other verdicts" {
  expect report_lines("top:\nadd a, a, 1\njlt a, b, top\nret").last()
    == "Removed, since it changes nothing that's read afterward."
  expect report_lines("top:\nmul b, b, 3\nadd a, a, 1\njlt a, 9, top\nret b").last()
    == "Kept: b is read afterward, and has no formula."
  expect report_lines("jeq a, 0, y\nx:\nprint a\ny:\njeq b, 0, x\nret") == [
    "Warning: if it has a counter, that might skip past its limit.",
    "Kept, and not studied: it has more than one way in, or a loop inside it has.",
  ]
}

fn checks(body: Str) -> List<Text> {
  report_lines(body, may_guard: true)
    .filter_map(line => line.strip_prefix("Check: ").map(rest => Text(rest)))
}

test "with a known start and step, a check compares the limit with a number" {
  (start, body, check) = each(
    (100, "jle i, a, done\nadd i, i, -7\njump top", "a >= -124"),
    (100, "jlt i, a, done\nadd i, i, -7\njump top", "a >= -123"),
    (0, "jle a, i, done\nadd i, i, 8\njump top", "a <= 120"),
    (0, "add t, a, b\nadd i, i, 1\njge t, i, top", "a + b <= 126"),
    // The first step wraps. From there the counter could get to 123, or only to 118.
    (119, "add i, i, 10\njlt i, a, top", "a <= 119"),
    (124, "add i, i, 10\njlt i, a, top", "a <= 118"),
  )
  expect checks("set i, {start}\ntop:\n{body}\ndone:\nret i") == [check]
}

test "a step of 1 has a check that doesn't depend on the start" {
  expect checks("top:\nadd a, a, 1\njle a, b, top\nret a") == ["b <= 126"]
}

test "a check for != says that the distance is a whole number of strides" {
  expect checks("top:\njeq a, 0, done\nsub a, a, 2\njump top\ndone:\nret")
    == ["udiv(a₀, 2) * 2 == a₀"]
}

test "a loop with a check has a trip count, even if little is known of its step" {
  body = "set i, 0\ntop:\njge i, a, done\nadd i, i, b\njump top\ndone:\nret i"
  expect report_lines(body, may_guard: true)[3..] == [
    "Trip count, unless it skips: N = if 0 < a then udiv(a - 1, if b == 0 then 1 else b) + 1 else 0",
    "Warning: i might skip past its limit, or never reach it. Too little is known of its step.",
    "Check: a <= T1",
    "When it ends:",
    "i = b * N",
    "Where:",
    "T1 = if b > 0 then udiv(127, if b == 0 then 1 else b) * b else 0",
    "Replaced when the check passes, and kept for when it fails.",
  ]
}

test "a nest's check is its own, if it needs one, and then the inner ones in order" {
  (first, second) = (
    counting("j = 1; j <= b; 1", counting("k = 1; k <= a; 4", "")),
    counting("m = 1; m <= b; 5", ""),
  )
  inner: List<Text> = ["b <= 126 and a <= 124", "a <= 124", "b <= 125"]
  expect checks("{counting("i = 1; i <= a; 1", "{first}\n{second}")}\nret")
    == ["a <= 126 and b <= 126 and a <= 124 and b <= 125"] + inner
  expect checks("{counting("i = 1; i <= 9; 1", "{first}\n{second}")}\nret")
    == ["b <= 126 and a <= 124 and b <= 125"] + inner
}

test "a check that's false of two numbers is left out, and the report is as without --guard" {
  endless = "top:\njgt a, 127, done\nadd s, s, 1\nadd a, a, 1\njump top\ndone:"
  body = each(
    endless,
    endless.replace("s, s, 1", "s, s, s"),
    endless.replace("jgt a, 127", "jlt a, -128").replace("a, a, 1", "a, a, -1"),
    counting("i = 1; i <= b; 1", endless),
  )
  expect report_lines("set s, 1\n{body}\nret s", may_guard: true)
    == report_lines("set s, 1\n{body}\nret s")
}

test "an outer loop gets no check if it finds an inner one to be false" {
  inner = "sub m, a, a\nadd m, m, 127\n{counting("j = 1; j <= m; 1", "")}"
  expect checks("{counting("i = 1; i <= b; 1", inner)}\nret") == ["m <= 126"]
}

test "an outer loop that's kept shows no formula that needs an inner check" {
  (limit, more, reason) = each(
    ("x", "add x, x, 1", "a loop inside it was kept"),
    ("i", "print s", "it prints"),
    ("i", "jeq s, 50, done_i", "a loop inside it was kept"),
    ("b", "sub i, i, 2", "a loop inside it was kept"),
    ("b", "print s", "it prints"),
    ("b", "mul x, x, 3", "x is read afterward, and has no formula"),
    ("b", "jeq i, 50, done_i", "it has more than one way out"),
  )
  nest = counting("i = 1; i <= b; 1", "{counting("j = 1; j <= {limit}; 1", "add s, s, 1")}\n{more}")
  body = "set s, 0\nset x, a\n{nest}\nret s, x"
  outer = outer_report_lines(body, may_guard: true)
  expect outer.has("s has no formula") and outer.last() == "Kept: {reason}."
  expect not outer.any(line => line.starts_with("Check"))
  expect report_lines(body, may_guard: true).has("Check: {limit} <= 126")
}

test "an outer counter that's stepped by an inner loop's result keeps its warning" {
  inner = "set s, 0\n{counting("j = 1; j <= b; 2", "add s, s, 1")}\nand s, s, 3\nadd s, s, 1"
  lines = report_lines("{counting("i = 1; i <= 9; s", inner)}\nret i", may_guard: true)
  expect lines[3].starts_with("Trip count, unless it skips: N = ")
  expect lines[4].starts_with("Warning: this isn't a fixed step") and lines[5] == "Check: b <= 126"
}

test "an inner step that may be 0 is only replaced by 1 once" {
  nest = counting("i = 1; i <= 9; 1", counting("j = 1; j <= a; b", "add s, s, 1"))
  expect report_lines("set s, 0\n{nest}\nret s", may_guard: true)
    .has("T1 = if 1 <= a then udiv(a - 1, if b == 0 then 1 else b) + 1 else 0")
}

// Code that leaves one of these words in a register, and goes to `done` for any other.
type Setup { code: Text, words: List<Int> }

const all_words: List<Int> = List.filled_by(256, i => i - 128)

// Each of these is told exactly by its bounds and its low zero bits.
fn setups(name: Str) -> List<Setup> {
  var all = [-128, -127, -1, 0, 2, 119, 127].map(word => {
    Setup { code: "set {name}, {word}", words: [word] }
  })

  for unit in [1, 2, 4] {
    words = all_words.filter(word => word % unit == 0)
    all.push(Setup { code: "and {name}, {name}, {-unit}", words })
    all.push(Setup { code: "mul {name}, {name}, {unit}", words })
  }

  all
}

fn guarded(setup: Setup, name: Str, bound: Int) -> Setup {
  Setup {
    code: "{setup.code}\njgt {name}, {bound}, done\njlt {name}, {-bound}, done",
    words: setup.words.filter(word => word.abs() <= bound),
  }
}

// The last value that a counter has before it wraps.
fn before_wrapping(start: Int, step: Int) -> Int {
  var value = start
  while -128 <= value + step <= 127 { value += step }
  value
}

test "a loop is said to wrap just if it can, and its example really happens" {
  set_time_limit(120s)
  (comparison, sign) = each((Comparison.lt, 1), (:le, 1), (:gt, -1), (:ge, -1))
  limits = setups("b").flat_map(setup => [setup, guarded(setup, "b", 125)])
  for step in [1, 2, 3, 4, 10].map(stride => sign * stride) {
    for start in setups("a") {
      edges = Set.of(start.words.map(word => before_wrapping(word, step)))
      for limit in limits.filter(setup => not setup.words.is_empty()) {
        var examples = Set<Text>()
        for from in edges {
          for word in limit.words.filter(word => plain.compare(comparison, from, word)) {
            examples.add("If b is {word}, it could wrap from {from} to {i8.wrap(from + step)}.")
          }
        }

        test = "j{comparison.negated().name} a, b, done"
        body = "top:\n{test}\nadd a, a, {step}\njump top"
        lines = report_lines("{start.code}\n{limit.code}\n{body}\ndone:\nret")
        match lines.first_where(line => line.starts_with("Warning")) {
          some(warning) =>
            expect examples.has(warning.trim_prefix("Warning: a might skip past its limit. "))
          none => expect examples.is_empty()
        }
      }
    }
  }
}

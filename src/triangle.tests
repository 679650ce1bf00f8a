import ./counting { Counting, assignment }
import ./helpers { function_of, optimized_and_reread, outer_report_lines }
import ./machine

// A loop whose limit is first put in a register such as i_limit, so that it may be a sum.
fn with_named_limit(header: Str, work: Str) -> Text {
  plain = Counting.read(header)
  limit = "{plain.counter}_limit"
  assignment(limit, plain.limit) + "\n" + Counting { ..plain, limit }.around(work)
}

fn nest(outer: Str, inner: Str, work: Str = "add s, s, 1") -> Text {
  "set s, 0\n{with_named_limit(outer, with_named_limit(inner, work))}\nret s"
}

// The report on the outermost loop, with L for its limit.
fn outer_report(body: Str, may_guard: Bool = false) -> List<Text> {
  outer_report_lines(body, may_guard).map(line => line.replace("i_limit", "L"))
}

test "the report on the pairs says what every student can see" {
  expect outer_report(nest("i = 0; i < a; 1", "j = 0; j < i; 1")) == [
    "After K passes:",
    "s = C(K, 2)",
    "i = K",
    "It goes on while i < L.",
    "Trip count: N = if 0 < L then L else 0",
    "When it ends:",
    "s = C(N, 2)",
    "Replaced by 5 instructions.",
  ]
}

test "a triangle whose distance is never negative has a plain formula" {
  (outer, inner, formula) = each(
    ("i = 0; i < a; 1", "j = 0; j <= i; 1", "K + C(K, 2)"),
    ("i = 0; i < a; 1", "j = 1; j <= i; 1", "C(K, 2)"),
    ("i = 0; i < a; 1", "j = i; j > 0; -1", "C(K, 2)"),
    ("i = 0; i < a; 1", "j = i + 1; j < i_limit; 1", "(L - 1) * K - C(K, 2)"),
    ("i = 1; i < a; 1", "j = i - 1; j >= 0; -1", "K + C(K, 2)"),
    ("i = 0; i < 99; 3", "j = 0; j < i + 2; 1", "2 * K + 3 * C(K, 2)"),
    ("i = a; i >= 0; -1", "j = 0; j < i; 1", "i₀ * K - C(K, 2)"),
    ("i = a; i > b; -1", "j = i; j > i_limit; -1", "(i₀ - L) * K - C(K, 2)"),
    ("i = 0; i < 99; 1", "j = i; j < i + 3; 1", "3 * K"),
    ("i = 0; i != 99; 1", "j = 0; j < i; 1", "C(K, 2)"),
  )
  lines = outer_report(nest(outer, inner))
  expect lines[1] == "s = {formula}" and lines[lines.size - 1].starts_with("Replaced by")
}

test "other nests have no formula for what their inner loop adds up" {
  body = each(
    nest("i = 0; i < a; 1", "j = 0; j < i; 1", "add s, s, j"),
    nest("i = 0; i < 99; 1", "j = 0; j < i; 2"),
    nest("i = 0; i < a; 1", "j = 0; j < i + i; 1"),
    nest("i = 0; i < a; 1", "j = 0; j < i; 1", with_named_limit("k = 0; k < j; 1", "add s, s, 1")),
    // The outer counter may wrap around again and again.
    nest("i = 0; i <= a; 1", "j = 0; j < i; 1"),
    nest("i = 0; i != a; 3", "j = 0; j < i; 1"),
  )
  lines = outer_report(body)
  expect lines[1] == "s has no formula" and lines[lines.size - 1].starts_with("Kept")
}

test "with --guard, an inner check may be the same in every pass, or follow from the outer one" {
  (inner, formula, check) = each(
    ("j = 0; j < i; 1", "K + C(K, 2)", "L <= 126"),
    ("j = 1; j <= i; 1", "K + C(K, 2)", "L <= 126"),
    ("j = i; j <= i_limit; 1", "L * K - C(K, 2)", "L <= 126 and L <= 126"),
  )
  lines = outer_report(nest("i = 1; i <= a; 1", inner), may_guard: true)
  expect lines[1] == "s = {formula}" and lines.has("Check: {check}")
}

test "a triangle stays kept if its inner check changes, and no outer check implies it" {
  (outer, inner) = each(
    ("i = 1; i <= a; 1", "j = 0; j <= i + 1; 1"),
    ("i = b; i <= a; 1", "j = 0; j >= i; -1"),
    ("i = 1; i != a; 2", "j = 0; j <= i; 1"),
    ("i = a; i > 0; -1", "j = 0; j <= i; 1"),
  )
  lines = outer_report(nest(outer, inner), may_guard: true)
  expect lines[1] == "s has no formula" and lines.last() == "Kept: a loop inside it was kept."
}

test "a formula bends where the inner loop begins or ceases to run, or an end wraps around" {
  (outer, inner, formula) = each(
    ("i = 0; i < a; 1", "j = 0; j < i - 2; 1", "(if K > 2 then 3 - 2 * K + C(K, 2) else 0)"),
    (
      "i = 0; i < a; 1",
      "j = i; j < 3; 1",
      "3 * K - C(K, 2) + (if K > 2 then 6 - 3 * K + C(K, 2) else 0)",
    ),
    ("i = 0; i < a; 1", "j = i + 9; j < 0; 1", "(if K > 118 then -100 - 9 * K - C(K, 2) else 0)"),
  )
  expect outer_report(nest(outer, inner))[1] == "s = {formula}"
}

test "a triangle that bends is exact for every 8-bit n, and takes the same steps for each" {
  set_time_limit(120s)
  (outer, inner) = each(
    ("i = -3; i < a; 1", "j = 0; j < i; 1"),
    ("i = 0; i < a; 1", "j = 0; j <= i - 2; 1"),
    ("i = 0; i < a; 1", "j = i + 2; j < a; 1"),
    ("i = 0; i < a; 1", "j = i; j < 50; 1"),
    ("i = a; i > 0; -1", "j = i + 1; j < a; 1"),
    ("i = a - 1; i >= 0; -1", "j = i + 1; j < a; 1"),
    ("i = a; i != 0; -1", "j = i; j > 0; -1"),
    ("i = a; i < 120; 7", "j = i; j < i + 20; 1"),
  )
  original = function_of(nest(outer, inner, "add s, s, i"))
  replacement = optimized_and_reread(original)
  steps = machine.run(replacement, [0, 0], 100, _ => {}).steps
  for n in -128..=127 {
    outcome = machine.run(original, [n, 0], 1 << 20, _ => {}).outcome
    expect machine.run(replacement, [n, 0], 100, _ => {}) == machine.Run { outcome, steps }
  }
}

import random
import ./audit { Tally, expect_true_report }
import ./counting { Layout, counting, random_nests, summing }
import ./helpers { expect_same_outcomes, explained, function_of }

// An inner loop that goes on while j < i, with some code on the way in, and some on the way out.
fn pairs(first_test: Str, setup: Str = "", after: Str = "") -> Text {
  inner = "top_j:\nadd s, s, 1\nadd j, j, 1\njlt j, i, top_j"
  row = "set j, 0\n{first_test}, done_j\n{setup}\n{inner}\n{after}\ndone_j:"
  summing(counting("i = 0; i < a; 1", row))
}

test "the outer loop has the formula of a top test, and the inner one is shown as it's written" {
  [outer, inner] = explained(pairs("jge j, i")).split_text("\n\n") else panic("there are two")
  expect outer.contains("s = C(N, 2)")
  expect inner.contains("Trip count: N + 1, where N = if 1 < i then i - 1 else 0")
}

test "a branch isn't taken for a pretest unless it does just what a test at the top would" {
  body = each(
    pairs("jgt j, i"),
    pairs("jge j, b"),
    pairs("jge j, i", setup: "add j, j, 2"),
    pairs("jge j, i", setup: "add s, s, 2"),
    pairs("jge j, i", after: "add s, s, 2"),
    pairs("jeq b, 0, top_j\njge j, i"),
    pairs("jge j, i").replace("jlt j, i, top_j", "jge j, i, done_j\nadd s, s, 1\njump top_j"),
  )
  expect_same_outcomes(body, may_guard: each(false, true))
}

test "a loop with a pretest is kept if a pass can go back without its bottom test" {
  bottom = each(
    "jeq j, few, top_j\njlt j, i, top_j",
    "jeq j, few, again\njge j, i, done_j\nagain:\njump top_j",
    "jeq b, 63, top_j\njlt j, i, top_j",  // This one may never end.
  )
  (body, may_guard) = (pairs("jge j, i").replace("jlt j, i, top_j", bottom), each(false, true))
  expect_same_outcomes(body, may_guard)
  expect explained(body, may_guard).count("Kept") == 2
  expect explained(body, may_guard).contains("Only some passes test that j < i")
}

test "an outer loop keeps its check if an inner one only needs one when it's tested at the top" {
  row = counting("j = 0; j < i; i", "", :twice)
  outer = counting("i = 0; i <= many; few", row)
  text = explained(summing(outer), may_guard: true)
  expect text.contains("Replaced when the check passes") and not text.contains("Kept")
}

test "an outer loop is still replaced if an inner one's pretest shows that it adds nothing" {
  row = counting("j = 0; j == i; 1", "add s, s, i", :twice)
  outer = counting("i = 0; i < a; 1", "{row}\nadd s, s, b")
  expect not explained(summing(outer)).contains("Kept")
  expect not explained(summing(outer.replace("jge", "jgt")), may_guard: true).contains("Kept")
}

test "a loop that's never entered leaves a register alone, in an outer loop that's kept" {
  row = counting("j = 9; j < 0; b", "set s, j", :twice)
  body = summing("top_i:\nadd s, s, 1\n{row}\nprint s\nadd a, a, 1\njlt a, 9, top_i")
  expect explained(body).count("Kept") == 1
  expect_same_outcomes(body, may_guard: each(false, true))
}

// In each of these, i can be 127 in the first pass, though the outer loop would end.
test "a pretest says nothing of a counter if it reads another register, or a limit that changes" {
  row = counting("j = 0; j <= i; 1", "add s, s, 1")
  (test, rest) = each(("t, few", "set t, i"), ("i, m", "set m, few"))
  outer = "jgt {test}, done_i\ntop_i:\n{row}\nadd i, i, 2\n{rest}\njle {test}, top_i\ndone_i:"
  body = summing("set i, a\nset m, a\nset t, 0\n{outer}")
  expect_same_outcomes(body, may_guard: each(false, true))
  expect explained(body).split_text("\n\n")[1].contains("Kept: it can't be shown to end")
}

test "thousands of reports on nests with pretests are true" {
  set_time_limit(120s)
  layout = each(Layout.twice, :twice_swapped, :twice_by_jumps)
  var rng = random.new(14 + Int(layout)), tally = Tally()
  for round in 0..1000 {
    function = function_of(random_nests(edit rng, layout).1)
    calls = List<List<Int>>.filled_by(2, _ => [rng.between(-4, 12), rng.between(-4, 12)])
    expect_true_report(function, calls, edit tally, may_guard: round % 2 == 0)
  }

  expect (tally.get("a nest's check passes") else 0) >= 10
}

test "a random nest does the same if an inner pass may go back early" {
  set_time_limit(120s)
  layout = each(Layout.twice, :twice_swapped, :twice_by_jumps)
  var rng = random.new(16 + Int(layout)), tally = Tally()
  for round in 0..200 {
    body = random_nests(edit rng, layout).1.replace("add j, j,", "jeq s, few, top_j\nadd j, j,")
    may_guard = round % 2 == 0
    if not body.contains("top_k") { expect_same_outcomes(body, may_guard) }
    call: List<Int> = [rng.between(-4, 12), rng.between(-4, 12)]
    expect_true_report(function_of(body), [call], edit tally, may_guard)
  }
}

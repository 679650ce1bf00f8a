// Which loops have to be replaced. The other random tests pass if a loop is kept, since that's
// always safe. These work out by other means that a loop can go, and fail if it stays.
import random
import ./counting { Counting, Layout, pick, random_counting, random_nests, summing }
import ./helpers { expect_same_outcomes, explained, function_of, optimized_and_reread }
import ./machine
import ./optimizer
import ./word { Comparison }

fn complaint_count(body: Str) -> Int {
  explained(body).lines().count(line => line.contains("Kept") or line.contains("Warning"))
}

fn is_replaced_without_warning(body: Str) -> Bool { complaint_count(body) == 0 }

fn outer_loops(layout: Layout, sign: Int) -> List<Counting> {
  var all = List<Counting>()
  for start in ["0", "{sign}", "{-99 * sign}", "few"] {
    for limit in ["{99 * sign}", "{126 * sign}", "many", "a"] {
      for order in [Comparison.lt, :le, :ne] {
        comparison = if sign > 0 { order } else { order.swapped() }
        for step in [sign, 2 * sign, 3 * sign] {
          all.push(Counting { counter: "i", start, comparison, limit, step: "{step}", layout })
        }
      }
    }
  }

  all
}

// The lowest and the highest value that a loop's work sees in its counter, in any run in which it
// needs no check, or passes it.
fn extremes(outer: Counting) -> (Int, Int)? {
  function = function_of(summing(outer.around("print i")))
  guarded = optimized_and_reread(function_of(summing(outer.around(""))), may_guard: true)
  var seen = Set<Int>()
  for a in -128..=127 {
    for b in 0..4 {
      if machine.run(guarded, [a, b], 40, _ => {}).outcome is :out_of_steps { continue }
      _ = machine.run(function, [a, b], 2000, value => _ = seen.add(value))
    }
  }

  (try seen.keys().min(), try seen.keys().max())
}

// j goes up or down from 0 to `i + offset`, and includes that.
fn inclusive_row(offset: Int, is_rising: Bool) -> Text {
  (comparison, step) = if is_rising { (Comparison.le, "1") } else { (Comparison.ge, "-1") }
  row = Counting { counter: "j", start: "0", comparison, limit: "last", step }
  "add last, i, {offset}\n{row.around("add s, s, 1")}"
}

// The furthest offset that keeps such a row's limit short of the last word, if it fits in a word.
fn room_for(extremes: (Int, Int), is_rising: Bool) -> Int {
  if is_rising { min(126 - extremes.1, 126) } else { max(-127 - extremes.0, -127) }
}

test "a triangle is replaced just if its inner limit can't be the last word, in any outer loop" {
  set_time_limit(120s)
  var replaced_count = 0
  for outer in outer_loops(
    each(Layout.top, :before_step, :bottom, :bottom_then_jump, :twice),
    each(1, -1),
  ) {
    if not is_replaced_without_warning(summing(outer.around("add s, s, 1"))) { continue }
    seen = extremes(outer) else continue
    for is_rising in [true, false] {
      (room, further) = (room_for(seen, is_rising), if is_rising { 1 } else { -1 })
      if room * further >= 0 {
        body = summing(outer.around(inclusive_row(room, is_rising)))
        expect is_replaced_without_warning(body)
        expect_same_outcomes(body)
        replaced_count += 1
      }

      if room.abs() < 126 {
        expect explained(summing(outer.around(inclusive_row(room + further, is_rising))))
          .contains("Kept: it can't be shown to end")
      }
    }
  }

  expect replaced_count > 100
}

// The comparisons that the outermost loop's check makes.
fn outer_check(body: Str) -> List<Comparison>? {
  outcome = optimizer.optimize(function_of(body), may_guard: true).findings[0].outcome
  some((_, :guarded(_, check))) = outcome else return none
  check.map(condition => condition.comparison)
}

test "an outer loop's own check serves for a triangle just if it keeps the inner limit short" {
  set_time_limit(120s)
  (layout, sign) = (each(Layout.top, :before_step, :bottom, :bottom_then_jump, :twice), each(1, -1))
  is_rising = sign > 0
  var replaced_count = 0
  for known in outer_loops(layout, sign).filter(outer => outer.comparison is not :ne) {
    for outer in [known, Counting { ..known, step: if is_rising { "few" } else { "back" } }] {
      check = outer_check(summing(outer.around("add s, s, 1"))) else continue
      room = room_for(extremes(outer) else continue, is_rising)

      // Bounds can't tell how far a step that's in a register takes a counter past its limit.
      offset = if outer != known and layout is :before_step { room - 2 * sign } else { room }
      if offset * sign >= 0 {
        body = summing(outer.around(inclusive_row(offset, is_rising)))
        expect outer_check(body) == check
        expect_same_outcomes(body, may_guard: true)
        replaced_count += 1
      }

      if room.abs() < 126 {
        expect outer_check(summing(outer.around(inclusive_row(room + sign, is_rising)))) is none
      }
    }
  }

  expect replaced_count > 10
}

test "a counter that starts anywhere is only kept short by its check if it's tested first" {
  (layout, is_served) = each((Layout.top, true), (Layout.twice, true), (Layout.bottom, false))
  (comparison, step) = each((Comparison.le, "1"), (:ge, "-1"))
  outer = Counting { counter: "i", start: "b", comparison, limit: "a", step, layout }
  body = summing(outer.around(inclusive_row(0, is_rising: comparison is :le)))
  expect (outer_check(body) is not none) == is_served
  expect_same_outcomes(body, may_guard: true)
}

test "an inner loop is safe from a counter that has passed its test, even if that may skip" {
  step = each("2", "b", "i")
  outer = Counting { counter: "i", start: "1", comparison: :lt, limit: "a", step }
  layout = each(Layout.top, :bottom, :bottom_then_jump)
  body = summing(Counting { ..outer, layout }.around(inclusive_row(0, is_rising: true)))
  inner = explained(body).split_text("\n\n")[1]
  expect inner.contains("Replaced") and not inner.contains("Warning")
}

// How far the outermost loop is replaced: 2 outright, 1 behind a check, and 0 if it's kept.
fn outer_rank(body: Str, may_guard: Bool) -> Int {
  match optimizer.optimize(function_of(body), may_guard).findings[0].outcome {
    some((_, :replaced(_, _))) => 2
    some((_, :guarded(_, _))) => 1
    else => 0
  }
}

test "inner loops that are tested twice serve a nest as well as ones that are tested at the top" {
  set_time_limit(120s)
  (layout, may_guard) = (each(Layout.twice, :twice_swapped, :twice_by_jumps), each(false, true))
  var rng = random.new(13 + Int(layout)), replaced_count = 0
  for _ in 0..2000 {
    (plain, twice) = random_nests(edit rng, layout)
    rank = outer_rank(twice, may_guard)
    expect rank >= outer_rank(plain, may_guard)
    if rank == 0 { continue }
    replaced_count += 1
    if rank == 2 { expect not explained(twice, may_guard).contains("Kept") }
    if not twice.contains("top_k") { expect_same_outcomes(twice, may_guard) }
  }

  expect replaced_count > 200
}

test "a loop does as well with a value that's added to itself as with one that's multiplied by 2" {
  set_time_limit(120s)
  var rng = random.new(15), replaced_count = 0
  for _ in 0..3000 {
    // The limit, the start or the step is doubled, before the loop or in each pass.
    (plain, even) = (random_counting(edit rng, "j", "i"), Text("even"))
    inner = Counting {
      ..plain,
      start: pick(edit rng, [plain.start, even, "0"]),
      limit: pick(edit rng, [plain.limit, even, even]),
      step: pick(edit rng, [plain.step, even, "2", "-2", "4"]),
      layout: Layout.all[rng.below(Layout.all.size)],
    }

    doubled = pick(edit rng, ["a", "b", "few", "many", "i"])
    doubling = "add even, {doubled}, {doubled}\n"
    again = if rng.below(2) == 0 { "add even, even, even\n" } else { "" }
    work = if rng.below(3) == 0 { "{doubling}{again}add s, s, j" } else { Text("add s, s, j") }
    code = "{doubling}{again}{inner.around(work)}"
    outer = random_counting(edit rng, "i", "a")
    added = summing(if rng.below(2) == 0 { outer.around(code) } else { "set i, b\n{code}" })
    multiplied = added
      .replace(doubling, "mul even, {doubled}, 2\n")
      .replace("add even, even, even", "mul even, even, 2")

    expect complaint_count(added) <= complaint_count(multiplied)
    if complaint_count(added) > 0 { continue }
    replaced_count += 1
    expect_same_outcomes(added)
  }

  expect replaced_count > 500
}

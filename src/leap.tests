// Runs an original function whose replaced loops may make 2^64 passes, or never end. It watches a
// loop's first passes, works out for itself when the test will fail, and extends each register's
// differences that far. All that it takes from the optimizer is which loops to leap, and how many
// passes to watch. It never leaps over a pass in which a triangle changes course.
import ./bytecode { BlockId, Function, Test }
import ./optimizer { Finding }
import ./plain { Behavior }

// `samples` has the registers at the loop's test, for each pass since the loop was entered.
type Watch {
  leaves_for: BlockId,
  degree: Size,
  samples: List<List<Int>> = [],
  // After each sample, the two sides of each inner loop's first test.
  openings: List<Map<BlockId, (Int, Int)>> = [],
}

// A replaced loop has been entered that never ends, or whose counter wraps past an ordering.
pub type Runaway { test_block: BlockId }

fn watches_for(findings: [Finding]) -> Map<BlockId, Watch> {
  var watches = Map<BlockId, Watch>()
  for finding in findings {
    some((study, :replaced(plan, _))) = finding.outcome else continue
    degrees = plan.results.values().flat_map(formula => match formula {
      :series(value) | :overwritten(_, value) =>
        ([value.base] + value.bends.values()).map(series => series.degree())
    })

    exit = study.pass.exits[0]
    watches[exit.from] = Watch { leaves_for: exit.to, degree: degrees.max() else 0 }
  }

  watches
}

pub fn behavior(
  function: Function,
  findings: [Finding],
  arguments: [Int],
  max_blocks: Int,
) -> Behavior fails Runaway {
  var watches = watches_for(findings)
  plain.steer(
    function,
    arguments,
    max_blocks,
    (_, _) => {},
    (from, to, edit registers) => {
      if not watches.has(from) { return to }
      :branch(test, taken, _) = function.blocks[from].ending else panic("an exit is a branch")
      for id, edit outer in watches {
        if id == from or outer.openings.is_empty() { continue }
        _ = outer.openings[outer.openings.size - 1].get_or_insert(from, sides(test, registers))
      }

      edit watch = watches[from]
      var next = to
      if to != watch.leaves_for {
        watch.samples.push(registers)
        watch.openings.push(Map())
        if watch.samples.size < watch.degree + 4 { return to }

        // Two passes are left out, since a variable that's overwritten has no pattern until then.
        (bits, samples) = (function.width.bits, watch.samples[2..])
        passes = passes_left(test, taken == to, bits, samples)
          else fail Runaway { test_block: from }
        steady = watch.steady_passes(function, test) - 2
        if steady >= passes {
          (registers, next) = (extended(bits, samples, passes), watch.leaves_for)
        } else if steady >= samples.size {
          registers = extended(bits, samples, u64(steady))
        }
      }

      (watch.samples, watch.openings) = ([], [])
      next
    },
  )
}

fn sides(test: Test, registers: [Int]) -> (Int, Int) {
  (plain.value(registers, test.left), plain.value(registers, test.right))
}

fn steps_between(bits: Int, before: (Int, Int), after: (Int, Int)) -> (Int, Int) {
  (plain.wrap(bits, i128(after.0) - before.0), plain.wrap(bits, i128(after.1) - before.1))
}

// An inner count that follows the counter is the distance from its start to its limit, or 0. So it
// keeps its pattern until one of those wraps around, or passes the other. This counts the passes
// from the first sample until then.
fn Watch.steady_passes(self, function: Function, test: Test) -> i128 {
  bits = function.width.bits
  outer = steps_between(bits, sides(test, @samples[0]), sides(test, @samples[1]))
  var changed = (i128(1) << bits) + 2
  for id, first in @openings[0] {
    :branch(inner, _, _) = function.blocks[id].ending else panic("an exit is a branch")
    steps = steps_between(bits, first, @openings[1].get(id) else continue)
    follows = [steps.0, steps.1].all(step => [0, outer.0, outer.1].has(step))
    if inner.comparison is :eq | :ne or not follows { continue }

    var same: i128 = 0
    while changed - same > 1 {
      middle = (same + changed) / 2
      (left, right) = (first.0 + middle * steps.0, first.1 + middle * steps.1)
      is_same = [left, right].all(side => function.width.has(side))
        and plain.compare(inner.comparison, left, right)
          == plain.compare(inner.comparison, first.0, first.1)
      if is_same { same = middle } else { changed = middle }
    }
  }

  changed
}

// Counts the passes from the first sample until the loop leaves. It stays while `test == stays_if`.
fn passes_left(test: Test, stays_if: Bool, bits: Int, samples: [List<Int>]) -> u64? {
  (left, right) = (plain.value(samples[0], test.left), plain.value(samples[0], test.right))
  left_step = plain.wrap(bits, i128(plain.value(samples[1], test.left)) - left)
  right_step = plain.wrap(bits, i128(plain.value(samples[1], test.right)) - right)
  if test.comparison is :eq | :ne {
    if (test.comparison is :eq) == stays_if { return none }  // They've stayed equal for two passes.
    return passes_to_close(bits, left -% right, left_step -% right_step)
  }

  // In exact numbers, an ordering fails for good once it fails, so a binary search finds where.
  var stays: i128 = 0, leaves = (i128(1) << bits) - 1
  while leaves - stays > 1 {
    middle = (stays + leaves) / 2
    holds = plain.compare(test.comparison, left + middle * left_step, right + middle * right_step)
    if holds == stays_if { stays = middle } else { leaves = middle }
  }

  (last_left, last_right) = (left + leaves * left_step, right + leaves * right_step)
  has_wrapped = [last_left, last_right].any(last => plain.wrap(bits, last) != last)
  if has_wrapped or plain.compare(test.comparison, last_left, last_right) == stays_if {
    return none
  }

  u64(leaves)
}

// Finds the fewest steps that take a gap to 0, by clearing its bits from the lowest.
fn passes_to_close(bits: Int, gap: Int, step: Int) -> u64? {
  var left = gap, passes: u64 = 0
  for bit in 0..bits {
    stride = plain.wrap(bits, step <<% bit)
    if stride != 0 and (left >> stride.trailing_zeros()) & 1 == 1 {
      left = left +% stride
      passes += u64(1) << bit
    }
  }

  if plain.wrap(bits, left) == 0 { passes } else { none }
}

// Newton's forward formula: each register's value `passes` after the first sample.
fn extended(bits: Int, samples: [List<Int>], passes: u64) -> List<Int> {
  weights = plain.binomials(passes, samples.size - 1)
  List.filled_by(samples[0].size, register => {
    var differences = samples.map(sample => sample[register]), total = 0
    for weight in weights {
      total = total +% weight *% differences[0]
      for i in 1..differences.size { differences[i - 1] = differences[i] -% differences[i - 1] }
    }

    plain.wrap(bits, total)
  })
}

test "a gap closes after the fewest steps, or never" {
  step = each(-128, -6, -1, 0, 1, 2, 3, 12)
  for gap in -128..=127 {
    expected = List.filled_by(256, passes => i8.wrap(gap + passes * step)).find(0)
    expect passes_to_close(8, gap, step).map(passes => Int(passes)) == expected
  }
}

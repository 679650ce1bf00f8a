// Runs an original function whose replaced loops may make 2^64 passes, or never end. It watches a
// loop's first passes, works out for itself when the test will fail, and extends each register's
// differences that far. All that it takes from the optimizer is which loops to leap, and how many
// passes to watch.
import ./bytecode { BlockId, Function, Test }
import ./optimizer { Finding }
import ./plain { Behavior }

// `samples` has the registers at the loop's test, for each pass since the loop was entered.
type Watch { leaves_for: BlockId, degree: Size, samples: List<List<Int>> = [] }

// A replaced loop has been entered that never ends, or whose counter wraps past an ordering.
pub type Runaway { test_block: BlockId }

fn watches_for(findings: [Finding]) -> Map<BlockId, Watch> {
  var watches = Map<BlockId, Watch>()
  for finding in findings {
    some((study, :replaced(plan, _))) = finding.outcome else continue
    degrees = plan.results.map((_, formula) => match formula {
      :series(series) | :overwritten(_, series) => series.base.degree()
    })

    exit = study.pass.exits[0]
    watches[exit.from] = Watch { leaves_for: exit.to, degree: degrees.max() else 0 }
  }

  watches
}

pub fn behavior(
  function: Function,
  findings: [Finding],
  arguments: [Int],
  max_blocks: Int,
) -> Behavior fails Runaway {
  var watches = watches_for(findings)
  plain.steer(
    function,
    arguments,
    max_blocks,
    (_, _) => {},
    (from, to, edit registers) => {
      edit watch = watches.get(from) else return to
      if to != watch.leaves_for {
        watch.samples.push(registers)
        if watch.samples.size < watch.degree + 3 { return to }

        // The first pass is left out, since a variable that's overwritten has no pattern until
        // then.
        :branch(test, taken, _) = function.blocks[from].ending else panic("an exit is a branch")
        (bits, samples) = (function.width.bits, watch.samples[1..])
        passes = passes_left(test, taken == to, bits, samples)
          else fail Runaway { test_block: from }
        registers = extended(bits, samples, passes)
      }

      watch.samples.clear()
      watch.leaves_for
    },
  )
}

// Counts the passes from the first sample until the loop leaves. It stays while `test == stays_if`.
fn passes_left(test: Test, stays_if: Bool, bits: Int, samples: [List<Int>]) -> u64? {
  (left, right) = (plain.value(samples[0], test.left), plain.value(samples[0], test.right))
  left_step = plain.wrap(bits, i128(plain.value(samples[1], test.left)) - left)
  right_step = plain.wrap(bits, i128(plain.value(samples[1], test.right)) - right)
  if test.comparison is :eq | :ne {
    if (test.comparison is :eq) == stays_if { return none }  // They've stayed equal for two passes.
    return passes_to_close(bits, left -% right, left_step -% right_step)
  }

  // In exact numbers, an ordering fails for good once it fails, so a binary search finds where.
  var stays: i128 = 0, leaves = (i128(1) << bits) - 1
  while leaves - stays > 1 {
    middle = (stays + leaves) / 2
    holds = plain.compare(test.comparison, left + middle * left_step, right + middle * right_step)
    if holds == stays_if { stays = middle } else { leaves = middle }
  }

  (last_left, last_right) = (left + leaves * left_step, right + leaves * right_step)
  has_wrapped = [last_left, last_right].any(last => plain.wrap(bits, last) != last)
  if has_wrapped or plain.compare(test.comparison, last_left, last_right) == stays_if {
    return none
  }

  u64(leaves)
}

// Finds the fewest steps that take a gap to 0, by clearing its bits from the lowest.
fn passes_to_close(bits: Int, gap: Int, step: Int) -> u64? {
  var left = gap, passes: u64 = 0
  for bit in 0..bits {
    stride = plain.wrap(bits, step <<% bit)
    if stride != 0 and (left >> stride.trailing_zeros()) & 1 == 1 {
      left = left +% stride
      passes += u64(1) << bit
    }
  }

  if plain.wrap(bits, left) == 0 { passes } else { none }
}

// Newton's forward formula: each register's value `passes` after the first sample.
fn extended(bits: Int, samples: [List<Int>], passes: u64) -> List<Int> {
  weights = plain.binomials(passes, samples.size - 1)
  List.filled_by(samples[0].size, register => {
    var differences = samples.map(sample => sample[register]), total = 0
    for weight in weights {
      total = total +% weight *% differences[0]
      for i in 1..differences.size { differences[i - 1] = differences[i] -% differences[i - 1] }
    }

    plain.wrap(bits, total)
  })
}

test "a gap closes after the fewest steps, or never" {
  step = each(-128, -6, -1, 0, 1, 2, 3, 12)
  for gap in -128..=127 {
    expected = List.filled_by(256, passes => i8.wrap(gap + passes * step)).find(0)
    expect passes_to_close(8, gap, step).map(passes => Int(passes)) == expected
  }
}

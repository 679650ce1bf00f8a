// What one pass of a loop shows: a formula for each variable, and a trip count for each exit.
import ./pretest { View }
import ./trace { Pass, Tracer }
import ./trips { Trips }
import ./variables { Solution }

pub data Study {
  view: View,
  pass: Pass,
  solution: Solution,
  trips: List<Trips?>,  // For each of the pass's exits, unless a pass can avoid it.
}

pub fn Study.new(take tracer: Tracer, view: View) -> Study {
  var pass = match view {
    :alone | :behind(_) => tracer.as_written()
    :joined(pretest) => tracer.tested_first(pretest.way_out)
  }

  var all_trips = List<Trips?>()
  var solution = variables.solve(edit pass)
  for exit in pass.exits {
    sides = (solution.side_of(pass, exit, exit.left), solution.side_of(pass, exit, exit.right))
    all_trips.push(match sides {
      _ if not exit.is_on_every_pass => none
      (some(left), some(right)) =>
        trips.solve_from_entry(edit pass.graph, exit.comparison, left, right)
      else => Trips.unknown(:no_counter)
    })
  }

  if all_trips.find_where(solved => solved is some(:certain(_))) is some(index) {
    solution = solution.bounded_by(edit pass, pass.exits[index])
  }

  Study { view, pass, solution, trips: all_trips }
}

// A counter that depends on an inner loop might skip when that one's check fails.
pub fn Study.with_warning_of(take self, cautious: Study) -> Study {
  var study = self
  if cautious.trips[0] is some(:unknown(doubt)) { study.trips[0] = Trips.unknown(doubt) }
  study
}

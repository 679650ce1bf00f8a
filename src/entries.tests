import ./fuzz { Fuzzer }
import ./plain
import ./word { Width }

test "no run enters a loop with a register outside its bounds" {
  set_time_limit(120s)
  var fuzzer = Fuzzer.new(12, each(Width.all)), entry_count = 0
  for round in 0..3000 {
    function = if round % 2 == 0 { fuzzer.triangle() } else { fuzzer.function() }
    flow = Flow.new(function)
    (all_loops, liveness) = (loops.find(flow), Liveness.new(function, flow))
    var entries = Entries.new(function, flow, all_loops, liveness)
    narrowed = Map.of_pairs(all_loops.filter_map(found => {
      (found.header, try entries.closer_look(found.header, :alone))
    }))

    if narrowed.is_empty() { continue }
    for _ in 0..4 {
      var previous: BlockId = 0
      _ = plain.run(function, [fuzzer.word(), fuzzer.word()], 1000, (id, registers) => {
        is_repeat = flow.is_backward(replace(edit previous, id), id)
        if not is_repeat and narrowed.get(id) is some(ranges) {
          for register, word in registers { expect ranges.of(:register(register)).has(word) }
          entry_count += 1
        }
      })
    }
  }

  expect entry_count > 1000
}

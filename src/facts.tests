import ./fuzz { Fuzzer }
import ./parser
import ./plain

fn entry_ranges(function: Function) -> List<RegisterRanges> {
  flow = Flow.new(function)
  Facts.new(function, flow, Liveness.new(function, flow)).on_entry
}

test "starting values, guards and outer loops all bound a register" {
  function = parser.parse("""
    func f(n) i8
        set i, 0
        jgt n, 50, done
    outer:
        jge i, n, done
    inner:
        add i, i, 1
        jump outer
    done:
        ret
    end
    """)[0]
  ranges = entry_ranges(function)
  (outer, inner, n, i) = (1, 2, Operand.register(0), Operand.register(1))
  expect ranges[outer].of(n) == Range { low: -128, high: 50 }
  expect ranges[outer].of(i) == Range.exactly(0)
  expect ranges[inner].of(i) == Range { low: 0, high: 49 }
}

test "no run enters a block with a register outside its range" (seed: Int, width: Width) {
  var fuzzer = Fuzzer.new(seed, width)
  function = fuzzer.function()
  (flow, ranges) = (Flow.new(function), entry_ranges(function))
  for _ in 0..5 {
    var previous: BlockId = 0
    _ = plain.run(function, [fuzzer.word(), fuzzer.word()], 300, (id, registers) => {
      if not flow.is_backward(previous, id) {
        for register, word in registers { expect ranges[id].of(:register(register)).has(word) }
      }

      previous = id
    })
  }
}

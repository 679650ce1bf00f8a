import ./parser

const sum = """
  func sum(n) i8
      set total, 0
      set i, 0
  top:
      jge i, n, done
      add t, total, i
      set total, t
      add i, i, 1
      jump top
  unreachable:
      jump top
  done:
      ret total
  end
  """

test "the order has each reachable block, and only the loop's edge leads backward" {
  flow = Flow.new(parser.parse(sum)[0])
  expect flow.order == [0, 1, 2, 4] and flow.predecessors[1] == [0, 2]
  expect flow.is_backward(2, 1) and not flow.is_backward(1, 2) and not flow.is_backward(1, 4)
}

test "a register is live while its value may still be read" {
  function = parser.parse(sum)[0]
  liveness = Liveness.new(function, Flow.new(function))
  names = [0, 1, 2, 4].map(id => liveness.at(id).map(r => function.registers[r]).sorted().join(" "))
  expect names == ["n", "i n total", "i n total", "total"]
}

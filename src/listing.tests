import ./fuzz { Fuzzer }
import ./parser
import ./plain
import ./word { Width }

test "a listing has each kind of instruction as it was written" {
  source = """
    func f(a, b) i16
    top:
        set c, -1
        xor c, a, 3
        iflt c, a, b, c, 0
        print c
        jne a, b, done
        jump top
    done:
        ret a, 2
        ret
    end

    """
  expect text(parser.parse(source)[0]) == source
}

test "a block with no label gets one that isn't taken" {
  var function = copy parser.parse("func f(a) i8\njeq a, 0, line_3\nret 1\nline_3:\nret 2\nend")[0]
  function.blocks[2].ending = :jump(1)
  expect text(function)
    == "func f(a) i8\n    jeq a, 0, line_3\nline_3_:\n    ret 1\nline_3:\n    jump line_3_\nend\n"
}

test "a listing reads back as a function that does the same" (seed: Int, width: Width) {
  var fuzzer = Fuzzer.new(seed, width)
  function = fuzzer.function()
  arguments = [fuzzer.word(), fuzzer.word()]
  reread = parser.parse(text(function))[0]
  expected = plain.behavior(function, arguments, 2000)
  if expected.outcome is not :out_of_steps {
    expect plain.behavior(reread, arguments, 2000) == expected
  }
}

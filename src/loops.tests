import ./parser

fn loops_in(body: Str) -> List<Loop> {
  find(Flow.new(parser.parse("func f(n) i8\n{body}\nend")[0]))
}

expect loops_in("jeq n, 0, a\nprint n\na:\nret") == []
expect loops_in("ret\nunreachable:\njump unreachable") == []
expect loops_in("a:\njump a") == [Loop { header: 1, blocks: [1], is_tangled: false }]

test "an inner loop comes first" {
  expect loops_in("a:\nprint n\nb:\njeq n, 0, b\njeq n, 1, a\nret") == [
    Loop { header: 2, blocks: [2], is_tangled: false },
    Loop { header: 1, blocks: [1, 2, 3], is_tangled: false },
  ]
}

test "the header is where a loop is entered, even if that's its last block" {
  expect loops_in("jump test\nbody:\nprint n\ntest:\njeq n, 0, body\nret")
    == [Loop { header: 2, blocks: [2, 1], is_tangled: false }]
}

test "a loop with two ways in is tangled, and so is one around it" {
  loops = loops_in("top:\njeq n, 0, b\na:\nprint n\nb:\njeq n, 1, a\njeq n, 2, top\nret")
  expect loops.map(found => found.is_tangled) == [true, true]
}

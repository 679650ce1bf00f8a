// Puts a check and a loop's arithmetic in front of the loop, which stays for when the check fails.
import ./bytecode { Block, BlockId, Ending, Function }
import ./emit { Scratch }
import ./summary { Summary }

// `inside` has the loop's blocks.
pub data Guard { summary: Summary, inside: Set<BlockId> } where summary.needs_check()

// `guards` lists them by their loops' headers. This gives the blocks new ids.
pub fn insert(edit function: Function, edit scratch: Scratch, guards: Map<BlockId, Guard>) {
  old_count = function.blocks.size
  var added = Map<BlockId, List<BlockId>>()
  for header, guard in guards {
    added[header] = add_blocks(edit function, edit scratch, header, guard.summary)
  }

  // Each way into a loop now leads to its check. A jump back from inside it doesn't.
  for id in 0..old_count {
    lead_to_checks(edit function.blocks[id].ending, id, guards, added)
  }

  for header, ids in added {
    lead_to_checks(edit function.blocks[ids[ids.size - 1]].ending, header, guards, added)
  }

  // A check goes just above its header, unless the loop's own code is there and may fall into it.
  var order = List<BlockId>(), at_end = List<BlockId>()
  for id in 0..old_count {
    if added.get(id) is some(ids) {
      if guards[id].inside.has(id - 1) { at_end.extend(ids) } else { order.extend(ids) }
    }

    order.push(id)
  }

  function.arrange(order + at_end)
}

// Adds a block for each condition, and then one for the arithmetic. Returns their ids.
fn add_blocks(
  edit function: Function,
  edit scratch: Scratch,
  header: BlockId,
  summary: Summary,
) -> List<BlockId> {
  (first, line) = (function.blocks.size, function.blocks[header].line)
  (code, tests) = emit.tests(edit function, edit scratch, summary.graph, summary.conditions)
  for index, test in tests {
    ending = Ending.branch(test.negated(), header, first + index + 1)
    function.blocks.push(Block {
      label: none,
      line,
      body: if index == 0 { code } else { [] },
      ending,
    })
  }

  body = emit.assignments(edit function, edit scratch, summary.graph, summary.results)
  function.blocks.push(Block { label: none, line, body, ending: :jump(summary.exit) })
  List.filled_by(tests.size + 1, index => first + index)
}

fn lead_to_checks(
  edit ending: Ending,
  from: BlockId,
  guards: Map<BlockId, Guard>,
  added: Map<BlockId, List<BlockId>>,
) {
  ending = ending.redirected(to => {
    if guards.get(to) is some(guard) and not guard.inside.has(from) { added[to][0] } else { to }
  })
}

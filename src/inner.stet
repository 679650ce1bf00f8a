// What has become of the loops that are settled, for a pass of a loop around them.
import ./bytecode { BlockId, Register }
import ./guard { Guard }
import ./pretest { Shortcut }

// A replacement's code is all in the loop's header.
pub type InnerLoop = kept(written: Set<Register>) | replaced

pub data Inner {
  loops: Map<BlockId, InnerLoop> = Map(),     // By their headers.
  guards: Map<BlockId, Guard> = Map(),        // The same, for kept ones that have a check.
  shortcuts: Map<BlockId, Shortcut> = Map(),  // By their pretests' blocks.
}

// How a pass gets through the loops inside it.
pub data Route { passes_checks: Bool = false, takes_shortcuts: Bool = true }

// The guard that a route goes through, in place of the loop with this header.
pub fn Inner.guard_at(self, header: BlockId, route: Route) -> read Guard? {
  if route.passes_checks { @guards.get(header) } else { none }
}

// The shortcut that a route takes, in place of this block's branch.
pub fn Inner.shortcut_from(self, id: BlockId, route: Route) -> read Shortcut? {
  shortcut = try @shortcuts.get(id)
  is_open = route.passes_checks or not shortcut.summary.needs_check()
  if shortcut.is_only_way or route.takes_shortcuts and is_open { shortcut } else { none }
}

// The page table and the memory banks. Only this module can give a page a home.
import ./scenario { NodeId, Scenario }

pub data Bank { capacity: Size, used: Size = 0 }

pub type Memory { pub readonly banks: List<Bank>, pub readonly homes: List<NodeId> = [] }
  // Each page's one home is a bank that exists, and a bank counts just the pages that live in it.
  claim every home in @homes { home < @banks.size }
  claim every node, bank in @banks { bank.used == @homes.count(home => home == node) }

  // No bank exceeds its capacity.
  claim every bank in @banks { bank.used <= bank.capacity }

// Puts each page where the scenario starts it.
pub fn Memory.new(plan: Scenario) -> Memory {
  var memory = Memory { banks: plan.nodes.map(node => Bank { capacity: node.capacity }) }
  memory.homes.reserve(plan.page_count())
  for region in plan.regions {
    var turn = 0
    for _ in 0..region.pages {
      memory.add_page(region.homes[turn])
      turn = if turn + 1 == region.homes.size { 0 } else { turn + 1 }
    }
  }

  memory
}

fn Memory.add_page(edit self, home: NodeId) {
  require home < @banks.size, @banks[home].used < @banks[home].capacity

  @banks[home].used += 1
  @homes.push(home)
}

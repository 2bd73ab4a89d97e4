// The page table and the memory banks. Only this module can give a page a home, and only a sample
// can change it.
import ./scenario { NodeId, PageId, Region, Scenario, are_laid_out, max_nodes, pages_before }

const never_sampled: u8 = max_nodes

// What `homes` has for a page that hasn't arrived yet, or has been freed.
pub const nowhere: u8 = max_nodes

pub data Bank { capacity: Size, used: Size = 0 }

pub fn Bank.free(self) -> Int { @capacity - @used }

// What became of a sampled page.
pub type Verdict =
  | near         // It already lives on the sample's node.
  | unconfirmed  // Its sample before this one came from another node, or there was none.
  | held         // Its task may come to it instead.
  | bank_full
  | over_limit
  | moved(NodeId)  // It moved to the sample's node, from this one.

// How many of a region's pages each node got, and how many weren't put where they wanted to be.
pub data Allocation { by_node: List<Size>, elsewhere: Size = 0 }

// A task on this node was seen touching this page.
pub data Sighting { page: PageId, node: NodeId }

// The lists by page are kept apart so that `homes`, which every access reads, takes less cache.
pub type Memory {
  pub readonly banks: List<Bank>,
  pub readonly homes: List<u8> = [],
  last_sampled_from: List<u8> = [],
  pub readonly move_limit: Size,
  pub readonly moves_this_tick: Size = 0,

  // Every sample so far. It's only for proofs, and takes no memory.
  pub readonly history: ProofOnly<List<Sighting>> = proof_only([]),
}
  // A page's one byte of history is enough to say where its latest sample came from.
  claim @last_sampled_from.size == @homes.size
  claim every seen in @history { seen.page < @homes.size }
  claim every page, node in @last_sampled_from { node == latest_node(@history, page) }

  // Whatever the method, a page moves only on a new sample, and to the node that both that sample
  // and the page's one before came from. Being placed or freed is no move.
  claim every method {
    every page, home in old @homes {
      page < @homes.size
        and if @homes[page] != home and home != nowhere and @homes[page] != nowhere {
          @history.size == (old @history).size + 1
            and @history[@history.size - 1].page == page
            and @history[@history.size - 1].node == @homes[page]
            and latest_node(old @history, page) == @homes[page]
        }
    }
  }

  // A page's one home is a bank that exists, and a bank counts just the pages that live in it.
  claim every home in @homes { home == nowhere or home < @banks.size }
  claim @banks.size <= max_nodes
  claim every node, bank in @banks { bank.used == @homes.count(home => home == node) }

  // No bank exceeds its capacity.
  claim every bank in @banks { bank.used <= bank.capacity }

  // No tick moves more pages than the limit.
  claim @moves_this_tick <= @move_limit

// Returns the node that a page's latest sample came from, or a number that's no node's.
pub spec fn latest_node(history: [Sighting], page: Int) -> Int {
  claim if every seen in history { seen.page != page } { result == never_sampled }

  latest = history.last() else return never_sampled
  if latest.page == page { latest.node } else { latest_node(history[..history.size - 1], page) }
}

// Puts each page of tick 1 where the scenario starts it.
pub fn Memory.new(plan: Scenario, move_limit: Size) -> Memory {
  require plan.nodes.size <= max_nodes
  proved require are_laid_out(plan.regions)

  // The page table has every page of the scenario and no other. Those of tick 1 are at the homes
  // that they're dealt to, and the rest have none.
  claim result.homes.size == plan.page_count()
  claim every region in plan.regions {
    if region.life.has(1) {
      is_dealt(result.homes, region, first_nodes(plan, region), region.pages)
    } else {
      is_housed(result.homes, region, false)
    }
  }

  // No page starts with a sample to its name.
  claim every node in result.last_sampled_from { node == never_sampled }
  claim result.history.is_empty()
  claim result.move_limit == move_limit and result.moves_this_tick == 0
  claim result.banks.size == plan.nodes.size
  claim every id, node in plan.nodes { result.banks[id].capacity == node.capacity }

  banks = plan.nodes.map(node => Bank { capacity: node.capacity })
  var memory = Memory { banks, move_limit }
  memory.homes.reserve(plan.page_count())
  memory.last_sampled_from.reserve(plan.page_count())
  for index, region in plan.regions {
    invariant memory.homes.size == pages_before(plan.regions, index)

    if not region.life.has(1) {
      memory.homes.grow_by(region.pages, nowhere)
      memory.last_sampled_from.grow_by(region.pages, never_sampled)
      continue
    }

    match region.site {
      :on(nodes) => memory.deal(region, nodes)
      :beside(task) => memory.deal(region, [plan.tasks[task].node])
    }
  }

  memory
}

// Returns the nodes that a region of tick 1 is dealt to.
pub spec fn first_nodes(plan: Scenario, region: Region) -> [NodeId] {
  match region.site {
    :on(nodes) => nodes
    :beside(id) => if plan.tasks.get(id) is some(task) { [task.node] } else { [] }
  }
}

// Adds a region's pages to the end of the table, dealt to `nodes` in turn.
inline fn Memory.deal(edit self, region: Region, nodes: [NodeId]) {
  proved require @homes.size == region.first_page, nodes.size > 0

  var turn = 0
  for offset in 0..region.pages {
    invariant @homes.size == region.first_page + offset
    invariant turn == offset % nodes.size
    invariant is_dealt(@homes, region, nodes, offset)

    @add_page(nodes[turn])
    turn = if turn + 1 == nodes.size { 0 } else { turn + 1 }
  }
}

// Whether a region's first `count` pages are in the table, dealt to `nodes` in turn.
pub spec fn is_dealt(homes: [u8], region: Region, nodes: [NodeId], count: Int) -> Bool {
  nodes.size > 0
    and region.first_page + count <= homes.size
    and every page in region.first_page..region.first_page + count {
      homes[page] == nodes[(page - region.first_page) % nodes.size]
    }
}

// Whether all of a region's pages have homes or, if `exists` is false, none has.
pub spec fn is_housed(homes: [u8], region: Region, exists: Bool) -> Bool {
  region.first_page + region.pages <= homes.size
    and every page in region.first_page..region.first_page + region.pages {
      (homes[page] != nowhere) == exists
    }
}

fn Memory.add_page(edit self, home: NodeId) {
  require home < @banks.size, @banks[home].used < @banks[home].capacity

  @banks[home].used += 1
  @homes.push(home)
  @last_sampled_from.push(never_sampled)
}

// Places a region that arrives, page by page. Its pages want the nodes in `wanted`, in turn.
pub fn Memory.allocate(edit self, plan: Scenario, region: Region, wanted: [NodeId]) -> Allocation {
  require plan.nodes.size == @banks.size, not wanted.is_empty()

  // A page passes over only banks that end up full.
  claim every page in region.first_page..region.first_page + region.pages {
    are_full_before(@banks, plan, wanted[(page - region.first_page) % wanted.size], @homes[page])
  }

  // It gives a home to each of the region's pages, which had none, and it displaces no other page.
  claim @homes.size == (old @homes).size
  claim every page, home in old @homes {
    if region.has_page(page) {
      home == nowhere and @homes[page] != nowhere
    } else {
      @homes[page] == home
    }
  }

  // It's no move, and no sample.
  claim has_same_terms(self, old self)

  // Banks only fill meanwhile, so the choice for a turn stands until the chosen bank is full.
  var chosen = copy wanted, turn = 0
  var allocation = Allocation { by_node: List.filled(@banks.size, Size(0)) }
  for page in region.first_page..region.first_page + region.pages {
    invariant chosen.size == wanted.size and turn == (page - region.first_page) % wanted.size
    invariant every each, node in chosen { are_full_before(@banks, plan, wanted[each], node) }
    invariant every done in region.first_page..page {
      are_full_before(@banks, plan, wanted[(done - region.first_page) % wanted.size], @homes[done])
    }

    invariant every other, home in old @homes {
      if region.first_page <= other < page {
        home == nowhere and @homes[other] != nowhere
      } else {
        @homes[other] == home
      }
    }

    if @banks[chosen[turn]].free() == 0 {
      chosen[turn] = plan.node_for(wanted[turn], node => @banks[node].free() > 0)
    }

    home = chosen[turn]
    @place(PageId(page), home)
    allocation.by_node[home] += 1
    allocation.elsewhere += Int(home != wanted[turn])
    turn = if turn + 1 == wanted.size { 0 } else { turn + 1 }
  }

  allocation
}

// Whether a page that wants one node would find no room before it came to `home`.
pub spec fn are_full_before(banks: [Bank], plan: Scenario, wanted: Int, home: Int) -> Bool {
  every node, bank in banks {
    if plan.comes_before(wanted, node, home) { bank.used == bank.capacity }
  }
}

fn Memory.place(edit self, page: PageId, home: NodeId) {
  require page < @homes.size, @homes[page] == nowhere
  require home < @banks.size, @banks[home].used < @banks[home].capacity

  @banks[home].used += 1
  @homes[page] = home
}

// Returns the home that the page had.
pub fn Memory.free(edit self, page: PageId) -> NodeId {
  claim page < (old @homes).size and result == (old @homes)[page]
  claim @homes == (old @homes).with_item_at(page, nowhere)
  claim has_same_terms(self, old self)

  home = @home_of(page)
  @banks[home].used -= 1
  @homes[page] = nowhere
  home
}

// Whether the samples, the limit, the count of moves and each bank's capacity are the same.
pub spec fn has_same_terms(a: Memory, b: Memory) -> Bool {
  a.history == b.history
    and a.move_limit == b.move_limit
    and a.moves_this_tick == b.moves_this_tick
    and a.banks.size == b.banks.size
    and every id, bank in a.banks { bank.capacity == b.banks[id].capacity }
}

pub fn Memory.home_of(self, page: PageId) -> NodeId {
  NodeId.of(@homes[page]) else panic("a page is only used while it exists")
}

pub fn Memory.start_tick(edit self) {
  claim identical(self, Memory { ..old self, moves_this_tick: 0 })

  @moves_this_tick = 0
}

pub fn Memory.prefetch(self, page: PageId) {
  @homes.prefetch(page)
  @last_sampled_from.prefetch(page)
}

// Records that a task on `node` touched a page, and moves the page there if the rules allow it.
pub fn Memory.sample(edit self, page: PageId, node: NodeId, is_held: Bool = false) -> Verdict {
  require page < @homes.size, node < @banks.size

  // A page moves just when this sample and its last came from the same distant node, it isn't held,
  // and there's room there and in the rate limit.
  claim (result is :moved(_))
    == ((old @last_sampled_from)[page] == node
      and (old @homes)[page] != node
      and not is_held
      and (old @banks)[node].used < (old @banks)[node].capacity
      and old @moves_this_tick < @move_limit)
  claim @last_sampled_from == (old @last_sampled_from).with_item_at(page, node)
  claim @history == old @history + [Sighting { page, node }]

  // No other page moves, none is lost or added, and each move is reported and counted.
  claim if result is :moved(from) {
    from == (old @homes)[page] and @homes == (old @homes).with_item_at(page, node)
  } else {
    @homes == old @homes
  }

  claim @moves_this_tick == old @moves_this_tick + Int(result is :moved(_))
  claim @move_limit == old @move_limit and @banks.size == (old @banks).size
  claim every id, bank in @banks { bank.capacity == (old @banks)[id].capacity }

  home = @home_of(page)
  previous = replace(edit @last_sampled_from[page], node)
  @history = proof_only(@history + [Sighting { page, node }])
  if home == node { return :near }
  if previous != node { return :unconfirmed }
  if is_held { return :held }
  if @banks[node].used == @banks[node].capacity { return :bank_full }
  if @moves_this_tick == @move_limit { return :over_limit }

  @homes[page] = node
  @banks[home].used -= 1
  @banks[node].used += 1
  @moves_this_tick += 1
  :moved(home)
}

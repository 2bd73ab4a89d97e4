// Reads a scenario from its text, and refuses one that couldn't be simulated. README.md has the
// format.
import ./scenario {
  Distance, Lifetime, Node, NodeId, Pattern, Region, Scenario, Site, Stream, Task, TaskId,
  are_laid_out, max_accesses, max_nodes, max_number, max_pages, max_tasks,
}

// `line` is none if no one line is at fault.
pub data Invalid { line: Int?, message: Text }

table Keyword | word: Str   | operands: Str {
  ticks       | "ticks"     | "COUNT"
  page_move   | "page-move" | "NANOSECONDS"
  task_move   | "task-move" | "NANOSECONDS"
  node        | "node"      | "NAME cores COUNT pages COUNT distances NANOSECONDS..."
  region      | "region"    | "NAME pages COUNT [from TICK to TICK] on NODE...|beside TASK"
  task        | "task"      | "NAME [from TICK to TICK] on NODE [pinned]"
  touch       | "touch"     | "REGION COUNT random|scan|hot [from TICK to TICK]"
}

// The two numbers of `from FIRST to LAST`, as they were written.
type TickWords { first: Str, last: Str }

// What a node has left to give to later lines in tick 1, and the line that declared it.
type Room { line: Int, cores: Int, pages: Int }

// What a tick asks of the whole machine, or how that differs from the tick before.
type Load { tasks: Int = 0, pages: Int = 0 }

type Parser {
  scenario: Scenario = Scenario {},
  line: Int = 0,
  settings_given: List<Keyword> = [],
  node_ids: Map<Text, Size> = Map(),
  region_ids: Map<Text, Size> = Map(),
  task_ids: Map<Text, Size> = Map(),
  rooms: List<Room> = [],
  accesses: i128 = 0,
}
  claim are_laid_out(@scenario.regions)
  claim touch_only_what_exists(@scenario.streams, @scenario.tasks, @scenario.regions)

pub fn parse(text: Str) -> Scenario fails Invalid {
  claim if succeeds { are_laid_out(result.regions) }
  claim if succeeds {
    touch_only_what_exists(result.streams, result.tasks, result.regions)
  }

  var parser = Parser {}
  for index, line in text.lines() {
    parser.line = index + 1
    words = line.cut('#').0.words().list()
    if not words.is_empty() { parser.read_line(words) }
  }

  parser.check_whole()
  check_ticks_fit(parser.scenario)
  take parser.scenario
}

// Whether each stream covers a tick, and none in which its task or its region doesn't exist.
pub spec fn touch_only_what_exists(streams: [Stream], tasks: [Task], regions: [Region]) -> Bool {
  every stream in streams {
    Lifetime { first_tick, last_tick } = stream.life
    first_tick <= last_tick
      and stream.task < tasks.size
      and tasks[stream.task].life.spans(first_tick, last_tick)
      and stream.region < regions.size
      and regions[stream.region].life.spans(first_tick, last_tick)
  }
}

fn Parser.read_line(edit self, words: [Str]) {
  keyword = Keyword.all.first_where(keyword => keyword.word == words[0]) else {
    known = Keyword.all.map(keyword => keyword.word).join(", ")
    fail @invalid("'{words[0]}' isn't one of {known}")
  }

  match (keyword, words[1..]) {
    (:ticks, [count]) => @scenario.ticks = @setting(keyword, count, low: 1)
    (:page_move, [price]) => @scenario.prices.page_move = @setting(keyword, price, low: 0)
    (:task_move, [price]) => @scenario.prices.task_move = @setting(keyword, price, low: 0)
    (:node, [name, "cores", cores, "pages", pages, "distances", _, ..]) =>
      @add_node(name, cores, pages, distances: words[7..])
    (:region, [name, "pages", pages, ..]) => {
      (during, rest) = cut_ticks(words[4..])
      match rest {
        ["on", _, ..] => @add_region_on(name, pages, during, node_names: rest[1..])
        ["beside", task] => @add_region_beside(name, pages, during, task)
        else => fail @misshapen(keyword)
      }
    }
    (:task, [name, ..]) => {
      (during, rest) = cut_ticks(words[2..])
      match rest {
        ["on", node] | ["on", node, "pinned"] =>
          @add_task(name, during, node, is_pinned: rest.size == 3)
        else => fail @misshapen(keyword)
      }
    }
    (:touch, [region, count, pattern, ..]) => {
      (during, []) = cut_ticks(words[4..]) else fail @misshapen(keyword)
      @add_stream(region, count, pattern, during)
    }
    else => fail @misshapen(keyword)
  }
}

// Cuts `from FIRST to LAST` off the front of some words, if it's there. The numbers are read later,
// since a mistake in a line's shape is reported before any other.
fn cut_ticks(words: [Str]) -> (TickWords?, [Str]) {
  ["from", first, "to", last, ..] = words else return (none, words)
  (TickWords { first, last }, words[4..])
}

fn Parser.setting(edit self, keyword: Keyword, word: Str, low: Size) -> Size {
  if @settings_given.has(keyword) { fail @invalid("{keyword.word} is given twice") }
  @settings_given.push(keyword)
  @number(word, low)
}

fn Parser.add_node(edit self, name: Str, cores: Str, pages: Str, distances: [Str]) {
  if @node_ids.size == max_nodes { fail @invalid("there are more than {max_nodes} nodes") }
  @check_new_name(@node_ids, name)
  var node = Node { name, cores: @number(cores, 0), capacity: @number(pages, 0), distances: [] }
  for word in distances { node.distances.push(Distance(@number(word, 1, 65_535))) }

  @node_ids[name] = @scenario.nodes.size
  @rooms.push(Room { line: @line, cores: node.cores, pages: node.capacity })
  @scenario.nodes.push(node)
}

fn Parser.add_region_on(edit self, name: Str, pages: Str, during: TickWords?, node_names: [Str]) {
  require not node_names.is_empty()

  life = @lifetime(during) else Lifetime {}
  size = @new_region_size(name, pages)
  var nodes = List<NodeId>()
  for turn, node_name in node_names {
    node = NodeId(@find(@node_ids, "node", node_name))
    nodes.push(node)
    if life.has(1) {
      @take_room(node, size / node_names.size + Int(turn < size % node_names.size))
    }
  }

  @add_region(name, size, :on(nodes), life)
}

fn Parser.add_region_beside(edit self, name: Str, pages: Str, during: TickWords?, task_name: Str) {
  given = @lifetime(during)
  task = TaskId(@find(@task_ids, "task", task_name))
  Task { node, life: task_life, .. } = @scenario.tasks[task]
  life = given else task_life
  @check_exists("task {task_name}", task_life, [life.first_tick])

  size = @new_region_size(name, pages)
  if life.has(1) { @take_room(node, size) }
  @add_region(name, size, :beside(task), life)
}

// Checks a new region's name and its count of pages, and returns the count.
fn Parser.new_region_size(self, name: Str, pages: Str) -> Size {
  @check_new_name(@region_ids, name)
  size = @number(pages, 1)
  if @scenario.page_count() + size > max_pages {
    fail @invalid("there are more than {max_pages.with_commas()} pages")
  }

  size
}

// Sets aside room on a node for pages of tick 1.
fn Parser.take_room(edit self, node: NodeId, pages: Int) {
  @rooms[node].pages -= pages
  if @rooms[node].pages < 0 {
    fail @invalid("node {@scenario.nodes[node].name} has no room for these pages")
  }
}

fn Parser.add_region(edit self, name: Str, pages: Size, take site: Site, life: Lifetime) {
  proved require if site is :on(nodes) { nodes.size > 0 }

  first_page = @scenario.page_count()
  @region_ids[name] = @scenario.regions.size
  @scenario.regions.push(Region { name, first_page, pages, site, life })
}

fn Parser.add_task(edit self, name: Str, during: TickWords?, node_name: Str, is_pinned: Bool) {
  life = @lifetime(during) else Lifetime {}
  if @task_ids.size == max_tasks {
    fail @invalid("there are more than {max_tasks.with_commas()} tasks")
  }

  @check_new_name(@task_ids, name)
  node = @find(@node_ids, "node", node_name)
  if life.has(1) {
    if @rooms[node].cores == 0 {
      fail @invalid("node {node_name} has no free core for this task")
    }

    @rooms[node].cores -= 1
  }

  @task_ids[name] = @scenario.tasks.size
  @scenario.tasks.push(Task { name, node: NodeId(node), life, is_pinned })
}

fn Parser.add_stream(edit self, region_name: Str, count: Str, pattern: Str, during: TickWords?) {
  task = @scenario.tasks.last() else fail @invalid("a touch has to follow its task")
  if @scenario.ticks == 0 { fail @invalid("ticks has to come before the first touch") }
  region = @find(@region_ids, "region", region_name)
  stream = Stream {
    task: TaskId(@scenario.tasks.size - 1),
    region,
    per_tick: @number(count, 1),
    pattern: Pattern.from_name(pattern) else fail @invalid("'{pattern}' isn't random, scan or hot"),
    life: @stream_life(task, @scenario.regions[region], during),
  }

  @accesses += i128(stream.per_tick) * (stream.life.last_tick - stream.life.first_tick + 1)
  if @accesses > max_accesses {
    fail @invalid("there are more than {max_accesses.with_commas()} accesses")
  }

  @scenario.streams.push(stream)
}

// Returns the ticks that a touch gives, or else all those of the run that its task and region
// share.
fn Parser.stream_life(self, task: Task, region: Region, during: TickWords?) -> Lifetime {
  if @lifetime(during) is some(given) {
    @check_exists("task {task.name}", task.life, [given.first_tick, given.last_tick])
    @check_exists("region {region.name}", region.life, [given.first_tick, given.last_tick])
    return given
  }

  first_tick = max(task.life.first_tick, region.life.first_tick)
  last_tick = min(min(task.life.last_tick, region.life.last_tick), @scenario.ticks)
  if first_tick > last_tick {
    fail @invalid("task {task.name} and region {region.name} never exist in the same tick")
  }

  Lifetime { first_tick, last_tick }
}

// Checks what can't be known until the last line has been read.
fn Parser.check_whole(self) {
  nodes = @scenario.nodes
  if @scenario.ticks == 0 {
    fail Invalid { line: none, message: "there's no ticks line" }
  }

  if nodes.is_empty() { fail Invalid { line: none, message: "there are no nodes" } }
  for id, node in nodes {
    line = @rooms[id].line
    if node.distances.size != nodes.size {
      fail Invalid { line, message: "expected one distance for each node, {nodes.size} in all" }
    }

    if node.distances.count(distance => distance <= node.distances[id]) > 1 {
      fail Invalid { line, message: "a node has to be nearer to its own memory than to any other" }
    }
  }
}

// Refuses the first tick that has more than the whole machine holds.
fn check_ticks_fit(plan: Scenario) {
  var changes = Map<Int, Load>()
  for task in plan.tasks {
    changes.get_or_insert(task.life.first_tick, Load {}).tasks += 1
    changes.get_or_insert(task.life.last_tick + 1, Load {}).tasks -= 1
  }

  for region in plan.regions {
    changes.get_or_insert(region.life.first_tick, Load {}).pages += region.pages
    changes.get_or_insert(region.life.last_tick + 1, Load {}).pages -= region.pages
  }

  cores = plan.nodes.sum(node => i128(node.cores))
  capacity = plan.nodes.sum(node => i128(node.capacity))
  var load = Load {}
  for tick in changes.keys().sorted() {
    load.tasks += changes[tick].tasks
    load.pages += changes[tick].pages
    if load.tasks > cores {
      fail Invalid { line: none, message: "tick {tick} has more tasks than the machine has cores" }
    }

    if load.pages > capacity {
      fail Invalid { line: none, message: "tick {tick} has more pages than all the banks hold" }
    }
  }
}

fn Parser.lifetime(self, during: TickWords?) -> Lifetime? {
  TickWords { first, last } = try during
  if @scenario.ticks == 0 { fail @invalid("ticks has to come before the first lifetime") }
  first_tick = @number(first, 1, @scenario.ticks)
  Lifetime { first_tick, last_tick: @number(last, first_tick, @scenario.ticks) }
}

fn Parser.check_exists(self, what: Str, life: Lifetime, ticks: [Size]) {
  for tick in ticks {
    if not life.has(tick) { fail @invalid("{what} doesn't exist in tick {tick}") }
  }
}

fn Parser.check_new_name(self, ids: Map<Text, Size>, name: Str) {
  if name.char_list().any(letter => letter.is_unsafe_to_print()) {
    fail @invalid("a name can't hold a control character")
  }

  if ids.has(name) { fail @invalid("the name '{name}' is already taken") }
}

fn Parser.find(self, ids: Map<Text, Size>, kind: Str, name: Str) -> Size {
  ids.get(name) else fail @invalid("no {kind} named '{name}' comes before this line")
}

fn Parser.number(self, word: Str, low: Size, high: Size = max_number) -> Size {
  if word.to_int() is some(number) and low <= number <= high { return number }
  fail @invalid("expected a number from {low} to {high.with_commas()}, but found '{word}'")
}

fn Parser.misshapen(self, keyword: Keyword) -> Invalid {
  @invalid("expected: {keyword.word} {keyword.operands}")
}

fn Parser.invalid(self, message: Str) -> Invalid { Invalid { line: @line, message } }

import ./helpers { steady }

// Has the tasks take turns at a page.
fn Sharing.take_turns(edit self, page: PageId, tasks: [TaskId], rounds: Int) {
  for _ in 0..rounds {
    for task in tasks { _ = @record(task, page) }
  }
}

fn Sharing.everybody(self) -> Roster { steady(@by_task.size) }

fn Sharing.groups_with(self, idle: [Int]) -> List<Group> {
  @links(@everybody(), List.filled_by(@by_task.size, task => idle.has(task))).groups()
}

test "tasks that take turns at a page are a group, and so are their partners" {
  var sharing = Sharing.new(pages: 4, tasks: 6)
  sharing.take_turns(0, [1, 4], rounds: 10)
  sharing.take_turns(1, [4, 5], rounds: 10)
  sharing.take_turns(2, [2, 0], rounds: 10)
  sharing.take_turns(3, [3], rounds: 10)
  expect sharing.groups_with(idle: []) == [[0, 2], [1, 4, 5]]
}

test "it takes four samples each way to join two tasks" {
  var sharing = Sharing.new(pages: 1, tasks: 2)
  sharing.take_turns(0, [0, 1], rounds: 3)
  expect sharing.groups_with(idle: []) == []
  sharing.take_turns(0, [0, 1], rounds: 1)
  expect sharing.groups_with(idle: []) == []
  expect sharing.record(0, page: 0) == 1
  expect sharing.groups_with(idle: []) == [[0, 1]]
}

// Task 0 follows in 9 samples of 72, and task 1 in 10 of 80.
test "tasks that mostly keep to their own pages aren't a group" {
  var sharing = Sharing.new(pages: 3, tasks: 2)
  sharing.take_turns(0, [0, 1], rounds: 10)
  sharing.take_turns(1, [0], rounds: 62)
  sharing.take_turns(2, [1], rounds: 70)
  expect sharing.groups_with(idle: []) == [[0, 1]]
  expect sharing.record(1, page: 2) == 1
  expect sharing.groups_with(idle: []) == []
}

test "a table that everybody glances at doesn't merge two groups" {
  var sharing = Sharing.new(pages: 3, tasks: 4)
  sharing.take_turns(0, [0, 1], rounds: 40)
  sharing.take_turns(1, [2, 3], rounds: 40)
  sharing.take_turns(2, [0, 2, 1, 3], rounds: 19)
  expect sharing.groups_with(idle: []) == [[0, 1], [2, 3]]
}

test "a group splits when its evidence decays" {
  var sharing = Sharing.new(pages: 1, tasks: 2)
  sharing.take_turns(0, [0, 1], rounds: 9)
  sharing.halve(sharing.everybody())
  expect sharing.groups_with(idle: []) == [[0, 1]]
  for _ in 0..3 { sharing.halve(sharing.everybody()) }
  expect sharing.groups_with(idle: []) == []
  expect sharing.by_task.all(evidence => evidence.followed.is_empty())
}

test "an idle task breaks a chain, and what's left of its evidence counts when it wakes" {
  var sharing = Sharing.new(pages: 2, tasks: 3)
  sharing.take_turns(0, [0, 1], rounds: 10)
  sharing.take_turns(1, [1, 2], rounds: 10)
  expect sharing.groups_with(idle: [1]) == []
  sharing.halve(sharing.everybody())
  expect sharing.groups_with(idle: []) == [[0, 1, 2]]
}

test "an idle task is nobody's closest" {
  var sharing = Sharing.new(pages: 2, tasks: 3)
  sharing.take_turns(0, [0, 1], rounds: 10)
  sharing.take_turns(1, [1, 2], rounds: 30)
  expect sharing.groups_with(idle: []) == [[1, 2]]
  expect sharing.groups_with(idle: [2]) == [[0, 1]]
}

// Task 1 follows task 0 in 10 samples of 80.
test "samples that followed an idle task count against the eighth, and not toward it" {
  var sharing = Sharing.new(pages: 2, tasks: 3)
  sharing.take_turns(0, [0, 1], rounds: 10)
  sharing.take_turns(1, [2, 1], rounds: 70)
  expect sharing.groups_with(idle: [2]) == [[0, 1]]
  sharing.take_turns(1, [2, 1], rounds: 1)
  expect sharing.groups_with(idle: [2]) == []
}

test "evidence of following tasks that have left is dropped, and the rest is kept" {
  var sharing = Sharing.new(pages: 1, tasks: 7)
  for task in 1..7 { sharing.take_turns(0, [TaskId(task), 0], rounds: 10) }

  lifetimes =
    List.filled_by(7, task => scenario.Lifetime { last_tick: if task is 0 | 3 { 2 } else { 1 } })
  var tasks = Roster.new(lifetimes, ticks: 2)
  tasks.advance()
  sharing.drop_departed(tasks)
  expect sharing.by_task[0] == Evidence { samples: 60, followed: Map.of_pairs([(TaskId(3), 10)]) }
}

type Member = Int where 0 <= it < 7

// Has the first task of each link follow the second on four fresh pages, which is evidence in that
// direction alone. Expects two tasks to be in one group just when links lead both ways.
fn expect_groups_of(links: Set<(Member, Member)>) {
  var sharing = Sharing.new(pages: 4 * links.size, tasks: 7), leads = [[false; 7]; 7]
  for index, (task, followed) in links.keys() {
    leads[task][followed] = true

    // A task needs no samples to lead to itself, and they could take it below the eighth.
    if task == followed { continue }
    for page in 4 * index..4 * (index + 1) {
      sharing.take_turns(PageId(page), [TaskId(followed), TaskId(task)], rounds: 1)
    }
  }

  for via in 0..7 {
    for from in 0..7 {
      for to in 0..7 {
        if leads[from][via] and leads[via][to] { leads[from][to] = true }
      }
    }
  }

  groups = sharing.groups_with(idle: [])
  expect groups.is_sorted() and groups.all(group => group.is_sorted())
  for a in 0..7 {
    expect groups.sum(group => group.count(task => task == a)) <= 1
    for b in 0..a {
      are_together = groups.any(group => group.has(TaskId(a)) and group.has(TaskId(b)))
      expect are_together == (leads[a][b] and leads[b][a])
    }
  }
}

test "tasks are one group just when links lead both ways" (links: List<(Member, Member)>) {
  expect_groups_of(Set.of(links))
}

test "that holds for every way to link four tasks" {
  for choice in 0..1 << 12 {
    var links = Set<(Member, Member)>()
    for bit in 0..12 {
      task = bit / 3
      if ((choice >> bit) & 1) == 1 { links.add((Member(task), Member((task + 1 + bit % 3) % 4))) }
    }

    expect_groups_of(links)
  }
}

test "a task that everybody follows joins just the one that it follows back" {
  links: List<(Member, Member)> = [(6, 6), (0, 6), (1, 6), (6, 0), (5, 6), (3, 6), (2, 6), (4, 6)]
  expect_groups_of(Set.of(links))
}

import ./helpers { OneToSix, ZeroToThree, ZeroToTwo }
import ./parser

// Each sample stands for a billion accesses at the greatest distance. A `touch` line can give one
// with far fewer accesses than that, so the scenario's limit on accesses doesn't bound them.
fn steps_after_rare_samples(tasks: Size, samples: Size) -> List<balancer.Step> {
  var text = """
    ticks 1
    task-move 0
    node a cores 3 pages 0 distances 1 65535
    node b cores 3 pages 2 distances 65535 1
    region data pages 1 on b
    """
  for task in 0..tasks { text.add("\ntask {task} on a") }

  plan = parser.parse(text)
  tuning = Tuning { sample_every: 1_000_000_000, half_life: 1, page_limit: 1, task_limit: 3 }
  var system = Kernel.new(plan, tuning), steps = List<balancer.Step>()
  seen = List.filled_by(samples, index => Sample { task: TaskId(index % tasks), page: 0 })
  system.handle_samples(seen, _ => {})
  _ = system.end_tick(event => {
    if event is :step(step) { steps.push(step) }
  })

  steps
}

test "an estimate may be more nanoseconds than an Int holds" {
  steps = steps_after_rare_samples(tasks: 1, samples: 141_000)
  expect steps.map(step => "{step.profit}") == ["9240294000000000000"]
}

test "no part of an estimate overflows, for a task alone or in a group" {
  tasks = Size(each(1..=3))
  steps = steps_after_rare_samples(tasks, samples: each(80_000, 140_000, 600_000))
  expect steps.size == tasks and steps.all(step => step.to == 1)
}

// Two tasks take turns at a page that's just theirs, or one task uses it alone.
data Meeting { tick: OneToSix, tasks: [ZeroToThree; 2] }
type Meetings = List<Meeting> where it.size <= 12

// Whether the meetings lead from one task to another, by way of `allowed` tasks alone.
fn are_acquainted(from: Int, to: Int, meetings: [Meeting], allowed: [Bool]) -> Bool {
  var reached = List.filled_by(4, task => task == from and allowed[task])
  for _ in 0..3 {
    for meeting in meetings {
      if not meeting.tasks.any(task => reached[task]) { continue }
      for task in meeting.tasks { reached[task] = allowed[task] }
    }
  }

  reached[to]
}

test "in every tick, a group is held together just by tasks with recent samples" (
  meetings: Meetings,
  half_life: OneToSix,
) {
  var text = "ticks 12\nnode a cores 4 pages 12 distances 1\nregion data pages 12 on a"
  for task in 0..4 { text.add("\ntask {task} on a") }

  plan = parser.parse(text)
  var system = Kernel.new(plan, Tuning { sample_every: 1, half_life, page_limit: 1, task_limit: 1 })
  for tick in 1..=plan.ticks {
    for page, meeting in meetings {
      if meeting.tick != tick { continue }
      turn = meeting.tasks.map(task => Sample { task: TaskId(task), page: PageId(page) })
      for _ in 0..100 {
        system.handle_samples(turn, _ => {})
      }
    }

    _ = system.end_tick(_ => {})
    past = meetings.filter(meeting => meeting.tick <= tick)
    recent = past.filter(meeting => meeting.tick > tick - half_life)
    is_awake =
      List.filled_by(4, task => recent.any(meeting => meeting.tasks.has(ZeroToThree(task))))
    for group in system.groups {
      for task in group {
        expect group.all(other => are_acquainted(task, other, past, is_awake))
      }
    }
  }
}

// A task that uses four pages of its own on `home`. With a `leader`, it comes to each of them just
// after that task, which links it to the leader and gives no link back.
data Follower { node: ZeroToTwo, home: ZeroToTwo, leader: ZeroToThree? }

// Every node has room for all the tasks, and a page's move is free. One more sample on another node
// than on its own pays for a task's move.
test "a task passes up a move that pays just when it links to no other node" (
  followers: [Follower; 4],
  task_limit: ZeroToThree,
) {
  var text = "ticks 1\npage-move 0\ntask-move 1\n"
  for node, distances in ["1 3 3", "3 1 3", "3 3 1"] {
    text.add("node {node} cores 4 pages 32 distances {distances}\n")
  }

  for task, follower in followers {
    text.add("region {task} pages 4 on {follower.home}\ntask {task} on {follower.node}\n")
  }

  plan = parser.parse(text)
  tuning = Tuning { sample_every: 1, half_life: 4, page_limit: 9, task_limit: task_limit + 1 }
  var system = Kernel.new(plan, tuning), counts = [[0; 3]; 4], steps = List<balancer.Step>()
  for task, follower in followers {
    for page in 4 * task..4 * (task + 1) {
      for user in [follower.leader else task, task] {
        system.handle_samples([Sample { task: TaskId(user), page: PageId(page) }], _ => {})
        counts[user][follower.home] += 1
      }
    }
  }

  _ = system.end_tick(event => {
    if event is :step(step) { steps.push(step) }
  })

  for task, follower in followers {
    // A ring of followers is a group, with other costs, and a partner needn't have sought its swap.
    is_member = system.groups.any(group => group.has(TaskId(task)))
    if is_member or steps.any(step => step.partner == task) { continue }

    would_pay = counts[task].any(count => count > counts[task][follower.node])
    links_away = follower.leader is some(leader) and followers[leader].node != follower.node
    has_sought = steps.any(step => step.task == task) or system.holds_pages[task]
    expect has_sought == (would_pay and links_away)
  }
}

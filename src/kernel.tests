import ./parser

// Each sample stands for a billion accesses at the greatest distance. A `touch` line can give one
// with far fewer accesses than that, so the scenario's limit on accesses doesn't bound them.
fn steps_after_rare_samples(tasks: Size, samples: Size) -> List<balancer.Step> {
  var text = """
    ticks 1
    task-move 0
    node a cores 3 pages 0 distances 1 65535
    node b cores 3 pages 2 distances 65535 1
    region data pages 1 on b
    """
  for task in 0..tasks { text.add("\ntask {task} on a") }

  plan = parser.parse(text)
  tuning = Tuning { sample_every: 1_000_000_000, half_life: 1, page_limit: 1, task_limit: 3 }
  var system = Kernel.new(plan, tuning), steps = List<balancer.Step>()
  seen = List.filled_by(samples, index => Sample { task: TaskId(index % tasks), page: 0 })
  system.handle_samples(seen, _ => {})
  _ = system.end_tick(event => {
    if event is :step(step) { steps.push(step) }
  })

  steps
}

test "an estimate may be more nanoseconds than an Int holds" {
  steps = steps_after_rare_samples(tasks: 1, samples: 141_000)
  expect steps.map(step => "{step.profit}") == ["9240294000000000000"]
}

test "no part of an estimate overflows, for a task alone or in a group" {
  tasks = Size(each(1..=3))
  steps = steps_after_rare_samples(tasks, samples: each(80_000, 140_000, 600_000))
  expect steps.size == tasks and steps.all(step => step.to == 1)
}

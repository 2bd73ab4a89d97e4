// Writes up a run for a person to read.
import unicode
import ./events { Activity, Elsewhere }
import ./kernel { Kernel }
import ./scenario { Scenario, TaskId }
import ./simulation { Outcome, Period }
import ./workload { Traffic }

pub fn text(plan: Scenario, outcome: Outcome) -> Text {
  total = outcome.total()
  var parts: List<Text> = [
    heading(plan, total.left_alone),
    nodes(plan, outcome.kernel),
    groups(plan, outcome.kernel),
    timeline(plan, outcome.periods),
    moves(total.activity),
  ]
  if plan.has_arrivals() {
    parts.push(arrivals(outcome.left_alone_elsewhere, outcome.kernel.placed_elsewhere))
  }

  missed = missed_pins(plan, outcome.left_alone_elsewhere, outcome.kernel.placed_elsewhere)
  if not missed.is_empty() { parts.push(missed) }

  parts.append([costs(plan, total), verdict(plan, total)])
  parts.join("\n")
}

fn heading(plan: Scenario, traffic: Traffic) -> Text {
  counts = [
    counted(plan.nodes.size, "node", "nodes"),
    counted(plan.tasks.size, "task", "tasks"),
    counted(plan.page_count(), "page", "pages"),
    counted(plan.ticks, "tick", "ticks"),
    counted(traffic.accesses, "access", "accesses"),
  ]
  counts.join(", ") + "\n"
}

fn nodes(plan: Scenario, system: Kernel) -> Text {
  var names = List.filled(plan.nodes.size, List<Text>())
  for task, place in system.placement.nodes {
    if place is some(node) { names[node].push(plan.tasks[task].name) }
  }

  var rows: List<List<Text>> = [["node", "pages", "capacity", "tasks at the end"]]
  for id, bank in system.memory.banks {
    tasks = if names[id].is_empty() { "-" } else { names[id].join(" ") }
    rows.push([plan.nodes[id].name, bank.used.with_commas(), bank.capacity.with_commas(), tasks])
  }

  unicode.format_table(rows, [:left, :right, :right, :left])
}

fn groups(plan: Scenario, system: Kernel) -> Text {
  var lines = ""
  for group in system.groups {
    lines.add("Working together: {group.map(task => plan.tasks[task].name).join(" ")}\n")
  }

  if lines.is_empty() { "No tasks were working together at the end.\n" } else { lines }
}

// Shows how the distant share fell, and when the moves had paid for themselves.
fn timeline(plan: Scenario, periods: [Period]) -> Text {
  var rows: List<List<Text>> = [
    ["", "distant if", "distant when", "pages", "tasks", "net saving"],
    ["ticks", "left alone", "balanced", "moved", "moved", "so far (ms)"],
  ]
  var saving: i128 = 0
  for period in periods {
    Period { first_tick, last_tick, .. } = period
    saving += period.net_saving(plan)
    rows.push([
      if first_tick == last_tick { "{first_tick}" } else { "{first_tick}-{last_tick}" },
      distant_share(period.left_alone),
      distant_share(period.balanced),
      period.activity.page_moves.with_commas(),
      period.activity.tasks_moved().with_commas(),
      milliseconds(saving),
    ])
  }

  unicode.format_table(rows, [:left, :right, :right, :right, :right, :right])
}

fn moves(activity: Activity) -> Text {
  unicode.format_table(
    [
      ["samples", activity.samples.with_commas()],
      ["page moves", activity.page_moves.with_commas()],
      ["  held for a task to come", activity.held.with_commas()],
      ["  refused by a full bank", activity.banks_full.with_commas()],
      ["  refused by the rate limit", activity.over_limit.with_commas()],
      ["task moves", activity.task_moves.with_commas()],
      ["task swaps", activity.swaps.with_commas()],
    ],
    [:left, :right],
  )
}

fn arrivals(left_alone: Elsewhere, balanced: Elsewhere) -> Text {
  unicode.format_table(
    [
      ["", "left alone", "balanced"],
      ["pages placed elsewhere", left_alone.pages.with_commas(), balanced.pages.with_commas()],
      ["tasks placed elsewhere", left_alone.tasks.with_commas(), balanced.tasks.with_commas()],
    ],
    [:left, :right, :right],
  )
}

fn missed_pins(plan: Scenario, left_alone: Elsewhere, balanced: Elsewhere) -> Text {
  var lines = ""
  for id, task in plan.tasks {
    for (machine, place) in [
      ("left alone", left_alone.pinned.get(TaskId(id))),
      ("balanced", balanced.pinned.get(TaskId(id))),
    ] {
      node = place else continue
      lines.add("{task.name} is pinned to {plan.nodes[task.node].name}, ")
      lines.add("but ran on {plan.nodes[node].name} when {machine}.\n")
    }
  }

  lines
}

fn costs(plan: Scenario, total: Period) -> Text {
  Period { left_alone, balanced, activity, .. } = total
  unicode.format_table(
    [
      ["", "left alone", "balanced"],
      ["distant accesses", left_alone.distant.with_commas(), balanced.distant.with_commas()],
      ["share of all accesses", distant_share(left_alone), distant_share(balanced)],
      ["accessing memory (ms)", milliseconds(left_alone.time), milliseconds(balanced.time)],
      ["moving pages (ms)", "-", milliseconds(activity.page_time(plan.prices))],
      ["moving tasks (ms)", "-", milliseconds(activity.task_time(plan.prices))],
      ["total (ms)", milliseconds(left_alone.time), milliseconds(total.balanced_time(plan))],
    ],
    [:left, :right, :right],
  )
}

fn verdict(plan: Scenario, total: Period) -> Text {
  saving = total.net_saving(plan)
  if saving == 0 { return "Balancing made no difference.\n" }
  share = percent(saving.abs(), total.left_alone.time)
  "Balancing {if saving > 0 { "saved" } else { "lost" }} {milliseconds(saving.abs())} ms ({share}).\n"
}

fn distant_share(traffic: Traffic) -> Text { percent(traffic.distant, traffic.accesses) }

fn counted(count: Int, one: Str, many: Str) -> Text {
  "{count.with_commas()} {if count == 1 { one } else { many }}"
}

fn percent(part: i128, whole: i128) -> Text {
  tenths = part.mul_div(1000, whole, :half_even) else return "-"
  "{tenths / 10}.{tenths % 10}%"
}

// Shows nanoseconds as milliseconds, to the nearest microsecond.
fn milliseconds(time: i128) -> Text {
  micros = (time.abs() + 500) / 1000
  sign = if time < 0 and micros > 0 { "-" } else { "" }
  "{sign}{(micros / 1000).text().with_commas()}.{Int(micros % 1000).zero_pad(3)}"
}

expect percent(2, 3) == "66.7%" and percent(0, 5) == "0.0%" and percent(0, 0) == "-"
expect milliseconds(1_234_005_500) == "1,234.006"
expect milliseconds(-1_499) == "-0.001" and milliseconds(-499) == "0.000"

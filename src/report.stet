// Writes up a run for a person to read.
import unicode
import ./scenario { Scenario }
import ./simulation { Outcome }
import ./workload { Traffic }

pub fn text(plan: Scenario, outcome: Outcome) -> Text {
  var left_alone = Traffic {}
  for period in outcome.periods { left_alone.add(period.left_alone) }

  [heading(plan, left_alone), costs(left_alone)].join("\n")
}

fn heading(plan: Scenario, traffic: Traffic) -> Text {
  counts = [
    counted(plan.nodes.size, "node", "nodes"),
    counted(plan.tasks.size, "task", "tasks"),
    counted(plan.page_count(), "page", "pages"),
    counted(plan.ticks, "tick", "ticks"),
    counted(traffic.accesses, "access", "accesses"),
  ]
  counts.join(", ") + "\n"
}

fn costs(left_alone: Traffic) -> Text {
  unicode.format_table(
    [
      ["", "left alone"],
      ["distant accesses", left_alone.distant.with_commas()],
      ["share of all accesses", percent(left_alone.distant, left_alone.accesses)],
      ["accessing memory (ms)", milliseconds(left_alone.time)],
    ],
    [:left, :right],
  )
}

fn counted(count: Int, one: Str, many: Str) -> Text {
  "{count.with_commas()} {if count == 1 { one } else { many }}"
}

fn percent(part: i128, whole: i128) -> Text {
  tenths = part.mul_div(1000, whole, :half_even) else return "-"
  "{tenths / 10}.{tenths % 10}%"
}

// Shows nanoseconds as milliseconds, to the nearest microsecond.
fn milliseconds(time: i128) -> Text {
  micros = (time.abs() + 500) / 1000
  sign = if time < 0 and micros > 0 { "-" } else { "" }
  "{sign}{(micros / 1000).text().with_commas()}.{Int(micros % 1000).zero_pad(3)}"
}

expect percent(2, 3) == "66.7%" and percent(0, 5) == "0.0%" and percent(0, 0) == "-"
expect milliseconds(1_234_005_500) == "1,234.006"
expect milliseconds(-1_499) == "-0.001" and milliseconds(-499) == "0.000"

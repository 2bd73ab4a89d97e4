// Writes the kernel's events, one on each line.
import ./events { Event }
import ./scenario { PageId, Scenario }

pub type Detail = moves | samples

pub fn Detail.includes(self, event: Event) -> Bool { self is :samples or event is not :sample(..) }

pub fn line(plan: Scenario, tick: Size, event: Event) -> Text {
  Scenario { nodes, regions, tasks, .. } = plan
  what = match event {
    :sample(task, node, page, home) => "sample {tasks[task].name} on {nodes[node].name} touched {page_name(plan, page)} on {nodes[home].name}"
    :page_move(page, from, to) =>
      "page {page_name(plan, page)} from {nodes[from].name} to {nodes[to].name}"
    :start(task, node) => "start {tasks[task].name} on {nodes[node].name}"
    :end(task) => "end {tasks[task].name}"
    :allocate(region, pages_by_node) => {
      var text = "allocate {regions[region].name}"
      for node, pages in pages_by_node {
        if pages > 0 { text.add(", {pages} on {nodes[node].name}") }
      }

      text
    }
    :free(region) => "free {regions[region].name}"
    :step(step) => {
      task = tasks[step.task].name
      from = nodes[step.from].name
      to = nodes[step.to].name
      action = match step.partner {
        some(partner) => "swap {task} on {from} with {tasks[partner].name} on {to}"
        none => "move {task} from {from} to {to}"
      }

      "{action}, expecting to save {step.profit} ns"
    }
  }

  "tick {tick}: {what}\n"
}

// Names a page by its region and its place there, counted from 0.
fn page_name(plan: Scenario, page: PageId) -> Text {
  region = plan.regions[plan.regions.partition_point(region => region.first_page <= page) - 1]
  "{region.name}:{page - region.first_page}"
}

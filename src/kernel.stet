// The simulated kernel. It never sees a task's access pattern, only the samples.
import ./memory { Memory }
import ./scenario { NodeId, Prices, Scenario }
import ./workload { Sample }

pub type Positive = Int where 1 <= it <= 1_000_000_000

pub data Tuning { sample_every: Positive, page_limit: Size }

// What the kernel did, and how often a page that had earned a move was turned away.
pub data Activity {
  samples: Int = 0,
  page_moves: Int = 0,
  banks_full: Int = 0,
  over_limit: Int = 0,
}

pub fn Activity.add(edit self, other: Activity) {
  @samples += other.samples
  @page_moves += other.page_moves
  @banks_full += other.banks_full
  @over_limit += other.over_limit
}

// Returns the nanoseconds that were spent on moving pages.
pub fn Activity.page_time(self, prices: Prices) -> i128 { i128(@page_moves) * prices.page_move }

pub type Kernel {
  plan: read Scenario,
  pub readonly memory: Memory,
  activity: Activity = Activity {},
}

pub fn Kernel.new(plan: Scenario, tuning: Tuning) -> Kernel {
  Kernel { plan, memory: Memory.new(plan, tuning.page_limit) }
}

pub fn Kernel.node_of(self, task: Size) -> NodeId { @plan.tasks[task].node }

pub fn Kernel.handle_samples(edit self, samples: [Sample]) {
  @activity.samples += samples.size
  for sample in samples {
    match @memory.sample(sample.page, @node_of(sample.task)) {
      :near | :unconfirmed => {}
      :bank_full => @activity.banks_full += 1
      :over_limit => @activity.over_limit += 1
      :moved(_) => @activity.page_moves += 1
    }
  }
}

// Returns what the kernel did in the tick.
pub fn Kernel.end_tick(edit self) -> Activity {
  @memory.start_tick()
  replace(edit @activity, Activity {})
}

// Handles samples. Each may move its page, and adds to what's known about its task.
part of kernel

// On a large machine each sample misses the cache, so its page is fetched this many samples early.
const lookahead = 16

pub fn Kernel.handle_samples<E>(edit self, samples: [Sample], observe: fn(Event) fails E) {
  // The page table is told of each sample just once, in order, with the node that its task is on.
  claim if succeeds {
    @memory.history.size == (old @memory.history).size + samples.size
      and (old @memory.history).is_prefix_of(@memory.history)
      and every index, sample in samples {
        is_sighting_of(
          @memory.history[(old @memory.history).size + index],
          sample,
          @placement.nodes,
        )
      }
  }

  claim identical(@placement, old @placement) and identical(@plan, old @plan)

  // No page gains a home that had none, or loses its own.
  claim every page, home in @memory.homes {
    (home == nowhere) == ((old @memory.homes)[page] == nowhere)
  }

  // A task is woken by a sample of its own, and by no other.
  claim @last_sampled_in.size == (old @last_sampled_in).size
  claim if succeeds {
    every task, tick in @last_sampled_in {
      if samples.any(sample => sample.task == task) {
        tick == @tick
      } else {
        tick == (old @last_sampled_in)[task]
      }
    }
  }

  // The tick goes on, and its count of moves doesn't start again.
  claim @tuning == old @tuning and @tick == old @tick
  claim @memory.moves_this_tick >= old @memory.moves_this_tick

  // Inside the next loop, this made runs with thousands of tasks that share a fifth slower.
  for sample in samples { @last_sampled_in[sample.task] = @tick }

  @activity.samples += samples.size
  for index, sample in samples {
    invariant @memory.history.size == (old @memory.history).size + index

    if samples.get(index + lookahead) is some(later) {
      @memory.prefetch(later.page)
      @sharing.prefetch(later.page)
    }

    Sample { task, page } = sample
    node = @placement.node_of(task)
    observe(:sample(task, node, page, @memory.home_of(page)))
    if @handle_sample(task, page) is :moved(from) { observe(:page_move(page, from, node)) }
  }
}

// `nodes` has the node that each task is on.
spec fn is_sighting_of(seen: Sighting, sample: Sample, nodes: [NodeId?]) -> Bool {
  seen.page == sample.page and runs_on(nodes, sample.task, seen.node)
}

inline fn Kernel.handle_sample(edit self, task: TaskId, page: PageId) -> Verdict {
  old_home = @memory.home_of(page)
  verdict = @memory.sample(page, @placement.node_of(task), @holds_pages[task])
  match verdict {
    :near | :unconfirmed => {}
    :held => @activity.held += 1
    :bank_full => @activity.banks_full += 1
    :over_limit => @activity.over_limit += 1
    :moved(_) => @activity.page_moves += 1
  }

  // A page that has just moved counts at its new home, or the task would chase its old one.
  home = @memory.home_of(page)
  @counts.record(task, home)
  previous = @sharing.record(task, page)
  @footprints.transfer(previous, old_home, task, home)
  proof footprints.transfer_agrees(
    old @footprints,
    @footprints,
    old @sharing.last_sampled_for,
    old @memory.homes,
    page,
    task,
    home,
  )
  verdict
}

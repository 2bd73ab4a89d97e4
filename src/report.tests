import ./scenario { Prices }

// No two numbers are the same, so none can stand in for another.
const priced = Scenario { prices: Prices { page_move: 2_000, task_move: 30_000 } }

const busy = Period {
  first_tick: 1,
  last_tick: 4,
  left_alone: Traffic { accesses: 8_000, distant: 6_000, time: 2_000_000 },
  balanced: Traffic { accesses: 8_000, distant: 1_000, time: 900_000 },
  activity: Activity {
    samples: 250,
    page_moves: 11,
    held: 13,
    banks_full: 17,
    over_limit: 19,
    task_moves: 3,
    swaps: 2,
  },
}

test "each count is on its own line" {
  expect moves(busy.activity) == """
    samples                      250
    page moves                    11
      held for a task to come     13
      refused by a full bank      17
      refused by the rate limit   19
    task moves                     3
    task swaps                     2

    """
}

// Three moves and two swaps move seven tasks.
test "the total charges for every page and every task that moved" {
  expect costs(priced, busy) == """
                           left alone  balanced
    distant accesses            6,000     1,000
    share of all accesses       75.0%     12.5%
    accessing memory (ms)       2.000     0.900
    moving pages (ms)               -     0.022
    moving tasks (ms)               -     0.210
    total (ms)                  2.000     1.132

    """
  expect verdict(priced, busy) == "Balancing saved 0.868 ms (43.4%).\n"
}

test "the timeline keeps a running total, through a period that loses" {
  wasted = Period { ..busy, first_tick: 5, last_tick: 5, balanced: busy.left_alone }
  expect timeline(priced, [busy, wasted]) == """
           distant if  distant when  pages  tasks   net saving
    ticks  left alone      balanced  moved  moved  so far (ms)
    1-4         75.0%         12.5%     11      7        0.868
    5           75.0%         75.0%     11      7        0.636

    """
}

test "what was placed elsewhere is counted for each machine" {
  expect arrivals(Elsewhere { pages: 1_200, tasks: 3 }, Elsewhere { pages: 45, tasks: 6 }) == """
                            left alone  balanced
    pages placed elsewhere       1,200        45
    tasks placed elsewhere           3         6

    """
}

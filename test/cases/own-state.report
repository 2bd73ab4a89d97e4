tick 1: move forecast from west to east, expecting to save 79000 ns
tick 2: allocate scratch, 1 on west, 2 on east
tick 3: start audit on west
tick 3: allocate ledger, 2 on west
2 nodes, 2 tasks, 9 pages, 3 ticks, 1,460 accesses

node  pages  capacity  tasks at the end
west      3         6  audit
east      6         6  forecast

No tasks were working together at the end.

       distant if  distant when  pages  tasks   net saving
ticks  left alone      balanced  moved  moved  so far (ms)
1          100.0%        100.0%      0      1       -0.001
2           93.0%          2.3%      0      0        0.077
3           63.5%          1.6%      0      0        0.155

samples                      1,460
page moves                       0
  held for a task to come      396
  refused by a full bank        19
  refused by the rate limit      0
task moves                       1
task swaps                       0

                        left alone  balanced
pages placed elsewhere           0         1
tasks placed elsewhere           0         1

                       left alone  balanced
distant accesses            1,200       420
share of all accesses       82.2%     28.8%
accessing memory (ms)       0.386     0.230
moving pages (ms)               -     0.000
moving tasks (ms)               -     0.001
total (ms)                  0.386     0.231

Balancing saved 0.155 ms (40.2%).

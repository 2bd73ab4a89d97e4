tick 1: move forecast from pinned to east, expecting to save 11000 ns
2 nodes, 1 task, 4 pages, 2 ticks, 200 accesses

node    pages  capacity  tasks at the end
pinned      0        20  -
east        4        20  forecast

No tasks were working together at the end.

       distant if  distant when  pages  tasks   net saving
ticks  left alone      balanced  moved  moved  so far (ms)
1          100.0%        100.0%      0      1       -0.001
2          100.0%          0.0%      0      0        0.011

samples                      200
page moves                     0
  held for a task to come     96
  refused by a full bank       0
  refused by the rate limit    0
task moves                     1
task swaps                     0

                       left alone  balanced
distant accesses              200       100
share of all accesses      100.0%     50.0%
accessing memory (ms)       0.040     0.028
moving pages (ms)               -     0.000
moving tasks (ms)               -     0.001
total (ms)                  0.040     0.029

Balancing saved 0.011 ms (27.5%).

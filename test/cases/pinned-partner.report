tick 1: swap forecast on west with audit on east, expecting to save 10480 ns
2 nodes, 3 tasks, 12 pages, 3 ticks, 912 accesses

node  pages  capacity  tasks at the end
west      8        20  audit
east      4        20  forecast feed

No tasks were working together at the end.

       distant if  distant when  pages  tasks   net saving
ticks  left alone      balanced  moved  moved  so far (ms)
1          100.0%        100.0%      0      2       -0.002
2          100.0%         65.8%      0      0        0.010
3          100.0%         65.8%      0      0        0.023

samples                      912
page moves                     0
  held for a task to come     96
  refused by a full bank       0
  refused by the rate limit  596
task moves                     0
task swaps                     1

                       left alone  balanced
distant accesses              912       704
share of all accesses      100.0%     77.2%
accessing memory (ms)       0.182     0.157
moving pages (ms)               -     0.000
moving tasks (ms)               -     0.002
total (ms)                  0.182     0.159

Balancing saved 0.023 ms (12.6%).

tick 1: page orders:1 from east to west
tick 1: page orders:3 from east to west
tick 1: page orders:2 from east to west
tick 1: page orders:0 from east to west
2 nodes, 1 task, 4 pages, 3 ticks, 300 accesses

node  pages  capacity  tasks at the end
west      4        20  feed
east      0        20  -

No tasks were working together at the end.

       distant if  distant when  pages  tasks   net saving
ticks  left alone      balanced  moved  moved  so far (ms)
1          100.0%        100.0%      4      0       -0.002
2          100.0%          0.0%      0      0        0.010
3          100.0%          0.0%      0      0        0.022

samples                      300
page moves                     4
  held for a task to come      0
  refused by a full bank       0
  refused by the rate limit    0
task moves                     0
task swaps                     0

                       left alone  balanced
distant accesses              300       100
share of all accesses      100.0%     33.3%
accessing memory (ms)       0.060     0.036
moving pages (ms)               -     0.002
moving tasks (ms)               -     0.000
total (ms)                  0.060     0.038

Balancing saved 0.022 ms (36.7%).

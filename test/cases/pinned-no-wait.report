tick 1: page orders:3 from east to west
tick 1: page orders:0 from east to west
tick 1: move forecast from west to east, expecting to save 23000 ns
tick 2: page orders:5 from east to west
tick 2: page orders:2 from east to west
tick 3: page orders:4 from east to west
tick 3: page orders:1 from east to west
2 nodes, 2 tasks, 10 pages, 3 ticks, 780 accesses

node  pages  capacity  tasks at the end
west      6        20  feed
east      4        20  forecast

No tasks were working together at the end.

       distant if  distant when  pages  tasks   net saving
ticks  left alone      balanced  moved  moved  so far (ms)
1          100.0%        100.0%      2      1       -0.002
2          100.0%         15.4%      2      0        0.023
3          100.0%          7.7%      2      0        0.051

samples                      780
page moves                     6
  held for a task to come    196
  refused by a full bank       0
  refused by the rate limit   56
task moves                     1
task swaps                     0

                       left alone  balanced
distant accesses              780       320
share of all accesses      100.0%     41.0%
accessing memory (ms)       0.156     0.101
moving pages (ms)               -     0.003
moving tasks (ms)               -     0.001
total (ms)                  0.156     0.105

Balancing saved 0.051 ms (32.8%).

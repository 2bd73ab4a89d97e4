tick 2: end backup
tick 2: move forecast from west to east, expecting to save 159000 ns
2 nodes, 2 tasks, 6 pages, 4 ticks, 3,600 accesses

node  pages  capacity  tasks at the end
west      0         0  -
east      6         8  forecast

No tasks were working together at the end.

       distant if  distant when  pages  tasks   net saving
ticks  left alone      balanced  moved  moved  so far (ms)
1           28.6%         28.6%      0      0        0.000
2           28.6%         28.6%      0      1       -0.001
3          100.0%          0.0%      0      0        0.079
4          100.0%          0.0%      0      0        0.159

samples                      3,600
page moves                       0
  held for a task to come      396
  refused by a full bank       400
  refused by the rate limit      0
task moves                       1
task swaps                       0

                       left alone  balanced
distant accesses            1,600       800
share of all accesses       44.4%     22.2%
accessing memory (ms)       0.680     0.520
moving pages (ms)               -     0.000
moving tasks (ms)               -     0.001
total (ms)                  0.680     0.521

Balancing saved 0.159 ms (23.4%).

tick 2: end visitor
tick 2: move follower from east to west, expecting to save 5000 ns
2 nodes, 3 tasks, 12 pages, 4 ticks, 4,900 accesses

node  pages  capacity  tasks at the end
west     12        12  leader follower
east      0        12  -

No tasks were working together at the end.

       distant if  distant when  pages  tasks   net saving
ticks  left alone      balanced  moved  moved  so far (ms)
1            7.7%          7.7%      0      0        0.000
2            0.0%          0.0%      0      1       -0.005
3            0.0%          0.0%      0      0       -0.005
4            0.0%          0.0%      0      0       -0.005

samples                      4,900
page moves                       0
  held for a task to come       10
  refused by a full bank         0
  refused by the rate limit      0
task moves                       1
task swaps                       0

                       left alone  balanced
distant accesses              100       100
share of all accesses        2.0%      2.0%
accessing memory (ms)       0.510     0.510
moving pages (ms)               -     0.000
moving tasks (ms)               -     0.005
total (ms)                  0.510     0.515

Balancing lost 0.005 ms (1.0%).

tick 1: sample audit on west touched sales:0 on east
tick 1: sample audit on west touched sales:1 on east
tick 1: move audit from west to east, expecting to save 300 ns
tick 2: allocate findings, 1 on west, 1 on east
tick 2: sample audit on east touched findings:0 on east
tick 2: sample audit on east touched findings:1 on west
tick 2: end audit
tick 3: start summary on west
tick 3: sample summary on west touched findings:0 on east
tick 3: sample summary on west touched findings:0 on east
tick 3: page findings:0 from east to west
tick 3: sample summary on west touched findings:1 on west
tick 4: sample summary on west touched findings:0 on west
tick 4: sample summary on west touched findings:1 on west
tick 4: sample summary on west touched findings:1 on west
2 nodes, 2 tasks, 4 pages, 4 ticks, 10 accesses

node  pages  capacity  tasks at the end
west      2         2  summary
east      2         3  -

No tasks were working together at the end.

       distant if  distant when  pages  tasks   net saving
ticks  left alone      balanced  moved  moved  so far (ms)
1          100.0%        100.0%      0      1        0.000
2            0.0%         50.0%      0      0        0.000
3            0.0%         66.7%      1      0       -0.001
4            0.0%          0.0%      0      0       -0.001

samples                      10
page moves                    1
  held for a task to come     0
  refused by a full bank      0
  refused by the rate limit   0
task moves                    1
task swaps                    0

                        left alone  balanced
pages placed elsewhere           0         1
tasks placed elsewhere           0         0

                       left alone  balanced
distant accesses                2         5
share of all accesses       20.0%     50.0%
accessing memory (ms)       0.001     0.002
moving pages (ms)               -     0.001
moving tasks (ms)               -     0.000
total (ms)                  0.001     0.003

Balancing lost 0.001 ms (85.7%).

tick 1: move forecast from east to west, expecting to save 7000 ns
tick 3: start feed on east
tick 3: end forecast
2 nodes, 2 tasks, 20 pages, 6 ticks, 700 accesses

node  pages  capacity  tasks at the end
west     20        50  -
east      0         0  feed

No tasks were working together at the end.

       distant if  distant when  pages  tasks   net saving
ticks  left alone      balanced  moved  moved  so far (ms)
1          100.0%        100.0%      0      1       -0.005
2          100.0%          0.0%      0      0        0.007
3           50.0%         50.0%      0      0        0.007
4            0.0%        100.0%      0      0       -0.005
5            0.0%        100.0%      0      0       -0.017
6            0.0%        100.0%      0      0       -0.029

samples                      700
page moves                     0
  held for a task to come     80
  refused by a full bank     331
  refused by the rate limit    0
task moves                     1
task swaps                     0

                        left alone  balanced
pages placed elsewhere           0         0
tasks placed elsewhere           0         1

feed is pinned to west, but ran on east when balanced.

                       left alone  balanced
distant accesses              300       500
share of all accesses       42.9%     71.4%
accessing memory (ms)       0.092     0.116
moving pages (ms)               -     0.000
moving tasks (ms)               -     0.005
total (ms)                  0.092     0.121

Balancing lost 0.029 ms (31.5%).

tick 1: move forecast from east to west, expecting to save 7000 ns
tick 2: start backup on east
tick 2: start audit on north
tick 3: end backup
tick 4: start feed on east
tick 5: end feed
tick 6: start extra on east
3 nodes, 5 tasks, 20 pages, 6 ticks, 620 accesses

node   pages  capacity  tasks at the end
west      20        50  forecast
east       0         0  extra
north      0         0  audit

No tasks were working together at the end.

       distant if  distant when  pages  tasks   net saving
ticks  left alone      balanced  moved  moved  so far (ms)
1          100.0%        100.0%      0      1       -0.005
2          100.0%          0.0%      0      0        0.007
3          100.0%          0.0%      0      0        0.019
4           90.9%          9.1%      0      0        0.030
5           90.9%          9.1%      0      0        0.041
6          100.0%          0.0%      0      0        0.053

samples                      620
page moves                     0
  held for a task to come     80
  refused by a full bank       0
  refused by the rate limit    0
task moves                     1
task swaps                     0

                        left alone  balanced
pages placed elsewhere           0         0
tasks placed elsewhere           1         2

feed is pinned to west, but ran on east when balanced.
backup is pinned to east, but ran on west when left alone.

                       left alone  balanced
distant accesses              600       120
share of all accesses       96.8%     19.4%
accessing memory (ms)       0.122     0.064
moving pages (ms)               -     0.000
moving tasks (ms)               -     0.005
total (ms)                  0.122     0.069

Balancing saved 0.053 ms (43.3%).

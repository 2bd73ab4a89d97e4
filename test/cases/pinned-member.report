tick 1: page sales:2 from east to west
tick 1: move forecast from east to west, expecting to save 4850 ns
tick 2: page sales:3 from east to west
tick 3: page sales:1 from east to west
tick 4: page sales:0 from east to west
2 nodes, 2 tasks, 4 pages, 6 ticks, 2,400 accesses

node  pages  capacity  tasks at the end
west      4        20  feed forecast
east      0        20  -

Working together: feed forecast

       distant if  distant when  pages  tasks   net saving
ticks  left alone      balanced  moved  moved  so far (ms)
1           50.0%         50.0%      1      1       -0.002
2           50.0%         75.0%      1      0       -0.014
3           50.0%         50.0%      1      0       -0.015
4           50.0%         25.0%      1      0       -0.003
5           50.0%          0.0%      0      0        0.021
6           50.0%          0.0%      0      0        0.045

samples                      2,400
page moves                       4
  held for a task to come       22
  refused by a full bank         0
  refused by the rate limit    370
task moves                       1
task swaps                       0

                       left alone  balanced
distant accesses            1,200       800
share of all accesses       50.0%     33.3%
accessing memory (ms)       0.336     0.288
moving pages (ms)               -     0.002
moving tasks (ms)               -     0.001
total (ms)                  0.336     0.291

Balancing saved 0.045 ms (13.4%).

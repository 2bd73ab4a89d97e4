tick 1: move audit from north to west, expecting to save 11000 ns
tick 2: page sales:3 from east to west
tick 3: page sales:2 from east to west
3 nodes, 3 tasks, 4 pages, 3 ticks, 1,200 accesses

node   pages  capacity  tasks at the end
west       2        20  forecast audit
east       2        20  feed
north      0        20  -

Working together: forecast audit

       distant if  distant when  pages  tasks   net saving
ticks  left alone      balanced  moved  moved  so far (ms)
1          100.0%        100.0%      0      1       -0.001
2          100.0%        100.0%      1      0       -0.002
3          100.0%         75.0%      1      0        0.010

samples                      1,200
page moves                       2
  held for a task to come      187
  refused by a full bank         0
  refused by the rate limit    497
task moves                       1
task swaps                       0

                       left alone  balanced
distant accesses            1,200     1,100
share of all accesses      100.0%     91.7%
accessing memory (ms)       0.240     0.228
moving pages (ms)               -     0.001
moving tasks (ms)               -     0.001
total (ms)                  0.240     0.230

Balancing saved 0.010 ms (4.2%).

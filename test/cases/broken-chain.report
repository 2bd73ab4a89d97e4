tick 2: end middle
2 nodes, 3 tasks, 4 pages, 3 ticks, 2,000 accesses

node  pages  capacity  tasks at the end
west      4         4  one other
east      0         4  -

No tasks were working together at the end.

       distant if  distant when  pages  tasks   net saving
ticks  left alone      balanced  moved  moved  so far (ms)
1            0.0%          0.0%      0      0        0.000
2            0.0%          0.0%      0      0        0.000
3            0.0%          0.0%      0      0        0.000

samples                      2,000
page moves                       0
  held for a task to come        0
  refused by a full bank         0
  refused by the rate limit      0
task moves                       0
task swaps                       0

                       left alone  balanced
distant accesses                0         0
share of all accesses        0.0%      0.0%
accessing memory (ms)       0.200     0.200
moving pages (ms)               -     0.000
moving tasks (ms)               -     0.000
total (ms)                  0.200     0.200

Balancing made no difference.

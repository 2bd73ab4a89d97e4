2 nodes, 3 tasks, 8 pages, 2 ticks, 3,200 accesses

node  pages  capacity  tasks at the end
west      8        10  a b c
east      0        10  -

Working together: a b c

       distant if  distant when  pages  tasks   net saving
ticks  left alone      balanced  moved  moved  so far (ms)
1            0.0%          0.0%      0      0        0.000
2            0.0%          0.0%      0      0        0.000

samples                      3,200
page moves                       0
  held for a task to come        0
  refused by a full bank         0
  refused by the rate limit      0
task moves                       0
task swaps                       0

                       left alone  balanced
distant accesses                0         0
share of all accesses        0.0%      0.0%
accessing memory (ms)       0.256     0.256
moving pages (ms)               -     0.000
moving tasks (ms)               -     0.000
total (ms)                  0.256     0.256

Balancing made no difference.

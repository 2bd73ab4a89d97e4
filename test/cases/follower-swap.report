tick 1: swap c on east with d on west, expecting to save 4400 ns
2 nodes, 3 tasks, 14 pages, 3 ticks, 3,960 accesses

node  pages  capacity  tasks at the end
west     12        50  a c
east      2        50  d

No tasks were working together at the end.

       distant if  distant when  pages  tasks   net saving
ticks  left alone      balanced  moved  moved  so far (ms)
1            9.1%          9.1%      0      2       -0.010
2            9.1%          0.0%      0      0        0.004
3            9.1%          0.0%      0      0        0.019

samples                      3,960
page moves                       0
  held for a task to come       22
  refused by a full bank         0
  refused by the rate limit      0
task moves                       0
task swaps                       1

                       left alone  balanced
distant accesses              360       120
share of all accesses        9.1%      3.0%
accessing memory (ms)       0.360     0.331
moving pages (ms)               -     0.000
moving tasks (ms)               -     0.010
total (ms)                  0.360     0.341

Balancing saved 0.019 ms (5.2%).

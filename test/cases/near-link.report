tick 2: page own:2 from west to east
tick 2: page own:1 from west to east
tick 2: page own:0 from west to east
2 nodes, 2 tasks, 7 pages, 3 ticks, 4,200 accesses

node  pages  capacity  tasks at the end
west      0        50  -
east      7        50  a c

No tasks were working together at the end.

       distant if  distant when  pages  tasks   net saving
ticks  left alone      balanced  moved  moved  so far (ms)
1           10.7%         10.7%      0      0        0.000
2           10.7%         10.7%      3      0       -0.002
3           10.7%          0.0%      0      0        0.017

samples                      4,200
page moves                       3
  held for a task to come      147
  refused by a full bank         0
  refused by the rate limit      0
task moves                       0
task swaps                       0

                       left alone  balanced
distant accesses              450       300
share of all accesses       10.7%      7.1%
accessing memory (ms)       0.390     0.372
moving pages (ms)               -     0.002
moving tasks (ms)               -     0.000
total (ms)                  0.390     0.374

Balancing saved 0.017 ms (4.2%).

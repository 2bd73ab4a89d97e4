tick 2: start second on d
tick 2: start third on b
tick 2: allocate sales, 1 on a, 2 on b, 2 on c, 2 on d
tick 2: end third
tick 2: free sales
4 nodes, 3 tasks, 8 pages, 3 ticks, 800 accesses

node  pages  capacity  tasks at the end
a         1         2  first
b         0         9  -
c         0         2  -
d         0         2  second

No tasks were working together at the end.

       distant if  distant when  pages  tasks   net saving
ticks  left alone      balanced  moved  moved  so far (ms)
1               -             -      0      0        0.000
2           75.0%         75.0%      0      0        0.000
3               -             -      0      0        0.000

samples                      800
page moves                     0
  held for a task to come      0
  refused by a full bank     495
  refused by the rate limit   99
task moves                     0
task swaps                     0

                        left alone  balanced
pages placed elsewhere           5         5
tasks placed elsewhere           2         2

                       left alone  balanced
distant accesses              600       600
share of all accesses       75.0%     75.0%
accessing memory (ms)       0.175     0.175
moving pages (ms)               -     0.000
moving tasks (ms)               -     0.000
total (ms)                  0.175     0.175

Balancing made no difference.

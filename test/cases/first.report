2 nodes, 2 tasks, 1,050 pages, 4 ticks, 280,000 accesses

node  pages  capacity  tasks at the end
west     50     2,000  reorder
east  1,000     2,000  forecast

No tasks were working together at the end.

       distant if  distant when  pages  tasks   net saving
ticks  left alone      balanced  moved  moved  so far (ms)
1          100.0%        100.0%      0      1       -0.500
2          100.0%         28.6%     50      0        5.400
3          100.0%          0.0%      0      0       13.800
4          100.0%          0.0%      0      0       22.200

samples                      8,750
page moves                      50
  held for a task to come    1,344
  refused by a full bank         0
  refused by the rate limit      0
task moves                       1
task swaps                       0

                       left alone  balanced
distant accesses          280,000    90,000
share of all accesses      100.0%     32.1%
accessing memory (ms)      56.000    33.200
moving pages (ms)               -     0.100
moving tasks (ms)               -     0.500
total (ms)                 56.000    33.800

Balancing saved 22.200 ms (39.6%).

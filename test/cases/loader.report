2 nodes, 3 tasks, 6,000 pages, 10 ticks, 12,000 accesses

node  pages  capacity  tasks at the end
west  3,000     9,000  loader grocer
east  3,000     9,000  tailor

No tasks were working together at the end.

       distant if  distant when  pages  tasks   net saving
ticks  left alone      balanced  moved  moved  so far (ms)
1           50.0%         50.0%      0      0        0.000
2               -             -      0      0        0.000
3               -             -      0      0        0.000
4               -             -      0      0        0.000
5               -             -      0      0        0.000
6               -             -      0      0        0.000
7               -             -      0      0        0.000
8            0.0%          0.0%      0      0        0.000
9            0.0%          0.0%      0      0        0.000
10           0.0%          0.0%      0      0        0.000

samples                      12,000
page moves                        0
  held for a task to come         0
  refused by a full bank          0
  refused by the rate limit       0
task moves                        0
task swaps                        0

                       left alone  balanced
distant accesses            3,000     3,000
share of all accesses       25.0%     25.0%
accessing memory (ms)       1.320     1.320
moving pages (ms)               -     0.000
moving tasks (ms)               -     0.000
total (ms)                  1.320     1.320

Balancing made no difference.

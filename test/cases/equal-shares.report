2 nodes, 2 tasks, 16 pages, 3 ticks, 24,000 accesses

node  pages  capacity  tasks at the end
west     12        12  a b
east      4        12  -

Working together: a b

       distant if  distant when  pages  tasks   net saving
ticks  left alone      balanced  moved  moved  so far (ms)
1           25.0%         25.0%      0      1       -0.020
2           25.0%         30.0%      4      0       -0.076
3           25.0%          5.0%      0      0        0.116

samples                      24,000
page moves                        4
  held for a task to come       956
  refused by a full bank        796
  refused by the rate limit       0
task moves                        1
task swaps                        0

                       left alone  balanced
distant accesses            6,000     4,800
share of all accesses       25.0%     20.0%
accessing memory (ms)       2.640     2.496
moving pages (ms)               -     0.008
moving tasks (ms)               -     0.020
total (ms)                  2.640     2.524

Balancing saved 0.116 ms (4.4%).

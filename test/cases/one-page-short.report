2 nodes, 2 tasks, 16 pages, 3 ticks, 24,000 accesses

node  pages  capacity  tasks at the end
west      6        11  a
east     10        11  b

Working together: a b

       distant if  distant when  pages  tasks   net saving
ticks  left alone      balanced  moved  moved  so far (ms)
1           25.0%         25.0%      0      0        0.000
2           25.0%         25.0%      4      0       -0.008
3           25.0%         25.0%      4      0       -0.016

samples                      24,000
page moves                        8
  held for a task to come       992
  refused by a full bank          1
  refused by the rate limit   1,969
task moves                        0
task swaps                        0

                       left alone  balanced
distant accesses            6,000     6,000
share of all accesses       25.0%     25.0%
accessing memory (ms)       2.640     2.640
moving pages (ms)               -     0.016
moving tasks (ms)               -     0.000
total (ms)                  2.640     2.656

Balancing lost 0.016 ms (0.6%).

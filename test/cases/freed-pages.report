tick 1: free staging
tick 2: page totals:1 from east to west
tick 2: page totals:0 from east to west
2 nodes, 1 task, 22 pages, 4 ticks, 280 accesses

node  pages  capacity  tasks at the end
west      2        12  forecast
east      0        24  -

No tasks were working together at the end.

       distant if  distant when  pages  tasks   net saving
ticks  left alone      balanced  moved  moved  so far (ms)
1          100.0%        100.0%      0      0        0.000
2          100.0%        100.0%      2      0       -0.004
3          100.0%          0.0%      0      0        0.000
4          100.0%          0.0%      0      0        0.004

samples                      280
page moves                     2
  held for a task to come    198
  refused by a full bank       0
  refused by the rate limit    0
task moves                     0
task swaps                     0

                       left alone  balanced
distant accesses              280       240
share of all accesses      100.0%     85.7%
accessing memory (ms)       0.084     0.076
moving pages (ms)               -     0.004
moving tasks (ms)               -     0.000
total (ms)                  0.084     0.080

Balancing saved 0.004 ms (4.8%).

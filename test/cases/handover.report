tick 2: end loader
tick 2: free staging
tick 3: start forecast on west
tick 3: allocate model, 2 on west
tick 4: page sales:1 from east to west
tick 4: page sales:0 from east to west
2 nodes, 2 tasks, 8 pages, 5 ticks, 2,000 accesses

node  pages  capacity  tasks at the end
west      4         4  forecast
east      0         4  -

No tasks were working together at the end.

       distant if  distant when  pages  tasks   net saving
ticks  left alone      balanced  moved  moved  so far (ms)
1            0.0%          0.0%      0      0        0.000
2            0.0%          0.0%      0      0        0.000
3           50.0%         50.0%      0      0        0.000
4           50.0%         50.0%      2      0       -0.004
5           50.0%          0.0%      0      0        0.036

samples                      2,000
page moves                       2
  held for a task to come      198
  refused by a full bank         0
  refused by the rate limit      0
task moves                       0
task swaps                       0

                        left alone  balanced
pages placed elsewhere           0         0
tasks placed elsewhere           0         0

                       left alone  balanced
distant accesses              600       400
share of all accesses       30.0%     20.0%
accessing memory (ms)       0.320     0.280
moving pages (ms)               -     0.004
moving tasks (ms)               -     0.000
total (ms)                  0.320     0.284

Balancing saved 0.036 ms (11.2%).

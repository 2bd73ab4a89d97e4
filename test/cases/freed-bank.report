tick 1: page sales:1 from east to west
tick 1: page sales:0 from east to west
tick 7: end loader
tick 7: free staging
tick 8: page sales:6 from east to west
tick 8: page sales:5 from east to west
tick 9: page sales:3 from east to west
tick 9: page sales:8 from east to west
tick 10: page sales:11 from east to west
tick 10: page sales:2 from east to west
tick 11: page sales:4 from east to west
tick 11: page sales:9 from east to west
tick 12: page sales:7 from east to west
tick 12: page sales:10 from east to west
2 nodes, 2 tasks, 30 pages, 23 ticks, 6,700 accesses

node  pages  capacity  tasks at the end
west     12        20  forecast
east      0        20  -

No tasks were working together at the end.

       distant if  distant when  pages  tasks   net saving
ticks  left alone      balanced  moved  moved  so far (ms)
1-3         40.0%         15.8%      2      0        0.043
4-6         40.0%          3.1%      0      0        0.109
7-9         66.7%          7.8%      4      0        0.171
10-12      100.0%          4.7%      6      0        0.236
13-15      100.0%          0.0%      0      0        0.308
16-18      100.0%          0.0%      0      0        0.380
19-21      100.0%          0.0%      0      0        0.452
22-23      100.0%          0.0%      0      0        0.500

samples                      6,700
page moves                      12
  held for a task to come        0
  refused by a full bank       134
  refused by the rate limit     40
task moves                       0
task swaps                       0

                       left alone  balanced
distant accesses            4,600       382
share of all accesses       68.7%      5.7%
accessing memory (ms)       1.088     0.582
moving pages (ms)               -     0.006
moving tasks (ms)               -     0.000
total (ms)                  1.088     0.588

Balancing saved 0.500 ms (46.0%).

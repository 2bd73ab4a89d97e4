tick 1: move c from east to west, expecting to save 1900000 ns
2 nodes, 3 tasks, 1,000 pages, 200 ticks, 24,000,000 accesses

node  pages  capacity  tasks at the end
west  1,000     5,000  a b c
east      0     5,000  -

Working together: a b

         distant if  distant when  pages  tasks   net saving
ticks    left alone      balanced  moved  moved  so far (ms)
1-20          16.7%          0.8%      0      1       45.100
21-40         16.7%          0.0%      0      0       93.100
41-60         16.7%          0.0%      0      0      141.100
61-80         16.7%          0.0%      0      0      189.100
81-100        16.7%          0.0%      0      0      237.100
101-120       16.7%          0.0%      0      0      285.100
121-140       16.7%          0.0%      0      0      333.100
141-160       16.7%          0.0%      0      0      381.100
161-180       16.7%          0.0%      0      0      429.100
181-200       16.7%          0.0%      0      0      477.100

samples                      750,000
page moves                         0
  held for a task to come         79
  refused by a full bank           0
  refused by the rate limit        0
task moves                         1
task swaps                         0

                       left alone   balanced
distant accesses        4,000,000     20,000
share of all accesses       16.7%       0.1%
accessing memory (ms)   2,400.000  1,922.400
moving pages (ms)               -      0.000
moving tasks (ms)               -      0.500
total (ms)              2,400.000  1,922.900

Balancing saved 477.100 ms (19.9%).

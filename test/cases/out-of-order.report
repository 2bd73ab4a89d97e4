tick 1: move first from east to west, expecting to save 2360 ns
tick 2: start second on west
tick 2: allocate scratch, 3 on west
tick 2: page sales:3 from east to west
tick 2: page sales:1 from east to west
tick 2: end first
tick 3: page sales:5 from east to west
tick 4: end second
tick 4: free scratch
tick 6: start third on east
tick 6: start fourth on west
tick 7: page sales:0 from west to east
tick 7: page sales:0 from east to west
tick 7: move third from east to west, expecting to save 2600 ns
2 nodes, 4 tasks, 9 pages, 8 ticks, 415 accesses

node  pages  capacity  tasks at the end
west      6        50  third fourth
east      0        50  -

Working together: third fourth

       distant if  distant when  pages  tasks   net saving
ticks  left alone      balanced  moved  moved  so far (ms)
1           85.0%         85.0%      0      1       -0.001
2           40.0%         42.0%      2      0       -0.002
3           40.0%         17.3%      1      0       -0.001
4           32.5%          0.0%      0      0        0.001
5               -             -      0      0        0.001
6           72.0%         40.0%      0      0        0.003
7           68.0%         40.0%      2      1        0.002
8           55.0%          0.0%      0      0        0.006

samples                      415
page moves                     5
  held for a task to come     53
  refused by a full bank       0
  refused by the rate limit   22
task moves                     2
task swaps                     0

                        left alone  balanced
pages placed elsewhere           0         0
tasks placed elsewhere           0         0

                       left alone  balanced
distant accesses              220       129
share of all accesses       53.0%     31.1%
accessing memory (ms)       0.060     0.049
moving pages (ms)               -     0.003
moving tasks (ms)               -     0.002
total (ms)                  0.060     0.053

Balancing saved 0.006 ms (10.8%).

tick 1: end setup
tick 2: start shoes on east
tick 2: start feed on north
tick 2: start coats on west
tick 2: move shoes from east to west, expecting to save 11240 ns
tick 3: page sales:1 from east to west
tick 4: page sales:3 from east to west
tick 5: start cleanup on east
3 nodes, 5 tasks, 4 pages, 5 ticks, 1,600 accesses

node   pages  capacity  tasks at the end
west       4        20  shoes coats
east       0        20  cleanup
north      0        20  feed

Working together: shoes coats

       distant if  distant when  pages  tasks   net saving
ticks  left alone      balanced  moved  moved  so far (ms)
1               -             -      0      0        0.000
2           47.0%         47.0%      0      1       -0.001
3           49.8%         42.2%      1      0        0.002
4           48.5%         28.2%      1      0        0.011
5           50.0%          0.0%      0      0        0.035

samples                      1,600
page moves                       2
  held for a task to come       85
  refused by a full bank         0
  refused by the rate limit     87
task moves                       1
task swaps                       0

                        left alone  balanced
pages placed elsewhere           0         0
tasks placed elsewhere           1         1

                       left alone  balanced
distant accesses              781       470
share of all accesses       48.8%     29.4%
accessing memory (ms)       0.222     0.184
moving pages (ms)               -     0.001
moving tasks (ms)               -     0.001
total (ms)                  0.222     0.186

Balancing saved 0.035 ms (15.9%).

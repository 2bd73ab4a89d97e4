tick 2: start feed on east
tick 2: allocate buffer, 2 on east
tick 3: end feed
tick 3: free buffer
tick 3: move forecast from west to east, expecting to save 23000 ns
2 nodes, 2 tasks, 6 pages, 5 ticks, 408 accesses

node  pages  capacity  tasks at the end
west      0        20  -
east      4        20  forecast

No tasks were working together at the end.

       distant if  distant when  pages  tasks   net saving
ticks  left alone      balanced  moved  moved  so far (ms)
1               -             -      0      0        0.000
2           96.2%         96.2%      0      0        0.000
3           96.2%         96.2%      0      1       -0.001
4          100.0%          0.0%      0      0        0.011
5          100.0%          0.0%      0      0        0.023

samples                      408
page moves                     0
  held for a task to come     96
  refused by a full bank       0
  refused by the rate limit  100
task moves                     1
task swaps                     0

                        left alone  balanced
pages placed elsewhere           0         0
tasks placed elsewhere           0         0

                       left alone  balanced
distant accesses              400       200
share of all accesses       98.0%     49.0%
accessing memory (ms)       0.081     0.057
moving pages (ms)               -     0.000
moving tasks (ms)               -     0.001
total (ms)                  0.081     0.058

Balancing saved 0.023 ms (28.5%).

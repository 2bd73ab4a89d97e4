2 nodes, 2 tasks, 204 pages, 10 ticks, 160,000 accesses

node  pages  capacity  tasks at the end
west    102       105  a
east    102       105  b

Working together: a b

       distant if  distant when  pages  tasks   net saving
ticks  left alone      balanced  moved  moved  so far (ms)
1           15.0%         15.0%      0      0        0.000
2           15.0%         15.0%      4      0       -0.008
3           15.0%         15.0%      4      0       -0.016
4           15.0%         15.0%      4      0       -0.024
5           15.0%         15.0%      4      0       -0.032
6           15.0%         15.0%      4      0       -0.040
7           15.0%         15.0%      4      0       -0.048
8           15.0%         15.0%      4      0       -0.056
9           15.0%         15.0%      4      0       -0.064
10          15.0%         15.0%      4      0       -0.072

samples                      160,000
page moves                        36
  held for a task to come      1,196
  refused by a full bank           0
  refused by the rate limit   10,764
task moves                         0
task swaps                         0

                       left alone  balanced
distant accesses           24,000    24,000
share of all accesses       15.0%     15.0%
accessing memory (ms)      15.680    15.680
moving pages (ms)               -     0.072
moving tasks (ms)               -     0.000
total (ms)                 15.680    15.752

Balancing lost 0.072 ms (0.5%).

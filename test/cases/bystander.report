2 nodes, 5 tasks, 44 pages, 8 ticks, 65,600 accesses

node  pages  capacity  tasks at the end
west     23       100  apparel-1 apparel-2 clock
east     21       100  grocery-1 grocery-2

Working together: grocery-1 grocery-2
Working together: apparel-1 apparel-2

       distant if  distant when  pages  tasks   net saving
ticks  left alone      balanced  moved  moved  so far (ms)
1           49.8%         49.8%      0      2       -0.040
2           49.7%         49.9%     57      0       -0.156
3           50.1%          1.1%     26      0        0.274
4           50.8%          1.2%     32      0        0.698
5           49.8%          1.1%     30      0        1.117
6           50.4%          1.1%     34      0        1.535
7           49.4%          1.2%     25      0        1.959
8           49.9%          1.0%     29      0        2.383

samples                      65,600
page moves                      233
  held for a task to come     1,986
  refused by a full bank          0
  refused by the rate limit       0
task moves                        0
task swaps                        1

                       left alone  balanced
distant accesses           32,796     8,721
share of all accesses       50.0%     13.3%
accessing memory (ms)       9.184     6.295
moving pages (ms)               -     0.466
moving tasks (ms)               -     0.040
total (ms)                  9.184     6.801

Balancing saved 2.383 ms (25.9%).

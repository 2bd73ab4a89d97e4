2 nodes, 8 tasks, 8,290 pages, 60 ticks, 10,320,000 accesses

node  pages  capacity  tasks at the end
west  4,545     6,000  grocery-1 grocery-2 grocery-3 reorder monitor
east  3,745     6,000  apparel-1 apparel-2 apparel-3

Working together: grocery-1 grocery-2 grocery-3
Working together: apparel-1 apparel-2 apparel-3

       distant if  distant when  pages  tasks   net saving
ticks  left alone      balanced  moved  moved  so far (ms)
1-6         40.2%         24.1%  1,999      2       14.454
7-12        40.3%          3.7%    504      0       56.346
13-18       40.2%          2.3%    311      0      100.237
19-24       40.2%          2.0%    292      0      144.424
25-30       45.2%          3.0%    279      1      197.775
31-36       45.2%          1.4%    221      0      253.464
37-42       45.2%          1.3%    168      0      309.454
43-48       45.2%          1.2%    172      0      365.613
49-54       45.3%          1.1%    134      0      422.054
55-60       45.2%          1.0%    131      0      478.457

samples                      322,500
page moves                     4,211
  held for a task to come        711
  refused by a full bank           0
  refused by the rate limit        0
task moves                         1
task swaps                         1

                       left alone  balanced
distant accesses        4,471,724   409,402
share of all accesses       43.3%      4.0%
accessing memory (ms)   1,362.207   874.728
moving pages (ms)               -     8.422
moving tasks (ms)               -     0.600
total (ms)              1,362.207   883.750

Balancing saved 478.457 ms (35.1%).

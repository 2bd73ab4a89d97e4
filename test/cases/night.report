2 nodes, 12 tasks, 11,450 pages, 60 ticks, 6,360,000 accesses

node  pages  capacity  tasks at the end
west  1,393     3,000  pharmacy-1 pharmacy-2
east  2,457     3,000  books-1 books-2

Working together: books-1 books-2
Working together: pharmacy-1 pharmacy-2

       distant if  distant when  pages  tasks   net saving
ticks  left alone      balanced  moved  moved  so far (ms)
1-6         38.7%         12.0%    430      2       19.139
7-12        38.7%          1.2%     89      0       47.595
13-18       38.7%          0.9%     61      0       76.269
19-24       63.8%         21.9%    653      4      106.203
25-30       76.4%          2.6%    254      0      162.027
31-36       76.4%          0.9%     46      0      219.542
37-42       65.7%         15.3%    255      2      257.105
43-48       44.4%          5.4%    363      0      286.109
49-54       44.3%          3.4%    293      0      316.780
55-60       44.3%          2.8%    269      0      347.973

samples                      198,750
page moves                     2,713
  held for a task to come      3,027
  refused by a full bank           0
  refused by the rate limit        0
task moves                         0
task swaps                         4

                        left alone  balanced
pages placed elsewhere         400       426
tasks placed elsewhere           2         2

                       left alone  balanced
distant accesses        3,380,186   421,865
share of all accesses       53.1%      6.6%
accessing memory (ms)     914.422   559.424
moving pages (ms)               -     5.426
moving tasks (ms)               -     1.600
total (ms)                914.422   566.450

Balancing saved 347.973 ms (38.1%).

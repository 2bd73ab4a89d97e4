ticks 4
page-move 10
task-move 5000
node west cores 2 pages 12 distances 100 300
node east cores 2 pages 12 distances 300 100
region sales pages 12 on west
task leader on west pinned
  touch sales 1200 random
task visitor from 1 to 2 on west pinned
task follower on east
  touch sales 100 random from 1 to 1
